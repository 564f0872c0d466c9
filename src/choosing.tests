import random
import tasks
import ./drawing
import ./rulebook

test "searching by halves finds the model's situations in order, ties included" (seed: u64) {
  var rng = random.new(seed), skipped = Set<Situation>()
  (drawn, rows) = drawing.draw_scored(edit rng)
  formula = rulebook.parse(drawn.text)[0]
  readings = formula.readings()
  most_listed = rng.below(24)
  for at, situation in drawn.situations {
    if rows.all(row => row[at] == rows[0][at]) { continue }
    expect (
      drawn.text,
      find_smallest(readings, formula.inputs, formula.avoid, skipped, most_listed),
    ) == (drawn.text, some(situation))
    skipped.add(situation)
  }

  expect find_smallest(readings, formula.inputs, formula.avoid, skipped, most_listed) is none
}

// Fails if the search takes more than 16 MB.
fn smallest_in_little_memory(lines: Str, skipped: Situation) -> Situation? {
  tasks.isolated(limits: tasks.Limits { memory: 16 << 20 }, () => {
    formula = rulebook.parse("formula f\n{lines}")[0]
    find_smallest(formula.readings(), formula.inputs, formula.avoid, Set.of([skipped]))
  })
}

test "a million situations take little memory after a skip" {
  inputs = "abcdef".chars.map(name => "input {name} 0..9\n").join("")
  expect smallest_in_little_memory("{inputs}add \{1 | 2}", [0, 0, 0, 0, 0, 0]) == [0, 0, 0, 0, 0, 1]
}

test "the last of a million situations is found" {
  expect smallest_in_little_memory("input a 0..999999\nadd a, maybe: at most 999997", [999_998])
    == [999_999]
}
