import random
import ./testing/drawing
import ./rulebook
import ./testing/memory { in_little_memory }

test "searching by halves finds the model's smallest situation that isn't avoided" (seed: u64) {
  var rng = random.new(seed)
  (drawn, _) = drawing.draw_scored(edit rng)
  formula = rulebook.parse(drawn.text)[0]
  expected = if drawn.is_avoided(0) { none } else { some(drawn.situations[0]) }
  batches = Batches.new(formula.inputs, most_listed: rng.below(24))
  expect (drawn.text, smallest_unavoided(batches, formula.avoid)) == (drawn.text, expected)
}

test "searching by halves finds the model's situations in order, ties included" (seed: u64) {
  var rng = random.new(seed), skipped = Set<Situation>()
  (drawn, rows) = drawing.draw_scored(edit rng)
  formula = rulebook.parse(drawn.text)[0]
  readings = formula.readings()
  batches = Batches.new(formula.inputs, most_listed: rng.below(24))
  for at, situation in drawn.situations {
    if rows.all(row => row[at] == rows[0][at]) { continue }
    expect (drawn.text, find_best(batches, formula.avoid, :separating(readings, skipped)))
      == (drawn.text, some(situation))
    skipped.add(situation)
  }

  expect find_best(batches, formula.avoid, :separating(readings, skipped)) is none
}

fn smallest_in_little_memory(lines: Str, skipped: Situation) -> Situation? {
  in_little_memory(() => {
    formula = rulebook.parse("formula f\n{lines}")[0]
    wanted = Wanted.separating(formula.readings(), Set.of([skipped]))
    find_best(Batches.new(formula.inputs), formula.avoid, wanted)
  })
}

test "a million situations take little memory after a skip" {
  inputs = "abcdef".chars.map(name => "input {name} 0..9\n").join("")
  expect smallest_in_little_memory("{inputs}add \{1 | 2}", [0, 0, 0, 0, 0, 0]) == [0, 0, 0, 0, 0, 1]
}

test "the last of a million situations is found" {
  expect smallest_in_little_memory("input a 0..999999\nadd a, maybe: at most 999997", [999_998])
    == [999_999]
}
