import random
import ./testing/drawing
import ./rulebook
import ./testing/memory { in_little_memory }

fn telling_in_little_memory(lines: Str) -> List<Situation> {
  in_little_memory(() => Survey.new(rulebook.parse("formula f\n{lines}")[0]).telling)
}

test "six inputs with small ranges take little memory" {
  inputs = "abcdef".chars.map(name => "input {name} 0..9\n").join("")
  expect telling_in_little_memory("{inputs}add round(a / 2, \{down | up})") == [[1, 0, 0, 0, 0, 0]]
}

// Each of these has too many situations to list in that memory.
test "memory doesn't grow with the situations, whatever the shape of the ranges" {
  ranges = each(
    "0..499999",
    "-250000..250000",
    "7..7 0..299999",
    "0..1 0..149999",
    "0..149999 0..1",
    "0..1 ".repeat(17),
  )
    .words()
    .list()

  inputs = List.filled_by(ranges.size, at => "input n{at} {ranges[at]}\n").join("")
  expect telling_in_little_memory("{inputs}add \{1 | 2}").size == 1
}

test "searching by halves gives the very same questions, ties included" (seed: u64) {
  var rng = random.new(seed)
  (drawn, _) = drawing.draw_scored(edit rng)
  drawn_formula = rulebook.parse(drawn.text)[0]
  readings = drawn_formula.readings()
  whole = merging.merge(readings, drawn.situations, []).telling
  for most_listed in [0, 1, 3, 8, 23] {
    batches = Batches.new(drawn_formula.inputs, most_listed)
    expect (drawn.text, find_telling(batches, drawn_formula.avoid, readings)) == (drawn.text, whole)
  }
}

test "a division by zero is found in the last part of a large range" {
  last = rulebook.parse("formula f\ninput a 0..40000\ndivide by a - 40000")[0]
  expect Survey.new(last) fails merging.Unscorable { situation: [40000], .. }
}

fn is_slow(lines: Str) -> Bool { may_be_slow(rulebook.parse("formula f\n{lines}")[0]) }

test "a survey may be slow if it has many readings, or many scores to work out" {
  expect not is_slow("input n 1..30000000\nhalve")
  expect is_slow("input n 1..30000000\nround \{down | up}")
  expect is_slow("any order\n{"halve\n".repeat(20)}end")
}
