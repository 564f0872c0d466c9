import random
import ./drawing
import ./rulebook

fn count_in(lines: Str) -> Int? { count(rulebook.parse("formula f\n{lines}")[0].steps) }

test "the count is the model's, and one way too many is refused" (seed: u64) {
  var rng = random.new(seed)
  for _ in 0..8 {
    drawn = drawing.draw(edit rng)
    (steps, expected) = (rulebook.parse(drawn.text)[0].steps, drawn.readings.size)
    expect (drawn.text, count(steps)) == (drawn.text, some(expected))
    expect count(steps, expected) == expected and count(steps, expected - 1) is none
  }
}

test "ways that come out as the same steps each count" {
  expect count_in("any order\n{"halve\n".repeat(9)}end") == 362_880
  expect count_in("if \{1 | 1} < 2: \{nothing | nothing | nothing}") == 6
}

test "a linked choice counts once, and only where it's reached" {
  expect count_in("rounding usual = ?\nhalve") == 1
  expect count_in("rounding usual = ?\n{"round usual\n".repeat(30)}") == 8
  expect count_in("rounding usual = ?\n{"maybe: round usual\n".repeat(3)}") == 1 + 7 * 8

  // No reading takes the first option of one x and the second of the other.
  expect count_in("\{x: \{x: halve | {"round ?, ".repeat(30)}halve} | double}") == 2
}
