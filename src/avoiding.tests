import random
import tasks
import ./drawing
import ./rulebook

// Fails if the search takes more than 16 MB.
fn undefined_at(lines: Str) -> Situation? {
  tasks.isolated(limits: tasks.Limits { memory: 16 << 20 }, () => {
    formula = rulebook.parse("formula f\n{lines}\nhalve")[0]
    find_undefined(formula.avoid, formula.inputs).map(found => copy found.situation)
  })
}

test "each line needs a value, even where another line holds" {
  expect undefined_at("input a 0..3\navoid a = 2\navoid 1 / (a - 2) > 0") == [2]
}

test "`and` and `or` can guard a division, as they can in `if`" {
  expect undefined_at("input a 0..3\navoid a = 0 or 6 / a = 2\navoid a > 0 and 6 / a = 3") is none
  expect undefined_at("input a 0..3\navoid 6 / a = 2 or a = 0") == [0]
}

test "a missing value is found at either end of a large range, in little memory" {
  at = each(0, 299_999)
  expect undefined_at("input a 0..299999\navoid 1 / (a - {at}) > 0") == [at]
}

test "searching by halves finds the model's smallest situation that isn't avoided" (seed: u64) {
  var rng = random.new(seed)
  (drawn, _) = drawing.draw_scored(edit rng)
  formula = rulebook.parse(drawn.text)[0]
  expected = if drawn.is_avoided(0) { none } else { some(drawn.situations[0]) }
  expect (drawn.text, smallest_possible(formula.avoid, formula.inputs, rng.below(24)))
    == (drawn.text, expected)
}
