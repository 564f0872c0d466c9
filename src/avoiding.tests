import ./rulebook
import ./testing/memory { in_little_memory }

fn undefined_at(lines: Str) -> Situation? {
  in_little_memory(() => {
    formula = rulebook.parse("formula f\n{lines}\nhalve")[0]
    find_undefined(formula.avoid, formula.inputs).map(found => copy found.situation)
  })
}

test "each line needs a value, even where another line holds" {
  expect undefined_at("input a 0..3\navoid a = 2\navoid 1 / (a - 2) > 0") == [2]
}

test "`and` and `or` can guard a division, as they can in `if`" {
  expect undefined_at("input a 0..3\navoid a = 0 or 6 / a = 2\navoid a > 0 and 6 / a = 3") is none
  expect undefined_at("input a 0..3\navoid 6 / a = 2 or a = 0") == [0]
}

test "a missing value is found at either end of a large range, in little memory" {
  at = each(0, 299_999)
  expect undefined_at("input a 0..299999\navoid 1 / (a - {at}) > 0") == [at]
}
