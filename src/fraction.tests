fn number(text: Str) -> Fraction { parse(text) else panic("that's a number") }

fn ratio(top: Int, bottom: Int) -> Fraction { whole(top).divided_by(whole(bottom)) }

test "each way of rounding, on both sides of zero" {
  values = ["-3.5", "-2.5", "-7/3", "2", "7/3", "2.5", "8/3", "3.5"]
  for rounding in Rounding.all {
    expected = match rounding {
      :down => [-4, -3, -3, 2, 2, 2, 2, 3]
      :up => [-3, -2, -2, 2, 3, 3, 3, 4]
      :toward_zero => [-3, -2, -2, 2, 2, 2, 2, 3]
      :away_from_zero => [-4, -3, -3, 2, 3, 3, 3, 4]
      :half_up => [-3, -2, -2, 2, 2, 3, 3, 4]
      :half_down => [-4, -3, -2, 2, 2, 2, 3, 3]
      :half_away => [-4, -3, -2, 2, 2, 3, 3, 4]
      :half_even => [-4, -2, -2, 2, 2, 2, 3, 4]
    }

    expect values.map(text => number(text).rounded(rounding)) == expected.map(whole)
  }
}

test "equal values are equal however they were reached" (top: i16, bottom: i16, factor: i16) {
  if bottom == 0 or factor == 0 { return }
  value = ratio(top, bottom)
  expect value.numerator.gcd(value.denominator) == 1
  expect ratio(Int(top) * factor, Int(bottom) * factor) == value
  expect value.plus(ratio(1, factor)).minus(ratio(1, factor)) == value
  expect value.times(whole(factor)).divided_by(whole(factor)) == value
}

test "what's printed reads back" (top: Int, bottom: u8) {
  value = ratio(top, Int(bottom) + 1)
  expect parse("{value}") == value
}

test "a half that has more digits than an Int reads back" {
  expect parse("925043488471208511.5") == ratio(1850086976942417023, 2)
}

test "numbers as people write them" {
  expect ["0.50", "-1/2", "14/6", "-0", "10", "1/8"].map(text => "{number(text)}")
    == ["0.5", "-0.5", "7/3", "0", "10", "0.125"]

  for text in ["", "-", "1/0", "1.", "1.-5", "1.2.3", "3 1/2", "1e3", "9223372036854775808"] {
    expect parse(text) is none
  }
}

test "a result that can't be exact is refused" {
  largest = whole(Int.max_value())
  expect largest.plus(whole(1)) fails ArithmeticError.too_large
  expect ratio(1, Int.max_value()).times(ratio(1, 2)) fails ArithmeticError.too_large
  expect whole(Int.min_value()).divided_by(whole(-1)) fails ArithmeticError.too_large
  expect largest.divided_by(whole(0)) fails ArithmeticError.division_by_zero
  expect largest.times(ratio(1, 2)).rounded(:up) == whole(1 << 62)
}
