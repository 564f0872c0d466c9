// Exact fractions, so that nothing is rounded until a rule says so.
part proofs/fraction

// Always in lowest terms, so that `==` compares values.
pub type Fraction { pub readonly numerator: Int, pub readonly denominator: Denominator }
  claim common_factor(@numerator, @denominator) == 1

type Denominator = Int where it > 0

// The greatest whole number that divides both, by Euclid's algorithm.
spec fn common_factor(top: Int, bottom: Int) -> Int {
  decreases max(bottom, 0)

  size = if top < 0 { -top } else { top }
  if bottom <= 0 { size } else { common_factor(bottom, size % bottom) }
}

// Says whether the fraction's value is `top / bottom`.
spec fn has_value(value: Fraction, top: Int, bottom: Int) -> Bool {
  value.numerator * bottom == top * value.denominator
}

// Says that no Fraction can hold `top / bottom`, which is the only reason to refuse a value.
spec fn is_too_large(top: Int, bottom: Int) -> Bool {
  every value: Fraction { not has_value(value, top, bottom) }
}

// This is `first - second` times a positive number, so its sign says how the two compare.
pub spec fn gap(first: Fraction, second: Fraction) -> Int {
  first.numerator * second.denominator - second.numerator * first.denominator
}

// Merging, questions and answers all compare scores by `==`, and rely on this.
pub proof fn equal_values_are_equal(first: Fraction, second: Fraction) {
  claim (first == second) == (gap(first, second) == 0)

  if gap(first, second) == 0 {
    is_multiple_of_lowest_terms(
      second.numerator, second.denominator, first.numerator, first.denominator,
    )
  }
}

pub table ArithmeticError | message: Str {
  division_by_zero        | "divides by zero"
  too_large               | "needs a number that doesn't fit in 64 bits"
}

pub table Rounding | meaning: Str {
  down             | "to the whole number at or below it"
  up               | "to the whole number at or above it"
  toward_zero      | "by dropping its fraction"
  away_from_zero   | "to the next whole number away from zero, unless it's whole"
  half_up          | "to the nearest whole number, and a half to the one above"
  half_down        | "to the nearest whole number, and a half to the one below"
  half_away        | "to the nearest whole number, and a half away from zero"
  half_even        | "to the nearest whole number, and a half to the even one"
}

pub fn whole(number: Int) -> Fraction { Fraction { numerator: number, denominator: 1 } }

fn greatest_common_divisor(first: i128, second: i128) -> i128 {
  require first >= 0 and second > 0
  claim result > 0 and first % result == 0 and second % result == 0
  claim result == common_factor(first, second)

  rest = first % second
  if rest == 0 { second } else { greatest_common_divisor(second, rest) }
}

fn reduced(numerator: i128, denominator: i128) -> Fraction {
  require denominator > 0
  claim if succeeds {
    result.numerator * denominator == numerator * result.denominator
  }

  claim if fails { is_too_large(numerator, denominator) }

  if denominator == 1 {
    return whole(Int.of(numerator) else fail ArithmeticError.too_large)
  }

  divisor = greatest_common_divisor(numerator.abs(), denominator)
  proof dividing_gives_lowest_terms(numerator, denominator, divisor)
  prove every value: Fraction {
    if has_value(value, numerator, denominator) {
      value.numerator == numerator / divisor and value.denominator == denominator / divisor
    }
  } by {
    lowest_terms_are_unique(numerator, denominator, divisor, value.numerator, value.denominator)
  }

  top = Int.of(numerator / divisor) else fail ArithmeticError.too_large
  bottom = Int.of(denominator / divisor) else fail ArithmeticError.too_large
  Fraction { numerator: top, denominator: bottom }
}

pub fn Fraction.plus(self, other: Fraction) -> Fraction {
  claim if succeeds {
    result.numerator * (@denominator * other.denominator)
      == (@numerator * other.denominator + other.numerator * @denominator) * result.denominator
  }

  claim if fails {
    is_too_large(
      @numerator * other.denominator + other.numerator * @denominator,
      @denominator * other.denominator,
    )
  }

  reduced(
    i128(@numerator) * other.denominator + i128(other.numerator) * @denominator,
    i128(@denominator) * other.denominator,
  )
}

pub fn Fraction.minus(self, other: Fraction) -> Fraction {
  claim if succeeds {
    result.numerator * (@denominator * other.denominator)
      == (@numerator * other.denominator - other.numerator * @denominator) * result.denominator
  }

  claim if fails {
    is_too_large(
      @numerator * other.denominator - other.numerator * @denominator,
      @denominator * other.denominator,
    )
  }

  reduced(
    i128(@numerator) * other.denominator - i128(other.numerator) * @denominator,
    i128(@denominator) * other.denominator,
  )
}

pub fn Fraction.times(self, other: Fraction) -> Fraction {
  claim if succeeds {
    result.numerator * (@denominator * other.denominator)
      == @numerator * other.numerator * result.denominator
  }

  claim if fails {
    is_too_large(@numerator * other.numerator, @denominator * other.denominator)
  }

  reduced(i128(@numerator) * other.numerator, i128(@denominator) * other.denominator)
}

pub fn Fraction.divided_by(self, other: Fraction) -> Fraction {
  claim if succeeds {
    other.numerator != 0
      and result.numerator * (@denominator * other.numerator)
        == @numerator * other.denominator * result.denominator
  }

  claim if fails {
    other.numerator == 0
      or is_too_large(@numerator * other.denominator, @denominator * other.numerator)
  }

  if other.numerator == 0 { fail ArithmeticError.division_by_zero }
  top = i128(@numerator) * other.denominator
  bottom = i128(@denominator) * other.numerator
  if bottom < 0 { reduced(-top, -bottom) } else { reduced(top, bottom) }
}

pub fn Fraction.is_below(self, other: Fraction) -> Bool {
  claim result == (gap(self, other) < 0)

  i128(@numerator) * other.denominator < i128(other.numerator) * @denominator
}

// Says what each way of rounding means, by how far it moves the value. The distance is counted in
// parts of the denominator, so a whole point is `value.denominator`.
spec fn is_rounded(value: Fraction, rounding: Rounding, to: Int) -> Bool {
  point = value.denominator
  moved = to * point - value.numerator
  outward = if value.numerator < 0 { -moved } else { moved }
  match rounding {
    :down => -point < moved <= 0
    :up => 0 <= moved < point
    :toward_zero => -point < outward <= 0
    :away_from_zero => 0 <= outward < point
    :half_up => -point < 2 * moved <= point
    :half_down => -point <= 2 * moved < point
    :half_away => -point < 2 * outward <= point
    :half_even => -point < 2 * moved < point or (-point <= 2 * moved <= point and to % 2 == 0)
  }
}

pub fn Fraction.rounded(self, rounding: Rounding) -> Fraction {
  claim result.denominator == 1 and is_rounded(self, rounding, result.numerator)

  // Rounding never changes a score that's already whole.
  claim if @denominator == 1 { result == self }

  below = @numerator.floor_div(@denominator)
  from_below = @numerator.floor_mod(@denominator)
  if from_below == 0 { return whole(below) }

  to_above = @denominator - from_below
  goes_up = match rounding {
    :down => false
    :up => true
    :toward_zero => @numerator < 0
    :away_from_zero => @numerator > 0
    :half_up => to_above <= from_below
    :half_down => to_above < from_below
    :half_away => to_above < from_below or (to_above == from_below and @numerator > 0)
    :half_even => to_above < from_below or (to_above == from_below and below % 2 != 0)
  }

  whole(if goes_up { below + 1 } else { below })
}

// Gives a decimal such as 2.5 where three places are exact, and otherwise a fraction such as 7/3.
pub Fraction is Shown {
  fn text(self) -> Text {
    if @denominator == 1 { return "{@numerator}" }
    if 1000 % @denominator != 0 { return "{@numerator}/{@denominator}" }

    sign = if @numerator < 0 { "-" } else { "" }
    thousandths = (@numerator % @denominator).abs() * (1000 / @denominator)
    places = thousandths.zero_pad(3)
    "{sign}{(@numerator / @denominator).abs()}.{places}".without_trailing_zeros()
  }
}

// Reads a number such as 3, -2.5 or 7/3. Returns none for anything else, or if it's too large.
pub fn parse(text: Str) -> Fraction? {
  if text.cut('/') is (top, some(bottom)) {
    return whole(try top.to_int()).divided_by(whole(try bottom.to_int())) catch _ { none }
  }

  (units, some(places)) = text.cut('.') else return whole(try text.to_int())
  _ = try places.parse_digits(10)

  // Without its point, a number that fits may be too long for an Int.
  digits = i128.parse("{units}{places}") catch _ { return none }
  if digits == i128.min_value() { return none }
  reduced(digits, try 10.checked_pow(places.size)) catch _ { none }
}
