// A rule with nothing left open: steps that change a running score, which starts at 0.
import ./fraction { Fraction, Rounding, gap }

pub data Rule { steps: List<Step> }

pub type Step =
  | start(Expression)
  | apply(Operator, Expression)
  | halve
  | double
  | round(Rounding)
  | when(Condition, List<Step>)

pub type Expression =
  | number(Fraction)
  | input(Size)  // This is a position in the situation.
  | score
  | negated(Expression)
  | binary(Operator, Expression, Expression)
  | rounded(Expression, Rounding)

pub type Condition =
  | is_set(input: Size, to: Bool)
  | compare(Comparison, Expression, Expression)
  | both(Condition, Condition)
  | either(Condition, Condition)

// How each operator is written as a step, and in an expression.
pub table Operator | verb: Str     | symbol: Str {
  add              | "add"         | "+"
  subtract         | "subtract"    | "-"
  multiply         | "multiply by" | "*"
  divide           | "divide by"   | "/"
  min              | "at most"     | "min"
  max              | "at least"    | "max"
}

pub table Comparison | symbol: Str {
  below              | "<"
  at_most            | "<="
  equal              | "="
  not_equal          | "!="
  at_least           | ">="
  above              | ">"
}

fn Operator.apply(self, left: Fraction, right: Fraction) -> Fraction {
  claim if self is :min | :max { succeeds and (result == left or result == right) }
  claim if succeeds and self == :min { gap(result, left) <= 0 and gap(result, right) <= 0 }
  claim if succeeds and self == :max { gap(result, left) >= 0 and gap(result, right) >= 0 }

  match self {
    :add => left.plus(right)
    :subtract => left.minus(right)
    :multiply => left.times(right)
    :divide => left.divided_by(right)
    :min => if right.is_below(left) { right } else { left }
    :max => if left.is_below(right) { right } else { left }
  }
}

fn Comparison.holds(self, left: Fraction, right: Fraction) -> Bool {
  claim result == match self {
    :below => gap(left, right) < 0
    :at_most => gap(left, right) <= 0
    :equal => gap(left, right) == 0
    :not_equal => gap(left, right) != 0
    :at_least => gap(left, right) >= 0
    :above => gap(left, right) > 0
  }

  proof fraction.equal_values_are_equal(left, right)
  match self {
    :below => left.is_below(right)
    :at_most => not right.is_below(left)
    :equal => left == right
    :not_equal => left != right
    :at_least => not left.is_below(right)
    :above => right.is_below(left)
  }
}

fn Expression.value(self, situation: [Int], score: Fraction) -> Fraction {
  match self {
    :number(number) => number
    :input(at) => fraction.whole(situation[at])
    :score => score
    :negated(inner) => fraction.whole(0).minus(inner.value(situation, score))
    :binary(operator, left, right) =>
      operator.apply(left.value(situation, score), right.value(situation, score))
    :rounded(inner, rounding) => inner.value(situation, score).rounded(rounding)
  }
}

pub fn Condition.holds(self, situation: [Int], score: Fraction) -> Bool {
  match self {
    :is_set(input, to) => (situation[input] != 0) == to
    :compare(comparison, left, right) =>
      comparison.holds(left.value(situation, score), right.value(situation, score))
    :both(first, second) => first.holds(situation, score) and second.holds(situation, score)
    :either(first, second) => first.holds(situation, score) or second.holds(situation, score)
  }
}

pub fn Step.score_after(self, situation: [Int], score: Fraction) -> Fraction {
  match self {
    :start(value) => value.value(situation, score)
    :apply(operator, operand) => operator.apply(score, operand.value(situation, score))
    :halve => score.divided_by(fraction.whole(2))
    :double => score.times(fraction.whole(2))
    :round(rounding) => score.rounded(rounding)
    :when(condition, steps) => if condition.holds(situation, score) {
      apply_all(steps, situation, score)
    } else {
      score
    }
  }
}

fn apply_all(steps: [Step], situation: [Int], start: Fraction) -> Fraction {
  var score = start
  for step in steps { score = step.score_after(situation, score) }
  score
}

pub fn Rule.score(self, situation: [Int]) -> Fraction {
  apply_all(@steps, situation, fraction.whole(0))
}

fn Expression.has_rounding(self, wanted: Rounding) -> Bool {
  match self {
    :number(_) | :input(_) | :score => false
    :negated(inner) => inner.has_rounding(wanted)
    :binary(_, left, right) => left.has_rounding(wanted) or right.has_rounding(wanted)
    :rounded(inner, rounding) => rounding == wanted or inner.has_rounding(wanted)
  }
}

fn Condition.has_rounding(self, wanted: Rounding) -> Bool {
  match self {
    :is_set(_, _) => false
    :compare(_, left, right) => left.has_rounding(wanted) or right.has_rounding(wanted)
    :both(first, second) | :either(first, second) =>
      first.has_rounding(wanted) or second.has_rounding(wanted)
  }
}

fn Step.has_rounding(self, wanted: Rounding) -> Bool {
  match self {
    :halve | :double => false
    :start(value) | :apply(_, value) => value.has_rounding(wanted)
    :round(rounding) => rounding == wanted
    :when(condition, steps) =>
      condition.has_rounding(wanted) or steps.any(step => step.has_rounding(wanted))
  }
}

pub fn Rule.has_rounding(self, wanted: Rounding) -> Bool {
  @steps.any(step => step.has_rounding(wanted))
}
