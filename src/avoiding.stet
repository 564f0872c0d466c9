// The situations that can't come up in play, by a formula's `avoid` lines.
import ./fraction { ArithmeticError }
import ./rule { Condition }
import ./situations { Input, Situation, is_in_range }

type Truth = holds | does_not_hold | failed(ArithmeticError)

// Gives a failure as a value, which a claim can compare. These conditions never use the score.
fn truth(condition: Condition, situation: [Int]) -> Truth {
  holds = condition.holds(situation, fraction.whole(0)) catch error { return :failed(error) }
  if holds { :holds } else { :does_not_hold }
}

// A condition has no value in some situation.
pub data Undefined { condition: Condition, situation: Situation, error: ArithmeticError }

// Tries every condition everywhere in range, even where another one holds. Large ranges are
// searched a half at a time, as they are in a survey.
pub fn find_undefined(avoid: [Condition], inputs: [Input]) -> Undefined? {
  claim if result is some(found) {
    avoid.has(found.condition)
      and is_in_range(inputs, found.situation)
      and truth(found.condition, found.situation) == :failed(found.error)
  }

  claim if result is none {
    every situation: List<Int> {
      every condition in avoid {
        if is_in_range(inputs, situation) { truth(condition, situation) is not :failed(_) }
      }
    }
  }

  if avoid.is_empty() { return none }
  is_small = situations.count(inputs) is some(count) and count <= situations.most_listed
  if not is_small and situations.halves(inputs) is some((lower, upper)) {
    return find_undefined(avoid, lower) else find_undefined(avoid, upper)
  }

  for situation in situations.smallest_first(inputs) {
    for condition in avoid {
      if truth(condition, situation) is :failed(error) {
        return Undefined { condition, situation, error }
      }
    }
  }

  none
}
