// The situations that can't come up in play, by a formula's `avoid` lines. Those are called
// avoided, and the others unavoided.
import ./batches { Batches }
import ./fraction { ArithmeticError }
import ./rule { Condition }
import ./situations { Input, Situation, is_in_range, is_smallest_first, magnitude }

type Truth = holds | does_not_hold | failed(ArithmeticError)

// Gives a failure as a value, which a claim can compare. These conditions never use the score.
fn truth(condition: Condition, situation: [Int]) -> Truth {
  holds = condition.holds(situation, fraction.whole(0)) catch error { return :failed(error) }
  if holds { :holds } else { :does_not_hold }
}

pub fn is_avoided(avoid: [Condition], situation: [Int]) -> Bool {
  avoid.any(condition => truth(condition, situation) == :holds)
}

// Says that the first situation is at least as good to ask about as the second. Any that isn't
// avoided beats any that is, and otherwise the lower total wins.
pub spec fn is_no_worse(avoid: [Condition], first: [Int], second: [Int]) -> Bool {
  if is_avoided(avoid, first) == is_avoided(avoid, second) {
    magnitude(first) <= magnitude(second)
  } else {
    is_avoided(avoid, second)
  }
}

pub spec fn is_best_first(avoid: [Condition], situations: [Situation]) -> Bool {
  every b in 0..situations.size {
    every a in 0..b { is_no_worse(avoid, situations[a], situations[b]) }
  }
}

// The avoided situations are moved and not dropped, since some readings may differ nowhere else.
fn avoided_last(avoid: [Condition], take by_size: List<Situation>) -> List<Situation> {
  proved require is_smallest_first(by_size)
  claim every situation: List<Int> { result.has(situation) == (old by_size).has(situation) }
  claim is_best_first(avoid, result)

  if avoid.is_empty() { return by_size }
  var unavoided = List<Situation>(), avoided = List<Situation>()
  for situation in take by_size {
    if is_avoided(avoid, situation) { avoided.push(situation) } else { unavoided.push(situation) }
  }

  unavoided + avoided
}

// Situations that are equally good stay in the order that they had.
pub fn best_first(avoid: [Condition], take unsorted: List<Situation>) -> List<Situation> {
  claim every situation: List<Int> { result.has(situation) == (old unsorted).has(situation) }
  claim is_best_first(avoid, result)

  avoided_last(avoid, situations.sorted_by_size(unsorted))
}

// A condition has no value in some situation.
pub data Undefined { condition: Condition, situation: Situation, error: ArithmeticError }

spec fn all_have_values(avoid: [Condition], situation: [Int]) -> Bool {
  every condition in avoid { truth(condition, situation) is not :failed(_) }
}

// Tries every condition everywhere in range, even where another one holds.
pub fn find_undefined(avoid: [Condition], inputs: [Input]) -> Undefined? {
  claim if result is some(found) {
    avoid.has(found.condition)
      and is_in_range(inputs, found.situation)
      and truth(found.condition, found.situation) == :failed(found.error)
  }

  claim if result is none {
    every situation: List<Int> {
      if is_in_range(inputs, situation) { all_have_values(avoid, situation) }
    }
  }

  if avoid.is_empty() { return none }
  var batches = Batches.new(inputs)
  loop {
    invariant every situation: List<Int> {
      if batches.has(situation) { is_in_range(inputs, situation) }
    }

    invariant every situation: List<Int> {
      if is_in_range(inputs, situation) {
        batches.has(situation) or all_have_values(avoid, situation)
      }
    }

    listed = situations.sorted_by_size(try batches.next())
    for done, situation in listed {
      invariant every earlier in listed[..done] { all_have_values(avoid, earlier) }

      for condition in avoid {
        if truth(condition, situation) is :failed(error) {
          return Undefined { condition, situation, error }
        }
      }
    }
  }
}
