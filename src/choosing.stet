// Chooses the question that `ask` puts next, given those that the designer has skipped.
import ./merging { outcome, separates }
import ./narrowing { Inquiry }
import ./rule { Rule }
import ./situations { Input, Situation, is_in_range, magnitude }

spec fn can_ask(
  readings: [Rule],
  inputs: [Input],
  skipped: Set<Situation>,
  situation: Situation,
) -> Bool {
  is_in_range(inputs, situation) and separates(readings, situation) and not skipped.has(situation)
}

fn disagree(readings: [Rule], situation: [Int]) -> Bool {
  claim result == separates(readings, situation)

  first = outcome(readings.first() else return false, situation)
  readings.any(reading => outcome(reading, situation) != first)
}

// Large ranges are searched a half at a time, as they are in a survey.
fn find_smallest(
  readings: [Rule],
  inputs: [Input],
  skipped: Set<Situation>,
  most_listed: Size = situations.most_listed,
) -> Situation? {
  claim if result is some(found) { can_ask(readings, inputs, skipped, found) }
  claim every other: Situation {
    if can_ask(readings, inputs, skipped, other) {
      result is some(found) and magnitude(found) <= magnitude(other)
    }
  }

  is_small = situations.count(inputs) is some(count) and count <= most_listed
  candidates = if not is_small and situations.halves(inputs) is some((lower, upper)) {
    var best = List<Situation>()
    if find_smallest(readings, lower, skipped, most_listed) is some(found) { best.push(found) }
    if find_smallest(readings, upper, skipped, most_listed) is some(found) { best.push(found) }
    situations.sorted_by_size(best)
  } else {
    situations.smallest_first(inputs)
  }

  candidates.first_where(each => not skipped.has(each) and disagree(readings, each))
}

// Returns none if there's nothing left to ask.
pub fn next_question(inquiry: Inquiry, skipped: Set<Situation>) -> Situation? {
  spec in_play = inquiry.standing.in_play
  spec inputs = inquiry.survey.formula.inputs

  // A question is in range, separates two readings in play, and wasn't skipped or answered.
  claim if result is some(question) {
    can_ask(in_play, inputs, skipped, question)
      and every answer in inquiry.answers { answer.situation != question }
  }

  // Skipping is only a dead end once all that could narrow the readings has been skipped.
  claim if result is none {
    every other: Situation { not can_ask(in_play, inputs, skipped, other) }
  }

  // The present questions come first, and then the smallest of the other situations.
  claim match inquiry.standing.questions.first_where(each => not skipped.has(each)) {
    some(present) => result == present
    none => every other: Situation {
      if result is some(question) and can_ask(in_play, inputs, skipped, other) {
        magnitude(question) <= magnitude(other)
      }
    }
  }

  // This saves searching the ranges of a formula that's settled or contradicted.
  if inquiry.standing.questions.is_empty() { return none }
  if inquiry.standing.questions.first_where(each => not skipped.has(each)) is some(present) {
    return present
  }

  find_smallest(inquiry.standing.in_play, inquiry.survey.formula.inputs, skipped)
}
