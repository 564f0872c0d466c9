// Chooses the question that `ask` puts next, given those that the designer has skipped.
import ./avoiding { is_avoided, is_no_worse }
import ./batches { Batches }
import ./merging { separates }
import ./narrowing { Inquiry }
import ./rule { Rule }
import ./searching { Wanted }
import ./situations { Input, Situation, is_in_range }

spec fn can_ask(
  readings: [Rule],
  inputs: [Input],
  skipped: Set<Situation>,
  situation: Situation,
) -> Bool {
  is_in_range(inputs, situation) and separates(readings, situation) and not skipped.has(situation)
}

// Returns none if there's nothing left to ask.
pub fn next_question(inquiry: Inquiry, skipped: Set<Situation>) -> Situation? {
  spec in_play = inquiry.standing.in_play
  spec inputs = inquiry.survey.formula.inputs
  spec avoid = inquiry.survey.formula.avoid

  // A question is in range, separates two readings in play, and wasn't skipped or answered.
  claim if result is some(question) {
    can_ask(in_play, inputs, skipped, question)
      and every answer in inquiry.answers { answer.situation != question }
  }

  // Skipping is only a dead end once all that could narrow the readings has been skipped.
  claim if result is none {
    every other: Situation { not can_ask(in_play, inputs, skipped, other) }
  }

  // The designer is only asked about an avoided situation when no other would help.
  claim every other: Situation {
    if result is some(question)
        and is_avoided(avoid, question)
        and can_ask(in_play, inputs, skipped, other) {
      is_avoided(avoid, other)
    }
  }

  // Apart from that, the present questions come first, and then the smallest of the others.
  claim every at, present in inquiry.standing.questions {
    if result is some(question)
        and inquiry.standing.questions.find_where(each => not skipped.has(each)) == at {
      question == present or (is_avoided(avoid, present) and not is_avoided(avoid, question))
    }
  }

  claim every other: Situation {
    if result is some(question) and can_ask(in_play, inputs, skipped, other) {
      result == inquiry.standing.questions.first_where(each => not skipped.has(each))
        or is_no_worse(avoid, question, other)
    }
  }

  // This saves searching the ranges of a formula that's settled or contradicted.
  first = try inquiry.standing.questions.first()
  formula = inquiry.survey.formula
  present = inquiry.standing.questions.first_where(each => not skipped.has(each))

  // If even the first question is avoided, so is every situation that separates two readings.
  prove every other: Situation {
    if can_ask(in_play, inputs, skipped, other) { is_no_worse(avoid, first, other) }
  }

  if present is some(question)
      and (not is_avoided(formula.avoid, question) or is_avoided(formula.avoid, first)) {
    return question
  }

  wanted = Wanted.separating(inquiry.standing.in_play, skipped)
  smallest = try searching.find_best(Batches.new(formula.inputs), formula.avoid, wanted)
  if is_avoided(formula.avoid, smallest) and present is some(question) {
    question
  } else {
    smallest
  }
}
