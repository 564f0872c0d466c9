// Finds the rules that rest on answers about avoided situations, which the designer may have made
// up.
import ./answers { Answer }
import ./avoiding { is_avoided, is_no_worse }
import ./conventions { Settings }
import ./merging { agree }
import ./narrowing { is_in_play }
import ./rule { Rule }
import ./situations { Situation, is_in_range }
import ./survey { Survey }
import ./ties { Tie }

// Returns the answers about the tied formulas that aren't about avoided situations.
fn unavoided_answers(tie: Tie) -> List<Answer> {
  claim every answer: Answer {
    result.has(answer) == any inquiry in tie.inquiries {
      inquiry.answers.has(answer) and not inquiry.avoids(answer.situation)
    }
  }

  tie.inquiries.flat_map(
    inquiry => inquiry.answers.filter(answer => not inquiry.avoids(answer.situation))
  )
}

// Says that the situation can come up, and that two readings in play differ there.
spec fn is_left_open(
  survey: Survey,
  answers: [Answer],
  settings: Settings,
  situation: [Int],
) -> Bool {
  is_in_range(survey.formula.inputs, situation)
    and not is_avoided(survey.formula.avoid, situation)
    and any first in survey.readings {
      any second in survey.readings {
        is_in_play(survey, answers, settings, first)
          and is_in_play(survey, answers, settings, second)
          and not agree(first, second, situation)
      }
    }
}

fn smallest_left_open(survey: Frozen<Survey>, answers: [Answer], settings: Settings) -> Situation? {
  claim if result is some(found) { is_left_open(survey, answers, settings, found) }
  claim every other: List<Int> {
    if is_left_open(survey, answers, settings, other) {
      result is some(found) and is_no_worse(survey.formula.avoid, found, other)
    }
  }

  standing = narrowing.narrow(survey, answers, settings).standing
  prove every other: List<Int> {
    if is_left_open(survey, answers, settings, other) {
      any question in standing.questions { is_no_worse(survey.formula.avoid, question, other) }
    }
  }

  first = try standing.questions.first()
  if is_avoided(survey.formula.avoid, first) { none } else { first }
}

// For each member of the tie that's settled, this gives the smallest situation that isn't avoided
// and that the unavoided answers alone would leave open, if there is one.
pub fn left_open(tie: Tie) -> List<Situation?> {
  unavoided = unavoided_answers(tie)

  // This saves narrowing the readings again.
  if unavoided.size == tie.inquiries.sum(each => each.answers.size) {
    return List.filled(tie.inquiries.size, none)
  }

  settings = ties.settings_in_play(tie.inquiries.map(each => each.survey), unavoided)
  tie.inquiries.map(each => if each.standing.verdict == :settled {
    smallest_left_open(each.survey, narrowing.about(each.survey, unavoided), settings)
  } else {
    none
  })
}
