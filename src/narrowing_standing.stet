// Where the answers leave a formula, and the rules that every Inquiry is held to.
part of narrowing

// Readings that agree in every situation. The first one stands for them all.
pub type Group = List<Rule>

pub type Verdict = contradicted | open | settled

pub data Standing {
  verdict: Verdict,
  in_play: List<Rule>,
  groups: List<Group>,         // These divide up the readings in play.
  questions: List<Situation>,  // The smallest comes first, and any that are avoided come last.
}

spec fn are_the_readings_in_play(
  survey: Survey,
  answers: [Answer],
  settings: Settings,
  readings: [Rule],
) -> Bool {
  (every reading in readings {
    survey.readings.has(reading) and is_in_play(survey, answers, settings, reading)
  })
    and every reading in survey.readings {
      if is_in_play(survey, answers, settings, reading) { readings.has(reading) }
    }
}

spec fn questions_separate_readings(formula: Formula, standing: Standing) -> Bool {
  every question in standing.questions {
    is_in_range(formula.inputs, question) and separates(standing.in_play, question)
  }
}

// No two readings in play could be told apart by a better question.
spec fn questions_are_the_smallest(formula: Formula, standing: Standing) -> Bool {
  are_smallest(formula.inputs, formula.avoid, standing.in_play, standing.questions)
}

// A question that can't come up in play is only there for readings that no other could part.
spec fn avoided_questions_are_last_resorts(formula: Formula, standing: Standing) -> Bool {
  every question in standing.questions {
    if is_avoided(formula.avoid, question) {
      any first in standing.in_play {
        any second in standing.in_play {
          not agree(first, second, question) and agree_unless_avoided(formula, first, second)
        }
      }
    }
  }
}

// The groups hold every reading in play, once each, and nothing else.
spec fn groups_divide_the_readings(standing: Standing) -> Bool {
  standing.groups.sum(group => group.size) == standing.in_play.size
    and (every reading in standing.in_play {
      any group in standing.groups { group.has(reading) }
    })
    and every group in standing.groups {
      group.size > 0 and every reading in group { standing.in_play.has(reading) }
    }
}

spec fn all_agree_in_range(formula: Formula, readings: [Rule]) -> Bool {
  every first in readings {
    every second in readings { agree_in_range(formula.inputs, first, second) }
  }
}

spec fn merged_readings_agree(formula: Formula, standing: Standing) -> Bool {
  every group in standing.groups { all_agree_in_range(formula, group) }
}

spec fn questions_tell_groups_apart(standing: Standing) -> Bool {
  every a in 0..standing.groups.size {
    every b in 0..a {
      every first in standing.groups[a] {
        every second in standing.groups[b] {
          not merging.always_agree(first, second, standing.questions)
        }
      }
    }
  }
}

// A formula is only settled if it has a reading in play, and no question left.
spec fn verdict_is_not_a_guess(standing: Standing) -> Bool {
  (standing.verdict == :contradicted) == (standing.in_play.size == 0)
    and (standing.verdict == :open) == (standing.questions.size > 0)
}

// Readings that the questions can't tell apart are the same.
pub spec fn questions_leave_nothing_open(formula: Formula, standing: Standing) -> Bool {
  every first in standing.in_play {
    every second in standing.in_play {
      if merging.always_agree(first, second, standing.questions) {
        agree_in_range(formula.inputs, first, second)
      }
    }
  }
}

// These promises follow from an Inquiry's rules, so they needn't be among them.
pub proof fn promises_follow(inquiry: Inquiry) {
  spec formula = inquiry.survey.formula
  spec answers = inquiry.answers
  spec standing = inquiry.standing

  // No reading in play goes against an answer, and nothing that was answered is asked again.
  claim every reading in standing.in_play { fits_all(reading, answers) }
  claim every answer in answers { not standing.questions.has(answer.situation) }

  claim questions_leave_nothing_open(formula, standing)

  // A settled formula has just one rule.
  claim if standing.verdict == :settled {
    standing.in_play.size > 0 and all_agree_in_range(formula, standing.in_play)
  }
}
