// Narrows a formula's readings by the answers, and works out what's left to ask.
import bitset { BitSet }
import ./answers { Answer }
import ./avoiding { is_avoided }
import ./conventions { Settings }
import ./merging { agree, outcome, separates }
import ./rule { Rule }
import ./situations { Situation, is_in_range }
import ./survey { Survey, agree_in_range, agree_unless_avoided, are_smallest, stay_smallest }

pub spec fn fits_all(reading: Rule, answers: [Answer]) -> Bool {
  every answer in answers { outcome(reading, answer.situation) == :points(answer.score) }
}

pub fn fits(reading: Rule, answer: Answer) -> Bool {
  outcome(reading, answer.situation) == :points(answer.score)
}

// Says that under this setting, the formula has a reading that fits the answers.
pub spec fn allows(survey: Survey, answers: [Answer], setting: Int) -> Bool {
  any at in 0..survey.readings.size {
    survey.given_by[at].has(setting) and fits_all(survey.readings[at], answers)
  }
}

// Returns the settings that a formula's own answers allow.
pub fn allowed(survey: Survey, answers: [Answer]) -> Settings {
  claim every setting: Int { result.has(setting) == allows(survey, answers, setting) }

  var settings = BitSet.new()
  for at, reading in survey.readings {
    // The first test saves scoring a reading that could add nothing.
    if not settings.has_all(survey.given_by[at]) and answers.all(answer => fits(reading, answer)) {
      settings.add_all(survey.given_by[at])
    }
  }

  settings
}

// Says that the reading fits the answers, and that one of these settings gives it.
pub spec fn is_in_play(
  survey: Survey,
  answers: [Answer],
  settings: Settings,
  reading: Rule,
) -> Bool {
  fits_all(reading, answers) and any at in 0..survey.readings.size {
    survey.readings[at] == reading and survey.given_by[at].has_any(settings)
  }
}

// These are positions among the survey's readings.
pub fn positions_in_play(survey: Survey, answers: [Answer], settings: Settings) -> List<Size> {
  claim every at in result { at < survey.readings.size }
  claim every at in 0..survey.readings.size {
    result.has(at)
      == (survey.given_by[at].has_any(settings) and fits_all(survey.readings[at], answers))
  }

  positions: List<Size> = List.filled_by(survey.readings.size, at => at)
  positions.filter(
    at => survey.given_by[at].has_any(settings)
      and answers.all(answer => fits(survey.readings[at], answer))
  )
}

fn readings_in_play(survey: Survey, answers: [Answer], settings: Settings) -> List<Rule> {
  claim every reading in result {
    survey.readings.has(reading) and is_in_play(survey, answers, settings, reading)
  }

  claim every reading in survey.readings {
    if is_in_play(survey, answers, settings, reading) { result.has(reading) }
  }

  positions_in_play(survey, answers, settings).map(at => survey.readings[at])
}

// Readings that agree in every situation. The first one stands for them all.
pub type Group = List<Rule>

pub type Verdict = contradicted | open | settled

pub data Standing {
  verdict: Verdict,
  in_play: List<Rule>,
  groups: List<Group>,         // These divide up the readings in play.
  questions: List<Situation>,  // The smallest comes first, and any that are avoided come last.
}

spec fn is_led_by(readings: [Rule], leaders: [Size], leader: Size, reading: Rule) -> Bool {
  any at in 0..readings.size { readings[at] == reading and leaders[at] == leader }
}

spec fn are_led_apart(readings: [Rule], leaders: [Size], first: Rule, second: Rule) -> Bool {
  any a in 0..readings.size {
    any b in 0..readings.size {
      readings[a] == first and readings[b] == second and leaders[a] != leaders[b]
    }
  }
}

fn groups_of(readings: [Rule], leaders: [Size]) -> List<Group> {
  require readings.size == leaders.size
  claim every group in result {
    any leader in leaders {
      every reading in group { is_led_by(readings, leaders, leader, reading) }
    }
  }

  claim every group in result { group.size > 0 }
  claim every reading in readings {
    any group in result { group.has(reading) }
  }

  claim result.sum(group => group.size) == readings.size
  claim every a in 0..result.size {
    every b in 0..a {
      every first in result[a] {
        every second in result[b] { are_led_apart(readings, leaders, first, second) }
      }
    }
  }

  var by_leader = Map<Size, Group>()
  for at, leader in leaders {
    invariant every key, group in by_leader {
      leaders.has(key) and every reading in group { is_led_by(readings, leaders, key, reading) }
    }

    invariant every _, group in by_leader { group.size > 0 }
    invariant every a in 0..at {
      by_leader.get(leaders[a]) is some(group) and group.has(readings[a])
    }

    invariant by_leader.values().sum(group => group.size) == at

    by_leader.get_or_insert(leader, []).push(readings[at])
  }

  by_leader.values()
}

// The answers have to be about the survey's formula. `settings` are those in play.
pub fn narrow(survey: Survey, answers: [Answer], settings: Settings) -> Standing {
  spec inputs = survey.formula.inputs
  spec avoid = survey.formula.avoid

  // A reading is in play exactly when it fits every answer, and a setting in play gives it.
  claim every reading in result.in_play {
    survey.readings.has(reading) and is_in_play(survey, answers, settings, reading)
  }

  claim every reading in survey.readings {
    if is_in_play(survey, answers, settings, reading) { result.in_play.has(reading) }
  }

  // Every question is in range, and separates two readings in play.
  claim every question in result.questions {
    is_in_range(inputs, question) and separates(result.in_play, question)
  }

  // No two readings in play could be told apart by a better question.
  claim are_smallest(inputs, avoid, result.in_play, result.questions)

  // A question that can't come up in play is only there for readings that no other could part.
  claim every question in result.questions {
    if is_avoided(avoid, question) {
      any first in result.in_play {
        any second in result.in_play {
          not agree(first, second, question) and agree_unless_avoided(survey.formula, first, second)
        }
      }
    }
  }

  // The designer is never asked something that they've answered.
  claim every answer in answers { not result.questions.has(answer.situation) }

  // The questions leave nothing open: readings that they can't tell apart are the same.
  claim every first in result.in_play {
    every second in result.in_play {
      if merging.always_agree(first, second, result.questions) {
        agree_in_range(inputs, first, second)
      }
    }
  }

  // Readings are only merged if they agree on every input in range.
  claim every group in result.groups {
    every first in group {
      every second in group { agree_in_range(inputs, first, second) }
    }
  }

  // The groups hold every reading in play, once each, and nothing else.
  claim every reading in result.in_play {
    any group in result.groups { group.has(reading) }
  }

  claim every group in result.groups {
    group.size > 0 and every reading in group { result.in_play.has(reading) }
  }

  claim result.groups.sum(group => group.size) == result.in_play.size

  // Two groups really differ, and one of the questions shows it.
  claim every a in 0..result.groups.size {
    every b in 0..a {
      every first in result.groups[a] {
        every second in result.groups[b] {
          not merging.always_agree(first, second, result.questions)
        }
      }
    }
  }

  // Nothing is guessed. The answers are contradicted exactly when no reading is in play, and a
  // formula is only settled if all of its readings in play are the same rule.
  claim (result.verdict == :contradicted)
    == every reading in survey.readings { not is_in_play(survey, answers, settings, reading) }
  claim (result.verdict == :open) == (result.questions.size > 0)
  claim if result.verdict == :settled {
    result.in_play.size > 0 and every first in result.in_play {
      every second in result.in_play { agree_in_range(inputs, first, second) }
    }
  }

  in_play = readings_in_play(survey, answers, settings)
  merged = merging.merge(in_play, survey.telling, survey.formula.avoid) catch _ {
    panic("the survey has scored these")
  }

  // Without this step, the proof takes over a minute.
  proof stay_smallest(inputs, avoid, survey.readings, survey.telling, in_play, merged.telling)
  prove every first in in_play {
    every second in in_play {
      if are_led_apart(in_play, merged.leaders, first, second) {
        not merging.always_agree(first, second, merged.telling)
      }
    }
  }

  verdict: Verdict = if in_play.is_empty() {
    :contradicted
  } else if merged.telling.is_empty() {
    :settled
  } else {
    :open
  }

  Standing {
    verdict,
    in_play,
    groups: groups_of(in_play, merged.leaders),
    questions: merged.telling,
  }
}

// One formula, the answers about it, and where they leave it. However it's made, it's held to all
// that `narrow` claims. That's spelled out, since the proof is lost if a claim here calls `narrow`.
pub type Inquiry {
  pub readonly survey: Survey,
  pub readonly answers: List<Answer>,
  pub readonly settings: Settings,  // These are the ones in play.
  pub readonly standing: Standing,
}
  claim every reading in @standing.in_play { fits_all(reading, @answers) }
  claim every question in @standing.questions {
    is_in_range(@survey.formula.inputs, question) and separates(@standing.in_play, question)
  }
  claim every reading in @survey.readings {
    @standing.in_play.has(reading) == is_in_play(@survey, @answers, @settings, reading)
  }
  claim (@standing.verdict == :contradicted) == (@standing.in_play.size == 0)
  claim every first in @standing.in_play {
    every second in @standing.in_play {
      if merging.always_agree(first, second, @standing.questions) {
        agree_in_range(@survey.formula.inputs, first, second)
      }
    }
  }
  claim are_smallest(
    @survey.formula.inputs, @survey.formula.avoid, @standing.in_play, @standing.questions,
  )
  claim every reading in @standing.in_play { @survey.readings.has(reading) }
  claim every answer in @answers { not @standing.questions.has(answer.situation) }
  claim every question in @standing.questions {
    if is_avoided(@survey.formula.avoid, question) {
      any first in @standing.in_play {
        any second in @standing.in_play {
          not agree(first, second, question)
            and agree_unless_avoided(@survey.formula, first, second)
        }
      }
    }
  }

  // Its groups hold every reading in play, once each, and nothing else.
  claim every reading in @standing.in_play {
    any group in @standing.groups { group.has(reading) }
  }
  claim every group in @standing.groups {
    group.size > 0 and every reading in group { @standing.in_play.has(reading) }
  }
  claim @standing.groups.sum(group => group.size) == @standing.in_play.size

  // Readings in one group agree on every input in range, and a question tells any others apart.
  claim every group in @standing.groups {
    every first in group {
      every second in group { agree_in_range(@survey.formula.inputs, first, second) }
    }
  }
  claim every a in 0..@standing.groups.size {
    every b in 0..a {
      every first in @standing.groups[a] {
        every second in @standing.groups[b] {
          not merging.always_agree(first, second, @standing.questions)
        }
      }
    }
  }

  // It's open exactly when a question parts two readings in play, and settled only if all agree.
  claim (@standing.verdict == :open) == (@standing.questions.size > 0)
  claim if @standing.verdict == :settled {
    every first in @standing.in_play {
      every second in @standing.in_play { agree_in_range(@survey.formula.inputs, first, second) }
    }
  }

pub fn Inquiry.avoids(self, situation: [Int]) -> Bool {
  is_avoided(@survey.formula.avoid, situation)
}

// Takes the answers that are about the survey's formula, and ignores the others.
pub fn about(survey: Survey, all_answers: [Answer]) -> List<Answer> {
  claim every answer: Answer {
    result.has(answer) == (all_answers.has(answer) and answer.formula == survey.formula.name)
  }

  all_answers.filter(answer => answer.formula == survey.formula.name)
}

pub fn Inquiry.new(take survey: Survey, all_answers: [Answer], take settings: Settings) -> Inquiry {
  claim identical(result.survey, old survey) and identical(result.settings, old settings)
  claim result.answers == about(result.survey, all_answers)

  answers = about(survey, all_answers)
  Inquiry { standing: narrow(survey, answers, settings), survey, answers, settings }
}
