// Narrows a formula's readings by the answers, and works out what's left to ask.
import bitset { BitSet }
import ./answers { Answer }
import ./avoiding { is_avoided }
import ./conventions { Settings }
import ./merging { agree, outcome, separates }
import ./rule { Rule }
import ./situations { Situation, is_in_range }
import ./formula { Formula }
import ./survey { Survey, agree_in_range, agree_unless_avoided, are_smallest, stay_smallest }

part narrowing_standing

pub spec fn fits_all(reading: Rule, answers: [Answer]) -> Bool {
  every answer in answers { outcome(reading, answer.situation) == :points(answer.score) }
}

pub fn fits(reading: Rule, answer: Answer) -> Bool {
  outcome(reading, answer.situation) == :points(answer.score)
}

// Says that under this setting, the formula has a reading that fits the answers.
pub spec fn allows(survey: Survey, answers: [Answer], setting: Int) -> Bool {
  any at in 0..survey.readings.size {
    survey.given_by[at].has(setting) and fits_all(survey.readings[at], answers)
  }
}

// Returns the settings that a formula's own answers allow.
pub fn allowed(survey: Survey, answers: [Answer]) -> Settings {
  claim every setting: Int { result.has(setting) == allows(survey, answers, setting) }

  var settings = BitSet.new()
  for at, reading in survey.readings {
    // The first test saves scoring a reading that could add nothing.
    if not settings.has_all(survey.given_by[at]) and answers.all(answer => fits(reading, answer)) {
      settings.add_all(survey.given_by[at])
    }
  }

  settings
}

// Says that the reading fits the answers, and that one of these settings gives it.
pub spec fn is_in_play(
  survey: Survey,
  answers: [Answer],
  settings: Settings,
  reading: Rule,
) -> Bool {
  fits_all(reading, answers) and any at in 0..survey.readings.size {
    survey.readings[at] == reading and survey.given_by[at].has_any(settings)
  }
}

// These are positions among the survey's readings.
pub fn positions_in_play(survey: Survey, answers: [Answer], settings: Settings) -> List<Size> {
  claim every at in result { at < survey.readings.size }
  claim every at in 0..survey.readings.size {
    result.has(at)
      == (survey.given_by[at].has_any(settings) and fits_all(survey.readings[at], answers))
  }

  positions: List<Size> = List.filled_by(survey.readings.size, at => at)
  positions.filter(
    at => survey.given_by[at].has_any(settings)
      and answers.all(answer => fits(survey.readings[at], answer))
  )
}

fn readings_in_play(survey: Survey, answers: [Answer], settings: Settings) -> List<Rule> {
  claim are_the_readings_in_play(survey, answers, settings, result)

  positions_in_play(survey, answers, settings).map(at => survey.readings[at])
}

spec fn is_led_by(readings: [Rule], leaders: [Size], leader: Size, reading: Rule) -> Bool {
  any at in 0..readings.size { readings[at] == reading and leaders[at] == leader }
}

spec fn are_led_apart(readings: [Rule], leaders: [Size], first: Rule, second: Rule) -> Bool {
  any a in 0..readings.size {
    any b in 0..readings.size {
      readings[a] == first and readings[b] == second and leaders[a] != leaders[b]
    }
  }
}

fn groups_of(readings: [Rule], leaders: [Size]) -> List<Group> {
  require readings.size == leaders.size
  claim every group in result {
    any leader in leaders {
      every reading in group { is_led_by(readings, leaders, leader, reading) }
    }
  }

  claim every group in result { group.size > 0 }
  claim every reading in readings {
    any group in result { group.has(reading) }
  }

  claim result.sum(group => group.size) == readings.size
  claim every a in 0..result.size {
    every b in 0..a {
      every first in result[a] {
        every second in result[b] { are_led_apart(readings, leaders, first, second) }
      }
    }
  }

  var by_leader = Map<Size, Group>()
  for at, leader in leaders {
    invariant every key, group in by_leader {
      leaders.has(key) and every reading in group { is_led_by(readings, leaders, key, reading) }
    }

    invariant every _, group in by_leader { group.size > 0 }
    invariant every a in 0..at {
      by_leader.get(leaders[a]) is some(group) and group.has(readings[a])
    }

    invariant by_leader.values().sum(group => group.size) == at

    by_leader.get_or_insert(leader, []).push(readings[at])
  }

  by_leader.values()
}

// One formula, the answers about it, and where they leave it. However it's made, it's held to these
// rules, which narrowing_standing.stet spells out.
pub type Inquiry {
  pub readonly survey: Frozen<Survey>,  // It's shared, since it can take gigabytes.
  pub readonly answers: List<Answer>,
  pub readonly settings: Settings,  // These are the ones in play.
  pub readonly standing: Standing,
}
  claim are_the_readings_in_play(@survey, @answers, @settings, @standing.in_play)
  claim questions_separate_readings(@survey.formula, @standing)
  claim questions_are_the_smallest(@survey.formula, @standing)
  claim avoided_questions_are_last_resorts(@survey.formula, @standing)
  claim groups_divide_the_readings(@standing)
  claim merged_readings_agree(@survey.formula, @standing)
  claim questions_tell_groups_apart(@standing)
  claim verdict_is_not_a_guess(@standing)

pub fn Inquiry.name(self) -> Str { @survey.formula.name }

pub fn Inquiry.avoids(self, situation: [Int]) -> Bool {
  is_avoided(@survey.formula.avoid, situation)
}

// Takes the answers that are about the survey's formula, and ignores the others.
pub fn about(survey: Survey, all_answers: [Answer]) -> List<Answer> {
  claim every answer: Answer {
    result.has(answer) == (all_answers.has(answer) and answer.formula == survey.formula.name)
  }

  all_answers.filter(answer => answer.formula == survey.formula.name)
}

// The answers have to be about the survey's formula. `settings` are those in play.
pub fn narrow(
  take survey: Frozen<Survey>,
  take answers: List<Answer>,
  take settings: Settings,
) -> Inquiry {
  claim identical(result.survey, old survey) and identical(result.settings, old settings)
  claim identical(result.answers, old answers)

  spec inputs = survey.formula.inputs
  spec avoid = survey.formula.avoid
  in_play = readings_in_play(survey, answers, settings)
  merged = merging.merge(in_play, survey.telling, survey.formula.avoid) catch _ {
    panic("the survey has scored these")
  }

  // Without this step, the proof takes over a minute.
  proof stay_smallest(inputs, avoid, survey.readings, survey.telling, in_play, merged.telling)
  prove every first in in_play {
    every second in in_play {
      if are_led_apart(in_play, merged.leaders, first, second) {
        not merging.always_agree(first, second, merged.telling)
      }
    }
  }

  prove every first in in_play {
    every second in in_play {
      if every each in survey.telling { agree(first, second, each) or is_avoided(avoid, each) } {
        agree_unless_avoided(survey.formula, first, second)
      }
    }
  }

  verdict: Verdict = if in_play.is_empty() {
    :contradicted
  } else if merged.telling.is_empty() {
    :settled
  } else {
    :open
  }

  groups = groups_of(in_play, merged.leaders)
  standing = Standing { verdict, in_play, groups, questions: merged.telling }
  prove avoided_questions_are_last_resorts(survey.formula, standing)
  Inquiry { survey, answers, settings, standing }
}

pub fn Inquiry.new(
  take survey: Frozen<Survey>,
  all_answers: [Answer],
  take settings: Settings,
) -> Inquiry {
  claim identical(result.survey, old survey) and identical(result.settings, old settings)
  claim result.answers == about(result.survey, all_answers)

  answers = about(survey, all_answers)
  narrow(survey, answers, settings)
}
