// Chooses the test cases for a settled rule.
import ./answers { Answer }
import ./avoiding { is_avoided }
import ./batches { Batches }
import ./fraction { Fraction }
import ./merging { agree, always_agree, outcome }
import ./narrowing { Inquiry }
import ./rule { Rule }
import ./searching
import ./situations { Situation, is_in_range }
import ./survey { Survey, agree_in_range, agree_unless_avoided }

// Why a situation is tested.
pub type Reason =
  | answered(sources: List<Text>)
  | readings_differ
  | range_end
  | smallest  // None of the other cases can come up in play.

pub data TestCase { situation: Situation, score: Fraction, reason: Reason }

spec fn passes(reading: Rule, cases: [TestCase]) -> Bool {
  every case in cases { outcome(reading, case.situation) == :points(case.score) }
}

fn score_alike(first: Rule, second: Rule, situation: [Int]) -> Bool {
  outcome(first, situation) == outcome(second, situation)
}

// Says that some reading fails in this situation, and in none that's `tested`.
spec fn is_needed(survey: Survey, rule: Rule, tested: [Situation], situation: [Int]) -> Bool {
  any other in survey.readings {
    not agree(rule, other, situation) and always_agree(rule, other, tested)
  }
}

// Returns the avoided situations that it takes to fail the readings which pass all that's `tested`.
fn last_resorts(survey: Survey, rule: Rule, tested: [Situation]) -> List<Situation> {
  claim every situation in result {
    survey.telling.has(situation) and is_needed(survey, rule, tested, situation)
  }

  claim every other in survey.readings {
    if always_agree(rule, other, result) and always_agree(rule, other, tested) {
      every each in survey.telling {
        agree(rule, other, each) or not is_avoided(survey.formula.avoid, each)
      }
    }
  }

  avoided = survey.telling.filter(each => is_avoided(survey.formula.avoid, each))
  if avoided.is_empty() { return [] }

  var passing = survey.readings.filter(other => tested.all(each => score_alike(rule, other, each)))
  var needed = List<Situation>()
  for done, situation in avoided {
    invariant every other in passing {
      survey.readings.has(other)
        and always_agree(rule, other, avoided[..done])
        and always_agree(rule, other, tested)
    }

    invariant every other in survey.readings {
      if always_agree(rule, other, needed) and always_agree(rule, other, tested) {
        passing.has(other)
      }
    }

    if passing.any(other => not score_alike(rule, other, situation)) {
      needed.push(situation)
      passing.retain(other => score_alike(rule, other, situation))
    }
  }

  needed
}

// Gives each situation that was answered, with where its answers are written.
fn answered(answers: [Answer]) -> Map<Situation, Reason> {
  claim every situation: List<Int> {
    result.has(situation) == any answer in answers { answer.situation == situation }
  }

  var reasons = Map<Situation, Reason>()
  for done, answer in answers {
    invariant every situation: List<Int> {
      reasons.has(situation) == any earlier in answers[..done] { earlier.situation == situation }
    }

    if edit reasons.get_or_insert(answer.situation, :answered([])) is :answered(sources) {
      sources.push(answer.source)
    }
  }

  reasons
}

// A situation that's already chosen keeps its place and its reason.
fn choose(edit chosen: Map<Situation, Reason>, situations: [Situation], reason: Reason) {
  claim every situation: List<Int> {
    chosen.has(situation) == ((old chosen).has(situation) or situations.has(situation))
  }

  for situation in situations {
    if not chosen.has(situation) { chosen[situation] = reason }
  }
}

pub fn test_cases(survey: Survey, answers: [Answer], rule: Rule) -> List<TestCase> {
  claim passes(rule, result)

  // A developer who builds any other reading will see a test fail.
  claim every other in survey.readings {
    if survey.readings.has(rule) and passes(other, result) {
      agree_in_range(survey.formula.inputs, rule, other)
    }
  }

  // Every situation that the designer ruled on is tested.
  claim every answer in answers {
    any case in result { case.situation == answer.situation }
  }

  // If any situation can come up in play, one that can is tested.
  claim every situation: List<Int> {
    if is_in_range(survey.formula.inputs, situation)
        and not is_avoided(survey.formula.avoid, situation) {
      any case in result { not is_avoided(survey.formula.avoid, case.situation) }
    }
  }

  // No test is made up outside the ranges, where its score would be a guess.
  claim every case in result {
    is_in_range(survey.formula.inputs, case.situation)
      or any answer in answers { answer.situation == case.situation }
  }

  // Nor is one made up that can't come up in play, unless nothing else could fail some reading.
  claim every case in result {
    if survey.readings.has(rule) and is_avoided(survey.formula.avoid, case.situation) {
      answers.any(answer => answer.situation == case.situation) or any other in survey.readings {
        not agree(rule, other, case.situation) and agree_unless_avoided(survey.formula, rule, other)
      }
    }
  }

  avoid = survey.formula.avoid
  var chosen = answered(answers)
  choose(edit chosen, survey.telling.filter(each => not is_avoided(avoid, each)), :readings_differ)
  tested = chosen.keys()
  prove every each in survey.telling { tested.has(each) or is_avoided(avoid, each) }
  prove every other in survey.readings {
    if survey.readings.has(rule) and always_agree(rule, other, tested) {
      agree_unless_avoided(survey.formula, rule, other)
    }
  }

  needed = last_resorts(survey, rule, tested)
  choose(edit chosen, needed, :readings_differ)
  ends = situations.range_ends(survey.formula.inputs).filter(each => not is_avoided(avoid, each))
  choose(edit chosen, ends, :range_end)
  if chosen.all((each, _) => is_avoided(avoid, each))
      and searching.smallest_unavoided(Batches.new(survey.formula.inputs), avoid)
        is some(smallest) {
    choose(edit chosen, [smallest], :smallest)
  }

  var cases = List<TestCase>()
  for situation, reason in take chosen {
    cases.push(TestCase { score: merging.known_score(rule, situation), situation, reason })
  }

  prove every each in tested {
    any case in cases { case.situation == each }
  }

  prove every each in needed {
    any case in cases { case.situation == each }
  }

  prove every other in survey.readings {
    if passes(other, cases) {
      always_agree(rule, other, tested) and always_agree(rule, other, needed)
    }
  }

  // Without this step, the proof takes over a minute.
  prove every other in survey.readings {
    if passes(other, cases) { always_agree(rule, other, survey.telling) }
  }

  cases
}

// A settled formula, the rule to print for it, and that rule's test cases.
pub type Ruling {
  pub readonly inquiry: read Inquiry,
  pub readonly rule: Rule,
  pub readonly cases: List<TestCase>,
}
  claim @inquiry.standing.verdict == :settled and @inquiry.standing.in_play.has(@rule)

pub fn Ruling.new(inquiry: Inquiry, take rule: Rule) -> Ruling {
  proved require inquiry.standing.verdict == :settled and inquiry.standing.in_play.has(rule)

  Ruling { inquiry, cases: test_cases(inquiry.survey, inquiry.answers, rule), rule }
}
