// A settled rule and its test cases.
import json { Json }
import unicode
import ./answers { Answer }
import ./avoiding { is_avoided }
import ./batches { Batches }
import ./formula { Formula }
import ./fraction { Fraction, Rounding }
import ./merging { agree, always_agree, outcome }
import ./narrowing { Inquiry }
import ./rule { Rule }
import ./searching
import ./situations { Input, Situation, is_in_range }
import ./survey { Survey, agree_in_range, agree_unless_avoided }
import ./wording

// Why a situation is tested.
pub type Reason =
  | answered(sources: List<Text>)
  | readings_differ
  | range_end
  | smallest  // None of the other cases can come up in play.

pub data TestCase { situation: Situation, score: Fraction, reason: Reason }

// Everything at its lowest, each input alone at its highest, and everything at its highest.
fn extremes(inputs: [Input]) -> List<Situation> {
  claim every situation in result { is_in_range(inputs, situation) }

  lowest = inputs.map(input => input.low)
  var found = [lowest] + List.filled(inputs.size, lowest) + [inputs.map(input => input.high)]
  for at, input in inputs { found[at + 1][at] = input.high }
  found
}

pub fn is_avoided_everywhere(formula: Formula) -> Bool {
  claim result == every situation: List<Int> {
    if is_in_range(formula.inputs, situation) { is_avoided(formula.avoid, situation) }
  }

  // The first test usually saves searching the ranges.
  extremes(formula.inputs).all(each => is_avoided(formula.avoid, each))
    and searching.smallest_unavoided(Batches.new(formula.inputs), formula.avoid) is none
}

spec fn passes(reading: Rule, cases: [TestCase]) -> Bool {
  every case in cases { outcome(reading, case.situation) == :points(case.score) }
}

fn score_alike(first: Rule, second: Rule, situation: [Int]) -> Bool {
  outcome(first, situation) == outcome(second, situation)
}

// Says that some reading fails in this situation, and in none that's `tested`.
spec fn is_needed(survey: Survey, rule: Rule, tested: [Situation], situation: [Int]) -> Bool {
  any other in survey.readings {
    not agree(rule, other, situation) and always_agree(rule, other, tested)
  }
}

// Returns the avoided situations that it takes to fail the readings which pass all that's `tested`.
fn last_resorts(survey: Survey, rule: Rule, tested: [Situation]) -> List<Situation> {
  claim every situation in result {
    survey.telling.has(situation) and is_needed(survey, rule, tested, situation)
  }

  claim every other in survey.readings {
    if always_agree(rule, other, result) and always_agree(rule, other, tested) {
      every each in survey.telling {
        agree(rule, other, each) or not is_avoided(survey.formula.avoid, each)
      }
    }
  }

  avoided = survey.telling.filter(each => is_avoided(survey.formula.avoid, each))
  if avoided.is_empty() { return [] }

  var passing = survey.readings.filter(other => tested.all(each => score_alike(rule, other, each)))
  var needed = List<Situation>()
  for done, situation in avoided {
    invariant every other in passing {
      survey.readings.has(other)
        and always_agree(rule, other, avoided[..done])
        and always_agree(rule, other, tested)
    }

    invariant every other in survey.readings {
      if always_agree(rule, other, needed) and always_agree(rule, other, tested) {
        passing.has(other)
      }
    }

    if passing.any(other => not score_alike(rule, other, situation)) {
      needed.push(situation)
      passing.retain(other => score_alike(rule, other, situation))
    }
  }

  needed
}

// Gives each situation that was answered, with where its answers are written.
fn answered(answers: [Answer]) -> Map<Situation, Reason> {
  claim every situation: List<Int> {
    result.has(situation) == any answer in answers { answer.situation == situation }
  }

  var reasons = Map<Situation, Reason>()
  for done, answer in answers {
    invariant every situation: List<Int> {
      reasons.has(situation) == any earlier in answers[..done] { earlier.situation == situation }
    }

    if edit reasons.get_or_insert(answer.situation, :answered([])) is :answered(sources) {
      sources.push(answer.source)
    }
  }

  reasons
}

// A situation that's already chosen keeps its place and its reason.
fn choose(edit chosen: Map<Situation, Reason>, situations: [Situation], reason: Reason) {
  claim every situation: List<Int> {
    chosen.has(situation) == ((old chosen).has(situation) or situations.has(situation))
  }

  for situation in situations {
    if not chosen.has(situation) { chosen[situation] = reason }
  }
}

pub fn test_cases(survey: Survey, answers: [Answer], rule: Rule) -> List<TestCase> {
  claim passes(rule, result)

  // A developer who builds any other reading will see a test fail.
  claim every other in survey.readings {
    if survey.readings.has(rule) and passes(other, result) {
      agree_in_range(survey.formula.inputs, rule, other)
    }
  }

  // Every situation that the designer ruled on is tested.
  claim every answer in answers {
    any case in result { case.situation == answer.situation }
  }

  // If any situation can come up in play, one that can is tested.
  claim every situation: List<Int> {
    if is_in_range(survey.formula.inputs, situation)
        and not is_avoided(survey.formula.avoid, situation) {
      any case in result { not is_avoided(survey.formula.avoid, case.situation) }
    }
  }

  // No test is made up outside the ranges, where its score would be a guess.
  claim every case in result {
    is_in_range(survey.formula.inputs, case.situation)
      or any answer in answers { answer.situation == case.situation }
  }

  // Nor is one made up that can't come up in play, unless nothing else could fail some reading.
  claim every case in result {
    if survey.readings.has(rule) and is_avoided(survey.formula.avoid, case.situation) {
      answers.any(answer => answer.situation == case.situation) or any other in survey.readings {
        not agree(rule, other, case.situation) and agree_unless_avoided(survey.formula, rule, other)
      }
    }
  }

  avoid = survey.formula.avoid
  var chosen = answered(answers)
  choose(edit chosen, survey.telling.filter(each => not is_avoided(avoid, each)), :readings_differ)
  tested = chosen.keys()
  prove every each in survey.telling { tested.has(each) or is_avoided(avoid, each) }
  prove every other in survey.readings {
    if survey.readings.has(rule) and always_agree(rule, other, tested) {
      agree_unless_avoided(survey.formula, rule, other)
    }
  }

  needed = last_resorts(survey, rule, tested)
  choose(edit chosen, needed, :readings_differ)
  ends = extremes(survey.formula.inputs).filter(each => not is_avoided(avoid, each))
  choose(edit chosen, ends, :range_end)
  if chosen.all((each, _) => is_avoided(avoid, each))
      and searching.smallest_unavoided(Batches.new(survey.formula.inputs), avoid)
        is some(smallest) {
    choose(edit chosen, [smallest], :smallest)
  }

  cases = chosen.map((situation, reason) => TestCase {
    situation,
    score: merging.known_score(rule, situation),
    reason,
  })

  prove every each in tested {
    any case in cases { case.situation == each }
  }

  prove every each in needed {
    any case in cases { case.situation == each }
  }

  prove every other in survey.readings {
    if passes(other, cases) {
      always_agree(rule, other, tested) and always_agree(rule, other, needed)
    }
  }

  // Without this step, the proof takes over a minute.
  prove every other in survey.readings {
    if passes(other, cases) { always_agree(rule, other, survey.telling) }
  }

  cases
}

fn reason_text(reason: Reason) -> Text {
  match reason {
    :answered(sources) => "answered at {sources.join(", ")}"
    :readings_differ => "readings differ here"
    :range_end => "ends of the ranges"
    :smallest => "smallest situation"
  }
}

// Gives the meaning of each way of rounding that the rule uses, by its name.
fn roundings(rule: Rule) -> Map<Text, Text> {
  used = Rounding.all.filter(rounding => rule.has_rounding(rounding))
  Map.of(used, rounding => (rounding.name, rounding.meaning))
}

// Gives the options in play of each convention that the formula names.
fn options_in_play(inquiry: Inquiry) -> Map<Text, List<Text>> {
  Map.of(inquiry.survey.formula.conventions, each => (each.name, each.options_in(inquiry.settings)))
}

// In a settled formula, all the other readings in play equal the rule.
fn merged_with(inquiry: Inquiry) -> Int { inquiry.standing.in_play.size - 1 }

fn cases_table(inquiry: Inquiry, rule: Rule) -> Text {
  inputs = inquiry.survey.formula.inputs
  var rows: List<List<Text>> = [inputs.map(input => input.name) + ["score", "why"]]
  for case in test_cases(inquiry.survey, inquiry.answers, rule) {
    values = List.filled_by(inputs.size, at => inputs[at].value_text(case.situation[at]))
    rows.push(values + ["{case.score}", reason_text(case.reason)])
  }

  unicode.format_table(rows, List.filled(inputs.size + 1, unicode.Align.right))
}

pub fn text(inquiry: Inquiry, rule: Rule) -> Text {
  proved require inquiry.standing.verdict == :settled and inquiry.standing.in_play.has(rule)

  inputs = inquiry.survey.formula.inputs
  ranges = inputs.map(input => "{input.name} {input.range_text()}").join(", ")
  var lines: List<Text> = [
    "{inquiry.survey.formula.name}{if inputs.is_empty() { "" } else { ", for {ranges}" }}",
    "  The score begins at 0, and keeps its exact fraction unless a step rounds it.",
  ]

  for at, step in rule.steps {
    lines.push("    {at + 1}. {wording.step_text(inputs, step)}")
  }

  for name, meaning in roundings(rule) { lines.push("  `{name}` rounds a number {meaning}.") }
  for name, options in options_in_play(inquiry) {
    lines.push("  The convention `{name}` is {options.join(" or ")}.")
  }

  twins = merged_with(inquiry)
  if twins > 0 {
    lines.push(
      "  This equals {twins.with_noun("other reading", "other readings")} in these ranges. Check again if they grow."
    )
  }

  lines.push("\n  Test cases:")
  for row in cases_table(inquiry, rule).lines() { lines.push("    {row}") }
  lines.join("\n") + "\n"
}

// A score is text, such as "2.5" or "7/3", since a JSON number can't hold every one exactly.
data ExportedCase { inputs: Map<Text, Int>, score: Text }
data ExportedInput { name: Text, low: Int, high: Int }

pub data Exported {
  formula: Text,
  inputs: List<ExportedInput>,
  steps: List<Text>,
  roundings: Map<Text, Text>,
  merged_with: Int,
  conventions: Map<Text, List<Text>>?,  // The key is left out if the formula names none.
  tests: List<ExportedCase>,
}

pub Exported is Json

pub fn exported(inquiry: Inquiry, rule: Rule) -> Exported {
  proved require inquiry.standing.verdict == :settled and inquiry.standing.in_play.has(rule)

  inputs = inquiry.survey.formula.inputs
  var tests = List<ExportedCase>()
  for case in test_cases(inquiry.survey, inquiry.answers, rule) {
    var values = Map<Text, Int>()
    for at, input in inputs { values[input.name] = case.situation[at] }
    tests.push(ExportedCase { inputs: values, score: "{case.score}" })
  }

  options = options_in_play(inquiry)
  Exported {
    formula: inquiry.survey.formula.name,
    inputs: inputs.map(each => ExportedInput { name: each.name, low: each.low, high: each.high }),
    steps: rule.steps.map(step => wording.step_text(inputs, step)),
    roundings: roundings(rule),
    merged_with: merged_with(inquiry),
    conventions: if options.is_empty() { none } else { options },
    tests,
  }
}
