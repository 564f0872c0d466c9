// The text that the commands print.
import json { Json }
import unicode
import ./answers
import ./avoiding { Undefined }
import ./conflicts { Conflict }
import ./conventions { Convention, Settings }
import ./formula { Formula, Label }
import ./fraction { Fraction, Rounding }
import ./merging { Unscorable, separates }
import ./narrowing { Inquiry }
import ./rule { Rule }
import ./ruling { Reason, Ruling, TestCase }
import ./situations { Input, Situation, is_in_range }
import ./survey { Survey }
import ./ties { Tie }
import ./ways
import ./wording

part report_rules

pub fn readings(inquiry: Inquiry) -> Text {
  Inquiry { survey, standing, .. } = inquiry
  total = survey.readings.size
  left = if standing.in_play.size < total { "{standing.in_play.size} in play, " } else { "" }
  situation_count = survey.situation_count().with_noun("situation", "situations")
  var text = "{survey.formula.name}: {total.with_noun("reading", "readings")}, {left}"
    + "{standing.groups.size} distinct over {situation_count}\n"

  for at, group in standing.groups {
    for member, reading in group {
      marker = if member == 0 { "{at + 1}." } else { "=" }
      text.add("{marker.pad_start(5)} {wording.rule_text(survey.formula.inputs, reading)}\n")
    }
  }

  text
}

fn when_text(inputs: [Input], situation: [Int]) -> Text {
  if inputs.is_empty() { "" } else { " when {situations.describe(inputs, situation)}" }
}

pub fn unscorable(formula: Formula, problem: Unscorable) -> Text {
  reading = wording.rule_text(formula.inputs, problem.reading)
  place = when_text(formula.inputs, problem.situation)
  "{formula.name}: the reading `{reading}` {problem.error.message}{place}"
}

pub fn undefined(formula: Formula, problem: Undefined) -> Text {
  condition = wording.condition_text(formula.inputs, problem.condition)
  place = when_text(formula.inputs, problem.situation)
  "{formula.name}: `avoid {condition}` {problem.error.message}{place}"
}

pub fn too_many_ways(formula: Formula) -> Text {
  "{formula.name}: its choices and orders can be taken in more than {ways.limit.with_commas()} "
    + "ways, which is the limit. Put fewer lines in an `any order`, settle some choices, "
    + "or link them with a name"
}

pub fn slow(formula: Formula) -> Text {
  "{formula.name}: this may take a long time. Smaller ranges or fewer choices would shorten it."
}

pub fn unlinked(file_name: Str, label: Label) -> Text {
  "{file_name}:{label.line}: the choice `{label.name}` is linked to nothing, as no convention or "
    + "other choice in its formula has that name."
}

// Gives each score that these readings lead to, lowest first, with the first reading that does.
fn distinct_scores(readings: [Rule], situation: [Int]) -> List<(Fraction, Rule)> {
  var first_with = Map<Fraction, Rule>()
  for reading in readings {
    score = merging.known_score(reading, situation)
    if not first_with.has(score) { first_with[score] = reading }
  }

  var found = first_with.map((score, reading) => (score, reading))
  found.sort_with((left, right) => left.0.is_below(right.0))
  found
}

fn scores_text(scores: [Text]) -> Text {
  if scores.size <= 5 { return scores.join(" or ") }
  "{scores.size} scores from {scores[0]} to {scores[scores.size - 1]}"
}

fn conflict_text(survey: Survey, conflict: Conflict) -> Text {
  heading = match conflict {
    :same_situation(_) => "these answers give different scores for the same situation"
    :no_reading([_]) => "no reading gives this answer"
    :no_reading(_) => "no reading gives all of these answers together"
  }

  var rows = List<List<Text>>()
  for answer in conflict.answers() {
    scores = distinct_scores(survey.readings, answer.situation).map(((score, _)) => "{score}")
    line = answers.line_text(survey.formula, answer.situation, answer.score)
    rows.push(["  {answer.source}", line, "(the readings give {scores_text(scores)})"])
  }

  "{survey.formula.name}: {heading}:\n{unicode.format_table(rows, [])}"
}

fn own_conflicts(inquiry: Inquiry) -> Text {
  found = conflicts.find(inquiry.survey.readings, inquiry.answers)
  found.map(conflict => conflict_text(inquiry.survey, conflict)).join("")
}

fn options_text(named: [Convention], settings: Settings) -> Text {
  if settings.is_empty() { return "no option, as no reading fits them" }

  var parts = List<Text>(), product = 1
  for convention in named {
    options = convention.options_in(settings)
    parts.push("`{convention.name}` to be {options.join(" or ")}")
    product *= options.size
  }

  // Two formulas can allow the same options, and still clash over how they're combined.
  combinations = conventions.combinations(named, settings)
  if combinations.size < product {
    parts.push("only as {combinations.map(each => "({each.join(", ")})").join(" or ")}")
  }

  parts.join(", and ")
}

// Shows all of a formula's answers, below the options that they allow.
fn restriction(inquiry: Inquiry) -> Text {
  formula = inquiry.survey.formula
  options = options_text(formula.conventions, narrowing.allowed(inquiry.survey, inquiry.answers))
  rows: List<List<Text>> = inquiry.answers.map(answer => [
    "    {answer.source}",
    answers.line_text(formula, answer.situation, answer.score),
  ])

  "  The answers about {formula.name} allow {options}:\n{unicode.format_table(rows, [])}"
}

// This is for a tie that has no setting in play.
pub fn contradiction(tie: Tie) -> Text {
  var text = tie.inquiries.map(inquiry => own_conflicts(inquiry)).join("")
  restricting = tie.restricting()
  names = restricting.map(at => tie.inquiries[at].survey.formula.name).join(", ")
  if restricting.size >= 2 {
    text.add("{names}: no setting of the conventions fits all of these answers together:\n")
    for at in restricting { text.add(restriction(tie.inquiries[at])) }
  }

  for at, inquiry in tie.inquiries {
    if not restricting.has(at) {
      text.add(
        "{inquiry.survey.formula.name}: counts as contradicted too, as it's tied to {names}.\n"
      )
    }
  }

  text + "Ask the designer, and then correct an answer, or add the reading that the formula lacks."
}

// Shows the running score after each step. An `if` that changes nothing is left out.
fn working(inputs: [Input], reading: Rule, situation: [Int]) -> Text {
  var score = fraction.whole(0), parts = List<Text>()
  for step in reading.steps {
    next = step.score_after(situation, score) catch _ { panic("the survey has scored this") }
    if next != score or step is not :when(_, _) {
      parts.push("{wording.inline_step_text(inputs, step)} → {next}")
    }

    score = next
  }

  if parts.is_empty() { "nothing is scored" } else { parts.join(", ") }
}

// Says where a formula stands, above its questions.
pub fn introduction(inquiry: Inquiry) -> Text {
  formula = inquiry.survey.formula
  match inquiry.standing.verdict {
    :contradicted => "{formula.name}: the answers so far contradict each other.\n"
    :settled => "{formula.name}: settled, with nothing to ask.\n"
    :open => "{formula.name}: {inquiry.standing.groups.size} distinct readings are in play.\n"
      + formula.quotes.map(quote => "The rulebook says: \"{quote}\"\n").join("")
  }
}

const avoided_mark = "This can't come up in play, but an answer here counts like any other."

// Puts a situation to the designer, with one way of reaching each score that a reading in play
// gives.
pub fn question(inquiry: Inquiry, situation: [Int]) -> Text {
  proved require is_in_range(inquiry.survey.formula.inputs, situation)
  proved require separates(inquiry.standing.in_play, situation)

  inputs = inquiry.survey.formula.inputs
  var facts = List<List<Text>>()
  for at, input in inputs {
    facts.push(["  {input.label else input.name}:", input.value_text(situation[at])])
  }

  options: List<List<Text>> = distinct_scores(inquiry.standing.in_play, situation)
    .map(((score, reading)) => ["  {score}", working(inputs, reading, situation)])

  mark = if inquiry.avoids(situation) { "{avoided_mark}\n" } else { "" }
  "What is the score{if inputs.is_empty() { "" } else { " in this situation" }}?\n"
    + "{unicode.format_table(facts, [])}{mark}It could be:\n{unicode.format_table(options, [])}"
}

fn commented(text: Str) -> Text { text.lines().map(line => "# {line}\n").join("") }

// A formula's part of the sheet.
pub data Section { inquiry: read Inquiry, questions: [Situation] }

// Once it's filled in, the sheet is a file of answers.
pub fn sheet(sections: [Section]) -> Text {
  proved require every section in sections {
    every situation in section.questions { section.inquiry.standing.questions.has(situation) }
  }

  var paragraphs = List<Text>(), closing = List<Text>(), number = 0
  for section in sections {
    inquiry = section.inquiry
    if inquiry.standing.verdict == :open and section.questions.is_empty() {
      // An avoided question may have given way to one about a later formula.
      waits = inquiry.standing.questions.any(each => inquiry.avoids(each))
      edit place = if waits { closing } else { paragraphs }
      place.push("# {inquiry.survey.formula.name}: the questions above will settle it.\n")
      continue
    }

    paragraphs.push(commented(introduction(inquiry)))
    for situation in section.questions {
      number += 1
      blank = answers.line_text(inquiry.survey.formula, situation, none)
      paragraphs.push("{commented("{number}. {question(inquiry, situation)}")}{blank}\n")
    }
  }

  if number > 0 {
    paragraphs.insert(
      0,
      "# Replace the ? after each => with the score, even if it isn't listed, or leave it if unsure.\n",
    )
  }

  (paragraphs + closing).join("\n")
}

pub fn unsettled(inquiry: Inquiry) -> Text {
  first = inquiry.standing.questions[0]
  blank = answers.line_text(inquiry.survey.formula, first, none)
  mark = if inquiry.avoids(first) { "\n{avoided_mark}" } else { "" }
  "{inquiry.survey.formula.name}: no rule yet, as {inquiry.standing.groups.size} distinct readings "
    + "are in play. The smallest open question is:\n  {blank}{mark}"
}

pub fn resting(formula: Formula, question: [Int]) -> Text {
  "{formula.name}: this rule rests on answers about avoided situations. Without them, the smallest "
    + "open question is:\n  {answers.line_text(formula, question, none)}"
}

pub fn all_avoided(formula: Formula) -> Text {
  "{formula.name}: every situation is avoided, so its rule has no test case that can come up."
}
