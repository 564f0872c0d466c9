// The text that the commands print.
import unicode
import ./answers
import ./conflicts { Conflict }
import ./fraction { Fraction }
import ./merging { Unscorable }
import ./narrowing { Inquiry }
import ./rule { Rule }
import ./situations { Input }
import ./survey { Survey }
import ./wording

pub fn readings(inquiry: Inquiry) -> Text {
  Inquiry { survey, standing, .. } = inquiry
  total = survey.readings.size
  left = if standing.in_play.size < total { "{standing.in_play.size} in play, " } else { "" }
  situation_count = survey.situation_count().with_noun("situation", "situations")
  var text = "{survey.formula.name}: {total.with_noun("reading", "readings")}, {left}"
    + "{standing.groups.size} distinct over {situation_count}\n"

  for at, group in standing.groups {
    for member, reading in group {
      marker = if member == 0 { "{at + 1}." } else { "=" }
      text.add("{marker.pad_start(5)} {wording.rule_text(survey.formula.inputs, reading)}\n")
    }
  }

  text
}

pub fn unscorable(inputs: [Input], problem: Unscorable) -> Text {
  place = if inputs.is_empty() {
    ""
  } else {
    " when {situations.describe(inputs, problem.situation)}"
  }

  "the reading `{wording.rule_text(inputs, problem.reading)}` {problem.error.message}{place}"
}

// Only a reading from a survey may be passed, with a situation in range.
fn score_of(reading: Rule, situation: [Int]) -> Fraction {
  reading.score(situation) catch _ { panic("the survey has scored this") }
}

// Gives each score that these readings lead to, lowest first, with the first reading that does.
fn possible_scores(readings: [Rule], situation: [Int]) -> List<(Fraction, Rule)> {
  var first_with = Map<Fraction, Rule>()
  for reading in readings {
    score = score_of(reading, situation)
    if not first_with.has(score) { first_with[score] = reading }
  }

  var found = first_with.map((score, reading) => (score, reading))
  found.sort_with((left, right) => left.0.is_below(right.0))
  found
}

fn conflict_text(survey: Survey, conflict: Conflict) -> Text {
  heading = match conflict {
    :same_situation(_) => "these answers give different scores for the same situation"
    :no_reading([_]) => "no reading gives this answer"
    :no_reading(_) => "no reading gives all of these answers together"
  }

  var rows = List<List<Text>>()
  for answer in conflict.answers() {
    scores = possible_scores(survey.readings, answer.situation).map(((score, _)) => "{score}")
    line = answers.line_text(survey.formula, answer.situation, answer.score)
    rows.push(["  {answer.source}", line, "(the readings give {scores.join(" or ")})"])
  }

  "{survey.formula.name}: {heading}:\n{unicode.format_table(rows, [])}"
}

pub fn contradiction(inquiry: Inquiry) -> Text {
  found = conflicts.find(inquiry.survey.readings, inquiry.answers)
  found.map(conflict => conflict_text(inquiry.survey, conflict)).join("")
    + "Ask the designer, and then correct an answer, or add the reading that the formula lacks."
}
