// The text that the commands print.
import ./merging { Unscorable }
import ./narrowing { Inquiry }
import ./situations { Input }
import ./wording

pub fn readings(inquiry: Inquiry) -> Text {
  Inquiry { survey, standing, .. } = inquiry
  total = survey.readings.size
  left = if standing.in_play.size < total { "{standing.in_play.size} in play, " } else { "" }
  situation_count = survey.situation_count().with_noun("situation", "situations")
  var text = "{survey.formula.name}: {total.with_noun("reading", "readings")}, {left}"
    + "{standing.groups.size} distinct over {situation_count}\n"

  for at, group in standing.groups {
    for member, reading in group {
      marker = if member == 0 { "{at + 1}." } else { "=" }
      text.add("{marker.pad_start(5)} {wording.rule_text(survey.formula.inputs, reading)}\n")
    }
  }

  text
}

pub fn unscorable(inputs: [Input], problem: Unscorable) -> Text {
  place = if inputs.is_empty() {
    ""
  } else {
    " when {situations.describe(inputs, problem.situation)}"
  }

  "the reading `{wording.rule_text(inputs, problem.reading)}` {problem.error.message}{place}"
}
