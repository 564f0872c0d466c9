// The text that the commands print.
import ./merging { Unscorable }
import ./situations { Input }
import ./survey { Survey }
import ./wording

pub fn readings(survey: Survey) -> Text {
  groups = survey.groups()
  var text = "{survey.formula.name}: {survey.readings.size.with_noun("reading", "readings")}, "
    + "{groups.size} distinct over {survey.situation_count().with_noun("situation", "situations")}\n"

  for at, group in groups {
    for member, reading in group {
      marker = if member == 0 { "{at + 1}." } else { "=" }
      text.add("{marker.pad_start(5)} {wording.rule_text(survey.formula.inputs, reading)}\n")
    }
  }

  text
}

pub fn unscorable(inputs: [Input], problem: Unscorable) -> Text {
  place = if inputs.is_empty() {
    ""
  } else {
    " when {situations.describe(inputs, problem.situation)}"
  }

  "the reading `{wording.rule_text(inputs, problem.reading)}` {problem.error.message}{place}"
}
