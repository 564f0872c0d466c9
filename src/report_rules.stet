// A settled rule and its test cases, as text and as JSON.
part of report

fn reason_text(reason: Reason) -> Text {
  match reason {
    :answered(sources) => "answered at {sources.join(", ")}"
    :readings_differ => "readings differ here"
    :range_end => "ends of the ranges"
    :smallest => "smallest situation"
  }
}

// Gives the meaning of each way of rounding that the rule uses, by its name.
fn roundings(rule: Rule) -> Map<Text, Text> {
  used = Rounding.all.filter(rounding => rule.has_rounding(rounding))
  Map.of(used, rounding => (rounding.name, rounding.meaning))
}

// Gives the options in play of each convention that the formula names.
fn options_in_play(inquiry: Inquiry) -> Map<Text, List<Text>> {
  Map.of(inquiry.survey.formula.conventions, each => (each.name, each.options_in(inquiry.settings)))
}

// In a settled formula, all the other readings in play equal the rule.
fn merged_with(inquiry: Inquiry) -> Int { inquiry.standing.in_play.size - 1 }

fn cases_table(inputs: [Input], cases: [TestCase]) -> Text {
  var rows: List<List<Text>> = [inputs.map(input => input.name) + ["score", "why"]]
  for case in cases {
    values = List.filled_by(inputs.size, at => inputs[at].value_text(case.situation[at]))
    rows.push(values + ["{case.score}", reason_text(case.reason)])
  }

  unicode.format_table(rows, List.filled(inputs.size + 1, unicode.Align.right))
}

fn rule_text(ruling: Ruling) -> Text {
  Ruling { inquiry, rule, cases } = ruling
  inputs = inquiry.survey.formula.inputs
  ranges = inputs.map(input => "{input.name} {input.range_text()}").join(", ")
  var lines: List<Text> = [
    "{inquiry.survey.formula.name}{if inputs.is_empty() { "" } else { ", for {ranges}" }}",
    "  The score begins at 0, and keeps its exact fraction unless a step rounds it.",
  ]

  for at, step in rule.steps {
    lines.push("    {at + 1}. {wording.step_text(inputs, step)}")
  }

  for name, meaning in roundings(rule) { lines.push("  `{name}` rounds a number {meaning}.") }
  for name, options in options_in_play(inquiry) {
    lines.push("  The convention `{name}` is {options.join(" or ")}.")
  }

  twins = merged_with(inquiry)
  if twins > 0 {
    lines.push(
      "  This equals {twins.with_noun("other reading", "other readings")} in these ranges. Check again if they grow."
    )
  }

  lines.push("\n  Test cases:")
  for row in cases_table(inputs, cases).lines() { lines.push("    {row}") }
  lines.join("\n") + "\n"
}

pub fn rules(rulings: [Ruling]) -> Text { rulings.map(ruling => rule_text(ruling)).join("\n") }

// A score is text, such as "2.5" or "7/3", since a JSON number can't hold every one exactly.
data ExportedCase { inputs: Map<Text, Int>, score: Text }
data ExportedInput { name: Text, low: Int, high: Int }

data Exported {
  formula: Text,
  inputs: List<ExportedInput>,
  steps: List<Text>,
  roundings: Map<Text, Text>,
  merged_with: Int,
  conventions: Map<Text, List<Text>>?,  // The key is left out if the formula names none.
  tests: List<ExportedCase>,
}

Exported is Json

fn exported(ruling: Ruling) -> Exported {
  Ruling { inquiry, rule, cases } = ruling
  inputs = inquiry.survey.formula.inputs
  var tests = List<ExportedCase>()
  for case in cases {
    var values = Map<Text, Int>()
    for at, input in inputs { values[input.name] = case.situation[at] }
    tests.push(ExportedCase { inputs: values, score: "{case.score}" })
  }

  options = options_in_play(inquiry)
  Exported {
    formula: inquiry.survey.formula.name,
    inputs: inputs.map(each => ExportedInput { name: each.name, low: each.low, high: each.high }),
    steps: rule.steps.map(step => wording.step_text(inputs, step)),
    roundings: roundings(rule),
    merged_with: merged_with(inquiry),
    conventions: if options.is_empty() { none } else { options },
    tests,
  }
}

pub fn rules_as_json(rulings: [Ruling]) -> Text {
  "{json.pretty(json.encode(rulings.map(ruling => exported(ruling))))}\n"
}
