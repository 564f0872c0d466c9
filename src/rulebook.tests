import ./wording

const inputs: List<Input> = [
  Input { name: "a", low: 0, high: 9 },
  Input { name: "storm", low: 0, high: 1, is_yes_no: true },
]

fn reader_of(text: Str) -> Reader { Reader { tokens: Tokens.new(text), inputs } }

fn step_readings(step: OpenStep, prefix: Str) -> List<Text> {
  readings = Formula { name: "test", inputs, steps: [step] }.readings()
  readings.map(reading => copy wording.step_text(inputs, reading.steps[0]).trim_prefix(prefix))
}

fn expression_readings(text: Str) -> List<Text> {
  var reader = reader_of(text)
  step_readings(:start(reader.expression()), "start with ")
}

fn condition_readings(text: Str) -> List<Text> {
  var reader = reader_of(text)
  step_readings(:when(reader.condition(), [:halve]), "if ")
}

test "arithmetic has the usual precedence, and groups from the left" {
  expect expression_readings("1 + (2 * a) - (3 - a)") == ["1 + 2 * a - (3 - a)"]
  expect expression_readings("((8 / 4) / 2) * (score / 1.50)") == ["8 / 4 / 2 * (score / 1.5)"]
  expect expression_readings("halve(a + 1) + double(-a)") == ["(a + 1) / 2 + (-a) * 2"]
  expect expression_readings("min(a, max(1, 2 + a))") == ["min(a, max(1, 2 + a))"]
}

test "a choice stands for one value, whatever is around it" {
  expect expression_readings("\{a + 1 | a} * 2") == ["(a + 1) * 2", "a * 2"]
  expect expression_readings("round(a / 2, \{up | exact})") == ["round(a / 2, up)", "a / 2"]
  expect expression_readings("round(a / 2, ?)").size == 8
}

test "choices with the same name go together" {
  expect expression_readings("\{x: 1 | 2} + \{x: 3 | 4}") == ["1 + 3", "2 + 4"]
  expect expression_readings("\{x: 1 | 2} + \{x: 3}") fails Mistake {
    message: "the choice `x` had 2 options before, but has 1 here",
    ..,
  }
}

test "conditions" {
  expect condition_readings("storm and a >= \{2 | 3}")
    == ["storm and a >= 2: halve", "storm and a >= 3: halve"]

  expect condition_readings("not storm or score != 1") == ["not storm or score != 1: halve"]
  for text in ["a", "not a", "not a > 1", "storm and a > 1 or a < 5"] {
    expect condition_readings(text) fails Mistake { .. }
  }
}

test "an expression that leaves something unsaid is refused" {
  for text in [
    "round(a)",
    "round(a, nearest)",
    "round(a, sideways)",
    "b",
    "(a",
    "\{a | }",
    "\{a: 1 | 2}",
  ] {
    expect expression_readings(text) fails Mistake { .. }
  }
}
