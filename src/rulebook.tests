import ./wording

const inputs: List<Input> = [
  Input { name: "a", low: 0, high: 9 },
  Input { name: "storm", low: 0, high: 1, is_yes_no: true },
]

fn reader_of(text: Str) -> Reader { Reader { tokens: Tokens.new(text), inputs } }

fn step_readings(step: OpenStep, prefix: Str) -> List<Text> {
  readings = Formula { name: "test", inputs, steps: [step] }.readings()
  readings.map(reading => copy wording.step_text(inputs, reading.steps[0]).trim_prefix(prefix))
}

fn expression_readings(text: Str) -> List<Text> {
  var reader = reader_of(text)
  step_readings(:start(reader.expression()), "start with ")
}

fn condition_readings(text: Str) -> List<Text> {
  var reader = reader_of(text)
  step_readings(:when(reader.condition(), [:halve]), "if ")
}

test "arithmetic has the usual precedence, and groups from the left" {
  expect expression_readings("1 + (2 * a) - (3 - a)") == ["1 + 2 * a - (3 - a)"]
  expect expression_readings("((8 / 4) / 2) * (score / 1.50)") == ["8 / 4 / 2 * (score / 1.5)"]
  expect expression_readings("halve(a + 1) + double(-a)") == ["(a + 1) / 2 + -a * 2"]
  expect expression_readings("min(a, max(1, 2 + a))") == ["min(a, max(1, 2 + a))"]
}

test "a choice stands for one value, whatever is around it" {
  expect expression_readings("\{a + 1 | a} * 2") == ["(a + 1) * 2", "a * 2"]
  expect expression_readings("round(a / 2, \{up | exact})") == ["round(a / 2, up)", "a / 2"]
  expect expression_readings("round(a / 2, ?)").size == 8
}

test "choices with the same name go together" {
  expect expression_readings("\{x: 1 | 2} + \{x: 3 | 4}") == ["1 + 3", "2 + 4"]
  expect expression_readings("\{x: 1 | 2} + \{x: 3}") fails Mistake {
    message: "the choice `x` had 2 options before, but has 1 here",
    ..,
  }
}

test "conditions" {
  expect condition_readings("storm and a >= \{2 | 3}")
    == ["storm and a >= 2: halve", "storm and a >= 3: halve"]

  expect condition_readings("not storm or score != 1") == ["not storm or score != 1: halve"]
  for text in ["a", "not a", "not a > 1", "storm and a > 1 or a < 5"] {
    expect condition_readings(text) fails Mistake { .. }
  }
}

test "an expression that leaves something unsaid is refused" {
  for text in [
    "round(a)",
    "round(a, nearest)",
    "round(a, sideways)",
    "b",
    "(a",
    "\{a | }",
    "\{a: 1 | 2}",
  ] {
    expect expression_readings(text) fails Mistake { .. }
  }
}

const harbor: [u8] = embed "../examples/harbor.rules"

const header = "formula f\ninput a 0..9\ninput storm yes/no\n"

fn readings_of(lines: Str) -> List<Text> {
  parse(header + lines)[0].readings().map(reading => wording.rule_text(inputs, reading))
}

fn mistake_in(text: Str) -> Text {
  _ = parse(text) catch e { return "{e.line}: {e.message}" }
  "none"
}

test "the example rulebook" {
  formulas = parse(harbor.utf8_lossy())
  expect formulas.map(each => (each.name, each.readings().size))
    == [("catch", 12), ("market", 12), ("festival", 2)]

  expect formulas[0].inputs[0]
    == Input { name: "fish", low: 0, high: 12, label: "fish in your hold" }
  expect formulas[2].quotes == ["Each lantern doubles your tile's points."]
}

test "`if` and `maybe` cover the rest of their line or option" {
  expect readings_of("maybe: halve, add 1\ndouble") == ["double", "halve, add 1, double"]
  expect readings_of("\{if storm: halve, add 1 | maybe: double}, add 2")
    == ["\{if storm: halve, add 1}, add 2", "add 2", "double, add 2"]
}

test "a choice may take several lines, and hold an `any order`" {
  expect readings_of("\{\n nothing\n | any order\n halve\n add a\n end\n}")
    == ["nothing", "halve, add a", "add a, halve"]
}

test "a named rounding is the same wherever it's used" {
  expect readings_of("rounding r = \{up | down}\nadd round(a / 2, r), halve, round r")
    == ["add round(a / 2, up), halve, round up", "add round(a / 2, down), halve, round down"]
}

test "a named rounding may use another, which is the same there too" {
  expect readings_of("rounding r = \{up | down}\nrounding s = \{r | exact}\nround s, round r")
    == ["round up, round up", "round down, round down", "round up", "round down"]
}

test "every reading of the example reads back as itself" {
  for each in parse(harbor.utf8_lossy()) {
    declared = each.inputs.map(input => "input {input.name} {input.range_text()}\n").join("")
    for reading in each.readings() {
      expect parse("formula f\n{declared}{wording.rule_text(each.inputs, reading)}")[0].readings()
        == [reading]
    }
  }
}

test "mistakes are reported with their line" {
  expect mistake_in("") == "1: expected `formula`, but found the end of the file"
  expect mistake_in(header) == "1: `f` has no steps"
  expect mistake_in(header + "halve\nformula f") == "5: there's already a formula named `f`"
  expect mistake_in(header + "any order\nhalve") == "4: this `any order` has no `end`"
  expect mistake_in(header + "input b 3..-1") == "4: the range 3..-1 is empty"
  expect mistake_in(header + "input a 0..1")
    == "4: `a` already means something, so choose another name"
  expect mistake_in(header + "double if storm") == "4: expected the end of the line, but found `if`"
  expect mistake_in(header + "halve\nformula g\nadd a")
    == "6: `a` isn't an input that's declared above"
  expect mistake_in(header + "input b 0..9223372036854775807\nhalve")
    == "1: `f` has too many situations to list"

  expect mistake_in(header + "round")
    == "4: expected a way to round, such as `down`, `\{down | up}` or `?`, but found the end of the line"
}

test "a damaged rulebook is read or refused" (position: u16, new_byte: u8?) {
  var text = copy harbor
  at = Int(position) % text.size
  if new_byte is some(byte) { text[at] = byte } else { text.truncate(at) }
  formulas = parse(text.utf8_lossy()) catch _ { return }
  expect formulas.all(each => each.readings().size > 0)
}

test "a step's operand is printed so that it can't be taken for a second step" {
  expect readings_of("multiply by a + 1, divide by a * 2, subtract a - 1, divide by 3")
    == ["multiply by (a + 1), divide by (a * 2), subtract (a - 1), divide by 3"]
}

test "a negated sum keeps its parentheses" {
  expect expression_readings("-(a + 1) - -\{a - 1 | a}") == ["-(a + 1) - -(a - 1)", "-(a + 1) - -a"]
}

test "an `if`'s condition is decided before its steps, as it's written first" {
  expect readings_of("if a = \{1 | 2}: add \{3 | 4}")
    == ["\{if a = 1: add 3}", "\{if a = 1: add 4}", "\{if a = 2: add 3}", "\{if a = 2: add 4}"]
}

const two_conventions =
  "convention usual = \{up | exact | down}\nconvention bonus = \{before | after}\n"

fn readings_under(conventions: Str, lines: Str) -> List<Text> {
  parse(conventions + header + lines)[0]
    .readings()
    .map(reading => wording.rule_text(inputs, reading))
}

test "taken alone, a formula reads as it would with a rounding and a choice of its own" {
  lines = "maybe: round usual\n\{bonus: add 1 | halve}, add round(a / \{bonus: 2 | 3}, usual)"
  expect readings_under(two_conventions, lines)
    == readings_of("rounding usual = \{up | exact | down}\n{lines}")

  expect readings_under("convention r = ?\n", "round r") == readings_of("round ?")
}

test "a convention is the same as a way to round and as a linked choice" {
  expect readings_under(
    two_conventions,
    "rounding mine = usual\nround mine, add \{usual: 1 | 2 | 3}",
  ) == ["round up, add 1", "add 2", "round down, add 3"]
}

test "a formula keeps the conventions that it names, in declared order" {
  formulas = parse(
    "{two_conventions}formula f\n\{bonus: halve | round usual}\nformula g\nhalve\n"
      + "formula h\nrounding unused = usual\nhalve"
  )

  expect formulas.map(each => each.conventions.map(convention => convention.name).join(" "))
    == ["usual bonus", "", "usual"]
}

test "mistakes in conventions are reported with their line" {
  expect mistake_in("{header}halve\nconvention c = ?")
    == "5: a convention has to be declared above the first formula"
  expect mistake_in("convention c = \{a | b\n| a}") == "2: the option `a` is listed twice"
  expect mistake_in("convention c = \{a | 1}") == "1: expected a word, but found `1`"
  expect mistake_in("convention c = down")
    == "1: expected options, such as `\{before | after}` or `?`, but found `down`"
  expect mistake_in(two_conventions) == "2: expected `formula`, but found the end of the file"
  expect mistake_in("{two_conventions}{header}\{bonus: halve | double | nothing}")
    == "6: the convention `bonus` has 2 options, but this choice has 3"
  expect mistake_in("{two_conventions}{header}round bonus")
    == "6: the convention `bonus` can't say how to round, as `before` isn't a way to round"
}

test "a convention's name can't mean anything else" {
  for name in ["score", "exact", "half_up", "maybe", "bonus"] {
    expect mistake_in("{two_conventions}convention {name} = ?")
      == "3: `{name}` already means something, so choose another name"
  }

  for line in ["input bonus 0..1", "rounding bonus = up"] {
    expect mistake_in("{two_conventions}{header}{line}")
      == "6: `bonus` already means something, so choose another name"
  }
}

test "the conventions' options may multiply to 1,024, whether or not they're used" {
  three = "convention r = ?\nconvention s = ?\nconvention t = ?\n"
  expect mistake_in("{three}convention u = \{x | y}\n{header}halve") == "none"
  expect mistake_in("{three}convention u = \{x | y | z}\n{header}halve")
    == "4: with `u`, the conventions' numbers of options multiply to 1,536, and the limit is 1,024"
}

test "a formula may have the same name as a convention" {
  expect parse("{two_conventions}formula usual\nround usual")[0].readings().size == 3
}

test "an `avoid` line has a condition as `if` does, and isn't a step" {
  text = each("not storm and a > 1", "storm or round(a / 2, up) = 1", "round(a / 2, exact) != 1")
  [:when(condition, _)] =
    parse("{header}if {text}: halve")[0].readings()[0].steps else panic("it has one step")

  lines = "avoid {text}\nhalve\navoid storm\ndouble"
  expect parse(header + lines)[0].avoid == [condition, :is_set(1, true)]
  expect readings_of(lines) == ["halve, double"]
  expect mistake_in("{header}avoid {text}") == "1: `f` has no steps"
}

test "an `avoid` line stands alone, below the inputs that it uses" {
  message = "`avoid` isn't a step, so it needs its own line, outside any `any order`"
  for line in [
    "halve, avoid storm",
    "if storm: avoid a > 1",
    "maybe: avoid storm",
    "\{avoid storm}",
  ] {
    expect mistake_in(header + line) == "4: {message}"
  }

  expect mistake_in("{header}any order\nhalve\navoid storm\nend") == "6: {message}"
  expect mistake_in("{header}avoid storm, halve")
    == "4: expected the end of the line, but found `,`"
  expect mistake_in("{header}avoid b > 1\ninput b 0..2\nhalve")
    == "4: `b` isn't an input that's declared above"
  expect mistake_in("{header}avoid storm and a > 1 or a = 0")
    == "4: `and` can't be mixed with `or`, so write several `avoid` lines"
}

test "an `avoid` line can't use the score, or anything uncertain" {
  (condition, part) = each(
    ("storm or -score > 1", "`score`"),
    ("a > \{1 | 2}", "a choice"),
    ("a > \{1}", "a choice"),
    ("a > \{\n1\n| 2}", "a choice"),
    ("a > \{bonus: 1 | 2}", "a choice"),
    ("round(a / 2, \{up | down}) = 1", "a choice"),
    ("round(a / 2, ?) = 1", "`?`"),
    ("round(a / 2, mine) = 1", "the named rounding `mine`"),
    ("round(a / 2, usual) = 1", "the convention `usual`"),
  )

  expect mistake_in("{two_conventions}{header}rounding mine = up\navoid {condition}\nhalve")
    == "7: an `avoid` line has to be the same in every reading, so it can't use {part}"
}

test "`avoid` can still be a name" {
  expect mistake_in("formula avoid\ninput avoid yes/no\navoid avoid\nadd avoid") == "none"
  expect readings_of("\{avoid: halve | double}") == ["halve", "double"]
}
