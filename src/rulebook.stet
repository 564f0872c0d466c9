// Reads a rulebook file. README.md describes the format.
import ./conventions { Convention, most_settings }
import ./formula { Choice, Formula, Label, OpenCondition, OpenExpression, OpenRounding, OpenStep }
import ./fraction { Rounding }
import ./rule { Comparison, Condition, Operator }
import ./situations { Input }
import ./tokens { Mistake, Tokens }

part rulebook_conventions, rulebook_expressions

data Link { id: Int, options: Size }

// What's known partway through one formula.
type Reader {
  tokens: Tokens,
  conventions: List<Convention> = [],
  used_conventions: Set<Int> = Set(),  // These are ids.
  inputs: List<Input> = [],
  roundings: Map<Text, OpenRounding> = Map(),
  links: Map<Text, Link> = Map(),
  labels: List<Label> = [],
  choice_count: Int = 0,
}

fn Reader.new_choice<T>(edit self, take options: List<T>) -> Choice<T> {
  @choice_count += 1
  Choice { id: @choice_count, options }
}

// Reads the options of a choice, and its closing brace.
fn Reader.options<T>(edit self, read_option: fn(edit Reader) -> T fails Mistake) -> List<T> {
  var options = List<T>()
  loop {
    _ = @tokens.eat_kind(:line_end)
    options.push(read_option(edit self))
    _ = @tokens.eat_kind(:line_end)
    if @tokens.eat("}") { return options }
    if not @tokens.eat("|") { fail @tokens.unexpected("`|` or `}`") }
  }
}

// Reads the rest of `{a | b}` or `{name: a | b}`, after its opening brace.
fn Reader.choice<T>(edit self, read_option: fn(edit Reader) -> T fails Mistake) -> Choice<T> {
  name = if @tokens.sees("maybe") { none } else { @tokens.eat_label() }
  if name is some(written) {
    @labels.push(Label { name: written, line: @tokens.next().line })
  }

  options = @options(read_option)
  var choice = @new_choice(options)
  link_name = name else return choice
  if @find_input(link_name) is not none {
    fail @tokens.mistake("`{link_name}` is an input, so it can't name a choice")
  }

  if @use_convention(link_name) is some(convention) {
    if convention.options.size != choice.options.size {
      fail @tokens.mistake(
        "the convention `{link_name}` has {convention.options.size.with_noun("option", "options")}, "
          + "but this choice has {choice.options.size}"
      )
    }

    choice.id = convention.id
    return choice
  }

  link = copy @links.get_or_insert(link_name, Link { id: choice.id, options: choice.options.size })
  if link.options != choice.options.size {
    fail @tokens.mistake(
      "the choice `{link_name}` had {link.options.with_noun("option", "options")} before, "
        + "but has {choice.options.size} here"
    )
  }

  choice.id = link.id
  choice
}

fn Reader.find_input(self, name: Str) -> Size? { @inputs.find_where(input => input.name == name) }

fn Reader.rounding(edit self) -> OpenRounding {
  if @tokens.eat("exact") { return :exact }
  if @tokens.eat("\{") { return :choice(@choice(reader => reader.rounding())) }
  if @tokens.eat("?") {
    return :choice(@new_choice(Rounding.all.map(each => OpenRounding.fixed(each))))
  }

  if @tokens.sees("nearest") {
    fail @tokens.mistake(
      "`nearest` doesn't say where a half goes, so write \{half_up | half_down | half_away | half_even}"
    )
  }

  name = @tokens.need_kind(:word, "a way to round, such as `down`, `\{down | up}` or `?`")
  if Rounding.from_name(name) is some(rounding) { return :fixed(rounding) }
  if @use_convention(name) is some(convention) { return @convention_as_rounding(convention) }
  known = Rounding.all.map(each => each.name).join(", ")
  at = @roundings.position(name)
    else fail @tokens.mistake("`{name}` isn't a way to round. They are {known}")
  :named(at)
}

// Reads the steps of one line or one option, which have commas between them.
fn Reader.steps(edit self) -> List<OpenStep> {
  var steps = List<OpenStep>()
  loop {
    if not @tokens.eat("nothing") { steps.push(@step()) }
    if not @tokens.eat(",") { return steps }
  }
}

fn Reader.step(edit self) -> OpenStep {
  if @tokens.eat("start with") { return :start(@expression()) }
  if @tokens.eat("halve") { return :halve }
  if @tokens.eat("double") { return :double }
  if @tokens.eat("round") { return :round(@rounding()) }
  if @tokens.eat("\{") { return :choice(@choice(reader => reader.steps())) }
  if @tokens.eat("any order") { return :any_order(@lines_until_end()) }

  for operator in Operator.all {
    if @tokens.eat(operator.verb) { return :apply(operator, @expression()) }
  }

  if @tokens.eat("maybe") {
    @tokens.need(":")
    steps = @steps()
    return :choice(@new_choice([[], steps]))
  }

  if @tokens.eat("if") {
    condition = @condition()
    @tokens.need(":")
    return :when(condition, @steps())
  }

  if @tokens.sees("convention") {
    fail @tokens.mistake("a convention has to be declared above the first formula")
  }

  if @tokens.sees("avoid") {
    fail @tokens.mistake("`avoid` isn't a step, so it needs its own line, outside any `any order`")
  }

  fail @tokens.unexpected("a step, such as `add 1`, `halve` or `round ?`")
}

fn Reader.lines_until_end(edit self) -> List<List<OpenStep>> {
  unclosed = @tokens.mistake("this `any order` has no `end`")
  @tokens.need_line_end()
  var lines = List<List<OpenStep>>()
  while not @tokens.eat("end") {
    if @is_at_formula_end() { fail unclosed }
    lines.push(@steps())
    @tokens.need_line_end()
  }

  lines
}

fn Reader.is_at_formula_end(self) -> Bool {
  @tokens.next().kind == :file_end or @tokens.sees("formula")
}

// These words have a meaning where a name could stand.
const reserved = "score not and or min max round halve double exact nearest"

fn Reader.name_taken(self, name: Str) -> Mistake {
  @tokens.mistake("`{name}` already means something, so choose another name")
}

fn Reader.new_name(edit self) -> Text {
  name = @tokens.need_kind(:word, "a name")
  is_taken = reserved.words().has(name)
    or Rounding.from_name(name) is not none
    or @find_input(name) is not none
    or @roundings.has(name)
    or @conventions.any(each => each.name == name)

  if is_taken { fail @name_taken(name) }
  name
}

fn Reader.range_end(edit self) -> Int {
  digits = @tokens.need_signed("a range, such as `0..10` or `yes/no`")
  digits.to_int() else fail @tokens.mistake("{digits} isn't a whole number that fits in 64 bits")
}

fn Reader.input(edit self) -> Input {
  name = @new_name()
  if @tokens.eat("yes / no") {
    return Input { name, low: 0, high: 1, is_yes_no: true, label: @tokens.eat_kind(:quoted) }
  }

  low = @range_end()
  @tokens.need("..")
  high = @range_end()
  if low > high { fail @tokens.mistake("the range {low}..{high} is empty") }
  Input { name, low, high, label: @tokens.eat_kind(:quoted) }
}

fn Reader.unlinked_labels(self) -> List<Label> {
  by_name = @labels.group_by(label => label.name)
  @labels.filter(
    label => by_name[label.name].size == 1 and not @conventions.any(each => each.name == label.name)
  )
}

// Reads the lines below `formula NAME`.
fn Reader.formula(edit self, name: Str) -> Formula {
  var quotes = List<Text>(), steps = List<OpenStep>(), avoid = List<Condition>()
  while not @is_at_formula_end() {
    if @tokens.eat("says") {
      quotes.push(@tokens.need_kind(:quoted, "the rulebook's words, in quotes"))
    } else if @tokens.eat("input") {
      input = @input()
      @inputs.push(input)
    } else if @tokens.eat("rounding") {
      rounding_name = @new_name()
      @tokens.need("=")
      rounding = @rounding()
      @roundings[rounding_name] = rounding
    } else if @tokens.eat("avoid") {
      avoid.push(@avoid_condition())
    } else {
      steps.append(@steps())
    }

    @tokens.need_line_end()
  }

  used = @conventions.filter(each => @used_conventions.has(each.id))
  Formula {
    name,
    quotes,
    inputs: @inputs,
    roundings: @roundings.values(),
    steps,
    conventions: used,
    avoid,
    unlinked: @unlinked_labels(),
  }
}

pub fn parse(text: Str) -> List<Formula> {
  var top = Reader { tokens: Tokens.new(text) }
  top.read_conventions()
  Reader { tokens: after_conventions, conventions: declared, choice_count, .. } = take top

  var rest = after_conventions, formulas = List<Formula>()
  loop {
    line = rest.next().line
    rest.need("formula")
    name = rest.need_kind(:word, "the formula's name")
    rest.need_line_end()
    if formulas.any(earlier => earlier.name == name) {
      fail Mistake { line, message: "there's already a formula named `{name}`" }
    }

    var reader = Reader { tokens: rest, conventions: declared, choice_count }
    found = reader.formula(name)
    rest = reader.tokens
    if found.steps.is_empty() { fail Mistake { line, message: "`{name}` has no steps" } }
    if situations.count(found.inputs) is none {
      fail Mistake { line, message: "`{name}` has too many situations to list" }
    }

    formulas.push(found)
    if rest.next().kind == :file_end { return formulas }
  }
}
