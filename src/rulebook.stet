// Reads a rulebook file. README.md describes the format.
import ./formula { Choice, Formula, OpenCondition, OpenExpression, OpenRounding, OpenStep }
import ./fraction { Rounding }
import ./rule { Comparison, Operator }
import ./situations { Input }
import ./tokens { Mistake, Tokens }

part rulebook_expressions

data Link { id: Int, options: Size }

// What's known partway through one formula.
type Reader {
  tokens: Tokens,
  inputs: List<Input> = [],
  roundings: Map<Text, OpenRounding> = Map(),
  links: Map<Text, Link> = Map(),
  choice_count: Int = 0,
}

fn Reader.new_choice<T>(edit self, take options: List<T>) -> Choice<T> {
  @choice_count += 1
  Choice { id: @choice_count, options }
}

// Reads the rest of `{a | b}` or `{name: a | b}`, after its opening brace.
fn Reader.choice<T>(edit self, read_option: fn(edit Reader) -> T fails Mistake) -> Choice<T> {
  name = if @tokens.sees("maybe") { none } else { @tokens.eat_label() }
  var options = List<T>()
  loop {
    _ = @tokens.eat_kind(:line_end)
    options.push(read_option(edit self))
    _ = @tokens.eat_kind(:line_end)
    if @tokens.eat("}") { break }
    if not @tokens.eat("|") { fail @tokens.unexpected("`|` or `}`") }
  }

  var choice = @new_choice(options)
  link_name = name else return choice
  if @find_input(link_name) is not none {
    fail @tokens.mistake("`{link_name}` is an input, so it can't name a choice")
  }

  link = copy @links.get_or_insert(link_name, Link { id: choice.id, options: choice.options.size })
  if link.options != choice.options.size {
    fail @tokens.mistake(
      "the choice `{link_name}` had {link.options.with_noun("option", "options")} before, "
        + "but has {choice.options.size} here"
    )
  }

  choice.id = link.id
  choice
}

fn Reader.find_input(self, name: Str) -> Size? { @inputs.find_where(input => input.name == name) }

fn Reader.rounding(edit self) -> OpenRounding {
  if @tokens.eat("exact") { return :exact }
  if @tokens.eat("\{") { return :choice(@choice(reader => reader.rounding())) }
  if @tokens.eat("?") {
    return :choice(@new_choice(Rounding.all.map(each => OpenRounding.fixed(each))))
  }

  if @tokens.sees("nearest") {
    fail @tokens.mistake(
      "`nearest` doesn't say where a half goes, so write \{half_up | half_down | half_away | half_even}"
    )
  }

  name = @tokens.need_kind(:word, "a way to round, such as `down`, `\{down | up}` or `?`")
  if Rounding.from_name(name) is some(rounding) { return :fixed(rounding) }
  known = Rounding.all.map(each => each.name).join(", ")
  @roundings.get(name) else fail @tokens.mistake("`{name}` isn't a way to round. They are {known}")
}
