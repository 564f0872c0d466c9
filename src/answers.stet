// The designer's answers, and the files that hold them. A line of one looks like this:
//
//     income: fish=3 boat=no => 1
//
// It names the whole situation, and not a question's number, so it stays true when the rulebook's
// choices are edited.
import ./formula { Formula }
import ./fraction { Fraction }
import ./situations { Situation }
import ./tokens { Tokens }

// `source` says where the answer is written, as FILE:LINE.
pub data Answer { formula: Text, situation: Situation, score: Fraction, source: Text }

// Gives the line for a situation, whose score is `?` if nobody has given one yet.
pub fn line_text(formula: Formula, situation: [Int], score: Fraction?) -> Text {
  values = situations.describe(formula.inputs, situation)
  score_text = if score is some(given) { "{given}" } else { "?" }
  "{"{formula.name}: {values}".trim_end()} => {score_text}"
}

fn read_situation(edit rest: Tokens, formula: Formula) -> Situation {
  var values = Map<Text, Int>()
  while not rest.eat("=>") {
    name = rest.need_kind(:word, "an input's name or `=>`")
    input = formula.inputs.first_where(each => each.name == name)
      else fail rest.mistake("`{formula.name}` has no input named `{name}`")

    if values.has(name) { fail rest.mistake("`{name}` is given twice") }
    rest.need("=")
    text = rest.eat_kind(:word) else rest.need_signed("a value")
    values[name] = input.parse_value(text)
      else fail rest.mistake("{name}={text} is outside its range, {input.range_text()}")
  }

  formula.inputs.map(
    input => values.get(input.name) else fail rest.mistake("`{input.name}` is missing")
  )
}

fn read_score(edit rest: Tokens) -> Fraction {
  var text = rest.need_signed("a score or `?`")
  if rest.eat("/") { text.add("/{rest.need_kind(:number, "a number")}") }
  fraction.parse(text) else fail rest.mistake("{text} can't be used as a score")
}

// Lines that still end in `?` are checked, and left out.
pub fn parse(text: Str, file_name: Str, formulas: [Formula]) -> List<Answer> {
  var rest = Tokens.new(text), found = List<Answer>()
  while rest.next().kind != :file_end {
    source = "{file_name}:{rest.next().line}"
    name = rest.eat_label() else fail rest.unexpected("a formula's name and `:`")
    formula = formulas.first_where(each => each.name == name)
      else fail rest.mistake("the rulebook has no formula named `{name}`")

    situation = read_situation(edit rest, formula)
    if not rest.eat("?") {
      found.push(Answer { formula: name, situation, score: read_score(edit rest), source })
    }

    rest.need_line_end()
  }

  found
}
