// Reads arithmetic and conditions.
part of rulebook

fn Reader.eat_operator(edit self, operators: [Operator]) -> Operator? {
  for operator in operators {
    if @tokens.eat(operator.symbol) { return operator }
  }

  none
}

fn Reader.expression(edit self) -> OpenExpression {
  var left = @product()
  while @eat_operator([:add, :subtract]) is some(operator) {
    left = :binary(operator, left, @product())
  }

  left
}

fn Reader.product(edit self) -> OpenExpression {
  var left = @atom()
  while @eat_operator([:multiply, :divide]) is some(operator) {
    left = :binary(operator, left, @atom())
  }

  left
}

fn Reader.expression_until(edit self, closer: Str) -> OpenExpression {
  inner = @expression()
  @tokens.need(closer)
  inner
}

fn Reader.atom(edit self) -> OpenExpression {
  two = OpenExpression.number(fraction.whole(2))
  if @tokens.eat("score") { return :score }
  if @tokens.eat("-") { return :negated(@atom()) }
  if @tokens.eat("(") { return @expression_until(")") }
  if @tokens.eat("\{") { return :choice(@choice(reader => reader.expression())) }
  if @tokens.eat("halve (") { return :binary(:divide, @expression_until(")"), two) }
  if @tokens.eat("double (") { return :binary(:multiply, @expression_until(")"), two) }
  if @eat_operator([:min, :max]) is some(operator) {
    @tokens.need("(")
    return :binary(operator, @expression_until(","), @expression_until(")"))
  }

  if @tokens.eat("round (") {
    inner = @expression()
    if not @tokens.eat(",") {
      fail @tokens.unexpected("a way to round, as in `round(x, ?)`")
    }

    how = @rounding()
    @tokens.need(")")
    return :rounded(inner, how)
  }

  if @tokens.eat_kind(:number) is some(digits) {
    return :number(fraction.parse(digits) else fail @tokens.mistake("{digits} has too many digits"))
  }

  name = @tokens.need_kind(:word, "a number or an input")
  :input(
    @find_input(name) else fail @tokens.mistake("`{name}` isn't an input that's declared above")
  )
}

fn Reader.single_condition(edit self) -> OpenCondition {
  is_negated = @tokens.eat("not")
  left = @expression()
  if not is_negated {
    for comparison in Comparison.all {
      if @tokens.eat(comparison.symbol) { return :compare(comparison, left, @expression()) }
    }
  }

  if left is :input(at) and @inputs[at].is_yes_no { return :is_set(at, not is_negated) }
  if is_negated {
    fail @tokens.mistake("`not` has to be followed by a yes/no input")
  }

  fail @tokens.unexpected("a comparison, such as `>= 1`")
}

// Mixing `and` with `or` is refused, since people disagree about which comes first.
fn Reader.condition(edit self, instead: Str = "`if a or b: if c: …`") -> OpenCondition {
  var joined = @single_condition()
  if @tokens.sees("and") {
    while @tokens.eat("and") { joined = :both(joined, @single_condition()) }
  } else {
    while @tokens.eat("or") { joined = :either(joined, @single_condition()) }
  }

  if @tokens.sees("and") or @tokens.sees("or") {
    fail @tokens.mistake("`and` can't be mixed with `or`, so write {instead}")
  }

  joined
}

// Says what a word or a symbol stands for, if that could depend on the reading.
fn Reader.open_part(self, text: Str) -> Text? {
  if text is "score" | "?" { return "`{text}`" }
  if text == "\{" { return "a choice" }
  if @roundings.has(text) { return "the named rounding `{text}`" }
  if @conventions.any(each => each.name == text) { return "the convention `{text}`" }
  none
}

// This looks at the words, as a convention or a `?` is just a choice once it has been read.
fn Reader.avoid_condition(edit self) -> Condition {
  for token in @tokens.rest_of_line() {
    if token.kind != :quoted and @open_part(token.text) is some(open) {
      fail @tokens.mistake(
        "an `avoid` line has to be the same in every reading, so it can't use {open}"
      )
    }
  }

  @condition(instead: "several `avoid` lines").first_reading()
}
