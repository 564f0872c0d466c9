// Works out a score straight from a rule's words, as a developer who had only README.md would.
// It has its own reader and its own arithmetic, and shares no code with the program.

// This is in lowest terms, and `bottom` is positive.
pub data Ratio { top: Int, bottom: Int }

// A number is too large here long before it is for the program.
pub type NoScore = divides_by_zero | too_large

pub fn ratio(top: Int, bottom: Int) -> Ratio {
  if bottom == 0 { fail NoScore.divides_by_zero }
  common = top.gcd(bottom) * bottom.sign()
  if max(top.abs(), bottom.abs()) / common.abs() > 1 << 30 { fail NoScore.too_large }
  Ratio { top: top / common, bottom: bottom / common }
}

// Reads a score such as 3, -2.5 or 7/3.
pub fn number(text: Str) -> Ratio {
  (decimal, divisor) = text.cut('/')
  places = decimal.cut('.').1 else ""
  top = decimal.replace(".", "").to_int() else panic("`{text}` isn't a number")
  ratio(top, 10.pow(places.size) * ((divisor else "1").to_int() else panic("`{text}` isn't one")))
}

pub fn compare(left: Ratio, right: Ratio) -> Int {
  (left.top * right.bottom - right.top * left.bottom).sign()
}

fn combine(left: Ratio, operator: Str, right: Ratio) -> Ratio {
  match operator {
    "+" | "add" =>
      ratio(left.top * right.bottom + right.top * left.bottom, left.bottom * right.bottom)
    "-" | "subtract" => combine(left, "+", ratio(-right.top, right.bottom))
    "*" | "multiply" => ratio(left.top * right.top, left.bottom * right.bottom)
    "/" | "divide" => ratio(left.top * right.bottom, left.bottom * right.top)
    "min" | "most" => if compare(left, right) <= 0 { left } else { right }
    "max" | "least" => if compare(left, right) >= 0 { left } else { right }
    else => panic("`{operator}` isn't an operator")
  }
}

// A float is exact enough here: it holds a half exactly, and the numbers have only 30 bits.
fn rounded(value: Ratio, way: Str) -> Ratio {
  exact = F64(value.top) / F64(value.bottom)
  whole = match way {
    "exact" => return value
    "down" => exact.floor()
    "up" => exact.ceil()
    "toward_zero" => if exact < 0.0 { exact.ceil() } else { exact.floor() }
    "away_from_zero" => if exact < 0.0 { exact.floor() } else { exact.ceil() }
    "half_up" => (exact + 0.5).floor()
    "half_down" => (exact - 0.5).ceil()
    "half_away" => exact.round()
    "half_even" => if value.bottom == 2 { 2.0 * (exact / 2.0).round() } else { exact.round() }
    else => panic("`{way}` isn't a way to round")
  }

  ratio(whole.to_int() else panic("it's small"), 1)
}

// `names` and `values` are those of the inputs.
type Scorer { words: [Str], at: Size = 0, names: [Text], values: [Int], score: Ratio }

fn Scorer.next(edit self) -> Text {
  @at += 1
  @words[@at - 1]
}

fn Scorer.eat(edit self, word: Str) -> Bool {
  is_next = @words[@at] == word
  if is_next { @at += 1 }
  is_next
}

fn Scorer.need(edit self, word: Str) {
  if not @eat(word) {
    panic("expected `{word}` at word {@at} of `{@words.join(" ")}`")
  }
}

fn Scorer.atom(edit self) -> Ratio {
  word = @next()
  if @names.find_where(name => name == word) is some(input) { return ratio(@values[input], 1) }
  if word == "score" { return @score }
  if word == "-" { return combine(ratio(0, 1), "-", @atom()) }
  if word[0].is_digit() { return number(word) }

  if word != "(" { @need("(") }
  first = @sum()
  if word is "min" | "max" | "round" { @need(",") }
  value = match word {
    "(" => first
    "halve" => combine(first, "/", ratio(2, 1))
    "double" => combine(first, "+", first)
    "round" => rounded(first, @next())
    else => combine(first, word, @sum())
  }

  @need(")")
  value
}

fn Scorer.product(edit self) -> Ratio {
  var value = @atom()
  while @words[@at] is "*" | "/" { value = combine(value, @next(), @atom()) }
  value
}

fn Scorer.sum(edit self) -> Ratio {
  var value = @product()
  while @words[@at] is "+" | "-" { value = combine(value, @next(), @product()) }
  value
}

fn Scorer.single_condition(edit self) -> Bool {
  if @eat("not") { return @atom().top == 0 }
  left = @sum()
  if @words[@at] is ":" | "and" | "or" { return left.top != 0 }
  comparison = @next()
  order = compare(left, @sum())
  match comparison {
    "<" => order < 0
    "<=" => order <= 0
    "=" => order == 0
    "!=" => order != 0
    ">=" => order >= 0
    ">" => order > 0
    else => panic("`{comparison}` isn't a comparison")
  }
}

fn Scorer.condition(edit self) -> Bool {
  first = @single_condition()
  if @eat(":") { return first }
  is_and = @next() == "and"
  rest = @condition()
  if is_and { first and rest } else { first or rest }
}

// Passes over the rest of the line, or of the braces that it's in.
fn Scorer.skip_steps(edit self) {
  while @words[@at] is not "}" | ";" {
    if @next() == "\{" {
      @skip_steps()
      @need("}")
    }
  }
}

fn Scorer.steps(edit self) {
  verb = @next()
  match verb {
    "nothing" => {}
    "\{" => {
      @steps()
      @need("}")
    }
    "if" => if @condition() { @steps() } else { @skip_steps() }
    "halve" => @score = combine(@score, "/", ratio(2, 1))
    "double" => @score = combine(@score, "+", @score)
    "round" => @score = rounded(@score, @next())
    "start" => {
      @need("with")
      @score = @sum()
    }
    else => {
      operator = if verb == "at" { @next() } else { verb }
      if operator is "multiply" | "divide" { @need("by") }
      operand = @sum()
      @score = combine(@score, operator, operand)
    }
  }

  if @eat(",") { @steps() }
}

// Gives the score in each of these situations. The rule may have several lines.
pub fn scores(rule: Str, names: [Text], situations: [List<Int>]) -> List<Ratio> {
  var spaced = rule.lines().map(line => "{line} ; ").join("")
  for symbol in "( ) \{ } , : - /".words() { spaced = spaced.replace(symbol, " {symbol} ") }
  words = spaced.words().list()

  situations.map(values => {
    var scorer = Scorer { words, names, values, score: ratio(0, 1) }
    while scorer.at < words.size {
      scorer.steps()
      scorer.need(";")
    }

    scorer.score
  })
}

test "a rule that was worked out on paper" {
  rule = "start with 7 - a - 1/16 * -b\nif storm: halve, \{if a > 2: double}, round up\nat most 4"
  expect scores(rule, ["a", "b", "storm"], [[3, 2, 0], [3, 1, 1], [2, 2, 1], [5, 2, 0]])
    == ["4", "4", "3", "2.125"].map(number)

  expect scores("divide by a", ["a"], [[0]]) fails :divides_by_zero
}
