// Draws rulebooks that use every part of the format, and works out their readings by README.md
// alone. It shares no code with the program: a reading is just the text with its choices filled in.
import random
import ./by_hand { Ratio }

// `picks` has the position that this reading takes for each named choice that it comes to.
pub data Reading { words: Text, picks: Map<Text, Int> = Map() }

// Part of a formula: how a rulebook writes it, and each way of reading it.
pub data Piece { text: Text, readings: List<Reading> }

// The tests stay quick by drawing again when there are more readings than this.
const most_readings = 64

pub type TooManyReadings {}

pub fn plain(text: Str) -> Piece { Piece { text, readings: [Reading { words: text }] } }

// This is text that only the rulebook has, or words that only its readings have.
pub fn written(text: Str, words: Str) -> Piece { Piece { text, readings: [Reading { words }] } }

// Takes a reading of each piece, in every way that doesn't decide one name in two ways.
pub fn joined(pieces: [Piece]) -> Piece {
  var all = plain("")
  for piece in pieces {
    var readings = List<Reading>()
    for left in all.readings {
      for right in piece.readings {
        if right.picks.any((name, at) => (left.picks.get(name) else at) != at) { continue }
        var picks = copy left.picks
        for name, at in right.picks { picks[name] = at }
        readings.push(Reading { words: left.words + right.words, picks })
      }
    }

    if readings.size > most_readings { fail TooManyReadings {} }
    all = Piece { text: all.text + piece.text, readings }
  }

  all
}

pub fn between(before: Str, piece: Piece, after: Str) -> Piece {
  joined([plain(before), piece, plain(after)])
}

pub fn separated(pieces: [Piece], separator: Piece) -> Piece {
  joined(pieces.flat_map(piece => [separator, piece])[1..])
}

fn picking(name: Str, at: Int) -> Piece {
  Piece { text: "", readings: [Reading { words: "", picks: Map.of_pairs([(copy name, at)]) }] }
}

pub fn one_of(text: Str, name: Text?, options: [Piece]) -> Piece {
  var readings = List<Reading>()
  for at, option in options {
    taken = if name is some(link) { joined([picking(link, at), option]) } else { option }
    readings.extend(taken.readings)
  }

  Piece { text, readings }
}

fn orders(lines: [Piece]) -> List<Piece> {
  if lines.size <= 1 { return lines }
  List.filled_by(lines.size, at => {
    rest = one_of("", none, orders(lines[..at] + lines[at + 1..]))
    joined([lines[at], plain(", "), rest])
  })
}

pub const roundings = "down up toward_zero away_from_zero half_up half_down half_away half_even"

type Kind = steps | expression | divisor | rounding

pub data Input { name: Text, low: Int, high: Int, is_yes_no: Bool }

pub fn Input.declared(self) -> Text {
  if @is_yes_no { "{@name} yes/no" } else { "{@name} {@low}..{@high}" }
}

pub fn Input.shown(self, value: Int) -> Text {
  if @is_yes_no { ["no", "yes"][value] } else { "{value}" }
}

const input_names: List<Text> = ["a", "b", "c", "d", "e", "g", "storm"]
const ranges = [(-2, 3), (-2, 3), (-2, 3), (1, 2), (1, 2), (0, 1), (-1, 1), (3, 3)]

// The tests stay quick by drawing the ranges again when there are more situations than this.
const most_situations = 128

fn draw_inputs(edit rng: random.Rng) -> List<Input> {
  var names = copy input_names
  rng.shuffle(edit names)
  names.truncate(rng.between(0, names.size))
  loop {
    inputs = names.map(name => {
      is_yes_no = rng.chance(0.3)
      (low, high) = if is_yes_no { (0, 1) } else { ranges[rng.below(ranges.size)] }
      Input { name, low, high, is_yes_no }
    })

    var count = 1
    for input in inputs { count *= input.high - input.low + 1 }
    if count <= most_situations { return inputs }
  }
}

type Drawer { rng: random.Rng, inputs: List<Input>, usual: Piece }

// Names an input that suits, or gives a whole number above 0 if none does.
fn Drawer.input(edit self, suits: fn(Input) -> Bool) -> Text {
  names = @inputs.filter(input => suits(input)).map(input => input.name)
  @word(if names.is_empty() { "1|3|5" } else { names.join("|") })
}

fn Drawer.word(edit self, words: Str) -> Text {
  all = words.split('|').list()
  all[@rng.below(all.size)]
}

// There are only two names, so that choices are often linked, even across kinds and when nested.
fn Drawer.choice(edit self, kind: Kind, depth: Int) -> Piece {
  (name, count): (Text?, Int) = match @rng.below(5) {
    0 | 1 => ("x", 2)
    2 => ("y", 3)
    else => (none, @rng.between(1, 3))
  }

  options = List.filled_by(count, _ => match kind {
    :steps => @line(depth)
    :expression => @expression(depth)
    :divisor => @divisor(depth)
    :rounding => @rounding(depth)
  })

  label = if name is some(link) { "{link}: " } else { "" }
  listed = options.map(option => option.text).join(if @rng.chance(0.1) { "\n| " } else { " | " })
  choice = one_of("\{{label}{listed}}", name, options)
  if kind is :steps | :rounding {
    choice
  } else {
    joined([written("", "("), choice, written("", ")")])
  }
}

fn Drawer.rounding(edit self, depth: Int) -> Piece {
  ways = roundings.words().map(way => plain(way))
  match @rng.below(12) {
    0 => one_of("?", none, ways)
    1 => plain("exact")
    2..=4 => @usual
    5..=8 if depth > 0 => @choice(:rounding, depth - 1)
    else => ways[@rng.below(ways.size)]
  }
}

// A sixteenth is printed as 1/16, which needs parentheses where 0.0625 doesn't.
fn Drawer.number(edit self) -> Piece { plain(@word("1|2|2|3|3|5|0.5|1.50|0.0625")) }

// This is never 0.
fn Drawer.divisor(edit self, depth: Int) -> Piece {
  if depth <= 0 { return @number() }
  positive = @input(input => input.low > 0)
  match @rng.below(8) {
    0 => plain(@word("{positive}|({positive} + 1)|(1 - 2 * {positive})"))
    1 => between("-", @divisor(depth - 1), "")
    2 => between(
      "(",
      separated([@divisor(depth - 1), plain(positive)], plain(@word(" * | / "))),
      ")",
    )
    3 => @choice(:divisor, depth - 1)
    else => @number()
  }
}

fn Drawer.atom(edit self, depth: Int) -> Piece {
  inner = depth - 1
  match if depth > 0 { @rng.below(15) } else { @rng.between(8, 13) } {
    0 | 1 | 14 => @choice(:expression, inner)
    2 | 3 => between(@word("(|(|-(|-(|halve(|double("), @expression(inner), ")")
    4 => between("-", @atom(inner), "")
    5 => between(@word("min(|max("), separated([@expression(inner), @atom(0)], plain(", ")), ")")
    6 | 7 => between("round(", separated([@expression(inner), @rounding(depth)], plain(", ")), ")")
    8 | 9 => @number()
    else => if @rng.chance(0.15) { plain("score") } else { plain(@input(_ => true)) }
  }
}

// Operators are strung together with no parentheses, so their precedence matters.
fn Drawer.expression(edit self, depth: Int) -> Piece {
  var pieces = [@atom(depth)] + List<Piece>()
  while @rng.chance(0.45) and pieces.size < 5 {
    operator = @word(" + | - | * | / ")
    pieces.push(plain(operator))
    pieces.push(if operator == " / " { @divisor(depth) } else { @atom(depth) })
  }

  joined(pieces)
}

fn Drawer.condition(edit self, depth: Int) -> Piece {
  has_yes_no = @inputs.any(input => input.is_yes_no)
  parts = List.filled_by(@rng.between(1, 3), _ => if has_yes_no and @rng.chance(0.4) {
    plain(@word("|not ") + @input(input => input.is_yes_no))
  } else {
    separated([@expression(depth), @atom(depth)], plain(@word(" < | <= | = | != | >= | > ")))
  })

  separated(parts, plain(@word(" and | or ")))
}

fn Drawer.step(edit self, depth: Int) -> Piece {
  match @rng.below(16) {
    0..=2 => plain(@word("halve|halve|double|nothing"))
    3 | 4 => between("round ", @rounding(depth + 1), "")
    5 => between("divide by ", @divisor(depth), "")
    6..=8 if depth > 0 => @choice(:steps, depth - 1)
    9 | 10 if depth > 0 => {
      lines = List.filled_by(@rng.between(2, 3), _ => @line(depth - 1))
      one_of("any order\n{lines.map(line => "{line.text}\n").join("")}end", none, orders(lines))
    }

    // This is the one place where a reading can divide by zero.
    11 if @rng.chance(0.2) => between("divide by ", @expression(depth), "")
    else => {
      verb = @word("start with |add |add |subtract |multiply by |at least |at most ")
      between(verb, @expression(depth), "")
    }
  }
}

// `if` and `maybe` cover the rest of the line, so a reading puts braces where an `if` ends.
fn Drawer.line(edit self, depth: Int) -> Piece {
  match @rng.below(10) {
    0 | 1 => joined([@step(depth), plain(", "), @line(depth - 1)])
    2 if depth >= 0 => {
      rest = @line(depth - 1)
      one_of("maybe: {rest.text}", none, [plain("nothing"), rest])
    }
    3 | 4 if depth >= 0 => joined([
      written("if ", "\{if "),
      @condition(min(depth, 1)),
      plain(": "),
      @line(depth - 1),
      written("", "}"),
    ])
    else => @step(depth)
  }
}

pub fn header(name: Str, inputs: [Input]) -> Text {
  "formula {name}\n{inputs.map(input => "input {input.declared()}\n").join("")}"
}

// Lists the situations in the order that NOTES.md gives, smallest first.
fn everywhere(inputs: [Input]) -> List<List<Int>> {
  var found: List<List<Int>> = [[]]
  for input in inputs {
    values = List.filled_by(input.high - input.low + 1, at => input.low + at)
    found = found.flat_map(start => values.map(value => start + [value]))
  }

  found.sorted_by(each => (each.sum(n => n.abs()), each.count(n => n < 0), each.count(n => n != 0)))
}

pub data Drawn {
  text: Text,
  inputs: List<Input>,
  situations: List<List<Int>>,  // The smallest comes first, and any that are avoided come last.
  avoided_count: Size = 0,

  // Each reading is one line of steps, with no choices in it. Earlier choices change more slowly.
  readings: List<Text>,
  picks: List<Map<Text, Int>>,  // These are each reading's.
}

// A reading's score in each of the situations.
pub type Row = List<Ratio>

pub fn Drawn.row(self, words: Str) -> Row {
  by_hand.scores(words, @inputs.map(input => input.name), @situations)
}

// Readings that always agree have just one row between them.
pub fn Drawn.rows(self) -> List<Row> { Set.of(Set.of(@readings).map(words => @row(words))).keys() }

fn Drawer.formula(edit self) -> Drawn {
  @usual = plain("down")
  declared = @rounding(2)
  ways = declared.readings.map(way => Piece { text: "", readings: [way] })
  @usual = one_of("usual", "usual", ways)

  wide = @input(input => input.low < 0)
  other = @input(_ => true)
  first = plain(@word("start with {wide}|start with {wide} / 2|add {wide} / 3 + {other}"))
  lines = List.filled_by(@rng.between(1, 3), _ => @line(2))
  all = separated([first] + lines, written("\n", ", "))
  Drawn {
    text: "{header("f", @inputs)}rounding usual = {declared.text}\n{all.text}\n",
    inputs: @inputs,
    situations: everywhere(@inputs),
    readings: all.readings.map(reading => reading.words),
    picks: all.readings.map(reading => reading.picks),
  }
}

pub fn draw(edit rng: random.Rng) -> Drawn {
  inputs = draw_inputs(edit rng)
  loop {
    var drawer = Drawer { rng: random.new(rng.next()), inputs, usual: plain("down") }
    drawn = drawer.formula() catch TooManyReadings {} { continue }
    if drawn.readings.size > 1 { return drawn }
  }
}

pub fn Drawn.is_avoided(self, at: Size) -> Bool { at >= @situations.size - @avoided_count }

// Everything at its lowest, each input alone at its highest, and everything at its highest.
pub fn Drawn.is_range_end(self, at: Size) -> Bool {
  values = @situations[at]
  positions: List<Size> = List.filled_by(values.size, place => place)
  raised = positions.filter(place => values[place] != @inputs[place].low)
  values == @inputs.map(input => input.high)
    or (raised.size <= 1 and raised.all(place => values[place] == @inputs[place].high))
}

// Draws a condition that's the same in every reading.
fn draw_certain(edit rng: random.Rng, inputs: [Input]) -> Text {
  loop {
    var drawer = Drawer { rng: random.new(rng.next()), inputs, usual: plain("down") }
    text = (drawer.condition(rng.below(2)) catch TooManyReadings {} { continue }).text
    if ["score", "\{", "?"].all(part => not text.contains(part)) { return text }
  }
}

// Gives a condition for each situation where two of the readings differ, and sometimes for each end
// of the ranges too.
fn Drawn.differences(self, edit rng: random.Rng) -> List<Text> {
  rows = @rows()
  other = rng.below(rows.size)
  (first, second, has_ends) = (rows[0], rows[other], other % 2 == 0)
  var conditions = List<Text>()
  for at, values in @situations {
    parts = List.filled_by(values.size, place => "{@inputs[place].name} = {values[place]}")
    is_chosen = first[at] != second[at] or (has_ends and @is_range_end(at))
    if is_chosen and not parts.is_empty() { conditions.push(parts.join(" and ")) }
  }

  conditions
}

fn Drawn.add_avoid_lines(edit self, edit rng: random.Rng) {
  conditions = if rng.chance(0.3) {
    @differences(edit rng)
  } else {
    List.filled_by(rng.between(1, 2), _ => draw_certain(edit rng, @inputs))
  }

  marks = @row(conditions.map(each => "if {each}: start with 1\n").join(""))

  // Many conditions hold everywhere or nowhere, and a few of those are enough.
  if Set.of(marks).size == 1 and rng.chance(0.9) { return @add_avoid_lines(edit rng) }

  positions: List<Size> = List.filled_by(marks.size, at => at)
  @situations = positions.sorted_by(at => marks[at].top).map(at => @situations[at])
  @avoided_count = marks.count(mark => mark.top == 1)
  @text.add(conditions.map(each => "avoid {each}\n").join(""))
}

// Draws until the model has a score for every reading in every situation. Half have `avoid` lines.
pub fn draw_scored(edit rng: random.Rng) -> (Drawn, List<Row>) {
  loop {
    var drawn = draw(edit rng)
    if rng.chance(0.5) {
      drawn.add_avoid_lines(edit rng) catch _ { continue }
    }

    rows = drawn.rows() catch _ { continue }
    return (drawn, rows)
  }
}

test "the draws often have each kind of choice" {
  var rng = random.new(1)
  texts = List.filled_by(200, _ => draw(edit rng).text)
  expect texts.count(text => text.count("\{x:") > 1) >= 10
  expect texts.count(text => text.count("usual") > 2) >= 10
  for part in ["any order", "maybe: ", "?", " | \{", " * \{", "if \{", "round \{"] {
    expect texts.count(text => text.contains(part)) >= 10
  }
}

test "the draws often have each number of inputs, and either kind in each place" {
  var rng = random.new(1)
  draws = List.filled_by(200, _ => draw(edit rng).inputs)
  for size in 0..=7 { expect draws.count(inputs => inputs.size == size) >= 10 }
  for at in 0..7 {
    for is_yes_no in [false, true] {
      expect draws.count(inputs => inputs.get(at)?.is_yes_no == is_yes_no) >= 5
    }
  }
}
