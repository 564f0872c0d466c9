// A formula's inputs, and all the game situations that they allow.

// A yes/no input runs from 0 for no to 1 for yes.
pub data Input { name: Text, low: Int, high: Int, is_yes_no: Bool = false, label: Text? = none }
  where low <= high

// A value for each input, in the order that the inputs are declared.
pub type Situation = List<Int>

pub spec fn is_in_range(inputs: [Input], situation: [Int]) -> Bool {
  situation.size == inputs.size
    and every at in 0..inputs.size { inputs[at].low <= situation[at] <= inputs[at].high }
}

// Returns none if there are more than a list can hold.
pub fn count(inputs: [Input]) -> Size? {
  var total: Size = 1
  for input in inputs {
    values = try Size.of(i128(input.high) - input.low + 1)
    total = try Size.of(i128(total) * values)
  }

  total
}

fn continuations(start: [Int], input: Input) -> List<Situation> {
  claim every value in input.low..=input.high { result.has(start + [value]) }
  claim every situation in result {
    any value in input.low..=input.high { situation == start + [value] }
  }

  List.filled_by(input.high - input.low + 1, offset => start + [input.low + offset])
}

// Lists every situation in range, with the earlier inputs changing more slowly.
pub fn combinations(inputs: [Input]) -> List<Situation> {
  claim every situation: List<Int> { result.has(situation) == is_in_range(inputs, situation) }

  last = inputs.last() else return [[]]
  starts = combinations(inputs[..inputs.size - 1])
  var found = List<Situation>()
  for at, start in starts {
    invariant every situation in found { is_in_range(inputs, situation) }
    invariant every earlier in starts[..at] {
      every value in last.low..=last.high { found.has(earlier + [value]) }
    }

    found.append(continuations(start, last))
  }

  prove every situation: List<Int> {
    if is_in_range(inputs, situation) {
      starts.has(situation[..inputs.size - 1])
        and situation == situation[..inputs.size - 1] + [situation[inputs.size - 1]]
    }
  }

  found
}

// Everything at its lowest, each input alone at its highest, and everything at its highest.
pub fn range_ends(inputs: [Input]) -> List<Situation> {
  claim every situation in result { is_in_range(inputs, situation) }

  lowest = inputs.map(input => input.low)
  var found = [lowest] + List.filled(inputs.size, lowest) + [inputs.map(input => input.high)]
  for at, input in inputs { found[at + 1][at] = input.high }
  found
}

pub spec fn magnitude(situation: [Int]) -> Int { situation.sum(value => max(value, -value)) }

pub spec fn is_smallest_first(situations: [Situation]) -> Bool {
  every b in 0..situations.size {
    every a in 0..b { magnitude(situations[a]) <= magnitude(situations[b]) }
  }
}

// The smaller situation has the lower total, ignoring signs. Between equal totals, it's the one
// with fewer negative numbers, and then the one with fewer things in it.
fn size(situation: [Int]) -> (i128, Int, Int) {
  claim result.0 == magnitude(situation)

  var total: i128 = 0
  for value in situation { total += i128(value).abs() }
  (total, situation.count(value => value < 0), situation.count(value => value != 0))
}

// Situations of the same size stay in the order that they had.
pub fn sorted_by_size(take situations: List<Situation>) -> List<Situation> {
  claim every situation: List<Int> { result.has(situation) == (old situations).has(situation) }
  claim is_smallest_first(result)

  situations.sort_by(situation => size(situation))
  situations
}

pub fn Input.value_text(self, value: Int) -> Text {
  if not @is_yes_no { "{value}" } else if value == 0 { "no" } else { "yes" }
}

pub fn Input.range_text(self) -> Text {
  if @is_yes_no { "yes/no" } else { "{@low}..{@high}" }
}

// Returns none unless the text is one of this input's values.
pub fn Input.parse_value(self, text: Str) -> Int? {
  claim if result is some(value) { @low <= value <= @high }

  value = try if @is_yes_no { ["no", "yes"].find(text) } else { text.to_int() }
  if @low <= value <= @high { value } else { none }
}

// Gives text such as "fish=3 storm=no".
pub fn describe(inputs: [Input], situation: [Int]) -> Text {
  var parts = List<Text>()
  for at, input in inputs { parts.push("{input.name}={input.value_text(situation[at])}") }
  parts.join(" ")
}
