// A formula as the rulebook leaves it, with its open choices, and the readings that those allow.
import bitset { BitSet }
import ./conventions { Convention, Settings, all_settings }
import ./fraction { Fraction, Rounding }
import ./rule { Comparison, Condition, Expression, Operator, Rule, Step }
import ./situations { Input }

pub data Formula {
  name: Text,
  quotes: List<Text> = [],  // These are the rulebook's own words.
  inputs: List<Input> = [],
  roundings: List<OpenRounding> = [],  // These are the named ones. Each may use those before it.
  steps: List<OpenStep> = [],
  conventions: List<Convention> = [],  // These are the ones that it names, in declared order.
  avoid: List<Condition> = [],         // A situation is avoided if any of these holds.
  unlinked: List<Label> = [],          // These link their choices to nothing, so they may be slips.
}

// The name that's written on a choice, and its line in the rulebook.
pub data Label { name: Text, line: Int }

// Choices that have the same id are linked: a reading takes the same position in each.
pub data Choice<T> { id: Int, options: List<T> }

// The open types follow those of a Rule, and add the choices.
pub type OpenStep =
  | start(OpenExpression)
  | apply(Operator, OpenExpression)
  | halve
  | double
  | round(OpenRounding)
  | when(OpenCondition, List<OpenStep>)
  | choice(Choice<List<OpenStep>>)
  | any_order(List<List<OpenStep>>)

pub type OpenExpression =
  | number(Fraction)
  | input(Size)
  | score
  | negated(OpenExpression)
  | binary(Operator, OpenExpression, OpenExpression)
  | rounded(OpenExpression, OpenRounding)
  | choice(Choice<OpenExpression>)

pub type OpenCondition =
  | is_set(input: Size, to: Bool)
  | compare(Comparison, OpenExpression, OpenExpression)
  | both(OpenCondition, OpenCondition)
  | either(OpenCondition, OpenCondition)

pub type OpenRounding =
  | exact
  | fixed(Rounding)
  | named(Size)  // This is a position among the formula's roundings.
  | choice(Choice<OpenRounding>)

data Decision { taken: Size, options: Size }

// Counts through every way of deciding, like an odometer. A decision is only added when a reading
// comes to it, so a choice inside an option that wasn't taken doesn't multiply the readings.
type Picker {
  roundings: [OpenRounding],
  decisions: List<Decision> = [],
  used: Size = 0,
  taken_by_id: Map<Int, Size> = Map(),
}

fn Picker.decide(edit self, options: Size) -> Size {
  if @used == @decisions.size { @decisions.push(Decision { taken: 0, options }) }
  @used += 1
  @decisions[@used - 1].taken
}

fn Picker.pick<T>(edit self, choice: Choice<T>) -> Size {
  if @taken_by_id.get(choice.id) is some(earlier) { return earlier }
  taken = @decide(choice.options.size)
  @taken_by_id[choice.id] = taken
  taken
}

// Moves on to the next way of deciding. Returns false if there's none left.
fn Picker.advance(edit self) -> Bool {
  @used = 0
  @taken_by_id.clear()
  while @decisions.pop() is some(last) {
    if last.taken + 1 < last.options {
      @decisions.push(Decision { ..last, taken: last.taken + 1 })
      return true
    }
  }

  false
}

// Returns none if this reading keeps the fraction.
fn Picker.rounding(edit self, open: OpenRounding) -> Rounding? {
  match open {
    :exact => none
    :fixed(rounding) => rounding
    :named(at) => @rounding(@roundings[at])
    :choice(choice) => @rounding(choice.options[@pick(choice)])
  }
}

fn Picker.expression(edit self, open: OpenExpression) -> Expression {
  match open {
    :number(number) => :number(number)
    :input(at) => :input(at)
    :score => :score
    :negated(inner) => :negated(@expression(inner))
    :binary(operator, left, right) => :binary(operator, @expression(left), @expression(right))
    :rounded(inner, how) => {
      value = @expression(inner)
      if @rounding(how) is some(rounding) { :rounded(value, rounding) } else { value }
    }
    :choice(choice) => @expression(choice.options[@pick(choice)])
  }
}

fn Picker.condition(edit self, open: OpenCondition) -> Condition {
  match open {
    :is_set(input, to) => :is_set(input, to)
    :compare(comparison, left, right) => :compare(comparison, @expression(left), @expression(right))
    :both(first, second) => :both(@condition(first), @condition(second))
    :either(first, second) => :either(@condition(first), @condition(second))
  }
}

// A condition with no choices in it has just this reading.
pub fn OpenCondition.first_reading(self) -> Condition {
  var picker = Picker { roundings: [] }
  picker.condition(self)
}

fn Picker.steps(edit self, open: [OpenStep]) -> List<Step> {
  var steps = List<Step>()
  for step in open {
    match step {
      :start(value) => steps.push(:start(@expression(value)))
      :apply(operator, operand) => steps.push(:apply(operator, @expression(operand)))
      :halve => steps.push(:halve)
      :double => steps.push(:double)
      :round(how) => if @rounding(how) is some(rounding) { steps.push(:round(rounding)) }
      :when(condition, body) => {
        decided = @condition(condition)
        inner = @steps(body)
        if not inner.is_empty() { steps.push(:when(decided, inner)) }
      }
      :choice(choice) => steps.append(@steps(choice.options[@pick(choice)]))
      :any_order(lines) => {
        var left = List.filled_by(lines.size, at => at)
        while not left.is_empty() {
          next = left.remove(@decide(left.size))
          steps.append(@steps(lines[next]))
        }
      }
    }
  }

  steps
}

// Returns the settings that agree with this way of deciding. A convention that it never came to may
// have any option.
fn Picker.settings(self, named: [Convention]) -> Settings {
  claim if named.size == 0 { result.has(0) }

  var settings = all_settings()
  for convention in named {
    if @taken_by_id.get(convention.id) is some(taken) {
      settings.retain_all(convention.options[taken].taken_by)
    }
  }

  settings
}

// Maps every reading to the settings that give it, with the options and orders that were written
// first at the front. Readings that come out as the very same steps count as one.
pub fn Formula.settings_by_reading(self) -> Map<Rule, Settings> {
  claim result.size > 0
  claim if @conventions.size == 0 {
    every _, settings in result { settings.has(0) }
  }

  var picker = Picker { roundings: @roundings }, found = Map<Rule, Settings>()
  loop {
    invariant if @conventions.size == 0 {
      every _, settings in found { settings.has(0) }
    }

    reading = Rule { steps: picker.steps(@steps) }
    found.get_or_insert(reading, BitSet.new()).add_all(picker.settings(@conventions))
    if not picker.advance() { return found }
  }
}

pub fn Formula.readings(self) -> List<Rule> {
  claim result.size > 0

  @settings_by_reading().keys()
}
