// Counts the ways in which a formula's choices and orders can be taken, without listing them.
import ./formula { Choice, Formula, OpenCondition, OpenExpression, OpenRounding, OpenStep }

// A formula with more ways than this is refused, since its readings could use up the memory.
pub const limit = 500_000

// What some steps leave open. The steps themselves are left out, so that a long formula isn't
// walked once for each way.
data Outline {
  // An `any order` of four lines adds 2, 3 and 4.
  order_factors: List<Size> = [],

  // This goes by id, so linked choices count once.
  option_counts: Map<Int, Size> = Map(),

  // Those of the choices that have an option with something open inside it.
  nesting: List<Frozen<Choice<Outline>>> = [],

  // A named rounding is added just once, as using it again leaves nothing more open.
  used_roundings: Set<Size> = Set(),
}

fn Outline.is_open(self) -> Bool { @order_factors.size > 0 or @option_counts.size > 0 }

fn Outline.add_choice<T>(edit self, choice: Choice<T>, add_option: fn(edit Outline, T)) {
  if choice.options is [only] {
    add_option(edit self, only)
    return
  }

  @option_counts[choice.id] = choice.options.size
  var options = List.filled(choice.options.size, Outline {})
  for at, option in choice.options { add_option(edit options[at], option) }
  if options.any(option => option.is_open()) {
    @nesting.push(Frozen.of(Choice { id: choice.id, options }))
  }
}

// `named` has the outline of each named rounding. Its uses share what's nested in it, or a chain of
// roundings that each use the one before twice would double in size at every line.
fn Outline.add_rounding(edit self, open: OpenRounding, named: [Outline]) {
  match open {
    :exact | :fixed(_) => {}
    :named(at) => if @used_roundings.add(at) { @add_remaining(named[at], Map()) }
    :choice(choice) => @add_choice(choice, (outline, option) => outline.add_rounding(option, named))
  }
}

fn Outline.add_expression(edit self, open: OpenExpression, named: [Outline]) {
  match open {
    :number(_) | :input(_) | :score => {}
    :negated(inner) => @add_expression(inner, named)
    :binary(_, left, right) => {
      @add_expression(left, named)
      @add_expression(right, named)
    }
    :rounded(inner, how) => {
      @add_expression(inner, named)
      @add_rounding(how, named)
    }
    :choice(choice) =>
      @add_choice(choice, (outline, option) => outline.add_expression(option, named))
  }
}

fn Outline.add_condition(edit self, open: OpenCondition, named: [Outline]) {
  match open {
    :is_set(_, _) => {}
    :compare(_, left, right) => {
      @add_expression(left, named)
      @add_expression(right, named)
    }
    :both(first, second) | :either(first, second) => {
      @add_condition(first, named)
      @add_condition(second, named)
    }
  }
}

fn Outline.add_steps(edit self, open: [OpenStep], named: [Outline]) {
  for step in open {
    match step {
      :halve | :double => {}
      :start(value) | :apply(_, value) => @add_expression(value, named)
      :round(how) => @add_rounding(how, named)
      :when(condition, body) => {
        @add_condition(condition, named)
        @add_steps(body, named)
      }
      :choice(choice) => @add_choice(choice, (outline, option) => outline.add_steps(option, named))
      :any_order(lines) => {
        for factor in 2..=lines.size { @order_factors.push(factor) }
        for line in lines { @add_steps(line, named) }
      }
    }
  }
}

// Adds what's still open in another outline, once some of its choices have been taken.
fn Outline.add_remaining(edit self, other: Outline, taken_by_id: Map<Int, Size>) {
  @order_factors.extend(other.order_factors)
  for id, options in other.option_counts {
    if not taken_by_id.has(id) { @option_counts[id] = options }
  }

  for choice in other.nesting {
    match taken_by_id.get(choice.id) {
      some(taken) => @add_remaining(choice.options[taken], taken_by_id)
      none => @nesting.push(choice)
    }
  }
}

// Returns none as soon as there are known to be more than `most` ways.
fn Outline.count(self, edit taken_by_id: Map<Int, Size>, most: Int) -> Int? {
  // What's nested can only add to this product.
  var product = 1
  for factor in @order_factors + @option_counts.values() {
    product = try product.checked_mul(factor)
  }

  if product > most { return none }
  choice = @nesting.first() else return product

  var total = 0
  for taken in 0..choice.options.size {
    taken_by_id[choice.id] = taken
    var remaining = Outline {}
    remaining.add_remaining(self, taken_by_id)
    total += try remaining.count(edit taken_by_id, most - total)
  }

  _ = taken_by_id.swap_remove(choice.id)
  total
}

// Ways that come out as the same steps each count. Returns none if there are more than `most`.
pub fn count(formula: Formula, most: Int = limit) -> Int? {
  var named = List<Outline>()
  for rounding in formula.roundings {
    var own = Outline {}
    own.add_rounding(rounding, named)
    named.push(own)
  }

  var outline = Outline {}, taken_by_id = Map<Int, Size>()
  outline.add_steps(formula.steps, named)
  outline.count(edit taken_by_id, most)
}
