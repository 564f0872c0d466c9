// Writes rules in the words of a rulebook file, so that what's printed can be read back.
import ./rule { Condition, Expression, Operator, Rule, Step }
import ./situations { Input }

// How tightly an expression holds together, loosest first.
type Binding = sum | product | atom

fn binding(expression: Expression) -> Binding {
  match expression {
    :binary(:add | :subtract, _, _) => :sum
    :binary(:multiply | :divide, _, _) | :negated(_) => :product
    :number(number) if "{number}".contains("/") => :product
    :number(_) | :input(_) | :score | :binary(:min | :max, _, _) | :rounded(_, _) => :atom
  }
}

// Adds parentheses unless the expression holds together at least as tightly as `needed`.
fn operand_text(inputs: [Input], operand: Expression, needed: Binding) -> Text {
  text = expression_text(inputs, operand)
  if Int(binding(operand)) < Int(needed) { "({text})" } else { text }
}

fn expression_text(inputs: [Input], expression: Expression) -> Text {
  match expression {
    :number(number) => "{number}"
    :input(at) => inputs[at].name
    :score => "score"
    :negated(inner) => "-{operand_text(inputs, inner, :atom)}"
    :rounded(inner, rounding) => "round({expression_text(inputs, inner)}, {rounding.name})"
    :binary(operator, left, right) => {
      (left_needs, right_needs): (Binding, Binding) = match operator {
        :add | :subtract => (:sum, :product)
        :multiply | :divide => (:product, :atom)
        :min | :max => (:sum, :sum)
      }

      first = operand_text(inputs, left, left_needs)
      second = operand_text(inputs, right, right_needs)
      if operator is :min | :max { return "{operator.symbol}({first}, {second})" }
      "{first} {operator.symbol} {second}"
    }
  }
}

// A rulebook can't mix `and` with `or`, so a condition needs no parentheses.
pub fn condition_text(inputs: [Input], condition: Condition) -> Text {
  match condition {
    :is_set(input, to) => if to { inputs[input].name } else { "not {inputs[input].name}" }
    :compare(comparison, left, right) =>
      "{expression_text(inputs, left)} {comparison.symbol} {expression_text(inputs, right)}"
    :both(first, second) => "{condition_text(inputs, first)} and {condition_text(inputs, second)}"
    :either(first, second) => "{condition_text(inputs, first)} or {condition_text(inputs, second)}"
  }
}

pub fn step_text(inputs: [Input], step: Step) -> Text {
  match step {
    :start(value) => "start with {expression_text(inputs, value)}"

    // Parentheses keep "multiply by (a + 1)" or "divide by (a * 2)" from being read as two steps.
    :apply(:divide, operand) => "{Operator.divide.verb} {operand_text(inputs, operand, :atom)}"
    :apply(operator, operand) => "{operator.verb} {operand_text(inputs, operand, :product)}"
    :halve => "halve"
    :double => "double"
    :round(rounding) => "round {rounding.name}"
    :when(condition, steps) => "if {condition_text(inputs, condition)}: {line_text(inputs, steps)}"
  }
}

// Writes a step that shares its line. An `if` is put in braces, to show where it ends.
pub fn inline_step_text(inputs: [Input], step: Step) -> Text {
  text = step_text(inputs, step)
  if step is :when(_, _) { "\{{text}}" } else { text }
}

fn line_text(inputs: [Input], steps: [Step]) -> Text {
  if steps.is_empty() { return "nothing" }
  steps.map(step => inline_step_text(inputs, step)).join(", ")
}

pub fn rule_text(inputs: [Input], rule: Rule) -> Text { line_text(inputs, rule.steps) }
