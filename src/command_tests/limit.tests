// The limit on the ways in which a formula's choices can be taken.
import server/scenarios { run_command, write_file }
import ../loading
import ../rulebook
import ../testing/memory { in_little_memory }
import ../testing/messages { too_many_ways }
import ../testing/tool { game, refused, with_tool }

fn any_order(lines: [Text]) -> Text { "any order\n{lines.map(line => "{line}\n").join("")}end\n" }

fn bonuses(count: Size) -> List<Text> { List.filled_by(count, at => "add {at + 1}") }

const ten_bonuses =
  "formula total\ninput base 0..3\nstart with base\n{any_order(bonuses(9) + ["double"])}"

// Returns the message that a rulebook is refused with.
fn refusal_in_little_memory(text: Str) -> Text? {
  in_little_memory(() => {
    formulas = rulebook.parse(text)
    _ = loading.survey_chosen(formulas, none) catch failure { return some(failure.message) }
    none
  })
}

test "ten bonuses in any order are refused, and don't use up the memory" {
  expect refusal_in_little_memory(ten_bonuses) == too_many_ways("total")
}

test "every command refuses too many ways, unless --formula names another formula" with scenarios {
  command = each("readings", "questions", "ask --save ann", "rule", "rule --json")
  with_tool(() => {
    write_file("more", "{game}\n{ten_bonuses}")
    expect run_command("{command} more") == refused(too_many_ways("total"))
    expect run_command("{command} more -f total") == refused(too_many_ways("total"))
    expect run_command("{command} more -f tax") == run_command("{command} game -f tax")
  })
}

test "too many ways are refused before any reading is listed, wherever the choices are" {
  steps = each(
    any_order(bonuses(30)),
    any_order(bonuses(7)).repeat(2),
    any_order(List.filled(3, any_order(bonuses(5)))),
    any_order(bonuses(7).map(line => "maybe: {line}")),
    "maybe: if a > 1: {any_order(bonuses(10))}",
    "\{x: halve | double}, \{x: nothing | {any_order(bonuses(10))}}",
    "maybe: add a\n".repeat(70),
    "round ?\n".repeat(7),
    "rounding usual = ?\n" + "maybe: round usual\n".repeat(16),
    "start with -\{a | 1} * min(score, \{a | 2})\n".repeat(10),
    "add round(\{a | 1}, \{down | up})\n".repeat(10),
    "if \{a | 1} < 2 and 2 > \{a | 1}: halve\n".repeat(10),
    "if \{a | 1} < 2 or 2 > \{a | 1}: nothing\n".repeat(10),
  )

  // This one is allowed, and its readings wouldn't fit in that memory.
  first = "formula first\n{any_order(bonuses(9))}"
  expect refusal_in_little_memory("{first}formula f\ninput a 0..3\n{steps}") == too_many_ways("f")
}

// Each named rounding uses the one before it twice. The last is r{length}.
fn rounding_chain(length: Size) -> Text {
  "formula f\ninput n 0..3\nrounding r0 = \{down | up}\n"
    + List.filled_by(length, at => "rounding r{at + 1} = \{r{at} | r{at}}\n").join("")
}

test "a chain of named roundings is refused, or ignored if it's unused, in little memory" {
  length = each(21, 60)
  chain = "{rounding_chain(length)}start with n, halve"
  expect refusal_in_little_memory("{chain}, round r{length}") == too_many_ways("f")
  expect refusal_in_little_memory(chain) is none
}
