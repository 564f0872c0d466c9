// These tests run the real main on a simulated machine.
import json
import server/scenarios {
  CommandResult, becomes_true, check_all_or_nothing, read_file, run_command, start_command,
  write_file,
}
import ./loading
import ./rulebook
import ./testing/memory { in_little_memory }
import ./testing/messages { asked, too_many_ways }
import ./testing/tool { blanks_in, game, printed, refused, with_tool }

test "readings lists each group of equivalent readings" with scenarios {
  with_tool(() => {
    expect run_command("readings game") == printed("""
      income: 6 readings, 4 distinct over 12 situations
         1. start with fish, halve, round down, \{if boat: add 1}
          = start with fish, halve, round toward_zero, \{if boat: add 1}
         2. start with fish, halve, round up, \{if boat: add 1}
         3. start with fish, \{if boat: add 1}, halve, round down
          = start with fish, \{if boat: add 1}, halve, round toward_zero
         4. start with fish, \{if boat: add 1}, halve, round up

      tax: 2 readings, 1 distinct over 4 situations
         1. start with coins, double
          = start with coins, add coins
      """)

    expect run_command("readings game --formula tax").stdout.starts_with("tax: ")
  })
}

test "one negative value in range keeps two ways of rounding apart" with scenarios {
  with_tool(() => {
    steps = "start with balance, halve, round \{down | up | toward_zero | half_up}"
    write_file("rules", "formula loan\ninput balance -1..9\n{steps}")
    expect run_command("readings rules") == printed("""
      loan: 4 readings, 3 distinct over 11 situations
         1. start with balance, halve, round down
         2. start with balance, halve, round up
          = start with balance, halve, round half_up
         3. start with balance, halve, round toward_zero
      """)
  })
}

test "a rulebook that can't be used is refused" with scenarios {
  with_tool(() => {
    expect run_command("readings x") == refused("x: no such file or folder")
    expect run_command("readings game -f toll")
      == refused("there's no formula named `toll`. The rulebook has income, tax")

    write_file("typo", "formula f\nadd fsh")
    expect run_command("readings typo")
      == refused("typo:2: `fsh` isn't an input that's declared above")

    write_file("zero", "formula f\ninput a 1..5\nstart with 6 / round(a / 2, \{up | down})")
    expect run_command("readings zero")
      == refused("f: the reading `start with 6 / round(a / 2, down)` divides by zero when a=1")

    expect run_command("--help").stdout.contains("usage")
  })
}

test "a reader that goes away ends the tool with 141" with scenarios {
  with_tool(() => {
    process = start_command("readings game")
    process.close_output()
    expect process.wait_for_exit(1m) == 141
  })
}

test "answers from several files narrow the readings" with scenarios {
  with_tool(() => {
    write_file("ann", "income: fish=1 boat=no => 1\ntax: coins=2 => 4")
    write_file("bob", "income: fish=1 boat=yes => 2")
    expect run_command("readings game ann bob -f income") == printed("""
      income: 6 readings, 1 in play, 1 distinct over 12 situations
         1. start with fish, halve, round up, \{if boat: add 1}
      """)

    write_file("bad", "\nincome: fish=6 boat=no => 3")
    expect run_command("readings game ann bad")
      == refused("bad:2: fish=6 is outside its range, 0..5")
    expect run_command("readings game cat") == refused("cat: no such file or folder")
  })
}

test "contradictory answers are shown together, with where each is written" with scenarios {
  with_tool(() => {
    write_file("ann", "income: fish=1 boat=no => 0\nincome: fish=2 boat=no => 1\ntax: coins=1 => 2")
    write_file("bob", "income: fish=3 boat=no => 2\ntax: coins=1 => 3\ntax: coins=2 => 4.5")
    result = run_command("readings game ann bob")
    expect result.exit_code == 1 and result.stderr == """
      income: no reading gives all of these answers together:
        ann:1  income: fish=1 boat=no => 0  (the readings give 0 or 1)
        bob:1  income: fish=3 boat=no => 2  (the readings give 1 or 2)
      Ask the designer, and then correct an answer, or add the reading that the formula lacks.
      tax: these answers give different scores for the same situation:
        ann:3  tax: coins=1 => 2  (the readings give 2)
        bob:2  tax: coins=1 => 3  (the readings give 2)
      tax: no reading gives this answer:
        bob:3  tax: coins=2 => 4.5  (the readings give 4)
      Ask the designer, and then correct an answer, or add the reading that the formula lacks.

      """
  })
}

test "questions prints a sheet of the smallest situations" with scenarios {
  with_tool(() => {
    expect run_command("questions game") == printed("""
      # Replace the ? after each => with the score, even if it isn't listed, or leave it if unsure.

      # income: 4 distinct readings are in play.
      # The rulebook says: "Take half your fish, and a coin for a boat."

      # 1. What is the score in this situation?
      #   fish in your hold:  0
      #   boat:               yes
      # It could be:
      #   0  start with fish → 0, \{if boat: add 1} → 1, halve → 0.5, round down → 0
      #   1  start with fish → 0, halve → 0, round down → 0, \{if boat: add 1} → 1
      income: fish=0 boat=yes => ?

      # 2. What is the score in this situation?
      #   fish in your hold:  1
      #   boat:               no
      # It could be:
      #   0  start with fish → 1, halve → 0.5, round down → 0
      #   1  start with fish → 1, halve → 0.5, round up → 1
      income: fish=1 boat=no => ?

      # 3. What is the score in this situation?
      #   fish in your hold:  1
      #   boat:               yes
      # It could be:
      #   1  start with fish → 1, halve → 0.5, round down → 0, \{if boat: add 1} → 1
      #   2  start with fish → 1, halve → 0.5, round up → 1, \{if boat: add 1} → 2
      income: fish=1 boat=yes => ?

      # tax: settled, with nothing to ask.
      """)
  })
}

test "a sheet that's partly filled in leaves only the questions that still matter" with scenarios {
  with_tool(() => {
    sheet = run_command("questions game").stdout
    write_file("sheet", sheet)
    expect run_command("questions game sheet").stdout == sheet

    write_file("sheet", sheet.replace("fish=1 boat=no => ?", "fish=1 boat=no => 0"))
    expect blanks_in(run_command("questions game sheet").stdout) == ["income: fish=0 boat=yes => ?"]

    write_file("wrong", "income: fish=3 boat=no => 2")
    result = run_command("questions game sheet wrong")
    expect result.exit_code == 1 and not result.stdout.contains("=> ?")
  })
}

test "rule prints a settled rule and its test cases" with scenarios {
  with_tool(() => {
    write_file("ann", "income: fish=1 boat=no => 0\nincome: fish=2 boat=yes => 1")
    expect run_command("rule game ann -f income") == printed("""
      income, for fish 0..5, boat yes/no
        The score begins at 0, and keeps its exact fraction unless a step rounds it.
          1. start with fish
          2. if boat: add 1
          3. halve
          4. round down
        `down` rounds a number to the whole number at or below it.
        This equals 1 other reading in these ranges. Check again if they grow.

        Test cases:
          fish  boat  score  why
             1    no      0  answered at ann:1
             2   yes      1  answered at ann:2
             0   yes      0  readings differ here
             1   yes      1  readings differ here
             0    no      0  ends of the ranges
             5    no      2  ends of the ranges
             5   yes      3  ends of the ranges
      """)
  })
}

test "rule prints nothing for a formula that's open or contradicted" with scenarios {
  with_tool(() => {
    tax = run_command("rule game -f tax").stdout
    expect run_command("rule game") == CommandResult {
      exit_code: 3,
      stdout: tax,
      stderr: "income: no rule yet, as 4 distinct readings are in play. The smallest open question is:\n  income: fish=0 boat=yes => ?\n",
    }

    // The first answer would settle it, and the last mustn't be ignored.
    write_file("ann", "income: fish=1 boat=yes => 2\nincome: fish=1 boat=no => 0")
    result = run_command("rule game ann")
    expect result.exit_code == 1 and result.stdout == tax
  })
}

test "a contradiction leaves the other formulas their rules" with scenarios {
  with_tool(() => {
    write_file(
      "rules",
      """
        formula income
          input fish 0..5
          start with fish, halve, round \{down | up}

        formula tax
          input coins 0..3
          start with coins, \{double | add coins}
        """,
    )

    write_file("ann", "income: fish=1 => 0\n")
    write_file("bob", "income: fish=3 => 2\n")
    result = run_command("rule rules ann bob")
    expect result.stderr.starts_with("income: no reading gives all of these answers together")
    expect result.exit_code == 1 and result.stdout == """
      tax, for coins 0..3
        The score begins at 0, and keeps its exact fraction unless a step rounds it.
          1. start with coins
          2. double
        This equals 1 other reading in these ranges. Check again if they grow.

        Test cases:
          coins  score  why
              0      0  ends of the ranges
              3      6  ends of the ranges

      """
  })
}

test "rule --json gives the same rule and cases to a test suite" with scenarios {
  with_tool(() => {
    write_file("third", "formula f\ninput a 1..3\ninput b yes/no\nstart with a + b, divide by 3")
    result = run_command("rule third --json")
    expect result.exit_code == 0
      and result.stdout
        == json.pretty(
          `[{"formula":"f","inputs":[{"name":"a","low":1,"high":3},{"name":"b","low":0,"high":1}],`
            + `"steps":["start with a + b","divide by 3"],"roundings":{},"merged_with":0,"tests":[`
            + `{"inputs":{"a":1,"b":0},"score":"1/3"},{"inputs":{"a":3,"b":0},"score":"1"},`
            + `{"inputs":{"a":1,"b":1},"score":"2/3"},{"inputs":{"a":3,"b":1},"score":"4/3"}]}]`
        ) + "\n"

    open = run_command("rule game -f income --json")
    expect open.exit_code == 3 and open.stdout == "[]\n"
  })
}

test "rule --json has the ranges, the ways to round and the number merged" with scenarios {
  with_tool(() => {
    write_file(
      "rules",
      """
        formula income
          input coins 0..3
          input market yes/no
          start with coins, halve, round \{down | up | toward_zero}
          if market: add round(coins / 2, half_even)
        """,
    )

    write_file("ann", "income: coins=1 market=no => 0\n")
    expected = `[{"formula":"income",`
      + `"inputs":[{"name":"coins","low":0,"high":3},{"name":"market","low":0,"high":1}],`
      + `"steps":["start with coins","halve","round down",`
      + `"if market: add round(coins / 2, half_even)"],`
      + `"roundings":{"down":"to the whole number at or below it",`
      + `"half_even":"to the nearest whole number, and a half to the even one"},`
      + `"merged_with":1,"tests":[{"inputs":{"coins":1,"market":0},"score":"0"},`
      + `{"inputs":{"coins":0,"market":0},"score":"0"},`
      + `{"inputs":{"coins":3,"market":0},"score":"1"},`
      + `{"inputs":{"coins":0,"market":1},"score":"0"},`
      + `{"inputs":{"coins":3,"market":1},"score":"3"}]}]`

    expect run_command("rule --json rules ann") == printed(json.pretty(expected))
  })
}

test "rule --json keeps the keys that have nothing in them" with scenarios {
  with_tool(() => {
    write_file("rules", "formula first_player\nstart with 2")
    expect run_command("rule --json rules") == printed("""
      [
        \{
          "formula": "first_player",
          "inputs": [],
          "steps": [
            "start with 2"
          ],
          "roundings": \{},
          "merged_with": 0,
          "tests": [
            \{
              "inputs": \{},
              "score": "2"
            }
          ]
        }
      ]
      """)
  })
}

test "ask chooses each question by the answers so far, and saves them" with scenarios {
  with_tool(() => {
    result = run_command("ask game --save ann", input: "1\n 0 \n")
    expect result.exit_code == 0 and result.stdout.count("What is the score") == 2
    expect result.stdout.ends_with(
      "income: settled, with nothing to ask.\n\ntax: settled, with nothing to ask.\n\n"
    )

    expect read_file("ann") == "income: fish=0 boat=yes => 1\nincome: fish=1 boat=no => 0\n"
    expect run_command("rule game ann").exit_code == 0
  })
}

test "ask can skip, stop and carry on, and keeps what the file had" with scenarios {
  with_tool(() => {
    write_file("ann", "# no line end")
    expect run_command("ask game --save ann", input: "one\n\nSkip\n0\nquit\n1\n").exit_code == 3
    expect read_file("ann") == "# no line end\nincome: fish=1 boat=no => 0\n"
    expect run_command("ask game --save ann", input: "").exit_code == 3
    expect run_command("ask game --save ann", input: "skip\n").exit_code == 3
    expect run_command("ask game ann --save bob", input: "0\n").exit_code == 0
    expect read_file("bob") == "income: fish=0 boat=yes => 0\n"
  })
}

test "next leaves a formula open, saves nothing, and goes on to the one after" with scenarios {
  with_tool(() => {
    write_file("more", "{game}\nformula prize\nstart with \{1 | 2}")
    result = run_command("ask more --save ann", input: " Next\n2\n")
    expect result.stdout.count("Score, skip, next or quit: ") == 2
    expect result.exit_code == 3 and result.stderr == run_command("rule game").stderr
    expect read_file("ann") == "prize: => 2\n"
  })
}

test "ask saves a score that no reading gives only if it's confirmed" with scenarios {
  with_tool(() => {
    expect run_command("ask game --save ann", input: "7\nno\n7\n").exit_code == 3
    expect read_file("ann") is none

    result = run_command("ask game --save ann", input: "7\nyes\n")
    expect result.exit_code == 1 and result.stderr.contains("ann:1  income: fish=0 boat=yes => 7")
  })
}

test "ask repeats its prompt until it has a score, which may be a fraction" with scenarios {
  with_tool(() => {
    write_file(
      "rules",
      """
        formula share
          says "Split the prize three ways."
          input prize 7..9 "coins in the prize"
          start with prize / 3, round \{exact | down}
        """,
    )

    expect run_command("ask rules --save ann", input: "two\n3\nno\n7/3\n") == printed("""
      share: 2 distinct readings are in play.
      The rulebook says: "Split the prize three ways."
      What is the score in this situation?
        coins in the prize:  7
      It could be:
        2    start with prize / 3 → 7/3, round down → 2
        7/3  start with prize / 3 → 7/3
      Score, skip, next or quit: Write a number, such as 3, 2.5 or 7/3.
      Score, skip, next or quit: No reading in play gives 3. Save it anyway? (yes/no) Score, skip, next or quit:\u{20}
      share: settled, with nothing to ask.

      """)

    expect read_file("ann") == "share: prize=7 => 7/3\n"
  })
}

test "ask never adds to a file that doesn't hold answers" with scenarios {
  with_tool(() => {
    expect run_command("ask game --save game", input: "1\n")
      == refused("game:1: expected a formula's name and `:`, but found `formula`")

    expect read_file("game") == game
  })
}

test "two designers who answer at once are both heard" with scenarios {
  with_tool(() => {
    runs = [
      start_command("ask game --save both", has_terminal: true),
      start_command("ask game --save both", has_terminal: true),
    ]
    expect becomes_true(1m, () => runs.all(each => each.terminal_output().contains("or quit:")))
    runs[0].type_text("0\nquit\n")
    runs[1].type_text("1\nquit\n")
    expect runs.map(each => each.wait_for_exit(1m)).has(1)
    expect (read_file("both") else "").lines().sorted()
      == ["income: fish=0 boat=yes => 0", "income: fish=0 boat=yes => 1"]
  })
}

test "whatever fails, an answer is saved whole or not at all" with scenarios {
  with_tool(() => {
    write_file("ann", "income: fish=1 boat=no => 0\n")
    check_all_or_nothing("ask game --save ann", input: "1\n", reads: ["rule game ann"])
  })
}

test "a contradiction sums up a long list of scores" with scenarios {
  with_tool(() => {
    write_file("many", "formula f\nstart with \{6 | 2 | 3 | 4 | 5 | 0.5}")
    write_file("ann", "f: => 9")
    expect run_command("rule many ann").stderr
      .contains("(the readings give 6 scores from 0.5 to 6)")
  })
}

const harbor_rules: [u8] = embed "../examples/harbor.rules"
const harbor_answers: [u8] = embed "../examples/harbor.answers"

test "the example's answers settle all of its formulas" with scenarios {
  with_tool(() => {
    write_file("rules", harbor_rules)
    write_file("answers", harbor_answers)
    result = run_command("rule rules answers")
    expect result.exit_code == 0 and result.stdout.count("Test cases:") == 3
  })
}

test "an answer below a comment isn't lost when the lines end in CR alone" with scenarios {
  with_tool(() => {
    write_file("bob", "# From Bob\rtax: coins=1 => 3\r")
    expect run_command("rule game bob -f tax")
      == refused("bob:1: a line has to end with LF or CR LF, and not with U+000D")
  })
}

test "ask forgets a corrected slip, even if its file is also given as answers" with scenarios {
  with_tool(() => {
    write_file("ann", "income: fish=1 boat=no => 1\n")
    process = start_command("ask game ann --save ann", has_terminal: true)
    expect becomes_true(1m, () => process.terminal_output().contains("or quit:"))
    write_file("ann", "income: fish=1 boat=no => 0\n")
    process.type_text("quit\n")
    expect process.wait_for_exit(1m) == 3
  })
}

test "naming a file of answers again changes nothing, however it's spelled" with scenarios {
  command = each("readings game ann", "questions game ann", "rule game ann", "ask game --save ann")
  again = each("ann", "./ann", "ann ./ann")
  last_score = each(0, 1)  // One settles the formula, and the other contradicts.
  with_tool(() => {
    write_file("ann", "income: fish=0 boat=yes => 0\nincome: fish=1 boat=no => {last_score}\n")
    expect run_command("{command} {again}") == run_command(command)
  })
}

test "two files that say the same are both counted" with scenarios {
  with_tool(() => {
    for name in ["ann", "bob"] { write_file(name, "tax: coins=1 => 2\n") }
    expect run_command("rule game ann bob -f tax").stdout.contains("answered at ann:1, bob:1")
  })
}

test "a contradiction in any of several files is shown, and wins over an open formula"
    with scenarios {
  dissenter = each("ann", "bob", "cat", "dan")
  command = each("rule game ann bob cat dan", "ask game ann bob cat --save dan")
  with_tool(() => {
    for name in ["ann", "bob", "cat", "dan"] { write_file(name, "tax: coins=1 => 2\n") }
    write_file(dissenter, "tax: coins=1 => 3\n")
    result = run_command(command)
    expect result.exit_code == 1 and result.stderr.contains("income: no rule yet")
    expect result.stderr.contains("{dissenter}:1  tax: coins=1 => 3")
    expect result.stderr.count("tax: coins=1 => 2") == 3
  })
}

test "ask keeps every byte of a long sheet that it saves to" with scenarios {
  with_tool(() => {
    sheet = "\u{feff}" + run_command("questions game").stdout.replace("\n", "\r\n").repeat(100)
    write_file("sheet", sheet)
    expect run_command("ask game --save sheet", input: "1\n0\n").exit_code == 0
    expect read_file("sheet")
      == "{sheet}income: fish=0 boat=yes => 1\nincome: fish=1 boat=no => 0\n"
  })
}

fn any_order(lines: [Text]) -> Text { "any order\n{lines.map(line => "{line}\n").join("")}end\n" }

fn bonuses(count: Size) -> List<Text> { List.filled_by(count, at => "add {at + 1}") }

const ten_bonuses =
  "formula total\ninput base 0..3\nstart with base\n{any_order(bonuses(9) + ["double"])}"

// Returns the message that a rulebook is refused with.
fn refusal_in_little_memory(text: Str) -> Text? {
  in_little_memory(() => {
    formulas = rulebook.parse(text)
    _ = loading.survey_chosen(formulas, none) catch failure { return some(failure.message) }
    none
  })
}

test "ten bonuses in any order are refused, and don't use up the memory" {
  expect refusal_in_little_memory(ten_bonuses) == too_many_ways("total")
}

test "every command refuses too many ways, unless --formula names another formula" with scenarios {
  command = each("readings", "questions", "ask --save ann", "rule", "rule --json")
  with_tool(() => {
    write_file("more", "{game}\n{ten_bonuses}")
    expect run_command("{command} more") == refused(too_many_ways("total"))
    expect run_command("{command} more -f total") == refused(too_many_ways("total"))
    expect run_command("{command} more -f tax") == run_command("{command} game -f tax")
  })
}

test "too many ways are refused before any reading is listed, wherever the choices are" {
  steps = each(
    any_order(bonuses(30)),
    any_order(bonuses(7)).repeat(2),
    any_order(List.filled(3, any_order(bonuses(5)))),
    any_order(bonuses(7).map(line => "maybe: {line}")),
    "maybe: if a > 1: {any_order(bonuses(10))}",
    "\{x: halve | double}, \{x: nothing | {any_order(bonuses(10))}}",
    "maybe: add a\n".repeat(70),
    "round ?\n".repeat(7),
    "rounding usual = ?\n" + "maybe: round usual\n".repeat(16),
    "start with -\{a | 1} * min(score, \{a | 2})\n".repeat(10),
    "add round(\{a | 1}, \{down | up})\n".repeat(10),
    "if \{a | 1} < 2 and 2 > \{a | 1}: halve\n".repeat(10),
    "if \{a | 1} < 2 or 2 > \{a | 1}: nothing\n".repeat(10),
  )

  // This one is allowed, and its readings wouldn't fit in that memory.
  first = "formula first\n{any_order(bonuses(9))}"
  expect refusal_in_little_memory("{first}formula f\ninput a 0..3\n{steps}") == too_many_ways("f")
}

test "a rule with five inputs names each of them" with scenarios {
  with_tool(() => {
    inputs = "wood clay reed stone beggars".words().map(name => "input {name} 0..2\n").join("")
    steps = "start with wood + clay + reed + stone\nsubtract 3 * beggars"
    write_file("farm", "formula final\n{inputs}{steps}")
    expect run_command("rule farm") == printed("""
      final, for wood 0..2, clay 0..2, reed 0..2, stone 0..2, beggars 0..2
        The score begins at 0, and keeps its exact fraction unless a step rounds it.
          1. start with wood + clay + reed + stone
          2. subtract 3 * beggars

        Test cases:
          wood  clay  reed  stone  beggars  score  why
             0     0     0      0        0      0  ends of the ranges
             2     0     0      0        0      2  ends of the ranges
             0     2     0      0        0      2  ends of the ranges
             0     0     2      0        0      2  ends of the ranges
             0     0     0      2        0      2  ends of the ranges
             0     0     0      0        2     -6  ends of the ranges
             2     2     2      2        2      2  ends of the ranges
      """)
  })
}

test "once the present questions are all skipped, ask puts the smallest other one" with scenarios {
  with_tool(() => {
    write_file(
      "rules",
      """
        formula income
          input coins 0..9
          start with coins, halve, round \{down | up}
          maybe: at most 2
        """,
    )

    result = run_command("ask rules --save ann", input: "skip\nskip\nskip\n2\n2\n")
    transcript: List<Text> = [
      asked("income", 4, "coins:  1", [
        "0  start with coins → 1, halve → 0.5, round down → 0",
        "1  start with coins → 1, halve → 0.5, round up → 1",
      ]),
      asked("income", 4, "coins:  5", [
        "2  start with coins → 5, halve → 2.5, round down → 2",
        "3  start with coins → 5, halve → 2.5, round up → 3",
      ]),
      asked("income", 4, "coins:  6", [
        "2  start with coins → 6, halve → 3, round down → 3, at most 2 → 2",
        "3  start with coins → 6, halve → 3, round down → 3",
      ]),
      asked("income", 4, "coins:  3", [
        "1  start with coins → 3, halve → 1.5, round down → 1",
        "2  start with coins → 3, halve → 1.5, round up → 2",
      ]),
      asked("income", 2, "coins:  7", [
        "2  start with coins → 7, halve → 3.5, round up → 4, at most 2 → 2",
        "4  start with coins → 7, halve → 3.5, round up → 4",
      ]),
      "income: settled, with nothing to ask.\n\n",
    ]

    expect result.stdout == transcript.join("")
    expect result.exit_code == 0
    expect read_file("ann") == "income: coins=3 => 2\nincome: coins=7 => 2\n"
  })
}

test "ask goes on to the next formula when there's nothing left to skip" with scenarios {
  with_tool(() => {
    write_file(
      "rules",
      """
        formula income
          input coins 0..4
          start with coins, halve, round \{down | up}

        formula tax
          input gold 0..9
          start with gold, maybe: double

        formula prize
          input cups 0..3
          start with cups, maybe: at most 2
        """,
    )

    result = run_command("ask rules --save ann", input: "skip\nskip\nskip\nnext\n2\n")
    transcript: List<Text> = [
      asked("income", 2, "coins:  1", [
        "0  start with coins → 1, halve → 0.5, round down → 0",
        "1  start with coins → 1, halve → 0.5, round up → 1",
      ]),
      asked("income", 2, "coins:  3", [
        "1  start with coins → 3, halve → 1.5, round down → 1",
        "2  start with coins → 3, halve → 1.5, round up → 2",
      ]),
      asked("tax", 2, "gold:  1", ["1  start with gold → 1", "2  start with gold → 1, double → 2"]),
      asked("tax", 2, "gold:  2", ["2  start with gold → 2", "4  start with gold → 2, double → 4"]),
      asked("prize", 2, "cups:  3", [
        "2  start with cups → 3, at most 2 → 2",
        "3  start with cups → 3",
      ]),
      "prize: settled, with nothing to ask.\n\n",
    ]

    expect result.stdout == transcript.join("")
    expect result.exit_code == 3
    expect result.stderr.contains("income: no rule yet")
      and result.stderr.contains("tax: no rule yet")
    expect read_file("ann") == "prize: cups=3 => 2\n"
  })
}

test "ask comes back to a formula that a correction reopens, and keeps its skips" with scenarios {
  with_tool(() => {
    write_file("rules", "formula f\ninput a 0..3\nadd a, maybe: double\nformula g\nadd \{1 | 2}")
    process = start_command("ask rules --save ann", has_terminal: true)
    process.type_text("skip\n2\n")
    expect becomes_true(1m, () => process.terminal_output().contains("g: 2 distinct"))
    write_file("ann", "")
    process.type_text("1\n4\n")
    expect process.wait_for_exit(1m) == 0
    expect read_file("ann") == "g: => 1\nf: a=2 => 4\n"
  })
}

test "a second --formula is refused, and doesn't hide a contradiction" with scenarios {
  with_tool(() => {
    write_file(
      "rules",
      """
        formula a
          input n 0..3
          start with n, halve, round \{down | up}

        formula b
          input n 0..3
          start with n, double
        """,
    )

    write_file("ann", "a: n=1 => 0\na: n=1 => 1\n")
    result = run_command("rule rules ann --formula a --formula b")
    expect result.exit_code == 2 and result.stdout == "" and result.stderr.contains("--formula")
  })
}

test "an option with a value can't be given twice, however it's written" with scenarios {
  (command, option) = each(
    ("readings game --formula tax --formula tax", "--formula"),
    ("questions game -f tax --formula=income", "--formula"),
    ("--formula tax rule game -ftax", "--formula"),
    ("-f income -f tax ask game --save ann", "--formula"),
    ("ask game --save ann --save bob", "--save"),
    ("ask --save=ann game --save ann", "--save"),
  )

  with_tool(() => {
    result = run_command(command, input: "1\n0\n")
    expect result.exit_code == 2 and result.stdout == "" and result.stderr.contains(option)
    expect read_file("ann") is none and read_file("bob") is none
  })
}

test "--json may be given twice" with scenarios {
  with_tool(() => {
    expect run_command("rule game --json --json") == run_command("rule game --json")
  })
}

// Each named rounding uses the one before it twice. The last is r{length}.
fn rounding_chain(length: Size) -> Text {
  "formula f\ninput n 0..3\nrounding r0 = \{down | up}\n"
    + List.filled_by(length, at => "rounding r{at + 1} = \{r{at} | r{at}}\n").join("")
}

test "a chain of named roundings is refused, or ignored if it's unused, in little memory" {
  length = each(21, 60)
  chain = "{rounding_chain(length)}start with n, halve"
  expect refusal_in_little_memory("{chain}, round r{length}") == too_many_ways("f")
  expect refusal_in_little_memory(chain) is none
}
