// Formulas that have `avoid` lines.
import server/scenarios { read_file, run_command, write_file }
import ../testing/messages { all_avoided_warning, asked, mark, resting_warning }
import ../testing/tool { blanks_in, printed, refused, with_tool }

const majority = """
  formula majority
    input players 2..4
    input tied 1..4
    input prize 6..9
    avoid tied > players
    start with prize / tied, round \{down | up | half_up}

  """

// The cap only matters where it's avoided.
const capped = """
  formula f
    input a 0..5
    avoid a < 3
    start with a, halve, round \{down | up}
    maybe: at least 1

  """

// Only avoided situations of `loan` say how to round, and `income` can't tell the last two ways
// apart.
const loan = """
  convention usual = \{up | down | toward_zero}

  formula loan
    input a -3..3
    avoid a != 0
    start with a, halve, round usual

  formula income
    input a 2..5
    start with a, halve, round usual

  """

// The one situation of `loan` that says how to round is avoided.
const small_loan = """
  convention usual = \{down | up}

  formula loan
    input debt 0..1
    avoid debt = 1
    start with debt, halve, round usual

  formula income
    input coins 0..5
    start with coins, halve, round usual
  """

// Refusals.

test "an uncertain condition is refused, with its file and line" with scenarios {
  with_tool(() => {
    write_file("rules", majority.replace("> players", "> \{players | 3}"))
    expect run_command("questions rules") == refused(
      "rules:5: an `avoid` line has to be the same in every reading, so it can't use a choice"
    )
  })
}

test "a condition with no value is refused, with the situation" with scenarios {
  command = each("readings rules", "questions rules", "rule rules", "ask rules --save ann")
  with_tool(() => {
    write_file(
      "rules",
      majority.replace("avoid tied", "avoid prize / (tied - 4)") + "formula g\nhalve",
    )
    expect run_command(command) == refused(
      "majority: `avoid prize / (tied - 4) > players` divides by zero when players=2 tied=4 prize=6"
    )

    expect run_command("{command} -f g").exit_code == 0

    write_file(
      "rules",
      "formula f\ninput big yes/no\navoid big and 9223372036854775807 + 1 > 0\nhalve",
    )
    expect run_command(command) == refused(
      "f: `avoid big and 9223372036854775807 + 1 > 0` needs a number that doesn't fit in 64 bits "
        + "when big=yes"
    )
  })
}

test "a reading needs a score even where it's avoided" with scenarios {
  with_tool(() => {
    write_file("rules", "formula f\ninput a 0..3\navoid a = 0\nadd 6 / a")
    expect run_command("rule rules")
      == refused("f: the reading `add 6 / a` divides by zero when a=0")
  })
}

test "the first formula that has a fault is the one that's refused" with scenarios {
  with_tool(() => {
    write_file(
      "rules",
      """
        formula share
          input prize 1..6
          input players 0..4
          avoid players = 0
          start with prize / players

        formula fee
          input n 0..3
          avoid 6 / n = 2
          start with n
        """,
    )

    expect run_command("questions rules") == refused(
      "share: the reading `start with prize / players` divides by zero when prize=1 players=0"
    )
  })
}

// The sheet, and the message about an open formula.

test "the sheet has the smallest situations that aren't avoided" with scenarios {
  with_tool(() => {
    write_file("rules", majority)
    expect run_command("questions rules") == printed("""
      # Replace the ? after each => with the score, even if it isn't listed, or leave it if unsure.

      # majority: 3 distinct readings are in play.

      # 1. What is the score in this situation?
      #   players:  2
      #   tied:     2
      #   prize:    7
      # It could be:
      #   3  start with prize / tied → 3.5, round down → 3
      #   4  start with prize / tied → 3.5, round up → 4
      majority: players=2 tied=2 prize=7 => ?

      # 2. What is the score in this situation?
      #   players:  3
      #   tied:     3
      #   prize:    7
      # It could be:
      #   2  start with prize / tied → 7/3, round down → 2
      #   3  start with prize / tied → 7/3, round up → 3
      majority: players=3 tied=3 prize=7 => ?
      """)
  })
}

test "the message about an open formula gives a situation that isn't avoided" with scenarios {
  with_tool(() => {
    write_file("rules", majority)
    write_file("ann", "majority: players=2 tied=2 prize=7 => 4\n")
    result = run_command("rule rules ann")
    expect result.exit_code == 3 and result.stdout == ""
    expect result.stderr.ends_with("  majority: players=3 tied=3 prize=7 => ?\n")
  })
}

test "readings that differ only where it's avoided aren't merged, and are asked about last"
    with scenarios {
  with_tool(() => {
    write_file("plain", capped.replace("avoid a < 3", ""))
    write_file("rules", capped)
    expect run_command("readings rules") == run_command("readings plain")
    expect blanks_in(run_command("questions rules").stdout) == ["f: a=3 => ?", "f: a=0 => ?"]

    write_file("ann", "f: a=3 => 2")
    result = run_command("rule rules ann")
    expect result.exit_code == 3 and result.stderr.ends_with("  f: a=0 => ?\n{mark}\n")
  })
}

test "each tied formula avoids its own situations" with scenarios {
  with_tool(() => {
    write_file(
      "rules",
      """
        convention usual = \{down | up | half_up}

        formula income
          input coins 0..6
          input bank yes/no
          avoid not bank and coins > 0
          avoid coins = 1
          start with coins, halve, round usual

        formula tax
          input gold 0..6
          start with gold / 3, round usual
          avoid gold = 1 or gold = 2
        """,
    )

    expect run_command("questions rules") == printed("""
      # Replace the ? after each => with the score, even if it isn't listed, or leave it if unsure.

      # income: 2 distinct readings are in play.

      # 1. What is the score in this situation?
      #   coins:  3
      #   bank:   yes
      # It could be:
      #   1  start with coins → 3, halve → 1.5, round down → 1
      #   2  start with coins → 3, halve → 1.5, round up → 2
      income: coins=3 bank=yes => ?

      # tax: 3 distinct readings are in play.

      # 2. What is the score in this situation?
      #   gold:  4
      # It could be:
      #   1  start with gold / 3 → 4/3, round down → 1
      #   2  start with gold / 3 → 4/3, round up → 2
      tax: gold=4 => ?
      """)
  })
}

test "the sheet asks in a later tied formula, where that saves an avoided question" with scenarios {
  with_tool(() => {
    write_file("rules", loan)
    expect blanks_in(run_command("questions rules").stdout)
      == ["loan: a=-1 => ?", "income: a=3 => ?"]
    expect blanks_in(run_command("questions rules -f loan").stdout)
      == ["loan: a=1 => ?", "loan: a=-1 => ?"]

    write_file("rules", loan.replace(" | toward_zero", ""))
    expect blanks_in(run_command("questions rules").stdout) == ["income: a=3 => ?"]
    expect run_command("questions rules").stdout
      .ends_with("income: a=3 => ?\n\n# loan: the questions above will settle it.\n")
  })
}

test "a formula that a later one will settle goes at the end of the sheet" with scenarios {
  with_tool(() => {
    write_file("rules", small_loan)
    expect run_command("questions rules") == printed("""
      # Replace the ? after each => with the score, even if it isn't listed, or leave it if unsure.

      # income: 2 distinct readings are in play.

      # 1. What is the score in this situation?
      #   coins:  1
      # It could be:
      #   0  start with coins → 1, halve → 0.5, round down → 0
      #   1  start with coins → 1, halve → 0.5, round up → 1
      income: coins=1 => ?

      # loan: the questions above will settle it.
      """)
  })
}

// Asking.

fn asked_about_tie(players: Int) -> Text {
  """
    majority: 2 distinct readings are in play.
    What is the score in this situation?
      players:  {players}
      tied:     3
      prize:    7
    It could be:
      2  start with prize / tied → 7/3, round half_up → 2
      3  start with prize / tied → 7/3, round up → 3
    """
    + "\nScore, skip, next or quit: \n"
}

test "after a skip, ask puts the smallest other situation that isn't avoided" with scenarios {
  with_tool(() => {
    write_file("rules", majority)
    write_file("ann.txt", "majority: players=2 tied=2 prize=7 => 4\n")
    expect run_command("ask rules ann.txt --save saved.txt", input: "skip\n2\n") == printed(
      "{asked_about_tie(3)}{asked_about_tie(4)}majority: settled, with nothing to ask.\n"
    )

    expect read_file("saved.txt") == "majority: players=4 tied=3 prize=7 => 2\n"
  })
}

fn asked_about_pot(a: Int, b: Int) -> Text {
  asked("pot", 2, "a:  {a}\n  b:  {b}", [
    "75  start with a + b → 151, halve → 75.5, round down → 75",
    "76  start with a + b → 151, halve → 75.5, round up → 76",
  ])
}

test "skips go through equal totals in order, in ranges too large to list at once" with scenarios {
  with_tool(() => {
    write_file(
      "rules",
      """
        formula pot
          input a 0..199
          input b 0..199
          avoid a + b < 150
          start with a + b, halve, round \{down | up}
        """,
    )

    questions = asked_about_pot(0, 151) + asked_about_pot(151, 0) + asked_about_pot(1, 150)
    expect run_command("ask rules --save ann", input: "skip\nskip\n76\n")
      == printed("{questions}pot: settled, with nothing to ask.\n")
    expect read_file("ann") == "pot: a=1 b=150 => 76\n"
  })
}

// Lists the value of `a` in each question that `ask` put.
fn values_put(stdout: Str) -> Text {
  stdout.lines().filter_map(line => line.strip_prefix("  a:  ")).join(" ")
}

test "ask puts an avoided situation only once all the others are skipped" with scenarios {
  with_tool(() => {
    write_file("rules", capped)
    skipping = run_command("ask rules --save ann", input: "skip\n".repeat(9))
    expect skipping.exit_code == 3 and values_put(skipping.stdout) == "3 5 0 1"

    answering = run_command("ask rules --save ann", input: "1\nskip\n0\n")
    expect answering.exit_code == 0 and values_put(answering.stdout) == "3 0 1"
    expect read_file("ann") == "f: a=3 => 1\nf: a=1 => 0\n"
  })
}

test "ask tries a tied formula before an avoided question, and comes back if it has to"
    with scenarios {
  (input, values, exit_code) = each(
    ("2\n", "3", 0),
    ("1\n-1\n", "3 -1", 0),
    ("next\n0\n-1\n", "3 1 -1", 0),
    ("skip\n".repeat(9), "3 5 1 -1 3 -3", 3),
    ("quit\n", "3", 3),
  )

  with_tool(() => {
    write_file("rules", loan)
    result = run_command("ask rules --save ann", input: input)
    expect values_put(result.stdout) == values and result.exit_code == exit_code
  })
}

test "under --formula, ask doesn't wait for a tied formula" with scenarios {
  with_tool(() => {
    write_file("rules", loan)
    expect run_command("ask rules --save ann -f loan", input: "1\n").exit_code == 0
    expect read_file("ann") == "loan: a=1 => 1\n"
  })
}

// Answers about avoided situations.

test "an answer about an avoided situation can contradict another" with scenarios {
  with_tool(() => {
    write_file("plain", majority.replace("avoid tied > players", ""))
    write_file("rules", majority)
    write_file(
      "ann",
      "majority: players=2 tied=3 prize=7 => 3\nmajority: players=2 tied=2 prize=7 => 3",
    )
    result = run_command("rule rules ann")
    expect result.exit_code == 1 and result == run_command("rule plain ann")
  })
}

test "under --formula, rule warns when a tied formula's avoided answer decides it" with scenarios {
  with_tool(() => {
    write_file("rules", small_loan)
    write_file("ann", "loan: debt=1 => 1\n")
    result = run_command("rule rules ann --formula income")
    expect result.stderr == resting_warning("income: coins=1")
    expect result.exit_code == 0 and result.stdout == """
      income, for coins 0..5
        The score begins at 0, and keeps its exact fraction unless a step rounds it.
          1. start with coins
          2. halve
          3. round up
        `up` rounds a number to the whole number at or above it.
        The convention `usual` is up.

        Test cases:
          coins  score  why
              1      1  readings differ here
              0      0  ends of the ranges
              5      3  ends of the ranges

      """
  })
}

// Test cases.

fn cases_of(command: Str) -> List<Text> {
  table = run_command(command).stdout.cut_text("why\n").1 else panic("there's no rule")
  table.lines().map(line => line.words().list().join(" "))
}

test "the test cases leave out what's avoided, unless it was answered" with scenarios {
  with_tool(() => {
    write_file("rules", majority)
    write_file("ann.txt", "majority: players=2 tied=2 prize=7 => 4\n")
    write_file("saved.txt", "majority: players=4 tied=3 prize=7 => 2\n")
    expect run_command("rule rules ann.txt saved.txt") == printed("""
      majority, for players 2..4, tied 1..4, prize 6..9
        The score begins at 0, and keeps its exact fraction unless a step rounds it.
          1. start with prize / tied
          2. round half_up
        `half_up` rounds a number to the nearest whole number, and a half to the one above.

        Test cases:
          players  tied  prize  score  why
                2     2      7      4  answered at ann.txt:1
                4     3      7      2  answered at saved.txt:1
                3     3      7      2  readings differ here
                2     1      6      6  ends of the ranges
                4     1      6      6  ends of the ranges
                2     1      9      9  ends of the ranges
                4     4      9      2  ends of the ranges
      """)

    write_file("bob.txt", "majority: players=2 tied=3 prize=7 => 3\n")
    result = run_command("rule rules bob.txt")
    expect result.stderr == resting_warning("majority: players=2 tied=2 prize=7")
    expect result.exit_code == 0 and result.stdout == """
      majority, for players 2..4, tied 1..4, prize 6..9
        The score begins at 0, and keeps its exact fraction unless a step rounds it.
          1. start with prize / tied
          2. round up
        `up` rounds a number to the whole number at or above it.

        Test cases:
          players  tied  prize  score  why
                2     3      7      3  answered at bob.txt:1
                2     2      7      4  readings differ here
                3     3      7      3  readings differ here
                2     1      6      6  ends of the ranges
                4     1      6      6  ends of the ranges
                2     1      9      9  ends of the ranges
                4     4      9      3  ends of the ranges

      """
  })
}

test "an avoided situation is tested only if a rejected reading would pass without it"
    with scenarios {
  with_tool(() => {
    write_file(
      "rules",
      """
        convention floor = \{zero | one}
        formula f
          input a 0..5
          avoid a < 3
          start with a, halve, round down, at least \{floor: 0 | 1}
        formula g
          start with \{floor: 0 | 1}
        """,
    )

    write_file("tied", "g: => 1")
    expect cases_of("rule rules tied -f f")
      == ["0 1 readings differ here", "5 2 ends of the ranges"]

    write_file("own", "f: a=1 => 1")
    expect cases_of("rule rules own -f f") == ["1 1 answered at own:1", "5 2 ends of the ranges"]
  })
}

test "a rule has a test case even if every end of the ranges is avoided" with scenarios {
  with_tool(() => {
    write_file(
      "rules",
      """
        formula m
          input mine 0..6
          input yours 0..6
          avoid mine + yours != 5
          start with mine - yours, halve, round down
        """,
    )

    expect run_command("rule rules") == printed("""
      m, for mine 0..6, yours 0..6
        The score begins at 0, and keeps its exact fraction unless a step rounds it.
          1. start with mine - yours
          2. halve
          3. round down
        `down` rounds a number to the whole number at or below it.

        Test cases:
          mine  yours  score  why
             0      5     -3  smallest situation
      """)

    write_file("ann", "m: mine=0 yours=0 => 0")
    expect cases_of("rule rules ann") == ["0 0 0 answered at ann:1", "0 5 -3 smallest situation"]
  })
}

test "each test case says why it's there, in ranges too large to list at once" with scenarios {
  with_tool(() => {
    write_file(
      "rules",
      """
        convention floor = \{zero | one}

        formula pot
          input a 0..199
          input b 0..199
          avoid a + b != 250
          start with a + b, at least \{floor: 0 | 1}

        formula pass
          start with \{floor: 0 | 1}
        """,
    )

    write_file("ann.txt", "pass: => 1\npot: a=5 b=5 => 10\n")
    expect run_command("rule rules ann.txt --formula pot") == printed("""
      pot, for a 0..199, b 0..199
        The score begins at 0, and keeps its exact fraction unless a step rounds it.
          1. start with a + b
          2. at least 1
        The convention `floor` is one.

        Test cases:
           a    b  score  why
           5    5     10  answered at ann.txt:2
           0    0      1  readings differ here
          51  199    250  smallest situation
      """)
  })
}

test "a formula that's avoided everywhere still gets its rule, with a warning" with scenarios {
  with_tool(() => {
    write_file("rules", "formula f\ninput a 0..2\navoid a >= 0\nadd a")
    expect cases_of("rule rules").is_empty()
    result = run_command("rule rules --json")
    expect result.stdout.contains(`"tests": []`)
    expect result.exit_code == 0 and result.stderr == all_avoided_warning
  })
}
