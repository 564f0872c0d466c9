// Formulas that are tied by conventions.
import json
import server/scenarios { becomes_true, read_file, run_command, start_command, write_file }
import ../testing/messages { advice, asked }
import ../testing/tool { blanks_in, printed, refused, with_tool }

const money = """
  convention usual = \{down | up | toward_zero}

  formula income
    input coins 0..5
    start with coins, halve, round usual

  formula tax
    input gold 0..6
    start with gold / 3, round usual

  formula loan
    input balance -3..3
    start with balance, halve, round usual

  """

const bonuses = """
  convention bonus = \{before | after}

  formula harvest
    input grain 0..3
    start with grain
    \{bonus: add 1, double | double, add 1}

  formula trade
    input cloth 0..4
    start with cloth
    \{bonus: add 2, halve | halve, add 2}

  formula feast
    input guests 0..3
    start with guests
    \{bonus: add 1, multiply by 3 | multiply by 3, add 1}
  """

// Reading the rulebook, and narrowing.

test "a mistake in a convention is refused, with its file and line" with scenarios {
  with_tool(() => {
    write_file("rules", bonuses.replace("double, add 1}", "double, add 1 | double}"))
    expect run_command("readings rules")
      == refused("rules:6: the convention `bonus` has 2 options, but this choice has 3")

    eights = "convention usual = ?\nconvention damage = ?\nconvention money = ?\n"
    formula = "formula income\ninput coins 0..5\nstart with coins, halve, round usual"
    write_file("rules", "{eights}convention timing = \{early | middle | late}\n{formula}")
    expect run_command("readings rules") == refused(
      "rules:4: with `timing`, the conventions' numbers of options multiply to 1,536, and the limit is 1,024"
    )
  })
}

test "under --formula, a run is refused if a tied formula is" with scenarios {
  command = each("readings", "questions", "ask --save ann", "rule")
  steps = each("divide by 0", "round ?\n".repeat(7))
  with_tool(() => {
    write_file("rules", "{money}formula bad\n{steps}")
    expect run_command("{command} rules -f tax").exit_code != 2

    write_file("rules", "{money}formula bad\nround usual\n{steps}")
    result = run_command("{command} rules -f tax")
    expect result.exit_code == 2
      and result.stdout == ""
      and result.stderr.starts_with("rulebook: bad: ")
  })
}

test "an answer narrows the formulas that are tied to its own" with scenarios {
  with_tool(() => {
    write_file("rules", money)
    write_file("ann", "loan: balance=-1 => 0\n")
    expect run_command("readings rules ann") == printed("""
      income: 3 readings, 2 in play, 2 distinct over 6 situations
         1. start with coins, halve, round up
         2. start with coins, halve, round toward_zero

      tax: 3 readings, 2 in play, 2 distinct over 7 situations
         1. start with gold / 3, round up
         2. start with gold / 3, round toward_zero

      loan: 3 readings, 2 in play, 2 distinct over 7 situations
         1. start with balance, halve, round up
         2. start with balance, halve, round toward_zero
      """)
  })
}

test "--formula works on one formula, with the answers about those tied to it" with scenarios {
  with_tool(() => {
    write_file("rules", "{money}formula prize\nstart with \{1 | 2}")
    write_file("ann", "tax: gold=2 => 0\nprize: => 7")
    expect run_command("rule rules ann -f income").exit_code == 0
    expect run_command("ask rules --save ann -f income")
      == printed("income: settled, with nothing to ask.\n")

    result = run_command("ask rules --save ann -f loan", input: "-1\n")
    expect result.exit_code == 0 and result.stdout.count("What is the score") == 1
  })
}

// The sheet.

test "the sheet leaves out what the questions above will settle" with scenarios {
  with_tool(() => {
    write_file("rules", money)
    expect run_command("questions rules") == printed("""
      # Replace the ? after each => with the score, even if it isn't listed, or leave it if unsure.

      # income: 2 distinct readings are in play.

      # 1. What is the score in this situation?
      #   coins:  1
      # It could be:
      #   0  start with coins → 1, halve → 0.5, round down → 0
      #   1  start with coins → 1, halve → 0.5, round up → 1
      income: coins=1 => ?

      # tax: the questions above will settle it.

      # loan: 3 distinct readings are in play.

      # 2. What is the score in this situation?
      #   balance:  -1
      # It could be:
      #   -1  start with balance → -1, halve → -0.5, round down → -1
      #   0   start with balance → -1, halve → -0.5, round up → 0
      loan: balance=-1 => ?
      """)
  })
}

test "a sheet for one formula, and the message about an open one, leave nothing out"
    with scenarios {
  with_tool(() => {
    write_file("rules", money)
    expect blanks_in(run_command("questions rules -f loan").stdout)
      == ["loan: balance=1 => ?", "loan: balance=-1 => ?"]

    open = run_command("rule rules").stderr
    expect open.contains("tax: gold=1 => ?") and open.contains("loan: balance=1 => ?")
  })
}

// Asking.

test "one reply to ask can settle an earlier formula and a later one" with scenarios {
  with_tool(() => {
    write_file("rules", bonuses)
    result = run_command("ask rules --save ann", input: "next\n2\n")
    transcript: List<Text> = [
      asked("harvest", 2, "grain:  0", [
        "1  start with grain → 0, double → 0, add 1 → 1",
        "2  start with grain → 0, add 1 → 1, double → 2",
      ]),
      asked("trade", 2, "cloth:  0", [
        "1  start with cloth → 0, add 2 → 2, halve → 1",
        "2  start with cloth → 0, halve → 0, add 2 → 2",
      ]),
      "trade: settled, with nothing to ask.\n\nfeast: settled, with nothing to ask.\n\n",
    ]

    expect result.stdout == transcript.join("") and result.exit_code == 0
    expect read_file("ann") == "trade: cloth=0 => 2\n"
  })
}

test "ask doubts a score that only a tied formula's answer rules out" with scenarios {
  with_tool(() => {
    write_file("ann", "income: coins=1 => 0\n")
    write_file("rules", "{money}formula fee\nadd \{usual: 1 | 2 | 3}")
    result = run_command("ask rules ann --save bob -f fee", input: "2\nyes\n")
    expect result.stdout.contains("No reading in play gives 2.") and result.exit_code == 1
    expect result.stderr.contains("ann:1  income: coins=1 => 0\n")
      and result.stderr.contains("bob:1  fee: => 2\n")
  })
}

test "ask comes back to a formula that a correction about a tied one reopens" with scenarios {
  with_tool(() => {
    write_file("rules", "{bonuses}\nformula prize\nstart with \{1 | 2}")
    write_file("ann", "feast: guests=0 => 1\n")
    process = start_command("ask rules --save ann", has_terminal: true)
    expect becomes_true(1m, () => process.terminal_output().contains("prize: 2 distinct"))
    write_file("ann", "")
    process.type_text("1\n2\n")
    expect process.wait_for_exit(1m) == 0
    expect read_file("ann") == "prize: => 1\nharvest: grain=0 => 2\n"
  })
}

test "two designers who answer about tied formulas at once are both heard" with scenarios {
  with_tool(() => {
    write_file("rules", bonuses)
    runs = [
      start_command("ask rules --save both -f harvest", has_terminal: true),
      start_command("ask rules --save both -f trade", has_terminal: true),
    ]
    expect becomes_true(1m, () => runs.all(each => each.terminal_output().contains("or quit:")))
    for run in runs { run.type_text("2\n") }
    expect runs.map(each => each.wait_for_exit(1m)).has(1)
    expect (read_file("both") else "").lines().sorted()
      == ["harvest: grain=0 => 2", "trade: cloth=0 => 2"]
  })
}

// Contradictions.

test "answers that clash across formulas are shown together, and none wins" with scenarios {
  with_tool(() => {
    write_file("rules", "{money}formula first_player\nstart with 2")
    write_file("ann", "income: coins=1 => 0\nloan: balance=1 => 0\n")
    write_file("bob", "tax: gold=1 => 1\n")
    result = run_command("rule rules ann bob")
    expect result.exit_code == 1
      and result.stdout == run_command("rule rules -f first_player").stdout
    expect result.stderr == """
      income, tax, loan: no setting of the conventions fits all of these answers together:
        The answers about income allow `usual` to be down or toward_zero:
          ann:1  income: coins=1 => 0
        The answers about tax allow `usual` to be up:
          bob:1  tax: gold=1 => 1
        The answers about loan allow `usual` to be down or toward_zero:
          ann:2  loan: balance=1 => 0
      {advice}
      """

    for command in ["readings", "questions", "ask --save cat", "rule --json"] {
      for only in ["", " -f loan"] {
        other = run_command("{command} rules ann bob{only}")
        expect other.exit_code == 1 and other.stderr == result.stderr
      }
    }
  })
}

test "a formula's own clash contradicts those that are tied to it" with scenarios {
  with_tool(() => {
    write_file("rules", money)
    write_file("ann", "tax: gold=3 => 2\nloan: balance=2 => 1\n")
    own = "tax: no reading gives this answer:\n  ann:1  tax: gold=3 => 2  (the readings give 1)\n"
    result = run_command("rule rules ann -f loan")
    expect result.exit_code == 1 and result.stdout == "" and result.stderr == """
      {own}income: counts as contradicted too, as it's tied to tax.
      loan: counts as contradicted too, as it's tied to tax.
      {advice}
      """

    write_file("bob", "loan: balance=1 => 1\n")
    expect run_command("rule rules ann bob").stderr == """
      {own}tax, loan: no setting of the conventions fits all of these answers together:
        The answers about tax allow no option, as no reading fits them:
          ann:1  tax: gold=3 => 2
        The answers about loan allow `usual` to be up:
          ann:2  loan: balance=2 => 1
          bob:1  loan: balance=1 => 1
      income: counts as contradicted too, as it's tied to tax, loan.
      {advice}
      """
  })
}

test "a clash over how options combine lists the combinations" with scenarios {
  with_tool(() => {
    steps = "add \{first: 0 | 1} + \{second: 0 | 1}"
    declared = "convention first = \{a | b}\nconvention second = \{x | y}\n"
    write_file("rules", "{declared}formula f\n{steps}\nformula g\n{steps}")
    write_file("ann", "f: => 1\ng: => 2\n")
    expect run_command("rule rules ann").stderr == """
      f, g: no setting of the conventions fits all of these answers together:
        The answers about f allow `first` to be a or b, and `second` to be x or y, and only as (a, y) or (b, x):
          ann:1  f: => 1
        The answers about g allow `first` to be b, and `second` to be y:
          ann:2  g: => 2
      {advice}
      """
  })
}

// Rules.

test "a rule says which options of its conventions are in play" with scenarios {
  with_tool(() => {
    write_file("rules", money)
    write_file("ann.txt", "tax: gold=2 => 0\n")
    result = run_command("rule rules ann.txt")
    expect result.exit_code == 3 and result.stderr.contains("loan: balance=-1 => ?")
    expect result.stdout == """
      income, for coins 0..5
        The score begins at 0, and keeps its exact fraction unless a step rounds it.
          1. start with coins
          2. halve
          3. round down
        `down` rounds a number to the whole number at or below it.
        The convention `usual` is down or toward_zero.
        This equals 1 other reading in these ranges. Check again if they grow.

        Test cases:
          coins  score  why
              1      0  readings differ here
              0      0  ends of the ranges
              5      2  ends of the ranges

      tax, for gold 0..6
        The score begins at 0, and keeps its exact fraction unless a step rounds it.
          1. start with gold / 3
          2. round down
        `down` rounds a number to the whole number at or below it.
        The convention `usual` is down or toward_zero.
        This equals 1 other reading in these ranges. Check again if they grow.

        Test cases:
          gold  score  why
             2      0  answered at ann.txt:1
             1      0  readings differ here
             0      0  ends of the ranges
             6      2  ends of the ranges

      """
  })
}

test "the JSON has a formula's conventions, narrowed through a third formula" with scenarios {
  with_tool(() => {
    write_file(
      "rules",
      """
        convention usual = ?
        convention leader = \{gains | plain}

        formula income
          input coins 0..5
          start with coins, halve, round usual

        formula mine
          input gems 0..3
          start with gems, halve, round usual
          \{leader: add 1 | nothing}

        formula race
          input cups 0..2
          start with cups
          \{leader: add 5 | nothing}
        """,
    )

    write_file("ann", "mine: gems=1 => 1\nincome: coins=1 => 1\n")
    expected = `[{"formula":"race","inputs":[{"name":"cups","low":0,"high":2}],`
      + `"steps":["start with cups"],"roundings":{},"merged_with":0,`
      + `"conventions":{"leader":["plain"]},`
      + `"tests":[{"inputs":{"cups":0},"score":"0"},{"inputs":{"cups":2},"score":"2"}]}]`

    expect run_command("rule --json rules ann --formula race") == printed(json.pretty(expected))
    expect run_command("rule rules ann -f mine").stdout.contains(
      "  The convention `usual` is up or away_from_zero or half_up or half_away.\n"
        + "  The convention `leader` is plain.\n"
    )
  })
}

test "one setting gives all the printed rules, word for word" with scenarios {
  with_tool(() => {
    // Either option fits. Alone, f's first reading in play takes `up`, and g's takes `down`.
    write_file(
      "rules",
      """
        convention usual = \{down | up}
        formula f
          start with \{0.5 | 1.5}, round usual
        formula g
          start with 2, round usual
        """,
    )

    write_file("ann", "f: => 1")
    result = run_command("rule rules ann")
    expect result.exit_code == 0 and result.stdout.count("2. round up\n") == 2
    expect result.stdout.count("The convention `usual` is down or up.") == 2
    expect result.stdout.ends_with(run_command("rule rules ann -f g").stdout)
  })
}
