// Answers about one formula that contradict each other.
import server/scenarios { run_command, write_file }
import ../testing/tool { with_tool }

test "contradictory answers are shown together, with where each is written" with scenarios {
  with_tool(() => {
    write_file("ann", "income: fish=1 boat=no => 0\nincome: fish=2 boat=no => 1\ntax: coins=1 => 2")
    write_file("bob", "income: fish=3 boat=no => 2\ntax: coins=1 => 3\ntax: coins=2 => 4.5")
    result = run_command("readings game ann bob")
    expect result.exit_code == 1 and result.stderr == """
      income: no reading gives all of these answers together:
        ann:1  income: fish=1 boat=no => 0  (the readings give 0 or 1)
        bob:1  income: fish=3 boat=no => 2  (the readings give 1 or 2)
      Ask the designer, and then correct an answer, or add the reading that the formula lacks.
      tax: these answers give different scores for the same situation:
        ann:3  tax: coins=1 => 2  (the readings give 2)
        bob:2  tax: coins=1 => 3  (the readings give 2)
      tax: no reading gives this answer:
        bob:3  tax: coins=2 => 4.5  (the readings give 4)
      Ask the designer, and then correct an answer, or add the reading that the formula lacks.

      """
  })
}

test "a contradiction sums up a long list of scores" with scenarios {
  with_tool(() => {
    write_file("many", "formula f\nstart with \{6 | 2 | 3 | 4 | 5 | 0.5}")
    write_file("ann", "f: => 9")
    expect run_command("rule many ann").stderr
      .contains("(the readings give 6 scores from 0.5 to 6)")
  })
}

test "a contradiction leaves the other formulas their rules" with scenarios {
  with_tool(() => {
    write_file(
      "rules",
      """
        formula income
          input fish 0..5
          start with fish, halve, round \{down | up}

        formula tax
          input coins 0..3
          start with coins, \{double | add coins}
        """,
    )

    write_file("ann", "income: fish=1 => 0\n")
    write_file("bob", "income: fish=3 => 2\n")
    result = run_command("rule rules ann bob")
    expect result.stderr.starts_with("income: no reading gives all of these answers together")
    expect result.exit_code == 1 and result.stdout == """
      tax, for coins 0..3
        The score begins at 0, and keeps its exact fraction unless a step rounds it.
          1. start with coins
          2. double
        This equals 1 other reading in these ranges. Check again if they grow.

        Test cases:
          coins  score  why
              0      0  ends of the ranges
              3      6  ends of the ranges

      """
  })
}

test "a contradiction in any of several files is shown, and wins over an open formula"
    with scenarios {
  dissenter = each("ann", "bob", "cat", "dan")
  command = each("rule game ann bob cat dan", "ask game ann bob cat --save dan")
  with_tool(() => {
    for name in ["ann", "bob", "cat", "dan"] { write_file(name, "tax: coins=1 => 2\n") }
    write_file(dissenter, "tax: coins=1 => 3\n")
    result = run_command(command)
    expect result.exit_code == 1 and result.stderr.contains("income: no rule yet")
    expect result.stderr.contains("{dissenter}:1  tax: coins=1 => 3")
    expect result.stderr.count("tax: coins=1 => 2") == 3
  })
}
