// The warning about a choice whose name links it to nothing.
import server/scenarios { run_command, write_file }
import ../testing/messages { unlinked_warning }
import ../testing/tool { with_tool }

test "a misspelled convention is warned of, and the rules are still printed" with scenarios {
  with_tool(() => {
    write_file(
      "game.rules",
      """
        convention bonus = \{before | after}
        formula a
          input n 0..3
          start with n
          \{bonus: add 1, double | double, add 1}
        formula b
          input n 0..3
          start with n
          \{bonsu: add 1, double | double, add 1}
        """,
    )

    write_file("ann.txt", "a: n=0 => 2\nb: n=0 => 1\n")
    result = run_command("rule game.rules ann.txt")
    expect result.exit_code == 0 and result.stdout == """
      a, for n 0..3
        The score begins at 0, and keeps its exact fraction unless a step rounds it.
          1. start with n
          2. add 1
          3. double
        The convention `bonus` is before.

        Test cases:
          n  score  why
          0      2  answered at ann.txt:1
          3      8  ends of the ranges

      b, for n 0..3
        The score begins at 0, and keeps its exact fraction unless a step rounds it.
          1. start with n
          2. double
          3. add 1

        Test cases:
          n  score  why
          0      1  answered at ann.txt:2
          3      7  ends of the ranges

      """

    expect result.stderr == unlinked_warning("game.rules:9", "bonsu")
  })
}

test "a name is linked only by being written on two choices of one formula" with scenarios {
  (lines, unlinked) = each(
    ("rounding r = \{up | down}\nround r, add \{r: 1 | 2}", [(3, "r")] + List<(Int, Str)>()),
    ("rounding r = \{up | down}\nadd \{r: 1 | 2}, add \{r: 1 | 2}", []),
    ("rounding r = \{x: up | down}\nround r, round r", [(2, "x")]),
    ("rounding unused = \{x: up | down}\nadd \{x: 1 | 2}", []),
    ("\{x:\nadd \{y: 1 | 2}\n| halve\n}", [(2, "x"), (3, "y")]),
    ("\{x: add \{x: 1 | 2} | halve}", []),
    ("\{maybe: halve | double}", []),
    ("add \{x: 1 | 2}\nformula g\nadd \{x: 1 | 2}", [(2, "x"), (4, "x")]),
  )

  with_tool(() => {
    write_file("rules", "formula f\n{lines}")
    expect run_command("readings rules -f f").stderr
      == unlinked.map(((line, name)) => unlinked_warning("rules:{line}", name)).join("")
  })
}
