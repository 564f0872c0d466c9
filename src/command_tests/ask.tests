// The questions that `ask` puts, and the replies that it takes.
import server/scenarios { becomes_true, read_file, run_command, start_command, write_file }
import ../testing/messages { asked }
import ../testing/tool { game, printed, with_tool }

test "ask chooses each question by the answers so far, and saves them" with scenarios {
  with_tool(() => {
    result = run_command("ask game --save ann", input: "1\n 0 \n")
    expect result.exit_code == 0 and result.stdout.count("What is the score") == 2
    expect result.stdout.ends_with(
      "income: settled, with nothing to ask.\n\ntax: settled, with nothing to ask.\n\n"
    )

    expect read_file("ann") == "income: fish=0 boat=yes => 1\nincome: fish=1 boat=no => 0\n"
    expect run_command("rule game ann").exit_code == 0
  })
}

test "ask repeats its prompt until it has a score, which may be a fraction" with scenarios {
  with_tool(() => {
    write_file(
      "rules",
      """
        formula share
          says "Split the prize three ways."
          input prize 7..9 "coins in the prize"
          start with prize / 3, round \{exact | down}
        """,
    )

    expect run_command("ask rules --save ann", input: "two\n3\nno\n7/3\n") == printed("""
      share: 2 distinct readings are in play.
      The rulebook says: "Split the prize three ways."
      What is the score in this situation?
        coins in the prize:  7
      It could be:
        2    start with prize / 3 → 7/3, round down → 2
        7/3  start with prize / 3 → 7/3
      Score, skip, next or quit: Write a number, such as 3, 2.5 or 7/3.
      Score, skip, next or quit: No reading in play gives 3. Save it anyway? (yes/no) Score, skip, next or quit:\u{20}
      share: settled, with nothing to ask.

      """)

    expect read_file("ann") == "share: prize=7 => 7/3\n"
  })
}

test "ask saves a score that no reading gives only if it's confirmed" with scenarios {
  with_tool(() => {
    expect run_command("ask game --save ann", input: "7\nno\n7\n").exit_code == 3
    expect read_file("ann") is none

    result = run_command("ask game --save ann", input: "7\nyes\n")
    expect result.exit_code == 1 and result.stderr.contains("ann:1  income: fish=0 boat=yes => 7")
  })
}

test "ask can skip, stop and carry on, and keeps what the file had" with scenarios {
  with_tool(() => {
    write_file("ann", "# no line end")
    expect run_command("ask game --save ann", input: "one\n\nSkip\n0\nquit\n1\n").exit_code == 3
    expect read_file("ann") == "# no line end\nincome: fish=1 boat=no => 0\n"
    expect run_command("ask game --save ann", input: "").exit_code == 3
    expect run_command("ask game --save ann", input: "skip\n").exit_code == 3
    expect run_command("ask game ann --save bob", input: "0\n").exit_code == 0
    expect read_file("bob") == "income: fish=0 boat=yes => 0\n"
  })
}

test "once the present questions are all skipped, ask puts the smallest other one" with scenarios {
  with_tool(() => {
    write_file(
      "rules",
      """
        formula income
          input coins 0..9
          start with coins, halve, round \{down | up}
          maybe: at most 2
        """,
    )

    result = run_command("ask rules --save ann", input: "skip\nskip\nskip\n2\n2\n")
    transcript: List<Text> = [
      asked("income", 4, "coins:  1", [
        "0  start with coins → 1, halve → 0.5, round down → 0",
        "1  start with coins → 1, halve → 0.5, round up → 1",
      ]),
      asked("income", 4, "coins:  5", [
        "2  start with coins → 5, halve → 2.5, round down → 2",
        "3  start with coins → 5, halve → 2.5, round up → 3",
      ]),
      asked("income", 4, "coins:  6", [
        "2  start with coins → 6, halve → 3, round down → 3, at most 2 → 2",
        "3  start with coins → 6, halve → 3, round down → 3",
      ]),
      asked("income", 4, "coins:  3", [
        "1  start with coins → 3, halve → 1.5, round down → 1",
        "2  start with coins → 3, halve → 1.5, round up → 2",
      ]),
      asked("income", 2, "coins:  7", [
        "2  start with coins → 7, halve → 3.5, round up → 4, at most 2 → 2",
        "4  start with coins → 7, halve → 3.5, round up → 4",
      ]),
      "income: settled, with nothing to ask.\n\n",
    ]

    expect result.stdout == transcript.join("")
    expect result.exit_code == 0
    expect read_file("ann") == "income: coins=3 => 2\nincome: coins=7 => 2\n"
  })
}

test "ask goes on to the next formula when there's nothing left to skip" with scenarios {
  with_tool(() => {
    write_file(
      "rules",
      """
        formula income
          input coins 0..4
          start with coins, halve, round \{down | up}

        formula tax
          input gold 0..9
          start with gold, maybe: double

        formula prize
          input cups 0..3
          start with cups, maybe: at most 2
        """,
    )

    result = run_command("ask rules --save ann", input: "skip\nskip\nskip\nnext\n2\n")
    transcript: List<Text> = [
      asked("income", 2, "coins:  1", [
        "0  start with coins → 1, halve → 0.5, round down → 0",
        "1  start with coins → 1, halve → 0.5, round up → 1",
      ]),
      asked("income", 2, "coins:  3", [
        "1  start with coins → 3, halve → 1.5, round down → 1",
        "2  start with coins → 3, halve → 1.5, round up → 2",
      ]),
      asked("tax", 2, "gold:  1", ["1  start with gold → 1", "2  start with gold → 1, double → 2"]),
      asked("tax", 2, "gold:  2", ["2  start with gold → 2", "4  start with gold → 2, double → 4"]),
      asked("prize", 2, "cups:  3", [
        "2  start with cups → 3, at most 2 → 2",
        "3  start with cups → 3",
      ]),
      "prize: settled, with nothing to ask.\n\n",
    ]

    expect result.stdout == transcript.join("")
    expect result.exit_code == 3
    expect result.stderr.contains("income: no rule yet")
      and result.stderr.contains("tax: no rule yet")
    expect read_file("ann") == "prize: cups=3 => 2\n"
  })
}

test "next leaves a formula open, saves nothing, and goes on to the one after" with scenarios {
  with_tool(() => {
    write_file("more", "{game}\nformula prize\nstart with \{1 | 2}")
    result = run_command("ask more --save ann", input: " Next\n2\n")
    expect result.stdout.count("Score, skip, next or quit: ") == 2
    expect result.exit_code == 3 and result.stderr == run_command("rule game").stderr
    expect read_file("ann") == "prize: => 2\n"
  })
}

test "ask forgets a corrected slip, even if its file is also given as answers" with scenarios {
  with_tool(() => {
    write_file("ann", "income: fish=1 boat=no => 1\n")
    process = start_command("ask game ann --save ann", has_terminal: true)
    expect becomes_true(1m, () => process.terminal_output().contains("or quit:"))
    write_file("ann", "income: fish=1 boat=no => 0\n")
    process.type_text("quit\n")
    expect process.wait_for_exit(1m) == 3
  })
}

test "ask comes back to a formula that a correction reopens, and keeps its skips" with scenarios {
  with_tool(() => {
    write_file("rules", "formula f\ninput a 0..3\nadd a, maybe: double\nformula g\nadd \{1 | 2}")
    process = start_command("ask rules --save ann", has_terminal: true)
    process.type_text("skip\n2\n")
    expect becomes_true(1m, () => process.terminal_output().contains("g: 2 distinct"))
    write_file("ann", "")
    process.type_text("1\n4\n")
    expect process.wait_for_exit(1m) == 0
    expect read_file("ann") == "g: => 1\nf: a=2 => 4\n"
  })
}
