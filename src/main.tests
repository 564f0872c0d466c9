// The command line. The commands themselves are tested in command_tests/, by subject.
import server/scenarios { read_file, run_command, start_command, write_file }
import ./testing/tool { with_tool }

test "a second --formula is refused, and doesn't hide a contradiction" with scenarios {
  with_tool(() => {
    write_file(
      "rules",
      """
        formula a
          input n 0..3
          start with n, halve, round \{down | up}

        formula b
          input n 0..3
          start with n, double
        """,
    )

    write_file("ann", "a: n=1 => 0\na: n=1 => 1\n")
    result = run_command("rule rules ann --formula a --formula b")
    expect result.exit_code == 2 and result.stdout == "" and result.stderr.contains("--formula")
  })
}

test "an option with a value can't be given twice, however it's written" with scenarios {
  (command, option) = each(
    ("readings game --formula tax --formula tax", "--formula"),
    ("questions game -f tax --formula=income", "--formula"),
    ("--formula tax rule game -ftax", "--formula"),
    ("-f income -f tax ask game --save ann", "--formula"),
    ("ask game --save ann --save bob", "--save"),
    ("ask --save=ann game --save ann", "--save"),
  )

  with_tool(() => {
    result = run_command(command, input: "1\n0\n")
    expect result.exit_code == 2 and result.stdout == "" and result.stderr.contains(option)
    expect read_file("ann") is none and read_file("bob") is none
  })
}

test "--json may be given twice" with scenarios {
  with_tool(() => {
    expect run_command("rule game --json --json") == run_command("rule game --json")
  })
}

test "a reader that goes away ends the tool with 141" with scenarios {
  with_tool(() => {
    process = start_command("readings game")
    process.close_output()
    expect process.wait_for_exit(1m) == 141
  })
}
