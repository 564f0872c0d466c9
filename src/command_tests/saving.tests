// The file that `ask` saves its answers to.
import server/scenarios {
  becomes_true, check_all_or_nothing, read_file, run_command, start_command, write_file,
}
import ../testing/tool { game, refused, with_tool }

test "ask keeps every byte of a long sheet that it saves to" with scenarios {
  with_tool(() => {
    sheet = "\u{feff}" + run_command("questions game").stdout.replace("\n", "\r\n").repeat(100)
    write_file("sheet", sheet)
    expect run_command("ask game --save sheet", input: "1\n0\n").exit_code == 0
    expect read_file("sheet")
      == "{sheet}income: fish=0 boat=yes => 1\nincome: fish=1 boat=no => 0\n"
  })
}

test "ask never adds to a file that doesn't hold answers" with scenarios {
  with_tool(() => {
    expect run_command("ask game --save game", input: "1\n")
      == refused("game:1: expected a formula's name and `:`, but found `formula`")

    expect read_file("game") == game
  })
}

test "two designers who answer at once are both heard" with scenarios {
  with_tool(() => {
    runs = [
      start_command("ask game --save both", has_terminal: true),
      start_command("ask game --save both", has_terminal: true),
    ]
    expect becomes_true(1m, () => runs.all(each => each.terminal_output().contains("or quit:")))
    runs[0].type_text("0\nquit\n")
    runs[1].type_text("1\nquit\n")
    expect runs.map(each => each.wait_for_exit(1m)).has(1)
    expect (read_file("both") else "").lines().sorted()
      == ["income: fish=0 boat=yes => 0", "income: fish=0 boat=yes => 1"]
  })
}

test "whatever fails, an answer is saved whole or not at all" with scenarios {
  with_tool(() => {
    write_file("ann", "income: fish=1 boat=no => 0\n")
    check_all_or_nothing("ask game --save ann", input: "1\n", reads: ["rule game ann"])
  })
}
