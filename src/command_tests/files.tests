// Reading the rulebook and the files of answers.
import server/scenarios { run_command, write_file }
import ../testing/tool { printed, refused, with_tool }

test "a rulebook that can't be used is refused" with scenarios {
  with_tool(() => {
    expect run_command("readings x") == refused("x: no such file or folder")
    expect run_command("readings game -f toll")
      == refused("there's no formula named `toll`. The rulebook has income, tax")

    write_file("typo", "formula f\nadd fsh")
    expect run_command("readings typo")
      == refused("typo:2: `fsh` isn't an input that's declared above")

    write_file("zero", "formula f\ninput a 1..5\nstart with 6 / round(a / 2, \{up | down})")
    expect run_command("readings zero")
      == refused("f: the reading `start with 6 / round(a / 2, down)` divides by zero when a=1")

    expect run_command("--help").stdout.contains("usage")
  })
}

test "an answer below a comment isn't lost when the lines end in CR alone" with scenarios {
  with_tool(() => {
    write_file("bob", "# From Bob\rtax: coins=1 => 3\r")
    expect run_command("rule game bob -f tax")
      == refused("bob:1: a line has to end with LF or CR LF, and not with U+000D")
  })
}

test "answers from several files narrow the readings" with scenarios {
  with_tool(() => {
    write_file("ann", "income: fish=1 boat=no => 1\ntax: coins=2 => 4")
    write_file("bob", "income: fish=1 boat=yes => 2")
    expect run_command("readings game ann bob -f income") == printed("""
      income: 6 readings, 1 in play, 1 distinct over 12 situations
         1. start with fish, halve, round up, \{if boat: add 1}
      """)

    write_file("bad", "\nincome: fish=6 boat=no => 3")
    expect run_command("readings game ann bad")
      == refused("bad:2: fish=6 is outside its range, 0..5")
    expect run_command("readings game cat") == refused("cat: no such file or folder")
  })
}

test "naming a file of answers again changes nothing, however it's spelled" with scenarios {
  command = each("readings game ann", "questions game ann", "rule game ann", "ask game --save ann")
  again = each("ann", "./ann", "ann ./ann")
  last_score = each(0, 1)  // One settles the formula, and the other contradicts.
  with_tool(() => {
    write_file("ann", "income: fish=0 boat=yes => 0\nincome: fish=1 boat=no => {last_score}\n")
    expect run_command("{command} {again}") == run_command(command)
  })
}

test "two files that say the same are both counted" with scenarios {
  with_tool(() => {
    for name in ["ann", "bob"] { write_file(name, "tax: coins=1 => 2\n") }
    expect run_command("rule game ann bob -f tax").stdout.contains("answered at ann:1, bob:1")
  })
}
