// Runs the real commands on chosen rulebooks that have `avoid` lines.
import server/scenarios { run_command, write_file }
import ./main { refused, with_tool }

const majority = """
  formula majority
    input players 2..4
    input tied 1..4
    input prize 6..9
    avoid tied > players
    start with prize / tied, round \{down | up | half_up}

  """

test "an uncertain condition is refused, with its file and line" with scenarios {
  with_tool(() => {
    write_file("rules", majority.replace("> players", "> \{players | 3}"))
    expect run_command("questions rules") == refused(
      "rules:5: an `avoid` line has to be the same in every reading, so it can't use a choice"
    )
  })
}

test "a condition with no value is refused, with the situation" with scenarios {
  command = each("readings rules", "questions rules", "rule rules", "ask rules --save ann")
  with_tool(() => {
    write_file(
      "rules",
      majority.replace("avoid tied", "avoid prize / (tied - 4)") + "formula g\nhalve",
    )
    expect run_command(command) == refused(
      "majority: `avoid prize / (tied - 4) > players` divides by zero when players=2 tied=4 prize=6"
    )

    expect run_command("{command} -f g").exit_code == 0

    write_file(
      "rules",
      "formula f\ninput big yes/no\navoid big and 9223372036854775807 + 1 > 0\nhalve",
    )
    expect run_command(command) == refused(
      "f: `avoid big and 9223372036854775807 + 1 > 0` needs a number that doesn't fit in 64 bits "
        + "when big=yes"
    )
  })
}

test "a reading needs a score even where it's avoided" with scenarios {
  with_tool(() => {
    write_file("rules", "formula f\ninput a 0..3\navoid a = 0\nadd 6 / a")
    expect run_command("rule rules")
      == refused("f: the reading `add 6 / a` divides by zero when a=0")
  })
}
