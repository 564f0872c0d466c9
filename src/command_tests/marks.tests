// The mark on an avoided question, and the warning about a rule that rests on such an answer.
import server/scenarios { run_command, write_file }
import ../testing/messages { mark, resting_warning }
import ../testing/tool { printed, with_tool }

// Whether `tied` is capped only matters where it's avoided.
const shared_prize = """
  formula m
    input players 2..4
    input tied 1..4
    avoid tied > players
    start with 7 / \{tied | min(tied, players)}, round \{down | up}

  """

test "the sheet marks an avoided question" with scenarios {
  with_tool(() => {
    write_file("rules", shared_prize)
    expect run_command("questions rules") == printed("""
      # Replace the ? after each => with the score, even if it isn't listed, or leave it if unsure.

      # m: 4 distinct readings are in play.

      # 1. What is the score in this situation?
      #   players:  2
      #   tied:     2
      # It could be:
      #   3  start with 7 / tied → 3.5, round down → 3
      #   4  start with 7 / tied → 3.5, round up → 4
      m: players=2 tied=2 => ?

      # 2. What is the score in this situation?
      #   players:  2
      #   tied:     3
      # {mark}
      # It could be:
      #   2  start with 7 / tied → 7/3, round down → 2
      #   3  start with 7 / tied → 7/3, round up → 3
      #   4  start with 7 / min(tied, players) → 3.5, round up → 4
      m: players=2 tied=3 => ?
      """)
  })
}

test "ask marks an avoided question" with scenarios {
  with_tool(() => {
    write_file("rules", shared_prize)
    expect run_command("ask rules --save ann", input: "3\n2\n") == printed("""
      m: 4 distinct readings are in play.
      What is the score in this situation?
        players:  2
        tied:     2
      It could be:
        3  start with 7 / tied → 3.5, round down → 3
        4  start with 7 / tied → 3.5, round up → 4
      Score, skip, next or quit:\u{20}
      m: 2 distinct readings are in play.
      What is the score in this situation?
        players:  2
        tied:     3
      {mark}
      It could be:
        2  start with 7 / tied → 7/3, round down → 2
        3  start with 7 / min(tied, players) → 3.5, round down → 3
      Score, skip, next or quit:\u{20}
      m: settled, with nothing to ask.

      """)
  })
}

test "the message about an open formula marks an avoided question" with scenarios {
  command = each("rule rules ann", "ask rules --save ann")
  with_tool(() => {
    write_file("rules", shared_prize)
    write_file("ann", "m: players=2 tied=2 => 3\n")
    result = run_command(command)
    expect result.exit_code == 3 and result.stderr == """
      m: no rule yet, as 2 distinct readings are in play. The smallest open question is:
        m: players=2 tied=3 => ?
      {mark}

      """
  })
}

test "rule warns when an avoided answer decides an unavoided score" with scenarios {
  with_tool(() => {
    write_file("rules", shared_prize)
    write_file("ann.txt", "m: players=2 tied=3 => 4\n")
    result = run_command("rule rules ann.txt")
    expect result.exit_code == 0 and result.stdout == """
      m, for players 2..4, tied 1..4
        The score begins at 0, and keeps its exact fraction unless a step rounds it.
          1. start with 7 / min(tied, players)
          2. round up
        `up` rounds a number to the whole number at or above it.

        Test cases:
          players  tied  score  why
                2     3      4  answered at ann.txt:1
                2     2      4  readings differ here
                2     1      7  ends of the ranges
                4     1      7  ends of the ranges
                4     4      2  ends of the ranges

      """

    expect result.stderr == resting_warning("m: players=2 tied=2")
    expect run_command("rule rules ann.txt --json").stderr == result.stderr

    write_file("bob.txt", "m: players=2 tied=2 => 4\n")
    expect run_command("rule rules ann.txt bob.txt").stderr == ""
  })
}
