// The rule command, in text and in JSON.
import json
import server/scenarios { CommandResult, run_command, write_file }
import ../testing/drawing
import ../testing/tool { printed, with_tool }

test "rule prints a settled rule and its test cases" with scenarios {
  with_tool(() => {
    write_file("ann", "income: fish=1 boat=no => 0\nincome: fish=2 boat=yes => 1")
    expect run_command("rule game ann -f income") == printed("""
      income, for fish 0..5, boat yes/no
        The score begins at 0, and keeps its exact fraction unless a step rounds it.
          1. start with fish
          2. if boat: add 1
          3. halve
          4. round down
        `down` rounds a number to the whole number at or below it.
        This equals 1 other reading in these ranges. Check again if they grow.

        Test cases:
          fish  boat  score  why
             1    no      0  answered at ann:1
             2   yes      1  answered at ann:2
             0   yes      0  readings differ here
             1   yes      1  readings differ here
             0    no      0  ends of the ranges
             5    no      2  ends of the ranges
             5   yes      3  ends of the ranges
      """)
  })
}

test "a rule with five inputs names each of them" with scenarios {
  with_tool(() => {
    inputs = "wood clay reed stone beggars".words().map(name => "input {name} 0..2\n").join("")
    steps = "start with wood + clay + reed + stone\nsubtract 3 * beggars"
    write_file("farm", "formula final\n{inputs}{steps}")
    expect run_command("rule farm") == printed("""
      final, for wood 0..2, clay 0..2, reed 0..2, stone 0..2, beggars 0..2
        The score begins at 0, and keeps its exact fraction unless a step rounds it.
          1. start with wood + clay + reed + stone
          2. subtract 3 * beggars

        Test cases:
          wood  clay  reed  stone  beggars  score  why
             0     0     0      0        0      0  ends of the ranges
             2     0     0      0        0      2  ends of the ranges
             0     2     0      0        0      2  ends of the ranges
             0     0     2      0        0      2  ends of the ranges
             0     0     0      2        0      2  ends of the ranges
             0     0     0      0        2     -6  ends of the ranges
             2     2     2      2        2      2  ends of the ranges
      """)
  })
}

test "each way of rounding is explained in the words that it's proved to follow" with scenarios {
  with_tool(() => {
    write_file("all", "formula f\n{drawing.roundings.words().map(way => "round {way}\n").join("")}")
    result = run_command("rule all")
    expect result.exit_code == 0 and result.stderr == ""
    expect result.stdout.lines().filter(line => line.contains("` rounds")) == [
      "  `down` rounds a number to the whole number at or below it.",
      "  `up` rounds a number to the whole number at or above it.",
      "  `toward_zero` rounds a number by dropping its fraction.",
      "  `away_from_zero` rounds a number to the next whole number away from zero, unless it's whole.",
      "  `half_up` rounds a number to the nearest whole number, and a half to the one above.",
      "  `half_down` rounds a number to the nearest whole number, and a half to the one below.",
      "  `half_away` rounds a number to the nearest whole number, and a half away from zero.",
      "  `half_even` rounds a number to the nearest whole number, and a half to the even one.",
    ]
  })
}

test "rule prints nothing for a formula that's open or contradicted" with scenarios {
  with_tool(() => {
    tax = run_command("rule game -f tax").stdout
    expect run_command("rule game") == CommandResult {
      exit_code: 3,
      stdout: tax,
      stderr: "income: no rule yet, as 4 distinct readings are in play. The smallest open question is:\n  income: fish=0 boat=yes => ?\n",
    }

    // The first answer would settle it, and the last mustn't be ignored.
    write_file("ann", "income: fish=1 boat=yes => 2\nincome: fish=1 boat=no => 0")
    result = run_command("rule game ann")
    expect result.exit_code == 1 and result.stdout == tax
  })
}

test "rule --json gives the same rule and cases to a test suite" with scenarios {
  with_tool(() => {
    write_file("third", "formula f\ninput a 1..3\ninput b yes/no\nstart with a + b, divide by 3")
    result = run_command("rule third --json")
    expect result.exit_code == 0
      and result.stdout
        == json.pretty(
          `[{"formula":"f","inputs":[{"name":"a","low":1,"high":3},{"name":"b","low":0,"high":1}],`
            + `"steps":["start with a + b","divide by 3"],"roundings":{},"merged_with":0,"tests":[`
            + `{"inputs":{"a":1,"b":0},"score":"1/3"},{"inputs":{"a":3,"b":0},"score":"1"},`
            + `{"inputs":{"a":1,"b":1},"score":"2/3"},{"inputs":{"a":3,"b":1},"score":"4/3"}]}]`
        ) + "\n"

    open = run_command("rule game -f income --json")
    expect open.exit_code == 3 and open.stdout == "[]\n"
  })
}

test "rule --json has the ranges, the ways to round and the number merged" with scenarios {
  with_tool(() => {
    write_file(
      "rules",
      """
        formula income
          input coins 0..3
          input market yes/no
          start with coins, halve, round \{down | up | toward_zero}
          if market: add round(coins / 2, half_even)
        """,
    )

    write_file("ann", "income: coins=1 market=no => 0\n")
    expected = `[{"formula":"income",`
      + `"inputs":[{"name":"coins","low":0,"high":3},{"name":"market","low":0,"high":1}],`
      + `"steps":["start with coins","halve","round down",`
      + `"if market: add round(coins / 2, half_even)"],`
      + `"roundings":{"down":"to the whole number at or below it",`
      + `"half_even":"to the nearest whole number, and a half to the even one"},`
      + `"merged_with":1,"tests":[{"inputs":{"coins":1,"market":0},"score":"0"},`
      + `{"inputs":{"coins":0,"market":0},"score":"0"},`
      + `{"inputs":{"coins":3,"market":0},"score":"1"},`
      + `{"inputs":{"coins":0,"market":1},"score":"0"},`
      + `{"inputs":{"coins":3,"market":1},"score":"3"}]}]`

    expect run_command("rule --json rules ann") == printed(json.pretty(expected))
  })
}

test "rule --json keeps the keys that have nothing in them" with scenarios {
  with_tool(() => {
    write_file("rules", "formula first_player\nstart with 2")
    expect run_command("rule --json rules") == printed("""
      [
        \{
          "formula": "first_player",
          "inputs": [],
          "steps": [
            "start with 2"
          ],
          "roundings": \{},
          "merged_with": 0,
          "tests": [
            \{
              "inputs": \{},
              "score": "2"
            }
          ]
        }
      ]
      """)
  })
}
