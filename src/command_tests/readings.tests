// The readings command.
import server/scenarios { run_command, write_file }
import ../testing/tool { printed, with_tool }

test "readings lists each group of equivalent readings" with scenarios {
  with_tool(() => {
    expect run_command("readings game") == printed("""
      income: 6 readings, 4 distinct over 12 situations
         1. start with fish, halve, round down, \{if boat: add 1}
          = start with fish, halve, round toward_zero, \{if boat: add 1}
         2. start with fish, halve, round up, \{if boat: add 1}
         3. start with fish, \{if boat: add 1}, halve, round down
          = start with fish, \{if boat: add 1}, halve, round toward_zero
         4. start with fish, \{if boat: add 1}, halve, round up

      tax: 2 readings, 1 distinct over 4 situations
         1. start with coins, double
          = start with coins, add coins
      """)

    expect run_command("readings game --formula tax").stdout.starts_with("tax: ")
  })
}

test "one negative value in range keeps two ways of rounding apart" with scenarios {
  with_tool(() => {
    steps = "start with balance, halve, round \{down | up | toward_zero | half_up}"
    write_file("rules", "formula loan\ninput balance -1..9\n{steps}")
    expect run_command("readings rules") == printed("""
      loan: 4 readings, 3 distinct over 11 situations
         1. start with balance, halve, round down
         2. start with balance, halve, round up
          = start with balance, halve, round half_up
         3. start with balance, halve, round toward_zero
      """)
  })
}
