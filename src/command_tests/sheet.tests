// The questions command, which prints a sheet.
import server/scenarios { run_command, write_file }
import ../testing/tool { blanks_in, printed, with_tool }

test "questions prints a sheet of the smallest situations" with scenarios {
  with_tool(() => {
    expect run_command("questions game") == printed("""
      # Replace the ? after each => with the score, even if it isn't listed, or leave it if unsure.

      # income: 4 distinct readings are in play.
      # The rulebook says: "Take half your fish, and a coin for a boat."

      # 1. What is the score in this situation?
      #   fish in your hold:  0
      #   boat:               yes
      # It could be:
      #   0  start with fish → 0, \{if boat: add 1} → 1, halve → 0.5, round down → 0
      #   1  start with fish → 0, halve → 0, round down → 0, \{if boat: add 1} → 1
      income: fish=0 boat=yes => ?

      # 2. What is the score in this situation?
      #   fish in your hold:  1
      #   boat:               no
      # It could be:
      #   0  start with fish → 1, halve → 0.5, round down → 0
      #   1  start with fish → 1, halve → 0.5, round up → 1
      income: fish=1 boat=no => ?

      # 3. What is the score in this situation?
      #   fish in your hold:  1
      #   boat:               yes
      # It could be:
      #   1  start with fish → 1, halve → 0.5, round down → 0, \{if boat: add 1} → 1
      #   2  start with fish → 1, halve → 0.5, round up → 1, \{if boat: add 1} → 2
      income: fish=1 boat=yes => ?

      # tax: settled, with nothing to ask.
      """)
  })
}

test "a sheet that's partly filled in leaves only the questions that still matter" with scenarios {
  with_tool(() => {
    sheet = run_command("questions game").stdout
    write_file("sheet", sheet)
    expect run_command("questions game sheet").stdout == sheet

    write_file("sheet", sheet.replace("fish=1 boat=no => ?", "fish=1 boat=no => 0"))
    expect blanks_in(run_command("questions game sheet").stdout) == ["income: fish=0 boat=yes => ?"]

    write_file("wrong", "income: fish=3 boat=no => 2")
    result = run_command("questions game sheet wrong")
    expect result.exit_code == 1 and not result.stdout.contains("=> ?")
  })
}
