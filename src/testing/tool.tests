// Runs the real main on a simulated machine, and picks apart what it prints.
import server/scenarios { CommandResult }
import ../main

// Every machine starts with this rulebook, in the file `game`.
pub const game = """
  formula income
    says "Take half your fish, and a coin for a boat."
    input fish 0..5 "fish in your hold"
    input boat yes/no
    start with fish
    any order
      halve, round \{down | up | toward_zero}
      if boat: add 1
    end

  formula tax
    input coins 0..3
    start with coins, \{double | add coins}
  """

pub fn with_tool(scene: fn()) {
  scenarios.run(main.main, autostart: false, files: [("game", game)], scene)
}

pub fn printed(text: Str, exit_code: Int = 0) -> CommandResult {
  CommandResult { exit_code, stdout: "{text}\n" }
}

pub fn refused(message: Str) -> CommandResult {
  CommandResult { exit_code: 2, stderr: "rulebook: {message}\n" }
}

// Lists the questions on a sheet that are still to be filled in, such as "f: a=1 => ?".
pub fn blanks_in(sheet: Str) -> List<Text> {
  sheet.lines().filter(line => line.ends_with("=> ?")).map(line => "{line}")
}
