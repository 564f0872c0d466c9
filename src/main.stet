// The command line. What each command does is in commands.stet.
import cli
import io
import system
import ./commands { Request }
import ./exits { Exit }

// Nothing else can change a file. That these two keep all that it held is only tested.
claim never uses files except [files.read, commands.save_answer, commands.sync_if_present]

// Finds the smallest game situations in which readings of a scoring rule disagree, and narrows the
// readings from the designer's answers.
data Options {
  formula: Text?,  // work on this formula alone
  command: Command,
}

type Command =
  // list the readings in play, merging the equivalent ones
  | readings(rulebook: cli.File, answers: List<cli.File>)
  // print a sheet of questions for the designer to fill in
  | questions(rulebook: cli.File, answers: List<cli.File>)
  // ask the designer one question at a time
  | ask(rulebook: cli.File, answers: List<cli.File>, AskOptions)
  // print the settled rules and their test cases
  | rule(rulebook: cli.File, answers: List<cli.File>, RuleOptions)

data AskOptions {
  save: cli.File,  // read answers from this file too, and add the new ones to it
}

data RuleOptions {
  json: Bool,  // print JSON, for a test suite to read
}

AskOptions is cli.Cli { save as "--save FILE" }
RuleOptions is cli.Cli
Options is cli.Cli { formula as "-f --formula NAME", command as "COMMAND" }

fn run(options: Options) -> Exit {
  only = options.formula
  match options.command {
    :readings(rulebook, answers) => commands.list_readings(Request { rulebook, answers, only })
    :questions(rulebook, answers) => commands.print_sheet(Request { rulebook, answers, only })
    :ask(rulebook, answers, ask) => commands.ask(Request { rulebook, answers, only }, ask.save)
    :rule(rulebook, answers, format) =>
      commands.print_rules(Request { rulebook, answers, only }, format.json)
  }
}

pub fn main() -> u8 {
  options = cli.read<Options>("rulebook", reject_repeats: true) catch e { return cli.report(e) }
  exit = run(options) catch failure {
    return io.report(failure.exit.code, "rulebook: {system.unquoted_line(failure.message)}")
  }

  exit.code
}
