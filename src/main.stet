// The command line, and all that it reads and writes.
import cli
import io
import json
import system
import ./answers { Answer }
import ./formula { Formula }
import ./narrowing { Inquiry }
import ./report
import ./rule { Rule }
import ./rulebook
import ./ruling
import ./survey { Survey }
import ./tokens { Mistake }

// Finds the smallest game situations in which readings of a scoring rule disagree, and narrows the
// readings from the designer's answers.
data Options {
  formula: Text?,  // work on this formula alone
  command: Command,
}

type Command =
  | readings(rulebook: cli.File, answers: List<cli.File>)   // list the readings in play, merged
  | questions(rulebook: cli.File, answers: List<cli.File>)  // print a sheet for the designer
  // print the settled rules and test cases
  | rule(rulebook: cli.File, answers: List<cli.File>, RuleOptions)

data RuleOptions {
  json: Bool,  // print JSON, for a test suite to read
}

RuleOptions is cli.Cli
Options is cli.Cli { formula as "-f --formula NAME", command as "COMMAND" }

table Exit     | code: u8 {
  done         | 0
  contradicted | 1
  bad_input    | 2
  unsettled    | 3
  write_failed | 4
}

// Ends the run with a message on standard error.
data Failure { exit: Exit, message: Text }

fn bad_input(message: Str) -> Failure { Failure { exit: :bad_input, message } }

fn bad_line(file: cli.File, mistake: Mistake) -> Failure {
  bad_input("{file.text()}:{mistake.line}: {mistake.message}")
}

fn print(text: Str) {
  io.with_stdout(add => add(text)) catch e {
    fail Failure { exit: :write_failed, message: "the output is incomplete: {e.text()}" }
  }
}

fn read_rulebook(file: cli.File) -> List<Formula> {
  text = io.read_text(file.path()) catch e { fail bad_input("{e.unquoted()}") }
  rulebook.parse(text) catch e { fail bad_line(file, e) }
}

fn read_answers(file: cli.File, formulas: [Formula]) -> List<Answer> {
  text = io.read_text(file.path()) catch e { fail bad_input("{e.unquoted()}") }
  answers.parse(text, file.text(), formulas) catch e { fail bad_line(file, e) }
}

// Surveys the formula that `--formula` names, or else all of them.
fn survey_chosen(formulas: [Formula], name: Text?) -> List<Survey> {
  if name is some(wanted) and not formulas.any(each => each.name == wanted) {
    known = formulas.map(each => each.name).join(", ")
    fail bad_input("there's no formula named `{wanted}`. The rulebook has {known}")
  }

  var surveys = List<Survey>()
  for each in formulas {
    if name is some(wanted) and each.name != wanted { continue }
    surveys.push(Survey.new(each) catch e {
      fail bad_input("{each.name}: {report.unscorable(each.inputs, e)}")
    })
  }

  surveys
}

fn load(rulebook_file: cli.File, answer_files: [cli.File], name: Text?) -> List<Inquiry> {
  formulas = read_rulebook(rulebook_file)
  var given = List<Answer>()
  for file in answer_files { given.append(read_answers(file, formulas)) }
  survey_chosen(formulas, name).map(each => Inquiry.new(each, given))
}

// These go to standard error, so that they're seen even when the output goes to a file.
fn show_contradictions(inquiries: [Inquiry]) -> Exit {
  var exit = Exit.done
  for inquiry in inquiries {
    if inquiry.standing.verdict == :contradicted {
      io.print_error(report.contradiction(inquiry))
      exit = :contradicted
    }
  }

  exit
}

// Prints the rules that are settled, and says on standard error why the others aren't.
fn print_rules(inquiries: [Inquiry], is_json: Bool) -> Exit {
  var settled = List<(Inquiry, Rule)>()
  for inquiry in inquiries {
    if inquiry.standing.verdict is :settled(rule) { settled.push((inquiry, rule)) }
  }

  if is_json {
    exported = settled.map(((inquiry, rule)) => ruling.exported(inquiry, rule))
    print("{json.pretty(json.encode(exported))}\n")
  } else {
    print(settled.map(((inquiry, rule)) => ruling.text(inquiry, rule)).join("\n"))
  }

  open = inquiries.filter(inquiry => inquiry.standing.verdict == :open)
  for inquiry in open { io.print_error(report.unsettled(inquiry)) }
  exit = show_contradictions(inquiries)
  if exit == :done and not open.is_empty() { :unsettled } else { exit }
}

fn run(options: Options) -> Exit {
  match options.command {
    :readings(rulebook_file, answer_files) => {
      inquiries = load(rulebook_file, answer_files, options.formula)
      print(inquiries.map(each => report.readings(each)).join("\n"))
      show_contradictions(inquiries)
    }
    :questions(rulebook_file, answer_files) => {
      inquiries = load(rulebook_file, answer_files, options.formula)
      print(report.sheet(inquiries))
      show_contradictions(inquiries)
    }
    :rule(rulebook_file, answer_files, format) =>
      print_rules(load(rulebook_file, answer_files, options.formula), format.json)
  }
}

fn main() -> u8 {
  options = cli.read<Options>("rulebook") catch e { return cli.report(e) }
  exit = run(options) catch failure {
    return io.report(failure.exit.code, "rulebook: {system.unquoted_line(failure.message)}")
  }

  exit.code
}
