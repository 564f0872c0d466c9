// The command line, and all that it reads and writes.
import cli
import io
import system
import ./answers { Answer }
import ./choosing
import ./exits { Exit, Failure, bad_input }
import ./formula { Formula }
import ./fraction { Fraction }
import ./scope { Scope, Progress }
import ./loading
import ./merging
import ./narrowing { Inquiry }
import ./report
import ./resting
import ./ruling { Ruling }
import ./sheet
import ./situations { Situation }
import ./ties { Tie }

part interview

// Nothing else can change a file. That these two keep all that it held is only tested.
claim never uses files except [files.read, save_answer, sync_if_present]

// Finds the smallest game situations in which readings of a scoring rule disagree, and narrows the
// readings from the designer's answers.
data Options {
  formula: Text?,  // work on this formula alone
  command: Command,
}

type Command =
  // list the readings in play, merging the equivalent ones
  | readings(rulebook: cli.File, answers: List<cli.File>)
  // print a sheet of questions for the designer to fill in
  | questions(rulebook: cli.File, answers: List<cli.File>)
  // ask the designer one question at a time
  | ask(rulebook: cli.File, answers: List<cli.File>, AskOptions)
  // print the settled rules and their test cases
  | rule(rulebook: cli.File, answers: List<cli.File>, RuleOptions)

data AskOptions {
  save: cli.File,  // read answers from this file too, and add the new ones to it
}

data RuleOptions {
  json: Bool,  // print JSON, for a test suite to read
}

AskOptions is cli.Cli { save as "--save FILE" }
RuleOptions is cli.Cli
Options is cli.Cli { formula as "-f --formula NAME", command as "COMMAND" }

fn print(text: Str) {
  io.with_stdout(add => add(text)) catch e {
    fail Failure { exit: :write_failed, message: "the output is incomplete: {e.text()}" }
  }
}

// Reads the files, tries every reading, and narrows the readings by the answers.
fn load(rulebook_file: cli.File, answer_files: [cli.File], only: Text?) -> Progress {
  formulas = loading.read_rulebook(rulebook_file)
  given = loading.read_all_answers(answer_files, formulas)
  Scope.new(loading.survey_chosen(formulas, only), only).progress(given)
}

// These go to standard error, so that they're seen even when the output goes to a file.
fn show_contradictions(progress: Progress) -> Exit {
  var exit = Exit.done
  for tie in progress.ties {
    if tie.is_contradicted() {
      io.print_error(report.contradiction(tie))
      exit = :contradicted
    }
  }

  exit
}

// Says on standard error why each formula that isn't settled has no rule yet.
fn show_unfinished(progress: Progress) -> Exit {
  open = progress.inquiries().filter(inquiry => inquiry.standing.verdict == :open)
  for inquiry in open { io.print_error(report.unsettled(inquiry)) }
  exit = show_contradictions(progress)
  if exit == :done and not open.is_empty() { :unsettled } else { exit }
}

fn print_sheet(progress: Progress, is_whole: Bool) {
  // A sheet for one formula can't leave anything to the questions about the others.
  chosen = progress.inquiries_with(tie => if is_whole {
    sheet.questions(tie)
  } else {
    tie.inquiries.map(each => each.standing.questions)
  })

  print(report.sheet(chosen.map(((inquiry, questions)) => report.Section { inquiry, questions })))
}

// These go to standard error, and change neither the rules nor the exit code.
fn warn_about_rules(progress: Progress) {
  for (inquiry, left_open) in progress.inquiries_with(tie => resting.questions(tie)) {
    if inquiry.standing.verdict != :settled { continue }
    formula = inquiry.survey.formula
    if left_open is some(situation) { io.print_error(report.resting(formula, situation)) }
    if ruling.is_avoided_everywhere(formula) { io.print_error(report.all_avoided(formula)) }
  }
}

fn print_rules(progress: Progress, is_json: Bool) -> Exit {
  var rulings = List<Ruling>()
  for (inquiry, chosen) in progress.inquiries_with(tie => tie.rules()) {
    if chosen is some(rule) { rulings.push(Ruling.new(inquiry, rule)) }
  }

  print(if is_json { report.rules_as_json(rulings) } else { report.rules(rulings) })
  warn_about_rules(progress)
  show_unfinished(progress)
}

fn run(options: Options) -> Exit {
  match options.command {
    :readings(rulebook_file, answer_files) => {
      progress = load(rulebook_file, answer_files, options.formula)
      print(progress.inquiries().map(inquiry => report.readings(inquiry)).join("\n"))
      show_contradictions(progress)
    }
    :questions(rulebook_file, answer_files) => {
      progress = load(rulebook_file, answer_files, options.formula)
      print_sheet(progress, options.formula is none)
      show_contradictions(progress)
    }
    :ask(rulebook_file, answer_files, ask) => {
      formulas = loading.read_rulebook(rulebook_file)
      other_files = answer_files.filter(file => not loading.is_same_file(file, ask.save))
      earlier = loading.read_all_answers(other_files, formulas)
      scope = Scope.new(loading.survey_chosen(formulas, options.formula), options.formula)
      var interview = Interview {
        scope,
        formulas,
        earlier,
        save_path: ask.save.path(),
        save_name: ask.save.text(),
      }

      interview.run()
    }
    :rule(rulebook_file, answer_files, format) =>
      print_rules(load(rulebook_file, answer_files, options.formula), format.json)
  }
}

fn main() -> u8 {
  options = cli.read<Options>("rulebook", reject_repeats: true) catch e { return cli.report(e) }
  exit = run(options) catch failure {
    return io.report(failure.exit.code, "rulebook: {system.unquoted_line(failure.message)}")
  }

  exit.code
}
