// The command line, and all that it reads and writes.
import cli
import io
import system
import ./answers { Answer }
import ./choosing
import ./exits { Exit, Failure, bad_input }
import ./formula { Formula }
import ./fraction { Fraction }
import ./loading
import ./merging
import ./narrowing { Inquiry }
import ./report
import ./resting
import ./ruling { Ruling }
import ./sheet
import ./situations { Situation }
import ./survey { Survey }
import ./ties { Place, Tie }

part interview

// Nothing else can change a file. That these two keep all that it held is only tested.
claim never uses files except [files.read, save_answer, sync_if_present]

// Finds the smallest game situations in which readings of a scoring rule disagree, and narrows the
// readings from the designer's answers.
data Options {
  formula: Text?,  // work on this formula alone
  command: Command,
}

type Command =
  // list the readings in play, merging the equivalent ones
  | readings(rulebook: cli.File, answers: List<cli.File>)
  // print a sheet of questions for the designer to fill in
  | questions(rulebook: cli.File, answers: List<cli.File>)
  // ask the designer one question at a time
  | ask(rulebook: cli.File, answers: List<cli.File>, AskOptions)
  // print the settled rules and their test cases
  | rule(rulebook: cli.File, answers: List<cli.File>, RuleOptions)

data AskOptions {
  save: cli.File,  // read answers from this file too, and add the new ones to it
}

data RuleOptions {
  json: Bool,  // print JSON, for a test suite to read
}

AskOptions is cli.Cli { save as "--save FILE" }
RuleOptions is cli.Cli
Options is cli.Cli { formula as "-f --formula NAME", command as "COMMAND" }

fn print(text: Str) {
  io.with_stdout(add => add(text)) catch e {
    fail Failure { exit: :write_failed, message: "the output is incomplete: {e.text()}" }
  }
}

// The formulas that a run works on, tie by tie. Those that it prints and asks about are `shown`.
data Surveyed { tied: List<List<Frozen<Survey>>>, shown: List<Place> }

// The same, once the answers have narrowed them.
data Narrowed { ties: List<Tie>, shown: List<Place> }

fn Surveyed.narrowed(self, given: [Answer]) -> Narrowed {
  Narrowed { ties: @tied.map(surveys => Tie.new(surveys, given)), shown: @shown }
}

fn Narrowed.inquiry(self, place: Place) -> read Inquiry { @ties[place.tie].inquiries[place.member] }

fn survey_chosen(formulas: [Formula], name: Text?) -> Surveyed {
  surveys = loading.survey_chosen(formulas, name)
  places = ties.places(surveys.map(survey => survey.formula))
  var tied = List<List<Frozen<Survey>>>(), shown = List<Place>()
  for at, survey in take surveys {
    place = places[at]
    if name is none or name == survey.formula.name { shown.push(place) }
    if place.member == 0 { tied.push([]) }
    tied[place.tie].push(Frozen.of(survey))
  }

  Surveyed { tied, shown }
}

fn load(rulebook_file: cli.File, answer_files: [cli.File], name: Text?) -> Narrowed {
  formulas = loading.read_rulebook(rulebook_file)
  given = loading.read_all_answers(answer_files, formulas)
  survey_chosen(formulas, name).narrowed(given)
}

// These go to standard error, so that they're seen even when the output goes to a file.
fn show_contradictions(narrowed: Narrowed) -> Exit {
  var exit = Exit.done
  for tie in narrowed.ties {
    if tie.is_contradicted() {
      io.print_error(report.contradiction(tie))
      exit = :contradicted
    }
  }

  exit
}

// Says on standard error why each formula that isn't settled has no rule yet.
fn show_unfinished(narrowed: Narrowed) -> Exit {
  open = narrowed.shown.filter(place => narrowed.inquiry(place).standing.verdict == :open)
  for place in open { io.print_error(report.unsettled(narrowed.inquiry(place))) }
  exit = show_contradictions(narrowed)
  if exit == :done and not open.is_empty() { :unsettled } else { exit }
}

// A sheet for one formula can't leave anything to the questions about the others.
fn print_sheet(narrowed: Narrowed, is_whole: Bool) {
  chosen = narrowed.ties.map(tie => if is_whole {
    sheet.questions(tie)
  } else {
    tie.inquiries.map(each => each.standing.questions)
  })

  print(report.sheet(narrowed.shown.map(place => report.Section {
    inquiry: narrowed.inquiry(place),
    questions: chosen[place.tie][place.member],
  })))
}

// These go to standard error, and change neither the rules nor the exit code.
fn warn_about_rules(narrowed: Narrowed) {
  resting_questions = narrowed.ties.map(tie => resting.questions(tie))
  for place in narrowed.shown {
    if narrowed.inquiry(place).standing.verdict != :settled { continue }
    formula = narrowed.inquiry(place).survey.formula
    if resting_questions[place.tie][place.member] is some(question) {
      io.print_error(report.resting(formula, question))
    }

    if ruling.is_avoided_everywhere(formula) { io.print_error(report.all_avoided(formula)) }
  }
}

fn print_rules(narrowed: Narrowed, is_json: Bool) -> Exit {
  rules = narrowed.ties.map(tie => tie.rules())
  var rulings = List<Ruling>()
  for place in narrowed.shown {
    if rules[place.tie][place.member] is some(rule) {
      rulings.push(Ruling.new(narrowed.inquiry(place), rule))
    }
  }

  print(if is_json { report.rules_as_json(rulings) } else { report.rules(rulings) })
  warn_about_rules(narrowed)
  show_unfinished(narrowed)
}

fn run(options: Options) -> Exit {
  match options.command {
    :readings(rulebook_file, answer_files) => {
      narrowed = load(rulebook_file, answer_files, options.formula)
      print(narrowed.shown.map(place => report.readings(narrowed.inquiry(place))).join("\n"))
      show_contradictions(narrowed)
    }
    :questions(rulebook_file, answer_files) => {
      narrowed = load(rulebook_file, answer_files, options.formula)
      print_sheet(narrowed, options.formula is none)
      show_contradictions(narrowed)
    }
    :ask(rulebook_file, answer_files, ask) => {
      formulas = loading.read_rulebook(rulebook_file)
      other_files = answer_files.filter(file => not loading.is_same_file(file, ask.save))
      earlier = loading.read_all_answers(other_files, formulas)
      surveyed = survey_chosen(formulas, options.formula)
      Interview { formulas, earlier, save_path: ask.save.path(), save_name: ask.save.text() }.run(
        surveyed
      )
    }
    :rule(rulebook_file, answer_files, format) =>
      print_rules(load(rulebook_file, answer_files, options.formula), format.json)
  }
}

fn main() -> u8 {
  options = cli.read<Options>("rulebook", reject_repeats: true) catch e { return cli.report(e) }
  exit = run(options) catch failure {
    return io.report(failure.exit.code, "rulebook: {system.unquoted_line(failure.message)}")
  }

  exit.code
}
