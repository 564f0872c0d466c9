// The command line, and all that it reads and writes.
import cli
import io
import system
import ./answers { Answer }
import ./avoiding
import ./choosing
import ./formula { Formula }
import ./fraction { Fraction }
import ./merging
import ./narrowing { Inquiry }
import ./report
import ./resting
import ./rulebook
import ./ruling { Ruling }
import ./sheet
import ./situations { Situation }
import ./survey { Survey }
import ./ties { Place, Tie }
import ./tokens { Mistake }
import ./ways

part interview

// Nothing else can change a file. That these two keep all that it held is only tested.
claim never uses files except [files.read, save_answer, sync_if_present]

// Finds the smallest game situations in which readings of a scoring rule disagree, and narrows the
// readings from the designer's answers.
data Options {
  formula: Text?,  // work on this formula alone
  command: Command,
}

type Command =
  // list the readings in play, merging the equivalent ones
  | readings(rulebook: cli.File, answers: List<cli.File>)
  // print a sheet of questions for the designer to fill in
  | questions(rulebook: cli.File, answers: List<cli.File>)
  // ask the designer one question at a time
  | ask(rulebook: cli.File, answers: List<cli.File>, AskOptions)
  // print the settled rules and their test cases
  | rule(rulebook: cli.File, answers: List<cli.File>, RuleOptions)

data AskOptions {
  save: cli.File,  // read answers from this file too, and add the new ones to it
}

data RuleOptions {
  json: Bool,  // print JSON, for a test suite to read
}

AskOptions is cli.Cli { save as "--save FILE" }
RuleOptions is cli.Cli
Options is cli.Cli { formula as "-f --formula NAME", command as "COMMAND" }

table Exit     | code: u8 {
  done         | 0
  contradicted | 1
  bad_input    | 2
  unsettled    | 3
  write_failed | 4
}

// Ends the run with a message on standard error.
data Failure { exit: Exit, message: Text }

fn bad_input(message: Str) -> Failure { Failure { exit: :bad_input, message } }

fn bad_line(file_name: Str, mistake: Mistake) -> Failure {
  bad_input("{file_name}:{mistake.line}: {mistake.message}")
}

fn print(text: Str) {
  io.with_stdout(add => add(text)) catch e {
    fail Failure { exit: :write_failed, message: "the output is incomplete: {e.text()}" }
  }
}

fn read_rulebook(file: cli.File) -> List<Formula> {
  text = io.read_text(file.path()) catch e { fail bad_input("{e.unquoted()}") }
  formulas = rulebook.parse(text) catch e { fail bad_line(file.text(), e) }
  for formula in formulas {
    for label in formula.unlinked { io.print_error(report.unlinked(file.text(), label)) }
  }

  formulas
}

fn read_answers(path: Path, file_name: Str, formulas: [Formula]) -> List<Answer> {
  text = io.read_text(path) catch e { fail bad_input("{e.unquoted()}") }
  answers.parse(text, file_name, formulas) catch e { fail bad_line(file_name, e) }
}

fn is_same_file(first: cli.File, second: cli.File) -> Bool {
  io.is_same_file(first.path(), second.path()) catch e { fail bad_input("{e.unquoted()}") }
}

// A file is read once, however often it's named.
fn read_all_answers(files: [cli.File], formulas: [Formula]) -> List<Answer> {
  var given = List<Answer>()
  for at, file in files {
    if files[..at].any(earlier => is_same_file(earlier, file)) { continue }
    given.append(read_answers(file.path(), file.text(), formulas))
  }

  given
}

// The formulas that a run works on, tie by tie. Those that it prints and asks about are `shown`.
data Surveyed { tied: List<List<Frozen<Survey>>>, shown: List<Place> }

// The same, once the answers have narrowed them.
data Narrowed { ties: List<Tie>, shown: List<Place> }

fn Surveyed.narrowed(self, given: [Answer]) -> Narrowed {
  Narrowed { ties: @tied.map(surveys => Tie.new(surveys, given)), shown: @shown }
}

fn Narrowed.inquiry(self, place: Place) -> read Inquiry { @ties[place.tie].inquiries[place.member] }

// Returns the formula that `--formula` names and those that are tied to it, or else all of them.
fn choose(formulas: [Formula], name: Text?) -> List<Formula> {
  wanted = name else return formulas
  named = formulas.find_where(each => each.name == wanted) else {
    known = formulas.map(each => each.name).join(", ")
    fail bad_input("there's no formula named `{wanted}`. The rulebook has {known}")
  }

  places = ties.places(formulas)
  var chosen = List<Formula>()
  for at, formula in formulas {
    if places[at].tie == places[named].tie { chosen.push(formula) }
  }

  chosen
}

fn survey_chosen(formulas: [Formula], name: Text?) -> Surveyed {
  // All are counted first, so that a refusal doesn't wait for an earlier formula's survey.
  chosen = choose(formulas, name)
  if chosen.first_where(each => ways.count(each) is none) is some(refused) {
    fail bad_input(
      "{refused.name}: its choices and orders can be taken in more than {ways.limit.with_commas()} "
        + "ways, which is the limit. Put fewer lines in an `any order`, settle some choices, "
        + "or link them with a name"
    )
  }

  var tied = List<List<Frozen<Survey>>>(), shown = List<Place>()
  for at, place in ties.places(chosen) {
    each = chosen[at]
    if name is none or name == each.name { shown.push(place) }
    if each.is_large() {
      io.print_error(
        "{each.name}: this may take a long time. Smaller ranges or fewer choices would shorten it."
      )
    }

    if avoiding.find_undefined(each.avoid, each.inputs) is some(problem) {
      fail bad_input("{each.name}: {report.undefined(each.inputs, problem)}")
    }

    if place.member == 0 { tied.push([]) }
    tied[place.tie].push(Frozen.of(Survey.new(each) catch e {
      fail bad_input("{each.name}: {report.unscorable(each.inputs, e)}")
    }))
  }

  Surveyed { tied, shown }
}

fn load(rulebook_file: cli.File, answer_files: [cli.File], name: Text?) -> Narrowed {
  formulas = read_rulebook(rulebook_file)
  given = read_all_answers(answer_files, formulas)
  survey_chosen(formulas, name).narrowed(given)
}

// These go to standard error, so that they're seen even when the output goes to a file.
fn show_contradictions(narrowed: Narrowed) -> Exit {
  var exit = Exit.done
  for tie in narrowed.ties {
    if tie.is_contradicted() {
      io.print_error(report.contradiction(tie))
      exit = :contradicted
    }
  }

  exit
}

// Says on standard error why each formula that isn't settled has no rule yet.
fn show_unfinished(narrowed: Narrowed) -> Exit {
  open = narrowed.shown.filter(place => narrowed.inquiry(place).standing.verdict == :open)
  for place in open { io.print_error(report.unsettled(narrowed.inquiry(place))) }
  exit = show_contradictions(narrowed)
  if exit == :done and not open.is_empty() { :unsettled } else { exit }
}

// A sheet for one formula can't leave anything to the questions about the others.
fn print_sheet(narrowed: Narrowed, is_whole: Bool) {
  chosen = narrowed.ties.map(tie => if is_whole {
    sheet.questions(tie)
  } else {
    tie.inquiries.map(each => each.standing.questions)
  })

  print(report.sheet(narrowed.shown.map(place => report.Section {
    inquiry: narrowed.inquiry(place),
    questions: chosen[place.tie][place.member],
  })))
}

// These go to standard error, and change neither the rules nor the exit code.
fn warn_about_rules(narrowed: Narrowed) {
  resting_questions = narrowed.ties.map(tie => resting.questions(tie))
  for place in narrowed.shown {
    if narrowed.inquiry(place).standing.verdict != :settled { continue }
    formula = narrowed.inquiry(place).survey.formula
    if resting_questions[place.tie][place.member] is some(question) {
      io.print_error(report.resting(formula, question))
    }

    if ruling.is_avoided_everywhere(formula) { io.print_error(report.all_avoided(formula)) }
  }
}

fn print_rules(narrowed: Narrowed, is_json: Bool) -> Exit {
  rules = narrowed.ties.map(tie => tie.rules())
  var rulings = List<Ruling>()
  for place in narrowed.shown {
    if rules[place.tie][place.member] is some(rule) {
      rulings.push(Ruling.new(narrowed.inquiry(place), rule))
    }
  }

  print(if is_json { report.rules_as_json(rulings) } else { report.rules(rulings) })
  warn_about_rules(narrowed)
  show_unfinished(narrowed)
}

fn run(options: Options) -> Exit {
  match options.command {
    :readings(rulebook_file, answer_files) => {
      narrowed = load(rulebook_file, answer_files, options.formula)
      print(narrowed.shown.map(place => report.readings(narrowed.inquiry(place))).join("\n"))
      show_contradictions(narrowed)
    }
    :questions(rulebook_file, answer_files) => {
      narrowed = load(rulebook_file, answer_files, options.formula)
      print_sheet(narrowed, options.formula is none)
      show_contradictions(narrowed)
    }
    :ask(rulebook_file, answer_files, ask) => {
      formulas = read_rulebook(rulebook_file)
      other_files = answer_files.filter(file => not is_same_file(file, ask.save))
      earlier = read_all_answers(other_files, formulas)
      surveyed = survey_chosen(formulas, options.formula)
      Interview { formulas, earlier, save_path: ask.save.path(), save_name: ask.save.text() }.run(
        surveyed
      )
    }
    :rule(rulebook_file, answer_files, format) =>
      print_rules(load(rulebook_file, answer_files, options.formula), format.json)
  }
}

fn main() -> u8 {
  options = cli.read<Options>("rulebook", reject_repeats: true) catch e { return cli.report(e) }
  exit = run(options) catch failure {
    return io.report(failure.exit.code, "rulebook: {system.unquoted_line(failure.message)}")
  }

  exit.code
}
