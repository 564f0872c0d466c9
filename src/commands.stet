// The four commands, each from its files to its output. They all take the same road:
//
// 1. `loading` reads the rulebook and the answers, and tries every reading in every situation.
// 2. `scope` gathers the formulas into ties, and narrows their readings by the answers.
// 3. `sheet`, `choosing` or `ruling` picks the questions or the test cases.
// 4. `report` puts the result into words.
import cli
import io
import ./answers { Answer }
import ./choosing
import ./exits { Exit, Failure, bad_input }
import ./formula { Formula }
import ./fraction { Fraction }
import ./loading
import ./merging
import ./narrowing { Inquiry }
import ./report
import ./resting
import ./ruling { Ruling }
import ./scope { Progress, Scope }
import ./searching
import ./sheet
import ./situations { Situation }
import ./ties { Tie }

part interview

// What every command is given. `only` is the name after `--formula`.
pub data Request { rulebook: cli.File, answers: List<cli.File>, only: Text? }

fn Request.scope(self, formulas: [Formula]) -> Scope {
  Scope.new(loading.survey_chosen(formulas, @only), @only)
}

fn Request.load(self) -> Progress {
  formulas = loading.read_rulebook(@rulebook)
  given = loading.read_all_answers(@answers, formulas)
  @scope(formulas).progress(given)
}

pub fn list_readings(request: Request) -> Exit {
  progress = request.load()
  print(progress.inquiries().map(inquiry => report.readings(inquiry)).join("\n"))
  show_contradictions(progress)
}

pub fn print_sheet(request: Request) -> Exit {
  progress = request.load()

  // A sheet for one formula can't leave anything to the questions about the others.
  chosen = progress.inquiries_with(tie => if request.only is none {
    sheet.questions(tie)
  } else {
    tie.inquiries.map(each => each.standing.questions)
  })

  print(report.sheet(chosen.map(((inquiry, questions)) => report.Section { inquiry, questions })))
  show_contradictions(progress)
}

pub fn ask(request: Request, save: cli.File) -> Exit {
  formulas = loading.read_rulebook(request.rulebook)
  other_files = request.answers.filter(file => not loading.is_same_file(file, save))
  earlier = loading.read_all_answers(other_files, formulas)
  scope = request.scope(formulas)
  var interview = Interview {
    scope,
    formulas,
    earlier,
    save_path: save.path(),
    save_name: save.text(),
  }

  interview.run()
}

pub fn print_rules(request: Request, is_json: Bool) -> Exit {
  progress = request.load()
  var rulings = List<Ruling>()
  for (inquiry, chosen) in progress.inquiries_with(tie => tie.rules()) {
    if chosen is some(rule) { rulings.push(Ruling.new(inquiry, rule)) }
  }

  print(if is_json { report.rules_as_json(rulings) } else { report.rules(rulings) })
  warn_about_rules(progress)
  show_unfinished(progress)
}

fn print(text: Str) {
  io.with_stdout(add => add(text)) catch e {
    fail Failure { exit: :write_failed, message: "the output is incomplete: {e.text()}" }
  }
}

// These go to standard error, and change neither the rules nor the exit code.
fn warn_about_rules(progress: Progress) {
  for (inquiry, left_open) in progress.inquiries_with(tie => resting.left_open(tie)) {
    if inquiry.standing.verdict != :settled { continue }
    formula = inquiry.survey.formula
    if left_open is some(situation) { io.print_error(report.resting(formula, situation)) }
    if searching.is_avoided_everywhere(formula) { io.print_error(report.all_avoided(formula)) }
  }
}

// These go to standard error, so that they're seen even when the output goes to a file.
fn show_contradictions(progress: Progress) -> Exit {
  var exit = Exit.done
  for tie in progress.ties {
    if tie.is_contradicted() {
      io.print_error(report.contradiction(tie))
      exit = :contradicted
    }
  }

  exit
}

// Says on standard error why each formula that isn't settled has no rule yet.
fn show_unfinished(progress: Progress) -> Exit {
  open = progress.inquiries().filter(inquiry => inquiry.standing.verdict == :open)
  for inquiry in open { io.print_error(report.unsettled(inquiry)) }
  exit = show_contradictions(progress)
  if exit == :done and not open.is_empty() { :unsettled } else { exit }
}
