// Reads the rulebook and the answers, and surveys the formulas. What can't be used is refused here.
import cli
import io
import ./answers { Answer }
import ./avoiding
import ./exits { Failure, bad_input }
import ./formula { Formula }
import ./report
import ./rulebook
import ./survey { Survey }
import ./ties
import ./tokens { Mistake }
import ./ways

fn bad_line(file_name: Str, mistake: Mistake) -> Failure {
  bad_input("{file_name}:{mistake.line}: {mistake.message}")
}

pub fn read_rulebook(file: cli.File) -> List<Formula> {
  text = io.read_text(file.path()) catch e { fail bad_input("{e.unquoted()}") }
  formulas = rulebook.parse(text) catch e { fail bad_line(file.text(), e) }
  for formula in formulas {
    for label in formula.unlinked { io.print_error(report.unlinked(file.text(), label)) }
  }

  formulas
}

pub fn read_answers(path: Path, file_name: Str, formulas: [Formula]) -> List<Answer> {
  text = io.read_text(path) catch e { fail bad_input("{e.unquoted()}") }
  answers.parse(text, file_name, formulas) catch e { fail bad_line(file_name, e) }
}

pub fn is_same_file(first: cli.File, second: cli.File) -> Bool {
  io.is_same_file(first.path(), second.path()) catch e { fail bad_input("{e.unquoted()}") }
}

// A file is read once, however often it's named.
pub fn read_all_answers(files: [cli.File], formulas: [Formula]) -> List<Answer> {
  var given = List<Answer>()
  for at, file in files {
    if files[..at].any(earlier => is_same_file(earlier, file)) { continue }
    given.append(read_answers(file.path(), file.text(), formulas))
  }

  given
}

// Returns the formula that `--formula` names and those that are tied to it, or else all of them.
fn choose(formulas: [Formula], name: Text?) -> List<Formula> {
  wanted = name else return formulas
  named = formulas.find_where(each => each.name == wanted) else {
    known = formulas.map(each => each.name).join(", ")
    fail bad_input("there's no formula named `{wanted}`. The rulebook has {known}")
  }

  places = ties.places(formulas)
  var chosen = List<Formula>()
  for at, formula in formulas {
    if places[at].tie == places[named].tie { chosen.push(formula) }
  }

  chosen
}

fn survey_or_refuse(formula: Formula) -> Survey {
  if survey.may_be_slow(formula) { io.print_error(report.slow(formula)) }
  if avoiding.find_undefined(formula.avoid, formula.inputs) is some(problem) {
    fail bad_input(report.undefined(formula, problem))
  }

  Survey.new(formula) catch problem { fail bad_input(report.unscorable(formula, problem)) }
}

// Surveys the formulas that a run needs, in the rulebook's order. `name` is from `--formula`.
pub fn survey_chosen(formulas: [Formula], name: Text?) -> List<Survey> {
  chosen = choose(formulas, name)

  // All are counted first, so that a refusal doesn't wait for an earlier formula's survey.
  if chosen.first_where(each => ways.count(each) is none) is some(refused) {
    fail bad_input(report.too_many_ways(refused))
  }

  chosen.map(formula => survey_or_refuse(formula))
}
