// Finds the answers that contradict each other. It never says which of them is wrong.
import ./answers { Answer }
import ./narrowing { fits }
import ./rule { Rule }

pub type Conflict =
  // These are all the answers about one situation, and their scores aren't all the same.
  | same_situation(List<Answer>)
  // No reading fits all of these, though some reading does once any one of them is left out.
  | no_reading(List<Answer>)

pub fn Conflict.answers(self) -> List<Answer> {
  match self {
    :same_situation(answers) | :no_reading(answers) => answers
  }
}

// The positions of the answers that some reading fits.
type Fitted = Set<Size>

// Leaves out each reading whose answers another reading also fits, since it can't matter here.
fn best_fits(readings: [Rule], answers: [Answer]) -> List<Fitted> {
  var distinct = Set<List<Size>>()
  positions: List<Size> = List.filled_by(answers.size, at => at)
  for reading in readings {
    distinct.add(positions.filter(at => fits(reading, answers[at])))
  }

  var best = List<Fitted>()
  for fitted in distinct.keys().sorted_by(each => -each.size) {
    if not can_hold_together(best, fitted) { best.push(Set.of(fitted)) }
  }

  best
}

fn can_hold_together(best: [Fitted], chosen: [Size]) -> Bool {
  best.any(fitted => chosen.all(at => fitted.has(at)))
}

// Drops each answer that the clash doesn't need. Later ones go first, since a sheet begins with its
// smallest situations, and those are the easiest to check.
fn trimmed(best: [Fitted], clash: [Size]) -> List<Size> {
  var needed = copy clash
  for dropped in reverse clash {
    others = needed.filter(at => at != dropped)
    if not can_hold_together(best, others) { needed = others }
  }

  needed.sorted()
}

// Returns nothing if some reading fits all the answers. Otherwise every answer that takes part in
// any contradiction is in one of the conflicts, so that none is favored by going unmentioned.
pub fn find(readings: [Rule], answers: [Answer]) -> List<Conflict> {
  var conflicts = List<Conflict>(), shown = Set<Size>()
  positions: List<Size> = List.filled_by(answers.size, at => at)
  for _, group in positions.group_by(at => answers[at].situation) {
    if group.any(at => answers[at].score != answers[group[0]].score) {
      conflicts.push(:same_situation(group.map(at => answers[at])))
      shown.extend(group)
    }
  }

  // No reading does better than a best fit, so it clashes with any answer that it leaves out.
  best = best_fits(readings, answers)
  for at in positions {
    if shown.has(at) { continue }
    fitted = best.first_where(each => not each.has(at)) else continue
    clash = trimmed(best, fitted.keys() + [at])
    conflicts.push(:no_reading(clash.map(each => answers[each])))
    shown.extend(clash)
  }

  conflicts
}
