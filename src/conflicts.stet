// Finds the answers that contradict each other. It never says which of them is wrong.
import ./answers { Answer }
import ./merging { outcome }
import ./narrowing { fits, fits_all }
import ./rule { Rule }

part proofs/conflicts

pub type Conflict =
  // These are all the answers about one situation, and their scores aren't all the same.
  | same_situation(List<Answer>)
  // No reading fits all of these, though some reading does once any one of them is left out.
  | no_reading(List<Answer>)

pub fn Conflict.answers(self) -> List<Answer> {
  match self {
    :same_situation(answers) | :no_reading(answers) => answers
  }
}

// This is `narrowing.fits` again, kept apart so that the claims don't rest on the code they check.
spec fn fits_one(reading: Rule, answer: Answer) -> Bool {
  outcome(reading, answer.situation) == :points(answer.score)
}

spec fn some_reading_fits(readings: [Rule], answers: [Answer]) -> Bool {
  any reading in readings { fits_all(reading, answers) }
}

// Says that these answers can't all be right, and that it takes every one of them to show it.
spec fn is_minimal_clash(readings: [Rule], clash: [Answer]) -> Bool {
  not some_reading_fits(readings, clash) and every dropped in clash {
    any reading in readings {
      every other in clash { other == dropped or fits_one(reading, other) }
    }
  }
}

// Says that this is what its case of Conflict promises, and is made of answers that were given.
spec fn is_valid(readings: [Rule], answers: [Answer], conflict: Conflict) -> Bool {
  match conflict {
    :same_situation(group) => is_disagreement(answers, group)
    :no_reading(clash) => is_among(answers, clash) and is_minimal_clash(readings, clash)
  }
}

spec fn is_among(answers: [Answer], some_of_them: [Answer]) -> Bool {
  every answer in some_of_them { answers.has(answer) }
}

spec fn is_disagreement(answers: [Answer], group: [Answer]) -> Bool {
  is_among(answers, group)
    and (any answer in group { answer.score != group[0].score })
    and every answer in answers {
      group.has(answer) == (answer.situation == group[0].situation)
    }
}

spec fn shows(conflict: Conflict, answer: Answer) -> Bool {
  match conflict {
    :same_situation(answers) | :no_reading(answers) => answers.has(answer)
  }
}

// The positions of the answers that some reading fits.
type Fitted = Set<Size>

// Leaves out each reading whose answers another reading also fits, since it can't matter here.
fn best_fits(readings: [Rule], answers: [Answer]) -> List<Fitted> {
  claim stands_for(result, readings, answers)
  claim none_within_another(result)

  var distinct = Set<List<Size>>()
  positions: List<Size> = List.filled_by(answers.size, at => at)
  for done, reading in readings {
    invariant every fitted in distinct {
      is_ascending(fitted) and any each in readings { is_fitted_by(fitted, each, answers) }
    }

    invariant every each in readings[..done] {
      any fitted in distinct { is_fitted_by(fitted, each, answers) }
    }

    fitted = positions.filter(at => fits(reading, answers[at]))
    prove is_ascending(fitted)
    prove is_fitted_by(fitted, reading, answers)
    distinct.add(fitted)
  }

  largest(distinct.keys())
}

// Leaves out each list that's within another.
fn largest(lists: [List<Size>]) -> List<Fitted> {
  proved require every list in lists { is_ascending(list) }
  claim every fitted in result {
    any list in lists { has_same(fitted, list) }
  }

  claim every list in lists { holds_together(result, list) }
  claim none_within_another(result)

  var best = List<Fitted>()
  by_size = lists.sorted_by(each => -each.size)
  for done, list in by_size {
    invariant every fitted in best {
      any earlier in by_size[..done] { has_same(fitted, earlier) }
    }

    invariant every earlier in by_size[..done] { holds_together(best, earlier) }
    invariant none_within_another(best)

    if not can_hold_together(best, list) {
      prove every fitted in best {
        any at in fitted { not list.has(at) }
      } by {
        prove every earlier in by_size[..done] {
          if has_same(fitted, earlier) {
            any at in earlier { not list.has(at) }
          }
        } by {
          no_smaller_list_covers(earlier, list)
        }
      }

      best.push(Set.of(list))
    }
  }

  best
}

fn can_hold_together(best: [Fitted], chosen: [Size]) -> Bool {
  claim result == holds_together(best, chosen)

  best.any(fitted => chosen.all(at => fitted.has(at)))
}

// Drops each answer that the clash doesn't need. Later ones go first, since a sheet begins with its
// smallest situations, and those are the easiest to check.
fn trimmed(best: [Fitted], clash: [Size]) -> List<Size> {
  proved require not holds_together(best, clash)
  claim not holds_together(best, result)
  claim every at in result { clash.has(at) and is_needed(best, result, at) }

  var needed = copy clash
  for done, dropped in reverse clash {
    invariant every at in needed { clash.has(at) }
    invariant every at in clash[done..] {
      if needed.has(at) { is_needed(best, needed, at) }
    }

    others = needed.filter(at => at != dropped)
    if not can_hold_together(best, others) { needed = others }
  }

  needed.sorted()
}

// Against each other best fit, this takes the earliest of `fitted` that rules it out. A clash needs
// no more of `fitted` than these, however many answers there are.
fn evidence_for(best: [Fitted], fitted: Fitted) -> List<Size> {
  claim is_evidence(best, fitted, result)

  positions = fitted.keys()
  var evidence = Set<Size>()
  for done, other in best {
    invariant is_evidence(best[..done], fitted, evidence.keys())

    if positions.first_where(at => not other.has(at)) is some(at) { evidence.add(at) }
  }

  evidence.keys().sorted()
}

fn clash_with(best: [Fitted], evidence: [Size], left_out: Size) -> List<Size> {
  proved require none_within_another(best)
  proved require any fitted in best {
    is_evidence(best, fitted, evidence) and not fitted.has(left_out)
  }

  claim not holds_together(best, result) and result.has(left_out)
  claim every at in result {
    (at == left_out or evidence.has(at)) and is_needed(best, result, at)
  }

  trimmed(best, evidence + [left_out])
}

// For each situation whose answers differ, this gives the positions of them all.
fn disagreements(answers: [Answer]) -> List<List<Size>> {
  claim every group in result { is_disagreement_at(answers, group) }
  claim every a in 0..answers.size {
    every b in 0..answers.size {
      if answers[a].situation == answers[b].situation and answers[a].score != answers[b].score {
        any group in result { group.has(a) and group.has(b) }
      }
    }
  }

  positions: List<Size> = List.filled_by(answers.size, at => at)
  groups = positions.group_by(at => answers[at].situation).values()

  prove every group in groups { is_one_situation(answers, group) }
  groups.filter(group => group.any(at => answers[at].score != answers[group[0]].score))
}

fn answers_at(answers: [Answer], positions: [Size]) -> List<Answer> {
  proved require every at in positions { at < answers.size }
  claim are_at(answers, positions, result)

  positions.map(at => answers[at])
}

// Returns nothing if some reading fits all the answers. Otherwise every answer that takes part in
// any contradiction is in one of the conflicts, so that none is favored by going unmentioned.
pub fn find(readings: [Rule], answers: [Answer]) -> List<Conflict> {
  claim every conflict in result { is_valid(readings, answers, conflict) }
  claim if readings.size > 0 { result.is_empty() == some_reading_fits(readings, answers) }

  // Two scores for one situation are shown side by side.
  claim every first in answers {
    every second in answers {
      if first.situation == second.situation and first.score != second.score {
        any conflict in result { shows(conflict, first) and shows(conflict, second) }
      }
    }
  }

  // Whichever answers contradict each other, all of them are shown.
  claim every clash: List<Answer> {
    if is_among(answers, clash) and is_minimal_clash(readings, clash) {
      every answer in clash {
        any conflict in result { shows(conflict, answer) }
      }
    }
  }

  var conflicts = List<Conflict>(), shown = Set<Size>()
  groups = disagreements(answers)
  for done, group in groups {
    invariant every earlier in groups[..done] { are_together(conflicts, answers, earlier) }

    conflict = Conflict.same_situation(answers_at(answers, group))
    proof disagreement_is_valid(readings, answers, group, conflict)
    proof showing_more(conflicts, answers, conflict)
    conflicts.push(conflict)
    shown.extend(group)
  }

  // No reading does better than a best fit, so it clashes with any answer that it leaves out.
  best = best_fits(readings, answers)
  evidence = best.map(fitted => evidence_for(best, fitted))
  for at in 0..answers.size {
    invariant every conflict in conflicts { is_valid(readings, answers, conflict) }
    invariant every group in groups { are_together(conflicts, answers, group) }

    // An answer is only passed over if every best fit has it, and then no clash needs it.
    invariant every earlier in 0..at {
      shown.has(earlier) or every each in best { each.has(earlier) }
    }

    if shown.has(at) { continue }
    opposed = best.find_where(each => not each.has(at)) else continue
    clash = clash_with(best, evidence[opposed], at)
    conflict = Conflict.no_reading(answers_at(answers, clash))
    proof clash_is_valid(readings, answers, best, clash, conflict)
    conflicts.push(conflict)
    shown.extend(clash)
  }

  proof nothing_is_left_out(readings, answers, best, conflicts, shown)
  proof no_reading_fits_a_conflict(readings, answers, conflicts)
  conflicts
}
