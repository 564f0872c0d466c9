// Ties the positions that the search works on to the answers and readings that they stand for.
part of conflicts

spec fn is_ascending(list: [Size]) -> Bool {
  every b in 0..list.size {
    every a in 0..b { list[a] < list[b] }
  }
}

spec fn has_same(fitted: Fitted, list: [Size]) -> Bool {
  (every at in fitted { list.has(at) }) and every at in list { fitted.has(at) }
}

spec fn is_fitted_by(list: [Size], reading: Rule, answers: [Answer]) -> Bool {
  (every at in list { at < answers.size and fits_one(reading, answers[at]) })
    and every at in 0..answers.size {
      if fits_one(reading, answers[at]) { list.has(at) }
    }
}

// Each best fit is some reading's, and has all that any other reading's does.
spec fn stands_for(best: [Fitted], readings: [Rule], answers: [Answer]) -> Bool {
  (every fitted in best {
    any reading in readings {
      every at in fitted { at < answers.size and fits_one(reading, answers[at]) }
    }
  })
    and every reading in readings {
      any fitted in best {
        every at in 0..answers.size {
          if fits_one(reading, answers[at]) { fitted.has(at) }
        }
      }
    }
}

spec fn none_within_another(best: [Fitted]) -> Bool {
  every a in 0..best.size {
    every b in 0..best.size {
      a == b or any at in best[a] { not best[b].has(at) }
    }
  }
}

spec fn holds_together(best: [Fitted], chosen: [Size]) -> Bool {
  any fitted in best {
    every at in chosen { fitted.has(at) }
  }
}

spec fn is_needed(best: [Fitted], clash: [Size], dropped: Size) -> Bool {
  any fitted in best {
    every at in clash { at == dropped or fitted.has(at) }
  }
}

// Says that `evidence` is part of `fitted`, and that a best fit which has that part has it all.
spec fn is_evidence(best: [Fitted], fitted: Fitted, evidence: [Size]) -> Bool {
  (every at in evidence { fitted.has(at) }) and every other in best {
    (any at in evidence { not other.has(at) }) or every at in fitted { other.has(at) }
  }
}

spec fn are_at(answers: [Answer], positions: [Size], chosen: [Answer]) -> Bool {
  chosen.size == positions.size
    and every i, at in positions { at < answers.size and chosen[i] == answers[at] }
}

proof fn no_smaller_list_covers(larger: [Size], list: [Size]) {
  require is_ascending(larger), larger.size >= list.size
  require any at in list { not larger.has(at) }
  claim any at in larger { not list.has(at) }

  if every at in larger { list.has(at) } { pigeonhole(larger, at => at, list) }
}

spec fn is_one_situation(answers: [Answer], group: [Size]) -> Bool {
  group.size > 0 and (every at in group { at < answers.size }) and every at in 0..answers.size {
    group.has(at) == (answers[at].situation == answers[group[0]].situation)
  }
}

spec fn is_disagreement_at(answers: [Answer], group: [Size]) -> Bool {
  is_one_situation(answers, group)
    and any at in group { answers[at].score != answers[group[0]].score }
}

spec fn are_shown(conflicts: [Conflict], answers: [Answer], shown: Set<Size>) -> Bool {
  every at in shown {
    at < answers.size and any conflict in conflicts { shows(conflict, answers[at]) }
  }
}

spec fn are_together(conflicts: [Conflict], answers: [Answer], group: [Size]) -> Bool {
  any conflict in conflicts {
    every at in group { at < answers.size and shows(conflict, answers[at]) }
  }
}

proof fn showing_more(conflicts: [Conflict], answers: [Answer], added: Conflict) {
  claim every group: List<Size> {
    if are_together(conflicts, answers, group) { are_together(conflicts + [added], answers, group) }
  }
}

proof fn disagreement_is_valid(
  readings: [Rule],
  answers: [Answer],
  group: [Size],
  conflict: Conflict,
) {
  require is_disagreement_at(answers, group)
  require conflict is :same_situation(chosen) and are_at(answers, group, chosen)
  claim is_valid(readings, answers, conflict)
  claim every at in group { shows(conflict, answers[at]) }
}

proof fn clash_is_valid(
  readings: [Rule],
  answers: [Answer],
  best: [Fitted],
  clash: [Size],
  conflict: Conflict,
) {
  require stands_for(best, readings, answers), not holds_together(best, clash)
  require every at in clash { is_needed(best, clash, at) }
  require conflict is :no_reading(chosen) and are_at(answers, clash, chosen)
  claim is_valid(readings, answers, conflict)
  claim every at in clash { at < answers.size and shows(conflict, answers[at]) }
}

// An answer that every best fit has can join any answers that hold together, so no clash needs it.
proof fn is_never_needed(
  readings: [Rule],
  answers: [Answer],
  best: [Fitted],
  at: Size,
  clash: [Answer],
) {
  require stands_for(best, readings, answers),
    at < answers.size,
    every fitted in best { fitted.has(at) }
  require is_among(answers, clash), is_minimal_clash(readings, clash)
  claim not clash.has(answers[at])
}

proof fn nothing_is_left_out(
  readings: [Rule],
  answers: [Answer],
  best: [Fitted],
  conflicts: [Conflict],
  shown: Set<Size>,
) {
  require stands_for(best, readings, answers), are_shown(conflicts, answers, shown)
  require every at in 0..answers.size {
    shown.has(at) or every fitted in best { fitted.has(at) }
  }

  claim if readings.size > 0 and conflicts.size == 0 { some_reading_fits(readings, answers) }
  claim every clash: List<Answer> {
    if is_among(answers, clash) and is_minimal_clash(readings, clash) {
      every answer in clash {
        any conflict in conflicts { shows(conflict, answer) }
      }
    }
  } by {
    prove every at in 0..answers.size {
      if not shown.has(at) { not clash.has(answers[at]) }
    } by {
      is_never_needed(readings, answers, best, at, clash)
    }
  }
}

proof fn no_reading_fits_a_conflict(readings: [Rule], answers: [Answer], conflicts: [Conflict]) {
  require every conflict in conflicts { is_valid(readings, answers, conflict) }
  claim if conflicts.size > 0 { not some_reading_fits(readings, answers) }
}
