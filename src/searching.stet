// Searches the ranges for the best situation of some kind.
import ./avoiding { is_avoided, is_no_worse }
import ./batches { Batches }
import ./formula { Formula }
import ./merging { outcome, separates }
import ./rule { Condition, Rule }
import ./situations { Situation, is_in_range, magnitude }

// This isn't a closure, since a proof learns nothing from one that may panic.
pub type Wanted =
  | unavoided(avoid: [Condition])
  | separating(readings: [Rule], skipped: read Set<Situation>)

pub spec fn is_wanted(wanted: Wanted, situation: Situation) -> Bool {
  match wanted {
    :unavoided(avoid) => not is_avoided(avoid, situation)
    :separating(readings, skipped) => separates(readings, situation) and not skipped.has(situation)
  }
}

fn disagree(readings: [Rule], situation: [Int]) -> Bool {
  claim result == separates(readings, situation)

  first = outcome(readings.first() else return false, situation)
  readings.any(reading => outcome(reading, situation) != first)
}

fn Wanted.has(self, situation: Situation) -> Bool {
  claim result == is_wanted(self, situation)

  match self {
    :unavoided(avoid) => not is_avoided(avoid, situation)
    :separating(readings, skipped) => not skipped.has(situation) and disagree(readings, situation)
  }
}

// Returns the smallest situation that's wanted, which is only an avoided one if there's no other.
pub fn find_best(take batches: Batches, avoid: [Condition], wanted: Wanted) -> Situation? {
  claim if result is some(found) { (old batches).has(found) and is_wanted(wanted, found) }
  claim every other: Situation {
    if (old batches).has(other) and is_wanted(wanted, other) {
      result is some(found) and is_no_worse(avoid, found, other)
    }
  }

  var best: Situation? = none
  loop {
    invariant every other: Situation {
      if batches.has(other) { (old batches).has(other) }
    }

    invariant if best is some(found) { (old batches).has(found) and is_wanted(wanted, found) }
    invariant every other: Situation {
      if (old batches).has(other) and is_wanted(wanted, other) {
        batches.has(other) or (best is some(found) and is_no_worse(avoid, found, other))
      }
    }

    var candidates = batches.next() else return best
    if best is some(earlier) { candidates.insert(0, earlier) }
    best = avoiding.best_first(avoid, candidates).first_where(each => wanted.has(each))
  }
}

pub fn smallest_unavoided(take batches: Batches, avoid: [Condition]) -> Situation? {
  claim if result is some(found) { (old batches).has(found) and not is_avoided(avoid, found) }
  claim every other: List<Int> {
    if (old batches).has(other) and not is_avoided(avoid, other) {
      result is some(found) and magnitude(found) <= magnitude(other)
    }
  }

  // No avoided situation is wanted, so this saves moving them to the end.
  find_best(batches, avoid: [], wanted: :unavoided(avoid))
}

pub fn is_avoided_everywhere(formula: Formula) -> Bool {
  claim result == every situation: List<Int> {
    if is_in_range(formula.inputs, situation) { is_avoided(formula.avoid, situation) }
  }

  // The first test usually saves searching the ranges.
  situations.range_ends(formula.inputs).all(each => is_avoided(formula.avoid, each))
    and smallest_unavoided(Batches.new(formula.inputs), formula.avoid) is none
}
