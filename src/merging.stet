// Merges the readings that always agree, and finds the situations that tell the others apart.
import ./avoiding { is_best_first, is_no_worse }
import ./fraction { ArithmeticError, Fraction }
import ./rule { Condition, Rule }
import ./situations { Situation }

// A reading has no score in some situation.
pub data Unscorable { reading: Rule, situation: Situation, error: ArithmeticError }

pub type Outcome = points(Fraction) | failed(ArithmeticError)

// Gives a failure as a value, which a claim can compare.
pub fn outcome(reading: Rule, situation: [Int]) -> Outcome {
  :points(reading.score(situation) catch error { return :failed(error) })
}

// Says that one of these readings does fail in the way that the problem reports.
pub spec fn is_true_of(problem: Unscorable, readings: [Rule]) -> Bool {
  readings.has(problem.reading)
    and outcome(problem.reading, problem.situation) == :failed(problem.error)
}

pub spec fn all_score(readings: [Rule], situation: [Int]) -> Bool {
  every reading in readings { outcome(reading, situation) is :points(_) }
}

// This is for a reading and a situation that a merge has already been through.
pub fn known_score(reading: Rule, situation: [Int]) -> Fraction {
  claim outcome(reading, situation) == :points(result)

  :points(score) = outcome(reading, situation) else panic("a merge has scored this")
  score
}

pub spec fn agree(first: Rule, second: Rule, situation: [Int]) -> Bool {
  outcome(first, situation) == outcome(second, situation)
}

pub spec fn always_agree(first: Rule, second: Rule, situations: [Situation]) -> Bool {
  every situation in situations { agree(first, second, situation) }
}

// Says whether a situation tells at least two of these readings apart.
pub spec fn separates(readings: [Rule], situation: [Int]) -> Bool {
  any first in readings {
    any second in readings { not agree(first, second, situation) }
  }
}

// Says that the question tells two of these readings apart, and that no better situation does.
pub spec fn is_best_for_some_two(
  avoid: [Condition],
  readings: [Rule],
  question: [Int],
  situations: [Situation],
) -> Bool {
  any first in readings {
    any second in readings {
      not agree(first, second, question) and every situation in situations {
        agree(first, second, situation) or is_no_worse(avoid, question, situation)
      }
    }
  }
}

// Says that if the situation tells these readings apart, then so does a question that's no worse.
pub spec fn is_covered(
  avoid: [Condition],
  first: Rule,
  second: Rule,
  situation: [Int],
  questions: [Situation],
) -> Bool {
  agree(first, second, situation) or any question in questions {
    not agree(first, second, question) and is_no_worse(avoid, question, situation)
  }
}

pub data Merged {
  // For each reading, the position of the first one that it's merged with, which may be itself.
  leaders: List<Size>,

  // For each two readings that aren't merged, this has the first situation where they disagree.
  telling: List<Situation>,
}

pub fn scores_in(readings: [Rule], situation: [Int]) -> List<Fraction> {
  claim if succeeds {
    result.size == readings.size
      and every a in 0..readings.size { outcome(readings[a], situation) == :points(result[a]) }
  }

  claim if fails problem {
    problem.situation == situation and is_true_of(problem, readings)
  }

  var scores = List<Fraction>()
  for reading in readings {
    match outcome(reading, situation) {
      :points(score) => scores.push(score)
      :failed(error) => fail Unscorable { reading, situation, error }
    }
  }

  scores
}

fn splits_a_group(leaders: [Size], scores: [Fraction]) -> Bool {
  for at, leader in leaders {
    if scores[at] != scores[leader] { return true }
  }

  false
}

// Splits each group by its members' scores, and returns the new leaders.
pub fn split(leaders: [Size], scores: [Fraction]) -> List<Size> {
  require leaders.size == scores.size
  claim result.size == leaders.size
  claim every a in 0..result.size { result[a] <= a and result[result[a]] == result[a] }
  claim every a in 0..result.size {
    every b in 0..result.size {
      (result[a] == result[b]) == (leaders[a] == leaders[b] and scores[a] == scores[b])
    }
  }

  var first_with = Map<(Size, Fraction), Size>(), next = List<Size>()
  for at, leader in leaders {
    invariant next.size == at
    invariant every key, first in first_with {
      first < at and key == (leaders[first], scores[first])
    }

    invariant every a in 0..at {
      next[a] <= a and first_with.get((leaders[a], scores[a])) == next[a]
    }

    next.push(first_with.get_or_insert((leader, scores[at]), at))
  }

  next
}

// All readings start in one group, which each situation in turn may split. That takes no table of
// every score, and compares the scores themselves and not a hash of them.
pub fn merge(
  readings: [Rule],
  situations: [Situation],
  avoid: [Condition],  // This only says what order the situations are in.
) -> Merged {
  proved require is_best_first(avoid, situations)
  claim if succeeds { result.leaders.size == readings.size }
  claim if succeeds {
    every a in 0..readings.size {
      result.leaders[a] <= a and result.leaders[result.leaders[a]] == result.leaders[a]
    }
  }

  // Two readings are merged exactly when they agree everywhere, and the telling situations are
  // enough to show that.
  claim if succeeds {
    every a in 0..readings.size {
      every b in 0..readings.size {
        (result.leaders[a] == result.leaders[b])
            == always_agree(readings[a], readings[b], situations)
          and (result.leaders[a] == result.leaders[b])
            == always_agree(readings[a], readings[b], result.telling)
      }
    }
  }

  claim if succeeds {
    every situation in result.telling {
      situations.has(situation) and separates(readings, situation)
    }
  }

  claim if succeeds {
    every each in result.telling { is_best_for_some_two(avoid, readings, each, situations) }
  }

  // No better situation would do to tell any two readings apart.
  claim if succeeds { is_best_first(avoid, result.telling) }
  claim if succeeds {
    every first in readings {
      every second in readings {
        every situation in situations {
          is_covered(avoid, first, second, situation, result.telling)
        }
      }
    }
  }

  // It fails exactly when some reading has no score.
  claim if succeeds {
    every situation in situations { all_score(readings, situation) }
  }

  claim if fails problem {
    situations.has(problem.situation) and is_true_of(problem, readings)
  }

  var leaders = List.filled(readings.size, Size(0)), telling = List<Situation>()
  for at, situation in situations {
    invariant leaders.size == readings.size

    // Each group is led by its first member.
    invariant every a in 0..readings.size { leaders[a] <= a and leaders[leaders[a]] == leaders[a] }
    invariant every a in 0..readings.size {
      every b in 0..readings.size {
        if leaders[a] == leaders[b] {
          always_agree(readings[a], readings[b], situations[..at])
        } else {
          not always_agree(readings[a], readings[b], telling)
        }
      }
    }

    // A reading with no score would have ended the loop.
    invariant every earlier in situations[..at] { all_score(readings, earlier) }
    invariant every a in 0..readings.size {
      every b in 0..readings.size {
        every earlier in situations[..at] {
          is_covered(avoid, readings[a], readings[b], earlier, telling)
        }
      }
    }

    prove every each in telling { is_no_worse(avoid, each, situation) }
    scores = scores_in(readings, situation)
    if splits_a_group(leaders, scores) {
      leaders = split(leaders, scores)
      telling.push(situation)
    }

    // Whether or not a group was split, its members now agree here too.
    prove every a in 0..readings.size {
      every b in 0..readings.size {
        if leaders[a] == leaders[b] {
          agree(readings[a], readings[b], situation)
            and always_agree(readings[a], readings[b], situations[..at])
        }
      }
    }
  }

  Merged { leaders, telling }
}
