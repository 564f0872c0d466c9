// What trying every reading of a formula in every situation has shown.
import ./avoiding { is_avoided, is_best_first }
import ./batches { Batches }
import ./conventions { Settings }
import ./formula { Formula }
import ./merging { agree, always_agree, is_covered }
import ./rule { Condition, Rule }
import ./situations { Input, Situation, is_in_range }
import ./ways

pub spec fn agree_in_range(inputs: [Input], first: Rule, second: Rule) -> Bool {
  every situation: List<Int> {
    if is_in_range(inputs, situation) { agree(first, second, situation) }
  }
}

pub spec fn agree_unless_avoided(formula: Formula, first: Rule, second: Rule) -> Bool {
  every situation: List<Int> {
    if is_in_range(formula.inputs, situation) {
      agree(first, second, situation) or is_avoided(formula.avoid, situation)
    }
  }
}

// Says that if a situation in range tells two readings apart, so does a question that's no worse.
pub spec fn are_smallest(
  inputs: [Input],
  avoid: [Condition],
  readings: [Rule],
  questions: [Situation],
) -> Bool {
  is_best_first(avoid, questions) and every first in readings {
    every second in readings {
      every situation: List<Int> {
        if is_in_range(inputs, situation) { is_covered(avoid, first, second, situation, questions) }
      }
    }
  }
}

// Questions that are picked from the smallest ones are still the smallest for fewer readings.
pub proof fn stay_smallest(
  inputs: [Input],
  avoid: [Condition],
  readings: [Rule],
  telling: [Situation],
  fewer: [Rule],
  picked: [Situation],
) {
  require are_smallest(inputs, avoid, readings, telling), is_best_first(avoid, picked)
  require every reading in fewer { readings.has(reading) }
  require every first in fewer {
    every second in fewer {
      every situation in telling { is_covered(avoid, first, second, situation, picked) }
    }
  }

  claim are_smallest(inputs, avoid, fewer, picked)
}

// Says that every reading has a score in the situation, and that any two which differ there also
// differ in a question that's no worse.
spec fn is_accounted_for(
  avoid: [Condition],
  readings: [Rule],
  situation: [Int],
  questions: [Situation],
) -> Bool {
  merging.all_score(readings, situation) and every first in readings {
    every second in readings { is_covered(avoid, first, second, situation, questions) }
  }
}

proof fn stay_accounted_for(
  avoid: [Condition],
  readings: [Rule],
  earlier: [Situation],
  later: [Situation],
) {
  require every question in earlier { is_accounted_for(avoid, readings, question, later) }
  claim every situation: List<Int> {
    if is_accounted_for(avoid, readings, situation, earlier) {
      is_accounted_for(avoid, readings, situation, later)
    }
  }
}

// For each two readings that differ, this finds the smallest situation where they do, which is only
// an avoided one if they differ in no other.
fn find_telling(take batches: Batches, avoid: [Condition], readings: [Rule]) -> List<Situation> {
  claim if succeeds {
    is_best_first(avoid, result) and every situation in result { (old batches).has(situation) }
  }

  claim if succeeds {
    every situation: List<Int> {
      if (old batches).has(situation) { is_accounted_for(avoid, readings, situation, result) }
    }
  }

  claim if fails problem {
    (old batches).has(problem.situation) and merging.is_true_of(problem, readings)
  }

  var telling = List<Situation>()
  loop {
    invariant every situation in telling { (old batches).has(situation) }
    invariant every situation: List<Int> {
      if batches.has(situation) { (old batches).has(situation) }
    }

    invariant every situation: List<Int> {
      if (old batches).has(situation) {
        batches.has(situation) or is_accounted_for(avoid, readings, situation, telling)
      }
    }

    // The earlier batches' telling situations stand in for all of theirs.
    spec earlier = telling
    batch = batches.next() else return telling
    telling.append(batch)
    candidates = avoiding.best_first(avoid, telling)
    telling = merging.merge(readings, candidates, avoid).telling
    proof stay_accounted_for(avoid, readings, earlier, telling)
  }
}

// Only the telling situations are kept, since they're enough to compare any two of the readings.
pub type Survey {
  pub readonly formula: Formula,
  pub readonly readings: List<Rule>,
  pub readonly given_by: List<Settings>,  // For each reading, the settings that give it.
  pub readonly telling: List<Situation>,
}
  claim @readings.size > 0 and @given_by.size == @readings.size
  claim if @formula.conventions.size == 0 {
    every settings in @given_by { settings.has(0) }
  }
  claim every situation in @telling { is_in_range(@formula.inputs, situation) }
  claim are_smallest(@formula.inputs, @formula.avoid, @readings, @telling)
  claim every first in @readings {
    every second in @readings {
      if always_agree(first, second, @telling) { agree_in_range(@formula.inputs, first, second) }
    }
  }

// Says that the formula has this reading under this setting.
pub spec fn gives(survey: Survey, setting: Int, reading: Rule) -> Bool {
  any at in 0..survey.readings.size {
    survey.readings[at] == reading and survey.given_by[at].has(setting)
  }
}

// Fails if any reading has no score somewhere in range.
pub fn Survey.new(take formula: Formula) -> Survey {
  claim if succeeds {
    result.formula == old formula and result.readings == result.formula.readings()
  }

  claim if succeeds {
    identical(result.given_by, result.formula.settings_by_reading().values())
  }

  claim if succeeds {
    every situation: List<Int> {
      if is_in_range(result.formula.inputs, situation) {
        merging.all_score(result.readings, situation)
      }
    }
  }

  claim if fails problem {
    is_in_range((old formula).inputs, problem.situation)
      and merging.is_true_of(problem, (old formula).readings())
  }

  found = formula.settings_by_reading()
  (readings, given_by) = (found.keys(), found.values())
  telling = find_telling(Batches.new(formula.inputs), formula.avoid, readings)
  Survey { formula, readings, given_by, telling }
}

pub fn Survey.situation_count(self) -> Size {
  situations.count(@formula.inputs) else panic("they've all been tried")
}

const many_readings = 100_000
const many_scores = 50_000_000

// Says whether a formula's survey may take more than a few seconds, as it will after a slip in a
// range or with a long `any order`.
pub fn may_be_slow(formula: Formula) -> Bool {
  situation_count = situations.count(formula.inputs) else return true
  way_count = ways.count(formula, many_readings) else return true
  situation_count > many_scores / way_count
}
