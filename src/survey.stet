// What trying every reading of a formula in every situation has shown.
import ./formula { Formula }
import ./merging { agree, always_agree }
import ./rule { Rule }
import ./situations { Input, Situation, is_in_range }

pub spec fn agree_in_range(inputs: [Input], first: Rule, second: Rule) -> Bool {
  every situation: List<Int> {
    if is_in_range(inputs, situation) { agree(first, second, situation) }
  }
}

// Only the telling situations are kept, since they're enough to compare any two of the readings.
pub type Survey {
  pub readonly formula: Formula,
  pub readonly readings: List<Rule>,
  pub readonly telling: List<Situation>,
}
  claim @readings.size > 0
  claim every situation in @telling { is_in_range(@formula.inputs, situation) }
  claim every first in @readings {
    every second in @readings {
      if always_agree(first, second, @telling) { agree_in_range(@formula.inputs, first, second) }
    }
  }

// Fails if any reading has no score somewhere in range.
pub fn Survey.new(take formula: Formula) -> Survey {
  claim if succeeds {
    result.formula == old formula and result.readings == result.formula.readings()
  }

  readings = formula.readings()
  merged = merging.merge(readings, situations.smallest_first(formula.inputs))
  Survey { formula, readings, telling: merged.telling }
}

pub fn Survey.situation_count(self) -> Size {
  situations.count(@formula.inputs) else panic("they've all been listed")
}
