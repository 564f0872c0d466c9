// Goes through all the situations in some ranges, a batch at a time, to keep the memory small.
// Every search of the ranges gets its situations from here.
import ./situations { Input, Situation, is_in_range }

pub type Batches {
  pending: List<List<Input>>,  // These ranges haven't been listed yet. The last one is next.
  most_listed: Size,
}

// Only tests pass `most_listed`, so that small ranges come in many batches too.
pub fn Batches.new(inputs: [Input], most_listed: Size = 16_384) -> Batches {
  claim every situation: List<Int> { result.has(situation) == is_in_range(inputs, situation) }

  Batches { pending: [copy inputs], most_listed }
}

// Says that the situation is in a batch that's still to come.
pub spec fn Batches.has(self, situation: [Int]) -> Bool {
  any inputs in @pending { is_in_range(inputs, situation) }
}

// Splits the first range that has several values, so in a tie the lower half's situation comes
// first. Returns none if there's just one situation.
fn halves(inputs: [Input]) -> (List<Input>, List<Input>)? {
  claim if result is some((lower, upper)) {
    every situation: List<Int> {
      is_in_range(inputs, situation)
        == (is_in_range(lower, situation) or is_in_range(upper, situation))
    }
  }

  at = try inputs.find_where(input => input.low < input.high)
  wide = inputs[at]
  middle = wide.low + Int((i128(wide.high) - wide.low) / 2)
  var lower = copy inputs, upper = copy inputs
  lower[at] = Input { ..wide, high: middle }
  upper[at] = Input { ..wide, low: middle + 1 }
  (lower, upper)
}

// Halves the next ranges until they're small enough to list. Returns none when there are no more.
pub fn Batches.next(edit self) -> List<Situation>? {
  claim every situation: List<Int> {
    if result is some(batch) {
      (old self).has(situation) == (batch.has(situation) or @has(situation))
    } else {
      not (old self).has(situation)
    }
  }

  var inputs = try @pending.pop()
  loop {
    invariant every situation: List<Int> {
      (old self).has(situation) == (is_in_range(inputs, situation) or @has(situation))
    }

    if situations.count(inputs) is some(count) and count <= @most_listed { break }
    (lower, upper) = halves(inputs) else break
    @pending.push(upper)
    inputs = lower
  }

  situations.combinations(inputs)
}
