fn range(low: Int, high: Int) -> Input { Input { name: "n", low, high } }

fn smallest_first(inputs: [Input]) -> List<Situation> { sorted_by_size(combinations(inputs)) }

const storm = Input { name: "storm", low: 0, high: 1, is_yes_no: true }

test "smaller situations come first" {
  found = smallest_first([range(-1, 2), storm])
  expect found.map(situation => describe([range(-1, 2), storm], situation)) == [
    "n=0 storm=no",
    "n=0 storm=yes",
    "n=1 storm=no",
    "n=-1 storm=no",
    "n=2 storm=no",
    "n=1 storm=yes",
    "n=-1 storm=yes",
    "n=2 storm=yes",
  ]
}

type Width = Int where 0 <= it <= 4

test "every situation is listed once" (lows: [i8; 3], widths: [Width; 3]) {
  inputs = List.filled_by(3, at => range(lows[at], Int(lows[at]) + widths[at]))
  found = smallest_first(inputs)
  expect found.size == count(inputs)
  expect Set.of(found).size == (widths[0] + 1) * (widths[1] + 1) * (widths[2] + 1)
  for situation in found {
    for at, input in inputs { expect input.low <= situation[at] <= input.high }
  }
}

test "ranges at the ends of the integers" {
  (least, most) = (Int.min_value(), Int.max_value())
  expect smallest_first([range(least, least), range(most, most)]).size == 1
  expect count([range(least, most)]) is none
  expect count([range(1, 1 << 40), range(1, 1 << 40)]) is none
}

test "only a value in range is read" {
  expect storm.parse_value("yes") == 1 and storm.parse_value("no") == 0
  expect storm.parse_value("1") is none
  expect range(-1, 2).parse_value("-1") == -1
  expect range(-1, 2).parse_value("3") is none and range(-1, 2).parse_value("no") is none
}
