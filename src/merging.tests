import ./rulebook
import ./situations

fn merged(lines: Str) -> Merged {
  found = rulebook.parse("formula f\n{lines}")[0]
  merge(found.readings(), situations.sorted_by_size(situations.combinations(found.inputs)), [])
}

test "readings that are worded differently are merged if they always agree" {
  expect merged("input a 0..9\nstart with a, halve, round \{down | up | toward_zero | half_up}")
    == Merged { leaders: [0, 1, 0, 1], telling: [[1]] }
}

test "one negative input is enough to keep them apart" {
  expect merged("input a -1..9\nstart with a, halve, round \{down | up | toward_zero | half_up}")
    == Merged { leaders: [0, 1, 2, 1], telling: [[1], [-1]] }
}

test "a difference in the very last situation is found" {
  expect merged("input a 0..99\ninput b 0..99\nstart with a + b, maybe: at most 197")
    == Merged { leaders: [0, 1], telling: [[99, 99]] }
}

test "a formula with no inputs has one situation" {
  expect merged("start with \{1 | 2 / 2 | 2}") == Merged { leaders: [0, 0, 2], telling: [[]] }
}

test "a reading with no score is refused, even after all are told apart" {
  expect merged("input a 0..9\nstart with 1 / \{a + 1 | a - 7}") fails Unscorable {
    situation: [7],
    error: :division_by_zero,
    ..,
  }
}
