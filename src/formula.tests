import ./wording

fn reading_texts(steps: List<OpenStep>) -> List<Text> {
  Formula { name: "test", steps }.readings().map(reading => wording.rule_text([], reading))
}

fn add(amount: Int) -> OpenStep { :apply(:add, :number(fraction.whole(amount))) }

fn round_either_way(id: Int) -> OpenStep {
  :round(:choice(Choice { id, options: [:fixed(:down), :fixed(:up)] }))
}

test "a formula with no choices has one reading" {
  expect reading_texts([add(1), :halve, :round(:exact)]) == ["add 1, halve"]
}

test "separate choices multiply, and linked ones don't" {
  expect reading_texts([round_either_way(1), round_either_way(2)]) == [
    "round down, round down",
    "round down, round up",
    "round up, round down",
    "round up, round up",
  ]

  expect reading_texts([round_either_way(1), round_either_way(1)])
    == ["round down, round down", "round up, round up"]
}

test "a choice only counts inside an option that's taken" {
  optional = OpenStep.choice(Choice { id: 1, options: [[], [round_either_way(2)]] })
  expect reading_texts([:halve, optional]) == ["halve", "halve, round down", "halve, round up"]
}

test "any order gives every order, and keeps each line's steps together" {
  expect reading_texts([:any_order([[add(1)], [:halve, add(2)], [:double]])]) == [
    "add 1, halve, add 2, double",
    "add 1, double, halve, add 2",
    "halve, add 2, add 1, double",
    "halve, add 2, double, add 1",
    "double, add 1, halve, add 2",
    "double, halve, add 2, add 1",
  ]

  expect reading_texts([:any_order(List.filled_by(6, at => [add(at)]))]).size == 720
}

test "the very same steps are one reading" {
  expect reading_texts([:any_order([[:halve], [:halve]])]) == ["halve, halve"]
}
