import ./situations { Input }
import ./wording

const inputs: List<Input> = [
  Input { name: "fish", low: -9, high: 9 },
  Input { name: "storm", low: 0, high: 1, is_yes_no: true },
]

fn number(value: Int) -> Expression { :number(fraction.whole(value)) }

fn score_text(rule: Rule, fish: Int, storm: Int) -> Text { "{rule.score([fish, storm])}" }

test "steps change the running score in order" {
  rule = Rule {
    steps: [
      :start(:input(0)),
      :halve,
      :when(:is_set(1, true), [:round(:up), :double]),
      :apply(:max, :negated(number(1))),
      :apply(:min, number(7)),
    ],
  }

  expect wording.rule_text(inputs, rule)
    == "start with fish, halve, \{if storm: round up, double}, at least -1, at most 7"

  expect score_text(rule, 3, 0) == "1.5" and score_text(rule, 3, 1) == "4"
  expect score_text(rule, -9, 0) == "-1" and score_text(rule, 9, 1) == "7"
}

test "an expression can use the running score" {
  third = Expression.binary(:divide, :binary(:subtract, :score, :input(0)), number(3))
  rule = Rule { steps: [:start(number(9)), :apply(:add, :rounded(third, :down))] }
  expect wording.rule_text(inputs, rule) == "start with 9, add round((score - fish) / 3, down)"
  expect score_text(rule, 1, 0) == "11"
}

test "each comparison, just below, at and above its limit" {
  for comparison in Comparison.all {
    expected = match comparison {
      :below => "100"
      :at_most => "110"
      :equal => "010"
      :not_equal => "101"
      :at_least => "011"
      :above => "001"
    }

    condition = Condition.compare(comparison, :input(0), number(2))
    rule = Rule { steps: [:when(condition, [:start(number(1))])] }
    expect [1, 2, 3].map(fish => score_text(rule, fish, 0)).join("") == expected
  }
}

test "a condition can guard a division by zero" {
  share = Expression.binary(:divide, number(6), :input(0))
  expect Rule { steps: [:start(share)] }.score([0, 0]) fails :division_by_zero

  has_fish = Condition.compare(:above, :input(0), number(0))
  guarded = Rule {
    steps: [:when(:both(has_fish, :compare(:above, share, number(1))), [:start(share)])],
  }

  expect score_text(guarded, 0, 0) == "0" and score_text(guarded, 4, 0) == "1.5"
}
