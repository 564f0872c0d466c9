import random
import ./testing/drawing
import ./rulebook
import ./testing/memory { in_little_memory }

fn count_in(lines: Str) -> Int? { count(rulebook.parse("formula f\n{lines}")[0]) }

test "the count is the model's, and one way too many is refused" (seed: u64) {
  var rng = random.new(seed)
  for _ in 0..8 {
    drawn = drawing.draw(edit rng)
    (formula, expected) = (rulebook.parse(drawn.text)[0], drawn.readings.size)
    expect (drawn.text, count(formula)) == (drawn.text, some(expected))
    expect count(formula, expected) == expected and count(formula, expected - 1) is none
  }
}

test "ways that come out as the same steps each count" {
  expect count_in("any order\n{"halve\n".repeat(9)}end") == 362_880
  expect count_in("if \{1 | 1} < 2: \{nothing | nothing | nothing}") == 6
}

test "a linked choice counts once, and only where it's reached" {
  expect count_in("rounding usual = ?\nhalve") == 1
  expect count_in("rounding usual = ?\n{"round usual\n".repeat(30)}") == 8
  expect count_in("rounding usual = ?\n{"maybe: round usual\n".repeat(3)}") == 1 + 7 * 8

  // No reading takes the first option of one x and the second of the other.
  expect count_in("\{x: \{x: halve | {"round ?, ".repeat(30)}halve} | double}") == 2
}

// A way to round as it's written, and its number of ways under each option of the choice `x`.
data How { text: Text, ways: (Int, Int) }

// Its options are mostly the last few named roundings, so a chain of them can double at each line.
fn draw_how(edit rng: random.Rng, named: [How], link_chance: F64) -> How {
  is_linked = rng.chance(link_chance)
  options = List.filled_by(if is_linked { 2 } else { rng.between(1, 3) }, _ => {
    if rng.chance(0.05) { return draw_how(edit rng, named, link_chance) }
    recent = named.last_items(3)
    recent[rng.below(recent.size)]
  })

  listed = options.map(each => each.text).join(" | ")
  if is_linked {
    return How { text: "\{x: {listed}}", ways: (options[0].ways.0, options[1].ways.1) }
  }

  ways = (options.sum(each => each.ways.0), options.sum(each => each.ways.1))
  How { text: "\{{listed}}", ways: (min(ways.0, limit + 1), min(ways.1, limit + 1)) }
}

test "named roundings that use each other are counted in little memory, however they're linked" (
  seed: u64,
) {
  var rng = random.new(seed), text = "formula f\n"
  var named: List<How> = [How { text: "down", ways: (1, 1) }, How { text: "?", ways: (8, 8) }]
  link_chance = [0.0, 0.7, 0.95][rng.below(3)]
  for at in 0..rng.between(1, 60) {
    how = draw_how(edit rng, named, link_chance)
    text.add("rounding r{at} = {how.text}\n")
    named.push(How { ..how, text: "r{at}" })
  }

  // Every way comes to `x`. Using a named rounding again adds none.
  used = named[rng.between(2, named.size - 1)]
  text.add("\{x: halve | double}, round {used.text}, add round(1, {used.text})")
  ways = used.ways.0 + used.ways.1
  most = 5000

  in_little_memory(() => {
    formula = rulebook.parse(text)[0]
    expect (text, count(formula, most)) == (text, if ways <= most { some(ways) } else { none })
  })
}
