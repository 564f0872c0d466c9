// Compares the program with a plain model, on drawn rulebooks. Each `expect` has the rulebook's
// text on both sides, so that a failure shows it.
import random
import ./drawing
import ./formula { Formula }
import ./rulebook

fn formula_of(text: Str) -> Formula { rulebook.parse(text)[0] }

test "the readings listed are exactly the ways of filling in the choices" (seed: u64) {
  var rng = random.new(seed)
  for _ in 0..8 {
    drawn = drawing.draw(edit rng)
    listed = formula_of(drawn.text).readings()
    expected =
      Set.of(drawn.readings.flat_map(words => formula_of(drawing.header + words).readings()))
    expect (drawn.text, Set.of(listed), listed.size) == (drawn.text, expected, expected.size)
  }
}
