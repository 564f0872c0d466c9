import tasks
import ./rulebook

// Fails if the survey takes more than 16 MB.
fn telling_in_little_memory(lines: Str) -> List<Situation> {
  tasks.isolated(
    limits: tasks.Limits { memory: 16 << 20 },
    () => Survey.new(rulebook.parse("formula f\n{lines}")[0]).telling,
  )
}

test "six inputs with small ranges take little memory" {
  inputs = "abcdef".chars.map(name => "input {name} 0..9\n").join("")
  expect telling_in_little_memory("{inputs}add round(a / 2, \{down | up})") == [[1, 0, 0, 0, 0, 0]]
}

// Each of these has too many situations to list in that memory.
test "memory doesn't grow with the situations, whatever the shape of the ranges" {
  ranges = each(
    "0..499999",
    "-250000..250000",
    "7..7 0..299999",
    "0..1 0..149999",
    "0..149999 0..1",
    "0..1 ".repeat(17),
  )
    .words()
    .list()

  inputs = List.filled_by(ranges.size, at => "input n{at} {ranges[at]}\n").join("")
  expect telling_in_little_memory("{inputs}add \{1 | 2}").size == 1
}
