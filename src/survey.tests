import tasks
import ./rulebook

// Fails if the survey takes more than 16 MB.
fn telling_in_little_memory(lines: Str) -> List<Situation> {
  tasks.isolated(
    limits: tasks.Limits { memory: 16 << 20 },
    () => Survey.new(rulebook.parse("formula f\n{lines}")[0]).telling,
  )
}

test "six inputs with small ranges take little memory" {
  inputs = "abcdef".chars.map(name => "input {name} 0..9\n").join("")
  expect telling_in_little_memory("{inputs}add round(a / 2, \{down | up})") == [[1, 0, 0, 0, 0, 0]]
}
