// The files in examples/, and what README.md shows of them.
import server/scenarios { run_command, write_file }
import ../testing/tool { with_tool }

const harbor_rules: [u8] = embed "../../examples/harbor.rules"
const harbor_answers: [u8] = embed "../../examples/harbor.answers"

test "the larger example's answers settle all of its formulas" with scenarios {
  with_tool(() => {
    write_file("rules", harbor_rules)
    write_file("answers", harbor_answers)
    result = run_command("rule rules answers")
    expect result.exit_code == 0 and result.stdout.count("Test cases:") == 3
  })
}

const readme: [u8] = embed "../../README.md"
const income_rules: [u8] = embed "../../examples/income.rules"

// Says whether README.md has this text as an indented block.
fn is_shown(text: Str) -> Bool {
  block = text.lines().map(line => if line.is_empty() { "\n" } else { "    {line}\n" }).join("")
  readme.contains("\n\n{block}\n")
}

test "README.md's first example runs as shown" with scenarios {
  with_tool(() => {
    expect is_shown(income_rules.utf8_lossy())
    write_file("rules", income_rules)
    sheet = run_command("questions rules").stdout
    expect is_shown(sheet)

    expect is_shown("income: fish=1 => 0\nincome: fish=2 => 1")
    write_file("sheet.txt", sheet.replace("=1 => ?", "=1 => 0").replace("=2 => ?", "=2 => 1"))
    result = run_command("rule rules sheet.txt")
    expect result.exit_code == 0 and is_shown(result.stdout)
  })
}
