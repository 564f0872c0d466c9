// The files in examples/.
import server/scenarios { run_command, write_file }
import ../testing/tool { with_tool }

const harbor_rules: [u8] = embed "../../examples/harbor.rules"
const harbor_answers: [u8] = embed "../../examples/harbor.answers"

test "the example's answers settle all of its formulas" with scenarios {
  with_tool(() => {
    write_file("rules", harbor_rules)
    write_file("answers", harbor_answers)
    result = run_command("rule rules answers")
    expect result.exit_code == 0 and result.stdout.count("Test cases:") == 3
  })
}
