// These tests run the real main on a simulated machine.
import server/scenarios { CommandResult, run_command }

const small_log = "2026-03-05,Ann\n2026-03-06,Bo,2\n"

fn with_tool(scene: fn()) {
  scenarios.run(main, autostart: false, files: [("log.csv", small_log)], scene)
}

test "the log comes from a file or from standard input" with scenarios {
  with_tool(() => {
    printed = run_command("log.csv")
    expect printed.exit_code == 0 and printed.stderr == ""
    expect printed.stdout.starts_with("<svg") and printed.stdout.contains("Ann 1, Bo 2.")
    expect run_command("", input: small_log) == printed
  })
}

test "a mistake in the log exits with 1, and a missing log with 2" with scenarios {
  with_tool(() => {
    expect run_command("", input: small_log + "2026-03-07,\n")
      == CommandResult { exit_code: 1, stderr: "whistle: line 3: the name is blank\n" }
    expect run_command("x")
      == CommandResult { exit_code: 2, stderr: "whistle: \"x\": no such file or folder\n" }
  })
}
