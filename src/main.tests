// These tests run the real main on a simulated machine.
import server/scenarios { CommandResult, run_command, write_file }

const demo_terms: Str = embed "../demo/terms.json"
const demo_sessions: Str = embed "../demo/sessions.csv"
const demo_summary: Str = embed "../demo/summary.txt"

fn with_demo(scene: fn()) {
  files = [("terms", demo_terms), ("sessions", demo_sessions)]
  scenarios.run(main, autostart: false, files: files.map(x => (x.0, x.1.bytes)), scene)
}

fn refused(message: Str) -> CommandResult {
  CommandResult { exit_code: 1, stderr: "royalties: {message}\n" }
}

test "the demo's summary, from a file or from standard input" with scenarios {
  with_demo(() => {
    expect run_command("terms sessions") == CommandResult { stdout: demo_summary }
    expect run_command("terms -", input: demo_sessions) == CommandResult { stdout: demo_summary }
  })
}

test "terms that don't make sense are refused" with scenarios {
  with_demo(() => {
    write_file("terms", demo_terms.replace(`"id": "complete"`, `"id": "full"`))
    expect run_command("terms sessions")
      == refused(`terms: "Goliath" subscribes to unknown collection "complete"`)

    write_file("terms", demo_terms.replace("9000.00", "-9000.00"))
    expect run_command("terms sessions")
      == refused(`terms: "subscriptions[0].fee": can't be negative`)
  })
}

test "a misspelled guarantee isn't taken for no guarantee" with scenarios {
  with_demo(() => {
    write_file("terms", demo_terms.replace("minimum", "minimun"))
    outcome = run_command("terms sessions")
    expect outcome.exit_code == 1 and outcome.stdout == "" and outcome.stderr.contains("minimun")
  })
}

test "one bad session stops the whole statement" with scenarios {
  with_demo(() => {
    expect run_command("terms -", input: demo_sessions + "Hart,joy,,2026-01-01T00:00:00Z\n")
      == refused("sessions: line 18: work: can't be blank")
  })
}

test "a missing file or argument exits with 2" with scenarios {
  with_demo(() => {
    expect run_command("terms x")
      == CommandResult { exit_code: 2, stderr: "royalties: \"x\": no such file or folder\n" }
    expect run_command("terms").exit_code == 2
  })
}
