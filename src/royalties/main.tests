// These tests run the real main on a simulated machine.
import time
import server/scenarios { CommandResult, run_command, write_file }
import /samples { log_of }
import /scenes { crowded_scene }

const demo_terms: Str = embed "../../demo/terms.json"
const demo_sessions: Str = embed "../../demo/sessions.csv"
const demo_summary: Str = embed "../../demo/summary.txt"

fn with_demo(scene: fn()) {
  files = [("terms", demo_terms), ("sessions", demo_sessions)]
  scenarios.run(main, autostart: false, files: files.map(x => (x.0, x.1.bytes)), scene)
}

fn refused(message: Str) -> CommandResult {
  CommandResult { exit_code: 1, stderr: "royalties: {message}\n" }
}

test "the demo's summary, from a file or from standard input" with scenarios {
  with_demo(() => {
    expect run_command("terms sessions") == CommandResult { stdout: demo_summary }
    expect run_command("terms -", input: demo_sessions) == CommandResult { stdout: demo_summary }
  })
}

test "terms that don't make sense are refused" with scenarios {
  with_demo(() => {
    write_file("terms", demo_terms.replace(`"id": "complete"`, `"id": "full"`))
    expect run_command("terms sessions")
      == refused(`terms: "Goliath" subscribes to unknown collection "complete"`)

    write_file("terms", demo_terms.replace("9000.00", "-9000.00"))
    expect run_command("terms sessions")
      == refused(`terms: "subscriptions[0].fee": can't be negative`)
  })
}

test "a misspelled guarantee isn't taken for no guarantee" with scenarios {
  with_demo(() => {
    write_file("terms", demo_terms.replace("minimum", "minimun"))
    outcome = run_command("terms sessions")
    expect outcome.exit_code == 1 and outcome.stdout == "" and outcome.stderr.contains("minimun")
  })
}

test "one bad session stops the whole statement" with scenarios {
  with_demo(() => {
    expect run_command("terms -", input: demo_sessions + "Hart,joy,,2026-01-01T00:00:00Z\n")
      == refused("sessions: line 18: work: can't be blank")
  })
}

test "a missing file or argument exits with 2" with scenarios {
  with_demo(() => {
    expect run_command("terms x")
      == CommandResult { exit_code: 2, stderr: "royalties: \"x\": no such file or folder\n" }
    expect run_command("terms").exit_code == 2
  })
}

test "an author's statement" with scenarios {
  with_demo(() => {
    expect run_command("terms sessions --author Okafor").stdout == """
      Royalties for Okafor, 2026-01-01 to 2026-03-31

      Work        Revenue  Earned  Minimum  Guarantees    Paid  If pooled  Difference
      admiralty    750.00  112.50   400.00     +287.50  400.00     400.00        0.00
      probate    4,750.00  950.00   900.00       -6.34  943.66     900.00      +43.66

      Your part of    Paid  If pooled  Difference
      admiralty     400.00     400.00        0.00
      probate       314.55     300.00      +14.55
      Total         714.55     700.00      +14.55

      """
    expect run_command("terms sessions --author Hart") == refused(`no contract names "Hart"`)
  })
}

test "a firm's statement" with scenarios {
  with_demo(() => {
    expect run_command("terms sessions --firm Hart").stdout == """
      Fees from Hart, 2026-01-01 to 2026-03-31

      private-client: 6,000.00, divided by uses
      Work     Uses    Amount
      probate     2  4,000.00
      tenancy     1  2,000.00

      """
    expect run_command("terms sessions --firm Chen") == refused(`"Chen" has no subscription`)
  })
}

test "a firm's statement names the fallback" with scenarios {
  with_demo(() => {
    spread = run_command("terms sessions --firm Idle").stdout
    expect spread.contains("complete: 3,000.00, unused, so spread evenly\n")

    write_file("terms", demo_terms.replace("spread_evenly", "publisher_keeps"))
    kept = run_command("terms sessions --firm Idle").stdout
    expect kept.ends_with("complete: 3,000.00, unused, so kept by the publisher\n")
  })
}

test "the summary shows what guarantees cost the publisher" with scenarios {
  with_demo(() => {
    write_file("terms", demo_terms.replace("400.00", "20000.00"))
    lines = run_command("terms sessions").stdout.lines().map(line => line.words().list().join(" "))
    expect lines.has("Publisher -2,900.00 -2,900.00 0.00")
    expect lines.has("Guarantees met by the publisher 17,618.75 17,525.00 +93.75")
  })
}

test "the JSON has exact amounts, which add up" with scenarios {
  with_demo(() => {
    settlement = json.decode_strict<Settlement>(run_command("terms sessions --json").stdout)
    expect settlement.payout.authors["Okafor"] == 714.55
    expect settlement.payout.authors.values().sum() + settlement.payout.publisher == 18_000
    expect run_command("terms sessions --json --author Chen").exit_code == 2
  })
}

test "the command gives the library's settlement for the same terms and views" (seed: u64)
    with scenarios {
  scene = crowded_scene(seed)
  var sessions = "firm,reader,work,at\n"
  for seen in scene.views() {
    sessions.add("{seen.firm},{seen.reader},{seen.work},{time.format(seen.at)}\n")
  }

  with_demo(() => {
    write_file("terms", json.encode(scene.terms()))
    write_file("sessions", sessions)
    expect json.decode_strict<Settlement>(run_command("terms sessions --json").stdout)
      == settle(Catalog.new(scene.terms()), log_of(scene.views()))
  })
}

test "a name with another case or a space is another name" with scenarios {
  with_demo(() => {
    rows = ["idle,sam,probate", "Idle ,sam,probate", "Idle,sam,Probate", "Idle,sam, probate"]
    sessions = demo_sessions + rows.map(row => "{row},2026-02-01T00:00:00Z\n").join("")
    before = json.decode_strict<Settlement>(run_command("terms sessions --json").stdout)
    after = json.decode_strict<Settlement>(run_command("terms - --json", input: sessions).stdout)
    expect after.payout == before.payout and after.pooled == before.pooled
    expect after.tally.unsubscribed.size == before.tally.unsubscribed.size + rows.size
  })
}
