// These tests run the real main on a simulated machine.
import server/scenarios { CommandResult, run_command }

fn with_fixtures(text: Str, scene: fn()) {
  scenarios.run(main, autostart: false, files: [("night", text.bytes)], scene)
}

fn refusal(message: Str) -> CommandResult {
  CommandResult { exit_code: 2, stderr: "carrom: {message}\n" }
}

test "the fixtures are listed" with scenarios {
  with_fixtures("round robin: A, B, C", () => {
    expect run_command("night") == CommandResult { stdout: "A vs B\nA vs C\nB vs C\n" }
  })
}

test "a night doesn't begin without a good fixture list" with scenarios {
  with_fixtures("# None yet\n", () => {
    expect run_command("night") == refusal("night has no fixtures")
    expect run_command("gone") == refusal("\"gone\": no such file or folder")
    scenarios.write_file("night", "A vs B\nA vs A\n")
    expect run_command("night") == refusal("night, line 2: a player can only be in a fixture once")
  })
}
