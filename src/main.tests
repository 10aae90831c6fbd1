// A scene runs the real main on a simulated machine. Those here try the command line, and the rest
// are in scenes/, with a file for each group of rules.
import server/scenarios { CommandResult, run_command }

pub fn with_tool(scene: fn()) { scenarios.run(main, autostart: false, scene) }

test "a post reaches a follower's feed" with scenarios {
  with_tool(() => {
    input = """
      \{"seq":1,"type":"follow","reader":"bob","author":"ann"}

      \{"seq":2,"type":"post","id":"p","author":"ann","at":"2027-01-06T10:00:00Z","text":"é\\nb"}
      """
    expect run_command("run store", input: input)
      == CommandResult { stderr: "fanout: settled after event 2\n" }
    printed = `{"id":"p","author":"ann","at":"2027-01-06T10:00:00.000Z","text":"é\nb"}` + "\n"
    expect run_command("feed store bob") == CommandResult { stdout: printed }
    expect run_command("feed store nobody") == CommandResult {}
  })
}

test "wrong command lines are refused" with scenarios {
  with_tool(() => {
    expect run_command("feed store bob")
      == CommandResult { exit_code: 3, stderr: "fanout: there's no feed store at store\n" }
    expect run_command("status nowhere")
      == CommandResult { exit_code: 3, stderr: "fanout: there's no feed store at nowhere\n" }
    expect run_command("run store missing").stderr.ends_with("missing: no such file or folder\n")
    for arguments in ["", "run", "feed store", "run store --chunk 0", "run store --backfill -1"] {
      expect run_command(arguments).exit_code == 2
    }
  })
}
