// These tests run the real main on a simulated machine.
import server/scenarios { CommandResult, check_all_or_nothing, read_file, run_command, write_file }

fn with_machine(scene: fn()) { scenarios.run(main, autostart: false, scene) }

// Runs a command that has to succeed, and returns its output.
fn output(arguments: Str, input: Str = "") -> Text {
  outcome = run_command(arguments, input: input)
  expect outcome is CommandResult { exit_code: 0, .. }
  outcome.stdout
}

test "only init makes a store, and only in an empty folder" with scenarios {
  with_machine(() => {
    expect run_command("status") == CommandResult {
      exit_code: 3,
      stderr: "standing: there's no store in standing-store (\"standing init\" makes one)\n",
    }

    expect run_command("init") == CommandResult {}
    expect output("status").contains("segments: 0\n")

    write_file("other/matches", "mine")
    expect run_command("--store other init") == CommandResult {
      exit_code: 3,
      stderr: "standing: \"other\" has files in it, and no manifest\n",
    }

    expect read_file("other/matches") == "mine"
  })
}

test "whatever fails, init makes a whole store or none" with scenarios {
  with_machine(() => check_all_or_nothing("init", reads: ["status"]))
}
