// Runs the real main on a simulated machine, for the tests in scenes/.
//
// Each file there is about one rule, which its first line gives. Two have no tests: fixtures.tests
// has the sample profiles, searches and commands, and saved_stores.tests the earlier versions'
// stores.
import server/scenarios {
  CommandResult, HostProcess, becomes_true, main_host, run_command, start_command,
}

pub fn with_machine(scene: fn()) { scenarios.run(main, autostart: false, scene) }

pub fn with_store(scene: fn()) {
  with_machine(() => {
    succeed("init")
    scene()
  })
}

pub fn succeed(arguments: Str, input: Str = "") { _ = output(arguments, input) }

// Runs a command that has to succeed, and returns its output.
pub fn output(arguments: Str, input: Str = "") -> Text {
  outcome = run_command(arguments, input: input)
  expect outcome is CommandResult { exit_code: 0, .. }
  outcome.stdout
}

// Starts a `record` whose input stays open, and waits for its answer to the first profile.
pub fn start_open_record(profile_line: Str, answer: Str) -> HostProcess {
  process = start_command("record")
  process.type_text(profile_line)
  expect becomes_true(1s, () => process.stdout() == answer)
  process
}

// The output's second column, which is the query in `list` and the search in `preview`.
pub fn second_column(text: Str) -> List<Text> {
  text.lines().filter_map(line => line.split('\t').get(1)).map(field => "{field}")
}

// Every file in the store's folder.
pub fn store_files() -> Map<Text, List<u8>> {
  var files = Map<Text, List<u8>>()
  main_host().edit_disk(
    disk => for path in disk.files.keys() {
      if path.starts_with("standing-store/") { files[path] = disk.files[path] }
    }
  )

  files
}

// As `cp -a` does, this leaves whatever else is in the other folder.
pub fn copy_store(to: Str, from: Str = "standing-store") {
  main_host().edit_disk(
    disk => for path in disk.files.keys() {
      if path.strip_prefix("{from}/") is some(name) {
        disk.write_file("{to}/{name}", copy disk.files[path])
      }
    }
  )
}
