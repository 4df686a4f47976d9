// Runs the real main on a simulated machine. The tests here are of the command line, and
// end_to_end/ has a file for each other subject.
import server/scenarios { CommandResult, run_command, write_file }
import ./end_to_end/helpers { already_here, catalog_in, failure, with_rig }

pub fn with_tool(scene: fn()) { scenarios.run(main, autostart: false, scene) }

// Shares even a short input among the cores, and syncs as it goes.
pub fn with_tool_on_cores(scene: fn()) { scenarios.run(main_on_cores, autostart: false, scene) }

fn main_on_cores() -> u8 {
  main_at(Pace { piece_bytes: 180, sync_bytes: 1000, workers: 3 })
}

test "import reads a file or standard input, and never replaces a recording" with scenarios {
  with_tool(() => {
    write_file("in", "a 1Hz 1 2 3\n")
    expect run_command("import one in") == CommandResult {}
    expect run_command("import two", input: "a 1Hz 1 2 3\n") == CommandResult {}
    expect run_command("import one", input: "b 1Hz 9\n") == failure(1, already_here)
    expect catalog_in("one") == catalog_in("two")
    expect run_command("import three nothing") == failure(2, "\"nothing\": no such file or folder")
  })
}

test "only import takes --replace, and the help says so" with scenarios {
  with_rig(() => {
    for command in ["append", "outline", "find --above 0", "verify"] {
      expect run_command("{command} run --replace")
        is CommandResult { exit_code: 2, stdout: "", .. }
    }

    for command in ["--help", "import --help"] {
      expect run_command(command).stdout.contains("--replace")
    }
  })
}
