// These tests run the real main on a simulated machine.
import server/scenarios { CommandResult, read_file_bytes, run_command, write_file }

fn with_tool(scene: fn()) { scenarios.run(main, autostart: false, scene) }

fn failure(exit_code: u8, message: Str) -> CommandResult {
  CommandResult { exit_code, stderr: "overview: {message}\n" }
}

test "import reads a file or standard input, and never replaces a recording" with scenarios {
  with_tool(() => {
    write_file("in", "a 1Hz 1 2 3\n")
    expect run_command("import one in") == CommandResult {}
    expect run_command("import two", input: "a 1Hz 1 2 3\n") == CommandResult {}
    expect run_command("import one", input: "b 1Hz 9\n")
      == failure(1, "there's a recording here already")
    expect read_file_bytes("one/overview.catalog") == read_file_bytes("two/overview.catalog")
    expect run_command("import three nothing") == failure(2, "\"nothing\": no such file or folder")
  })
}

test "a bad line is named, and nothing is imported" with scenarios {
  (line, message) = each(
    ("a 1 x", "expected a sample, which is a 64-bit integer, not x"),
    ("b 1", "channel b is new, so it needs a rate such as 100Hz"),
    ("a 0.5Hz", "channel a runs at 1 Hz, and that can't change"),
    ("a @2 4", "the channel has samples up to 2 s, and can only grow after that"),
  )

  with_tool(() => {
    expect run_command("import run", input: "a 1Hz 1 2 3\n\n{line}\n")
      == failure(1, "line 3: {message}")
    expect read_file_bytes("run/overview.catalog") is none
    expect run_command("import run", input: "a 1Hz 1 2 3\n") == CommandResult {}
  })
}
