// What the tests in this folder share. They run the real main on a simulated machine.
import file_details
import io
import server/scenarios {
  CommandResult, HostProcess, main_host, read_file_bytes, remove_file, run_command, start_command,
  write_file,
}
import sim
import ../main { with_tool }

// Messages

pub fn failure(exit_code: u8, message: Str) -> CommandResult {
  CommandResult { exit_code, stderr: "overview: {message}\n" }
}

pub const no_recording = "there's no recording here"

pub const already_here =
  "there's a recording here already, which append can add to, or --replace can replace"

pub const cut_off = "this line has no newline, and may have been cut off"

const lost_catalog = "the catalog is missing, though the block file isn't empty"

// Input

// A short recording of two channels, with a spike, zeros and a pause.
pub const rig = """
  vibration 4Hz 3 -2 1 0 2 -3 90 1 0 0 0 0
  temperature 0.5Hz 215 216
  vibration @5.5 -1 2 4 -4 1 3 -2 0 1 -1
  temperature @6 219

  """

// Enough samples to fill a block.
pub fn many(value: Int) -> Text { " {value}".repeat(1100) }

pub fn ramp(from: Int, to: Int) -> Text {
  "v 100Hz{List.filled_by(to - from + 1, i => " {from + i}").join("")}\n"
}

// Recordings

pub fn import_as(folder: Str, input: Str) {
  expect run_command("import {folder}", input: input) == CommandResult {}
}

// Runs the scene with the rig imported as "run".
pub fn with_rig(scene: fn()) {
  with_tool(() => {
    import_as("run", rig)
    scene()
  })
}

// What may have become of a recording by the time that it's replaced.
pub type Condition = intact | bad_catalog | no_catalog | bad_block | short_blocks | no_blocks | gone

// Also puts a file of the user's own in the folder.
pub fn with_rig_in(condition: Condition, scene: fn()) {
  with_rig(() => {
    write_file("run/notes.txt", "the mount was loose\n")
    match condition {
      :intact => {}
      :bad_catalog => flip_byte(catalog_of_run, 40)
      :no_catalog => remove_file(catalog_of_run)
      :bad_block => flip_byte("run/overview.blocks", 20)
      :short_blocks => write_file("run/overview.blocks", "")
      :no_blocks => remove_file("run/overview.blocks")
      :gone => {
        remove_file(catalog_of_run)
        write_file("run/overview.blocks", "")
      }
    }

    scene()
  })
}

// Leaves the rig's import as if it had been killed just before its last rename.
pub fn with_unfinished_rig(scene: fn()) {
  with_rig(() => {
    catalog = catalog_in("run")
    remove_file(catalog_of_run)
    write_file("run/overview.catalog.draft", catalog)
    expect run_command("verify run") == failure(1, no_recording)
    scene()
  })
}

// Leaves the rig as if its replacement had been killed just after it saved the pending catalog.
pub fn with_pending_rig(scene: fn()) {
  with_rig(() => {
    import_as("next", "a 1Hz{many(3)}\n")
    [some(catalog), some(blocks)] = saved_files("next") else panic("it was imported")
    write_file("run/overview.blocks.pending", blocks)
    write_file(catalog_of_run, catalog.replace("recording", "replacing"))
    expect run_command("verify run") == run_command("verify next")
    scene()
  })
}

// Commands that show what the recording holds.
pub const state_of_run: List<Text> = ["verify run", "outline run -n 7"]

// For a recording of ramps.
pub fn expect_intact(folder: Str, samples: Int) {
  line = "channel v is intact: {samples.with_commas()} samples at 100 Hz"
  expect run_command("verify {folder}")
    == CommandResult { stdout: "{line}, from 0 to {samples / 100} s\n" }
}

// Checks that the folder has just the files of a first import, and the notes.
pub fn expect_first_import_of(input: Str) {
  import_as("fresh", input)
  expect saved_files("run") == saved_files("fresh")
  expect read_file_bytes("run/notes.txt") == "the mount was loose\n".bytes
  expect main_host().run_function(() => io.list_names("run"))
    == ["notes.txt", "overview.blocks", "overview.catalog"]
}

// Checks that every command refuses the recording without its catalog, and that it can be put back.
pub fn check_mislaid_catalog() {
  intact = run_command("verify run")
  expect intact.exit_code == 0
  catalog = catalog_in("run")
  remove_file(catalog_of_run)
  before = files_in_run()
  for command in ["import", "append", "outline", "find --above 0", "verify"] {
    for input in ["v oops\n", "p 1Hz 1 2 3\n"] {
      result = run_command("{command} run", input: input)
      expect files_in_run() == before
      expect result == failure(3, lost_catalog)
    }
  }

  expect run_command("import run --replace", input: "v oops\n").exit_code == 1
  write_file(catalog_of_run, catalog)
  expect run_command("verify run") == intact
}

// Files

pub const catalog_of_run = "run/overview.catalog"

pub const both_files: List<Text> = ["overview.blocks", "overview.catalog"]

pub fn catalog_in(folder: Str) -> List<u8> {
  read_file_bytes("{folder}/overview.catalog") else panic("it was imported")
}

pub fn saved_files(folder: Str) -> List<List<u8>?> {
  [read_file_bytes("{folder}/overview.catalog"), read_file_bytes("{folder}/overview.blocks")]
}

// Every file in the recording's folder, with its contents.
pub fn files_in_run() -> Map<Text, List<u8>> {
  var files = Map<Text, List<u8>>()
  main_host().edit_disk(disk => { files = disk.files })
  files.retain((path, _) => path.starts_with("run/"))
  files
}

pub fn flip_byte(path: Str, at: Int) {
  var contents = read_file_bytes(path) else panic("the file is there")
  contents[at] ^= 1
  write_file(path, contents)
}

// Gives the block file another hard link, as `cp -al` does.
pub fn link_snapshot(name: Str = "snapshot") {
  main_host().run_function(() => file_details.make_hard_link("run/overview.blocks", "./{name}"))
}

// As `mv from/* to/` does.
pub fn move_files(from: Path, to: Path) {
  main_host().run_function(() => {
    io.make_folders(to)
    for name in io.list_names(from) { io.rename("{from}/{name}", "{to}/{name}") }
  })
}

// As `cp` does, this empties each file that's there and writes into it.
pub fn copy_files(from: Path, to: Path, names: [Text] = both_files) {
  main_host().run_function(() => {
    io.make_folders(to)
    for name in names {
      file = io.open_to_write("{to}/{name}")
      file.resize(0)
      file.write_at(0, io.read("{from}/{name}"))
    }
  })
}

// Commands that are under way

// What befalls an append that has been started.
pub type Ending = accepted | refused | killed

// Starts a command, and leaves it waiting for more input than this.
pub fn start_waiting(command: Str, input: Str = "") -> HostProcess {
  process = start_command(command)
  process.type_text(input)
  expect process.wait_for_exit(1s) is none
  process
}

// Gives it the rest of its input, and returns its exit code.
pub fn finish(process: HostProcess, input: Str = "") -> Int? {
  process.type_text(input)
  process.close_input()
  process.wait_for_exit(5s)
}

pub fn kill_while_waiting(command: Str, input: Str) {
  process = start_waiting(command, input)
  process.signal(:kill)
  expect process.wait_for_exit(1s) == 137
}

// No command in these tests has this many file operations.
pub const last_operation = 100

// Runs a command, and kills it if it gets as far as this file operation.
pub fn kill_at(operation: Int, command: Str, input: Str) {
  (_, killed) = sim.pause_at_file_operation(
    operation,
    1m,
    () => run_command(command, input: input),
    caller => sim.kill(caller),
  )

  if operation == last_operation { expect killed is none }  // So none was left out.
}
