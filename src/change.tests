import file_details
import system { FakeDisk }
import ./batch { BadLine }
import ./recording { open }

with Fs, Disk, FileInfo, FileControl = FakeDisk.new()

// Gives each line its ending.
pub fn lines_of(text: Str) -> Source {
  io.save("input", text.lines().map(line => "{line}\n").join(""))
  ingest.open("input")
}

pub fn import_line(values: List<Int>) {
  begin_import("run").commit(lines_of("a 10Hz{values.map(value => " {value}").join("")}"))
}

fn files_in(folder: Path) -> List<List<u8>> {
  [io.read("{folder}/overview.catalog"), io.read("{folder}/overview.blocks")]
}

fn samples_in(folder: Path) -> Int? { open(folder).catalog.channels.get("a")?.track.end() }

test "an import reads back" {
  import_line(List.filled(2500, 7))
  saved = open("run")
  expect saved.catalog.channels.get("a")?.track.end() == 2500
  expect saved.catalog.block_bytes == io.read("run/overview.blocks").size
}

test "a change drops what an unfinished run left" {
  import_line(List.filled(2500, 7))
  clean = io.read("run/overview.blocks")
  _ = begin_append("run")
  expect io.read("run/overview.blocks") != clean
  begin_append("run").commit(lines_of(""))
  expect io.read("run/overview.blocks") == clean
}

test "bytes that an append can't account for are kept, and its blocks go after them" {
  import_line(List.filled(2500, 7))
  io.save("run/overview.blocks", io.read("run/overview.blocks") + "left over".bytes)
  before = files_in("run")
  begin_append("run").commit(lines_of(""))
  expect files_in("run") == before

  begin_append("run").commit(lines_of("a{" 8".repeat(1000)}"))
  expect io.read("run/overview.blocks").starts_with(before[1])
  saved = open("run")
  span = saved.catalog.channels.get("a")?.track.top[2] else panic("it was appended")
  expect span.offset() == before[1].size and saved.blocks.load(span).summary()?.max == 8
}

type Start = importing | appending | replacing

test "a change goes to the folder that it began in, even if another has taken its name" {
  start = each(Start.all)
  if start is not :importing { import_line([1, 2]) }
  change = match start {
    :importing => begin_import("run")
    :appending => begin_append("run")
    :replacing => begin_replace("run")
  }

  io.rename("run", "moved")
  import_line(List.filled(2500, 7))
  other = files_in("run")

  change.commit(lines_of("a 10Hz @1 5"))
  expect files_in("run") == other
  expect samples_in("moved") == 11
}

test "a change fails if another recording's files have been moved into its folder" {
  import_line([1, 2])
  begin_import("other").commit(lines_of("a 10Hz{" 7".repeat(2500)}"))
  other = files_in("other")
  change = if each(false, true) { begin_replace("run") } else { begin_append("run") }
  for name in ["overview.catalog", "overview.blocks"] {
    io.rename("run/{name}", "./{name}")
    io.rename("other/{name}", "run/{name}")
  }

  expect change.commit(lines_of("a 10Hz 5")) fails io.Error { reason: :changed, .. }
  expect files_in("run") == other
}

test "an import doesn't replace a file that has been put in its folder meanwhile" {
  name = each("overview.catalog", "overview.blocks")
  change = begin_import("run")
  io.save("run/{name}", "another recording's")
  expect change.commit(lines_of("a 10Hz{" 7".repeat(2500)}")) fails _
  expect io.read("run/{name}") == "another recording's".bytes
}

test "an import doesn't write to a draft that has become another recording's block file" {
  change = begin_import("run")
  io.make_folders("copy")
  file_details.make_hard_link("run/{draft_blocks_name}", "copy/{draft_blocks_name}")
  change.commit(lines_of("a 10Hz{" 7".repeat(2500)}"))
  original = files_in("run")

  begin_import("copy").commit(lines_of("a 10Hz{" 8".repeat(1100)}"))
  expect files_in("run") == original
}

// Copies a recording as `cp -al` does.
fn link_copy(from: Path, to: Path) {
  io.make_folders(to)
  for name in ["overview.catalog", "overview.blocks"] {
    file_details.make_hard_link("{from}/{name}", "{to}/{name}")
  }
}

test "appending to a copy that's made of hard links leaves the original's samples alone" {
  import_line(List.filled(1030, 7))
  link_copy("run", "copy")
  begin_append("run").commit(lines_of("a{" 8".repeat(2500)}"))
  original = files_in("run")

  begin_append("copy").commit(lines_of("a 9"))
  expect files_in("run") == original
  expect samples_in("copy") == 1031
}

table Step       | text: Str {
  append_few     | "a 10Hz 1"
  append_block   | "a 10Hz @LATER 2 3\na @LATER.9 4"
  refused_append | "a 10Hz @LATER 5 6\na @LATER.9 7\noops"
  import_again   | "a 10Hz 8\na @1 9"
  replace_all    | "a 10Hz LATER\na @2 7"
}

type CopyNumber = Int where 0 <= it <= 2
type Steps = List<(CopyNumber, Step)> where it.size <= 6

fn take_step(step: Step, number: Int, folder: Path) {
  lines = lines_of(step.text.replace("LATER", "{10 * (number + 1)}"))
  match step {
    :append_few | :append_block => begin_append(folder).commit(lines)
    :refused_append => expect begin_append(folder).commit(lines) fails BadLine { number: 3, .. }
    :replace_all => begin_replace(folder).commit(lines)
    :import_again => {
      io.remove("{folder}/overview.catalog")
      expect begin_import(folder) fails RecordingError.missing_catalog
      io.remove("{folder}/overview.blocks")
      begin_import(folder).commit(lines)
    }
  }
}

test "recordings that share their files act as if each had its own" (steps: Steps) {
  for folder in ["linked0", "own0", "own1", "own2"] {
    begin_import("./{folder}").commit(lines_of("a 10Hz 1 2\na @1 3"))
  }

  for i in 1..=2 { link_copy("linked0", "./linked{i}") }
  for number, (changed, step) in steps {
    take_step(step, number, "./linked{changed}")
    take_step(step, number, "./own{changed}")
    for i in 0..=2 { expect files_in("./linked{i}") == files_in("./own{i}") }
  }
}

const new_line = "a 20Hz" + " 8".repeat(1100)

// Leaves "run" as if a replacement had stopped just after it saved its catalog, and imports the
// same line into "fresh".
fn stop_while_pending(old_samples: Size) {
  import_line(List.filled(old_samples, 7))
  begin_import("fresh").commit(lines_of(new_line))
  io.copy_file("fresh/{blocks_name}", "run/{pending_blocks_name}")
  io.save("run/{catalog_name}", encode_catalog(open("fresh").catalog, is_pending: true))
}

test "a pending catalog finds its blocks under either name, and an append settles it" {
  stop_while_pending(old_samples: 2500)
  if each(false, true) { io.rename("run/{pending_blocks_name}", "run/{blocks_name}") }
  saved = open("run")
  span = saved.catalog.channels.get("a")?.track.top[0] else panic("it was imported")
  expect saved.with_own_reader(blocks => blocks.load(span).summary())?.max == 8

  for folder in ["run", "fresh"] { begin_append("./{folder}").commit(lines_of("a @99 1")) }
  expect files_in("run") == files_in("fresh")
  expect io.list_names("run") == io.list_names("fresh")
}

test "an ordinary catalog ignores the blocks that a replacement left, and an append frees them" {
  import_line(List.filled(2500, 7))
  before = files_in("run")
  io.save("run/{each(draft_blocks_name, pending_blocks_name)}", "left over")
  io.save("run/{staged_catalog_name}", encode_catalog(Catalog {}, is_pending: true))
  expect open("run").blocks.size == before[1].size

  begin_append("run").commit(lines_of(""))
  expect files_in("run") == before
  expect io.list_names("run") == [blocks_name, catalog_name]
}

test "pending blocks outlive a mislaid catalog, even if the old block file is empty" {
  stop_while_pending(old_samples: each(1, 2500))
  io.remove("run/{catalog_name}")
  expect open("run") fails RecordingError.missing_catalog
  expect begin_import("run") fails RecordingError.missing_catalog
  expect begin_append("run") fails RecordingError.missing_catalog
  expect io.read("run/{pending_blocks_name}") == io.read("fresh/{blocks_name}")
}

test "an append refuses a pending catalog that doesn't fit, before it gives up the old blocks" {
  stop_while_pending(old_samples: 2500)
  io.save("run/{pending_blocks_name}", " ".repeat(9000))
  before = files_in("run")
  expect begin_append("run") fails RecordingError.other_blocks
  expect files_in("run") == before
}
