// The `overview` command: its arguments, its messages and its exit codes.
import cli
import file_details
import io
import system { Disk }
import ./batch { BadLine }
import ./block_file { Damage }
import ./change { begin_append, begin_import, begin_replace }
import ./channel { DamagedChannel }
import ./ingest { Pace }
import ./limits { Limits }
import ./listing { Listing }
import ./query { Query, QueryError }
import ./recording { Recording, RecordingError }
import ./report
import ./request { Request, RequestError }
import ./selection { SelectionError }
import ./verify

// Stores instrument channels beside layered summaries, and outlines any stretch of them.
type Command =
  // make a new recording, or start one again with --replace
  | import_samples(recording: cli.File, file: cli.FileOrDash?, ImportOptions)
  | append(recording: cli.File, file: cli.FileOrDash?)  // add later samples, or new channels
  | outline(recording: cli.File, Request)  // print the minimum, maximum and sum of each column
  | find(recording: cli.File, Query)  // list the samples that are beyond a limit, as events
  | verify(recording: cli.File)  // check every layer against the raw samples

Command is cli.Cli { import_samples as "import" }

data ImportOptions {
  replace: Bool,  // throw away the recording that's there, once the input has been accepted
}

ImportOptions is cli.Cli

const refused: u8 = 1
const io_failed: u8 = 2
const damaged: u8 = 3

type FailedVerify { damaged_blocks: Int }

fn print_outline(saved: Recording, request: Request) {
  channels = request.selection().channels_in(saved.catalog)
  columns = request.columns_for(channels.map(((_, channel)) => channel))
  report.print(saved, channels, columns)
}

fn print_events(saved: Recording, query: Query, limits: Limits) {
  chosen = query.selection()
  channels = chosen.channels_in(saved.catalog)
  range = chosen.range_for(channels.map(((_, channel)) => channel))
  for i, (name, channel) in channels {
    scope = query.scope(limits, range, channel.rate)
    listing = Listing { name, channel, scope, worst: query.worst }
    listing.print(if i == 0 { "" } else { "\n" }, saved.blocks) catch Damage(damage) {
      fail DamagedChannel { name, rate: channel.rate, damage }
    }
  }
}

// Unlike `Console.print`, this fails if the line can't be written.
fn print_line(line: Str) { io.with_stdout(add => add("{line}\n")) }

fn verify_channels(saved: Recording) {
  // It only passes if every channel was searched, and no damage was found.
  claim if succeeds {
    (every _, channel in saved.catalog.channels { verify.find_damage(channel.track) returned _ })
      and every verify.find_damage(_, _, _) returned found { found.is_empty() }
  }

  var damaged_blocks = 0
  for name, channel in saved.catalog.channels {
    found = verify.find_damage(channel.track, saved)
    if found.is_empty() {
      print_line("channel {name} is intact: {channel.description()}")
    }

    for damage in found {
      print_line("{DamagedChannel { name, rate: channel.rate, damage }}")
    }

    damaged_blocks += found.size
  }

  if damaged_blocks > 0 { fail FailedVerify { damaged_blocks } }
}

fn run(command: Command, pace: Pace) {
  // A path may come to name another recording at any time. So it's only used to open the folder,
  // and all else goes through what's open.
  claim never uses files except [
    ingest.open,
    io.Folder.open_to_read,
    io.Folder.open_to_edit,
    io.Folder.open_or_create,
    io.Folder.lock,
    io.Folder.exists,
    io.Folder.stat,
    io.Folder.list_names,
    io.Folder.save,
    io.Folder.stage,
    io.Folder.stage_with,
    io.Folder.open,
    io.Folder.open_to_write,
    io.Folder.create_new,
    io.Folder.rename,
    io.Folder.remove,
    io.Folder.sync,
    io.File.lock,
    io.File.stat,
    io.File.size,
    io.File.read_all,
    io.File.read_at,
    io.File.read_exact,
    io.File.read_with,
    io.File.write_at,
    io.File.resize,
    io.File.sync,
    io.File.into_reader,
    io.Reader.fill,
    file_details.metadata_of,
    Disk.read_at,
    Disk.sync,
  ]

  claim before begin_replace(_) {
    command is :import_samples(_, _, options) and options.replace
  }

  match command {
    // The input is opened first, so that a wrong name for it leaves nothing behind.
    :import_samples(folder, file, options) => {
      lines = ingest.open(file?.path())
      change = if options.replace {
        begin_replace(folder.path())
      } else {
        begin_import(folder.path())
      }

      change.commit(lines, pace)
    }
    :append(folder, file) => {
      lines = ingest.open(file?.path())
      begin_append(folder.path()).commit(lines, pace)
    }
    :outline(folder, request) => print_outline(recording.open(folder.path()), request)
    :find(folder, query) => {
      limits = query.limits()
      print_events(recording.open(folder.path()), query, limits)
    }
    :verify(folder) => verify_channels(recording.open(folder.path()))
  }
}

table exit_code(error: RecordingError) -> u8 {
  :missing or :exists or :no_samples   => refused
  :missing_catalog or :damaged_catalog => damaged
  :missing_blocks or :short_blocks     => damaged
  :other_blocks                        => damaged
}

fn main() -> u8 { main_at(Pace {}) }

fn main_at(pace: Pace) -> u8 {
  command = cli.read<Command>("overview") catch e { return cli.report(e) }
  run(command, pace) catch e {
    return match e {
      BadLine(line) => io.report(refused, "overview: line {line.number}: {line.message}")
      RecordingError(cause) => io.report(exit_code(cause), "overview: {cause.message}")
      SelectionError(cause) => io.report(refused, "overview: {cause}")
      RequestError(cause) => io.report(refused, "overview: {cause.message}")
      QueryError(cause) => io.report(refused, "overview: {cause.message}")
      DamagedChannel(cause) => io.report(damaged, "overview: {cause}")
      FailedVerify(found) => io.report(damaged, "overview: damaged blocks: {found.damaged_blocks}")
      io.Error(cause) => io.report(io_failed, "overview: {cause}")
    }
  }

  0
}
