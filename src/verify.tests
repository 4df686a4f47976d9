import io
import system { FakeDisk }
import ./block_file { Writer }
import ./catalog { Catalog }
import ./cursor { Cursor }
import ./summary { Summary }
import ./track { Shape }

with Fs, Disk, FileInfo, FileControl = FakeDisk.new()

const pairs = Shape { block_samples: 2, block_spans: 2 }

// Records the values 0 to 20 in four layers, with a pause in the middle.
fn deep_track() -> Track {
  io.make_folders("run")
  var track = Track(), out = Writer(0)
  for value in 0..=20 {
    if value == 9 { track.pause_until(15, edit out, pairs) }
    track.push(value, edit out, pairs)
  }

  out.flush(io.open_to_write("run/overview.blocks"))
  track
}

fn saved_blocks() -> Reader { Reader(io.open("run/overview.blocks")) }

fn saved_recording() -> Recording {
  Recording { catalog: Catalog {}, blocks: saved_blocks(), folder: io.Folder.open_to_read("run") }
}

// At layer 2 the track is shared among the cores, and at 9 it isn't.
fn damage_in(track: Track, layer: u8) -> List<Damage> {
  find_damage(track, saved_recording(), layer)
}

fn read_each_tick(track: Track) -> List<Summary?> {
  blocks = saved_blocks()
  var cursor = Cursor(track)
  List.filled_by(track.end(), tick => cursor.read_to(tick + 1, blocks))
}

test "a change to any byte is found, and is never read as a sample" {
  (track, layer) = (deep_track(), each(u8(2), 9))
  expect damage_in(track, layer).is_empty()

  (intact, samples) = (io.read("run/overview.blocks"), read_each_tick(track))
  for at in 0..intact.size {
    var changed = copy intact
    changed[at] ^= 1
    io.save("run/overview.blocks", changed)
    found = damage_in(track, layer)
    expect found.size == 1

    // No edge can fall inside a block of one sample, so its summary answers for it.
    if found[0].span.end - found[0].span.start == 1 {
      expect read_each_tick(track) == samples
    } else {
      expect read_each_tick(track) fails Damage { .. }
    }
  }
}

test "the check goes on past damage" {
  (track, layer) = (deep_track(), each(u8(2), 9))
  io.save("run/overview.blocks", "")
  expect damage_in(track, layer).map(damage => damage.span) == track.top
}

test "a file that's cut short after it was opened isn't taken for a whole one" {
  (track, layer) = (deep_track(), each(u8(2), 9))
  saved = saved_recording()
  file = io.open_to_write("run/overview.blocks")
  file.resize(file.size() - 1)
  expect find_damage(track, saved, layer).map(damage => damage.problem) == [:missing]
}

test "a block that can't be read is neither intact nor damaged" {
  track = deep_track()
  Disk.read_at.answer_next(:failed(:denied))
  expect damage_in(track, each(2, 9)) fails io.Error { reason: :denied, .. }
}

test "the cores find the same damage as one would, in the same order" (places: List<u16>) {
  track = deep_track()
  var changed = io.read("run/overview.blocks")
  for at in places { changed[at % changed.size] ^= 1 }
  io.save("run/overview.blocks", changed)
  expect damage_in(track, 2) == damage_in(track, 9)
}
