import io
import system { FakeDisk }
import ./block_file { Writer }
import ./cursor { Cursor }
import ./summary { Summary }
import ./track { Shape }

with Fs, Disk, FileInfo, FileControl = FakeDisk.new()

const pairs = Shape { block_samples: 2, block_spans: 2 }

// Records the values 0 to 20 in four layers, with a pause in the middle.
fn deep_track() -> Track {
  var track = Track(), out = Writer(0)
  for value in 0..=20 {
    if value == 9 { track.pause_until(15, edit out, pairs) }
    track.push(value, edit out, pairs)
  }

  out.flush(io.open_to_write("blocks"))
  track
}

fn saved_blocks() -> Reader { Reader(io.open("blocks")) }

fn read_each_tick(track: Track) -> List<Summary?> {
  blocks = saved_blocks()
  var cursor = Cursor(track)
  List.filled_by(track.end(), tick => cursor.read_to(tick + 1, blocks))
}

test "a change to any byte is found, and is never read as a sample" {
  track = deep_track()
  expect find_damage(track, saved_blocks()).is_empty()

  (intact, samples) = (io.read("blocks"), read_each_tick(track))
  for at in 0..intact.size {
    var changed = copy intact
    changed[at] ^= 1
    io.save("blocks", changed)
    found = find_damage(track, saved_blocks())
    expect found.size == 1

    // No edge can fall inside a block of one sample, so its summary answers for it.
    if found[0].span.end - found[0].span.start == 1 {
      expect read_each_tick(track) == samples
    } else {
      expect read_each_tick(track) fails Damage { .. }
    }
  }
}

test "the check goes on past damage" {
  track = deep_track()
  io.save("blocks", "")
  expect find_damage(track, saved_blocks()).map(damage => damage.span) == track.top
}
