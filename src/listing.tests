import system { FakeDisk, FakeStdout }
import ./block_file { Damage }
import ./change
import ./ingest
import ./limits { Limits }
import ./recording

with Fs, Disk, FileInfo, FileControl = FakeDisk.new(), Stdout, Console = FakeStdout.new()

// Imports three bursts with pauses between them, so that the first two are in blocks.
fn import_bursts(burst: [Int]) {
  samples = burst.map(value => " {value}").join("")
  io.save("input", "a 8Hz 0{samples}\na @10000 0{samples}\na @20000 0{samples}\n")
  change.begin_import("run").commit(ingest.open("input"))
}

fn printed(sizes: ListingSizes, worst: WorstCount? = none) -> Text {
  saved = recording.open("run")
  channel = saved.catalog.channels.get("a") else panic("it was imported")
  scope = Scope { start: 0, end: 200_000, limits: Limits { below: -2, above: 1 }, reach: 1 }
  before = Stdout.out.size
  Listing { name: "a", channel, scope, worst, sizes }.print("", saved.blocks)
  Stdout.out[before..].utf8_lossy()
}

type Small = Int where 1 <= it <= 12

test "however few events are kept or ranked at once, it prints the same" (
  burst: List<Int>,
  worst: WorstCount?,
  max_kept_events: Small,
  max_ranked_events: Small,
) {
  import_bursts(burst)
  expect printed(ListingSizes { max_kept_events, max_ranked_events }, worst)
    == printed(ListingSizes {}, worst)
}

fn spikes(count: Int) -> List<Int> { List.filled_by(2 * count, i => i % 2 * (5 + i)) }

test "a tie is neither lost nor repeated where one search's events end and the next one's begin" {
  import_bursts(spikes(4))
  (worst, max_ranked_events) = (each(1..=13), each(1..=6))
  text = printed(ListingSizes { max_kept_events: 2, max_ranked_events }, worst)
  expect text == printed(ListingSizes {}, worst) and text.lines().size == 2 + min(worst, 12)
}

test "damage that's found after many events still comes before any is printed" {
  import_bursts(spikes(1000))
  var blocks = io.read("run/overview.blocks")
  blocks[blocks.size - 1] ^= 1
  io.save("run/overview.blocks", blocks)
  expect printed(ListingSizes { max_kept_events: each(1, 9000) }, each(none, 5)) fails Damage { .. }
  expect Stdout.out.is_empty()
}

test "output that's lost fails the search" {
  import_bursts(spikes(each(1, 1000)))
  Stdout.lost = true
  expect printed(ListingSizes { max_kept_events: each(1, 9000) }) fails io.Error { .. }
}
