import system { FakeDisk }
import ./change { import_line }

with Fs, Disk, FileInfo, FileControl = FakeDisk.new()

test "any change to a catalog is noticed" {
  import_line(List.filled(1030, 7))
  intact = io.read("run/overview.catalog")
  for at in 0..intact.size {
    var flipped = copy intact
    flipped[at] ^= 0x10
    expect decode_catalog(flipped) is none
    expect decode_catalog(intact[..at]) is none
  }
}

test "real lines meet the premises of the proof about batches" {
  texts = ["a 2Hz 1 2", "b 1Hz @3", "a", "a @4.1 5"]
  additions = texts.map(text => Addition {
    line: input.parse_start(text) else panic("it isn't blank"),
    more: [7],
  })

  pairs = [(0, 1), (1, 2), (2, 7), (3, 7), (8, 5), (9, 7)]
  samples = pairs.map(((tick, value)) => Sample { tick, value })
  claim are_accepted(additions) and give(additions, "a", samples)
  claim not give(additions, "a", samples[1..]) and not give(additions, "b", samples)

  whole = add_in_batches(additions, [])
  expect add_in_batches(additions, [1, 2, 3]).channels == whole.channels
  claim whole.channels.get("a") is some(channel) and channel.track.holds(samples)
}
