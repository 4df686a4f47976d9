// Why batches give the same answers as one import. The program doesn't run any of this.
part of catalog_file

import ../block_file { Writer }
import ../catalog { Timeline }
import ../input { Line }
import ../outline { Column }
import ../summary { Sample }
import ../timing { Rate }

// A line, or a part of one, and the scanner's samples that follow it.
pub data Addition { line: Line, more: List<i32> }

spec fn Addition.count(self) -> Int { @line.values.size + @more.size }

spec fn timeline_after(additions: [Addition], name: Str) -> Timeline {
  last = additions.last() else return Timeline {}
  before = timeline_after(additions[..additions.size - 1], name)
  if last.line.channel == name { before.after(last.line, last.count()) } else { before }
}

spec fn are_accepted(additions: [Addition]) -> Bool {
  every i, each in additions {
    timeline_after(additions[..i], each.line.channel).accepts(each.line, each.count())
  }
}

// Whether the additions give this channel these samples, and no others.
spec fn give(additions: [Addition], name: Str, samples: [Sample]) -> Bool {
  (every sample in samples { sample.tick < timeline_after(additions, name).end })
    and every i, each in additions {
      each.line.channel != name
        or timeline_after(additions[..i], name).leads_to(each.line, each.more, samples)
    }
}

// Saves the catalog and reads it back before each addition whose index is in `cuts`, as an append
// does. The claims don't mention `cuts`, so they say the same of any batches as of one import.
pub fn add_in_batches(additions: [Addition], cuts: [Int]) -> Catalog {
  claim succeeds == are_accepted(additions)
  claim every name: Text {
    if succeeds { result.timeline(name) == timeline_after(additions, name) }
  }

  claim every name: Text, samples: List<Sample> {
    if succeeds and give(additions, name, samples) and result.channels.get(name) is some(channel) {
      channel.track.holds(samples)
    }
  }

  var catalog = Catalog {}, out = Writer(0)
  for i, each in additions {
    invariant are_accepted(additions[..i])
    invariant every name: Text {
      catalog.timeline(name) == timeline_after(additions[..i], name)
    }

    invariant every name: Text, samples: List<Sample> {
      if give(additions, name, samples) { catalog.is_true_of(name, samples) }
    }

    if cuts.has(i) {
      saved = encode_catalog(Catalog { ..catalog, block_bytes: out.end() })
      catalog = decode_catalog(saved) else panic("it reads back")
      out = Writer(catalog.block_bytes)
    }

    catalog.add_line(each.line, edit out, each.more)
  }

  catalog
}

// A line can be cut after any of its samples, and the rest added with no rate and no time.
pub proof fn rest_of_line_carries_on(
  before: Timeline,
  line: Line,
  count: Int,
  rest: Line,
  more: Int,
) {
  require count > 0 and more >= 0
  require rest.channel == line.channel and rest.rate is none and rest.time is none

  spec middle = before.after(line, count)
  claim middle.start_of(rest) == before.start_of(line) + count
  claim middle.after(rest, more) == before.after(line, count + more)
  claim (before.accepts(line, count) and middle.accepts(rest, more))
    == before.accepts(line, count + more)
}

// Samples leave only one answer for a column, however they were stored.
pub proof fn same_samples_same_column(a: Column, b: Column, samples: [Sample], rate: Rate) {
  require a.from == b.from and a.to == b.to
  require a.is_true_of(samples, rate) and b.is_true_of(samples, rate)
  claim a == b
}
