// Prints a channel's events.
//
// They're counted and measured before anything is printed, which also finds a damaged block in
// time. If they're too many to keep, they're then found again, so that any number fits in memory.
import io
import ./block_file { Reader }
import ./cells { write_bytes }
import ./channel { Channel }
import ./event_table { EventExtremes, Table }
import ./ranking { Ranking }
import ./search { Event, Scope, Totals, each_event }

// Tests pass smaller sizes.
pub data ListingSizes {
  max_kept_events: Int = 1 << 14,
  max_ranked_events: Int = 1 << 17,  // how many of the worst one search can pick
} where max_ranked_events >= 1

pub type WorstCount = Int where it >= 1

pub data Listing {
  name: Str,
  channel: read Channel,
  scope: Scope,
  worst: WorstCount?,  // none lists them all, in order of time
  sizes: ListingSizes = ListingSizes {},
}

// The separator goes before the title, unless damage stops it first.
pub fn Listing.print(self, separator: Str, blocks: Reader) {
  var extremes = EventExtremes(@channel.rate), kept = List<Event>(), row_count = 0
  totals = @each_row(blocks, event => {
    extremes.add(event)
    row_count += 1
    if row_count <= @sizes.max_kept_events { kept.push(event) }
  })

  table = Table(extremes)
  var text = concat([separator, @title(totals)])
  if row_count > 0 { text.extend(table.heading()) }
  if kept.size == row_count {
    for event in kept { add_row(event, table, edit text) }
  } else {
    _ = @each_row(blocks, event => add_row(event, table, edit text))
  }

  write(edit text)
}

// Passes on the events that the table lists, in its order.
fn Listing.each_row<E>(self, blocks: Reader, handle: fn(Event) fails E) -> Totals {
  wanted = @worst else return each_event(@channel.track, @scope, blocks, handle)

  // If they're too many to rank at once, each search picks the worst of those that are left.
  var listed = 0, last: Event? = none
  loop {
    room = min(wanted - listed, @sizes.max_ranked_events)
    var ranking = Ranking(@scope.limits, room, last)
    totals = each_event(@channel.track, @scope, blocks, event => ranking.add(event))
    events = ranking.worst_first()
    for event in events { handle(event) }
    (listed, last) = (listed + room, events.last())
    if listed >= min(wanted, totals.events) { return totals }
  }
}

fn Listing.title(self, totals: Totals) -> Text {
  (events, samples) = (totals.events.with_noun("event"), totals.samples.with_noun("sample"))
  missing = (@scope.end - @scope.start - totals.samples).with_commas()
  "{@name} at {@channel.rate.text()} Hz: {events} in {samples}, {missing} missing\n"
}

fn add_row(event: Event, table: Table, edit text: List<u8>) {
  table.add_row(event, edit text)
  if text.size >= write_bytes { write(edit text) }
}

fn write(edit text: List<u8>) {
  io.with_stdout(add => add(text))
  text.clear()
}
