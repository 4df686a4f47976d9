// Picks the worst of a channel's events, without keeping the others.
import ./limits { Limits }
import ./search { Event }

type Room = Int where it >= 1

pub type Ranking {
  limits: Limits,
  room: Room,
  after: Event?,
  chosen: Heap<Event> = Heap(),  // the mildest is first, since that's the one to give way
}

// Has room for this many events, and only takes those that rank after `after`.
pub fn Ranking.new(limits: Limits, room: Room, after: Event?) -> Ranking {
  Ranking { limits, room, after }
}

pub fn Ranking.add(edit self, event: Event) {
  limits = @limits
  if @after is some(last) and not is_worse(last, event, limits) { return }
  if @chosen.size < @room {
    @chosen.push(event, (a, b) => is_worse(b, a, limits))
  } else if @chosen.peek() is some(mildest) and is_worse(event, mildest, limits) {
    @chosen.replace_first(event, (a, b) => is_worse(b, a, limits))
  }
}

pub fn Ranking.worst_first(take self) -> List<Event> {
  Ranking { limits, chosen, .. } = take self
  var events = chosen.into_list()
  events.sort_with((a, b) => is_worse(a, b, limits))
  events
}

// Whether the first one's peak is further past its limit, or is as far and earlier.
fn is_worse(a: Event, b: Event, limits: Limits) -> Bool {
  (first, second) = (limits.excess(a.peak), limits.excess(b.peak))
  first > second or (first == second and a.start < b.start)
}
