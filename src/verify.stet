// Checks every layer of a channel against the one below it, down to the raw samples.
import cores
import ./block_file { Damage, Reader, Window }
import ./recording { Recording }
import ./spans { Span }
import ./track { Track }

// A span in this layer has about a million samples, which is a core's work at a time.
const shared_layer: u8 = 3

// Take any block, and the spans on the way down to it. Until that block has been loaded and has
// passed its checks, they're an unfinished trail: any of them that loaded only led to another.
spec fn is_unfinished(trail: [Span]) -> Bool {
  (every span in trail { span.detail is not none })
    and (every Reader.load_top(_, stack, _, _) returned detail {
      if stack.last() is some(span) and trail.has(span) {
        detail is :spans(below) and meets(below, trail)
      }
    })
    and every Reader.load(_, span) returned block {
      if trail.has(span) { block is :spans(below) and meets(below, trail) }
    }
}

spec fn meets(spans: [Span], trail: [Span]) -> Bool {
  any span in spans { trail.has(span) }
}

spec fn blames(found: [Damage], trail: [Span]) -> Bool {
  any damage in found { trail.has(damage.span) }
}

// Returns the damage in order of time. What lies below a damaged block can't be reached, but the
// rest is still checked.
pub fn find_damage(track: Track, saved: Recording, layer: u8 = shared_layer) -> List<Damage> {
  // Every block passes its checks, or else it's reported, or one on the way down to it is.
  claim every trail: List<Span> {
    if succeeds and meets(track.top, trail) and is_unfinished(trail) { blames(result, trail) }
  }

  parts = spans_down_to(layer, track.top, saved.blocks)
  if parts.count(span => span.layer() >= layer) < 2 { return damage_below(track.top, saved.blocks) }
  reports = cores.map(parts, span => damage_in_part(span, saved))
  prove every trail: List<Span> {
    if is_unfinished(trail) {
      every i in 0..parts.size {
        if trail.has(parts[i]) { blames(reports[i], trail) }
      }
    }
  }

  reports.flatten()
}

fn damage_in_part(span: Span, saved: Recording) -> List<Damage> {
  claim every trail: List<Span> {
    if succeeds and trail.has(span) and is_unfinished(trail) { blames(result, trail) }
  }

  saved.with_own_reader(blocks => damage_below([span], blocks))
}

// Replaces each span above the layer with those below it. One whose block is damaged is kept, for
// its check to report.
fn spans_down_to(layer: u8, spans: [Span], blocks: Reader) -> List<Span> {
  claim every trail: List<Span> {
    if succeeds and meets(spans, trail) and is_unfinished(trail) { meets(result, trail) }
  }

  var parts = List<Span>()
  for span in spans {
    block = if span.layer() > layer {
      blocks.load(span) catch Damage(_) { none }
    } else {
      none
    }

    if block is some(:spans(below)) {
      parts.append(spans_down_to(layer, below, blocks))
    } else {
      parts.push(span)
    }
  }

  parts
}

fn damage_below(spans: [Span], blocks: Reader) -> List<Damage> {
  claim every trail: List<Span> {
    if succeeds and meets(spans, trail) and is_unfinished(trail) { blames(result, trail) }
  }

  var found = List<Damage>(), unchecked = spans.reversed(), window = Window()
  while unchecked.last() is some(span) {
    invariant every trail: List<Span> {
      if meets(spans, trail) and is_unfinished(trail) {
        blames(found, trail) or meets(unchecked, trail)
      }
    }

    var below = List<Span>()
    if span.detail is not none {
      {
        if blocks.load_top(unchecked, edit window, _ => true) is :spans(held) { below = held }
      } catch Damage(damage) {
        found.push(damage)
      }
    }

    _ = unchecked.pop()
    spec rest = unchecked
    for i, later in reverse below {
      invariant unchecked == rest + below[i..].reversed()

      unchecked.push(later)
    }
  }

  found
}
