// Makes tracks for the tests of what reads them.
import io
import ./block_file { Reader, Writer }
import ./track { Shape, Track }

// Records each value at its index, with a pause at each none.
pub fn record(values: [Int?], shape: Shape) -> (Track, Reader) {
  var track = Track(), out = Writer(0)
  for tick, slot in values {
    value = slot else continue
    track.pause_until(tick, edit out, shape)
    track.push(value, edit out, shape)
  }

  out.flush(io.open_to_write("blocks"))
  (track, Reader(io.open("blocks")))
}
