// The end of a block file, while an append is adding blocks there.
//
// No lock keeps out `cp`, which empties the file and writes into it. So the append keeps a mark of
// its own past its blocks, and only changes the file straight after it has found that still there.
//
// The mark is taken away before the catalog is saved. So a file that ends with one has a tail that
// no catalog has ever used, and that's the only kind that may be cut off.
import crc
import io

// A mark is this line, where the tail starts, some random bytes, and a checksum of all those.
const signature = "overview appending 1\n"
const random_size = 8
const mark_size = signature.size + 8 + random_size + 4

pub locked type Tail { pub readonly start: Size, mark: List<u8>, mark_at: Size }

// Begins a tail at the end of the file, in place of any that an unfinished append left. Other bytes
// past the `used` ones stay, since they may be the blocks of a catalog that has been mislaid.
pub fn Tail.new(file: io.File, used: Size) -> Tail {
  size = file.size()
  start = size_without_tail(file, size, used)
  if start < used { fail file.error(:changed) }
  if start < size { file.resize(start) }

  body = concat([signature, u64(start).le_bytes(), Random.bytes(random_size)])
  mark = concat([body, crc.crc32c(0, body).le_bytes()])
  if file.size() != start { fail file.error(:changed) }
  file.write_at(start, mark)
  Tail { start, mark, mark_at: start }
}

// Returns the file's `size` without any tail that an unfinished append left. Samples can spell
// anything, so a mark doesn't count if it would cut into the `used` bytes.
pub fn size_without_tail(file: io.File, size: Size, used: Size) -> Size {
  at = Size.of(size - mark_size) else return size
  start = start_in(file.read_exact(at, mark_size) else return size) else return size
  if used <= start <= at { start } else { size }
}

fn start_in(mark: [u8]) -> Size? {
  body = try mark.slice(0, mark_size - 4)
  if not body.starts_with(signature) or mark.le32(body.size) != crc.crc32c(0, body) { return none }
  Size.of(try body.le64(signature.size))
}

fn Tail.is_in(self, file: io.File) -> Bool { file.read_exact(@mark_at, mark_size) == @mark }

fn Tail.check(self, file: io.File) {
  if not @is_in(file) { fail file.error(:changed) }
}

// Comes before each write of blocks. The mark always moves, so no earlier copy of the file has it.
fn Tail.make_room(edit self, file: io.File, end: Size) fails io.Error {
  next = max(end, @mark_at + mark_size)
  @check(file)
  file.write_at(next, @mark)

  // If the file was emptied just before that write, the new mark is in someone else's.
  @check(file)
  @mark_at = next
}

// Takes the mark away, and keeps any blocks up to `end`.
pub fn Tail.keep(self, file: io.File, end: Size) {
  @check(file)
  file.resize(max(end, @start))
}

// Cuts off the tail, unless the file has become someone else's.
pub fn Tail.discard(self, file: io.File) {
  if @is_in(file) { file.resize(@start) }
}

// What has to come before each write of blocks, on any core.
pub port Room {
  make(file: io.File, end: Size) fails io.Error
}

pub Tail is Room {
  fn make(edit self, file: io.File, end: Size) fails io.Error { @make_room(file, end) }
}

// An import needs no tail, since nobody else writes to its draft.
pub locked type NoTail {}

pub fn NoTail.new() -> NoTail { NoTail {} }

pub NoTail is Room {
  fn make(self, _file: io.File, _end: Size) fails io.Error {}
}
