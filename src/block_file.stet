// The file of blocks. Every channel's blocks are added to its end as they fill, and never change.
import bytes
import crc
import io
import system { Disk }
import ./packed { Packed }
import ./span_block
import ./spans {
  Block, Link, Run, Span, are_recorded32, are_true_of, layer_above, summary_of, summary_of32, tile,
}
import ./summary { Sample, Summary, summarizes }
import ./timing { Tick }

const read_ahead_bytes = 1 << 16

pub table Problem | message: LogLine {
  missing         | "its block is past the end of the file"
  bad_checksum    | "its block fails its checksum"
  unreadable      | "its block can't be decoded"
  wrong_block     | "its block belongs to another time or layer"
  wrong_summary   | "its summary doesn't match its block"
}

// The block below this span can't be trusted.
pub data Damage { span: Span, problem: Problem }

// The blocks that are waiting to be written, and the place in the file where they go.
pub type Writer { offset: Size, buffer: List<u8> = [] }

pub fn Writer.new(offset: Size) -> Writer { Writer { offset } }

// Returns where the next block will go.
pub fn Writer.end(self) -> Size { @offset + @buffer.size }

// Whether the writer is `before` with one more block, which the span's link names.
spec fn Writer.has_added(self, before: Writer, span: Span) -> Bool {
  @offset == before.offset
    and before.buffer.is_prefix_of(@buffer)
    and span.detail is some(link)
    and link.offset == before.offset + before.buffer.size
    and link.size == @added_to(before).size
    and link.checksum == crc.crc32c(0, @added_to(before))
}

spec fn Writer.added_to(self, before: Writer) -> [u8] {
  @buffer[min(before.buffer.size, @buffer.size)..]
}

pub fn Writer.waiting_bytes(self) -> Size { @buffer.size }

// Adds a block that covers the ticks from `start` to `end`, and returns the span that stands for
// it.
pub fn Writer.add(edit self, block: Block, start: Tick, end: Tick) -> Span {
  proved require start < end and block.covers(start, end)
  claim if succeeds { result.start == start and result.end == end }
  claim @has_added(old self, result) and bytes.spells(@added_to(old self), block)
  claim every samples: List<Sample> {
    if succeeds and block.is_true_of(samples) { result.is_true_of(samples) }
  }

  at = @buffer.size
  bytes.encode_to(block, edit @buffer)
  Span { start, end, summary: block.summary(), detail: @link_from(at, u8(block.layer())) }
}

// Like `add` for a block of these samples, but faster.
pub fn Writer.add_samples(edit self, start: Tick, values: [i32]) -> Span {
  require 1 <= values.size <= 1 << 31
  claim result.start == start and result.end == start + values.size
  claim @has_added(old self, result) and packed.is_block_of(@added_to(old self), start, values)
  claim every samples: List<Sample> {
    if are_recorded32(samples, start, values) { result.is_true_of(samples) }
  }

  (at, found) = (@buffer.size, summary_of32(values) else panic("there are values"))
  packed.put_block(start, values, found, edit @buffer)
  Span { start, end: start + values.size, summary: found, detail: @link_from(at, 1) }
}

fn Writer.link_from(self, at: Size, layer: u8) -> Link {
  Link {
    layer,
    offset: @offset + at,
    size: @buffer.size - at,
    checksum: crc.crc32c(0, @buffer[at..]),
  }
}

// Has the next block go at this place in the file.
pub fn Writer.move_to(edit self, offset: Size) {
  require @waiting_bytes() == 0

  @offset = offset
}

pub fn Writer.reserve(edit self, size: Size) { @buffer.reserve(size) }

pub fn Writer.flush(edit self, file: io.File) {
  // Each block goes to the place that its link names, and the next will follow them.
  claim before io.File.write_at(_, at, written) { at == old @offset and written == old @buffer }
  claim if succeeds {
    io.File.write_at returned _ and @waiting_bytes() == 0 and @end() == old @end()
  }

  file.write_at(@offset, @buffer)
  @offset += @buffer.size
  @buffer.clear()
}

pub type Reader { file: io.File, pub readonly size: Size }

pub fn Reader.new(take file: io.File) -> Reader {
  size = file.size()
  Reader { file, size }
}

// Returns none if some other file has taken the name.
pub fn Reader.reopen(self, folder: io.Folder, name: Str) -> Reader? {
  file = folder.open(name)
  if file.stat().is_same_file(@file.stat()) { Reader { file, size: @size } } else { none }
}

// Returns the block below a span, but only if it's intact and adds up to that span.
pub fn Reader.load(self, span: Span) -> Block {
  claim if succeeds {
    result.covers(span.start, span.end) and result.summary() == span.summary
  }

  claim before io.File.read_exact(_, at, size) {
    at == span.offset() and at + size == span.end_offset()
  }

  claim never uses files except [io.File.read_exact]

  link = span.link()
  if link.offset + link.size > @size { fail Damage { span, problem: :missing } }
  saved = @file.read_exact(link.offset, link.size) else fail Damage { span, problem: :missing }
  if crc.crc32c(0, saved) != link.checksum { fail Damage { span, problem: :bad_checksum } }
  block = bytes.try_decode<Block>(saved) else fail Damage { span, problem: :unreadable }

  // Since layers only go down, not even a forged file can send a reader round in a circle.
  if not block.covers(span.start, span.end) or block.layer() != link.layer {
    fail Damage { span, problem: :wrong_block }
  }

  if block.summary() != span.summary { fail Damage { span, problem: :wrong_summary } }
  block
}

// The part of the file that was read last. It's `bytes[..size]`, and the rest is spare room.
pub type Window { pub readonly bytes: List<u8> = [], offset: Size = 0, size: Size = 0 }

pub fn Window.new() -> Window { Window {} }

// Replaces the window's contents with samples that aren't in the file.
pub fn Window.hold(edit self, run: Run) -> Packed {
  claim result.start == run.start and result.end == run.end()
  claim result.values(@bytes) == run.values

  @size = 0
  packed.pack(run, edit @bytes)
}

// Returns where the block begins in `bytes`, if all of it is there.
fn Window.find(self, link: Link) -> Size? {
  at = try Size.of(link.offset - @offset)
  if at + link.size <= @size { at } else { none }
}

// A block whose samples, if it has any, are still in the Window that they were read into.
pub type Detail = samples(Packed) | spans(List<Span>)

pub spec fn Detail.covers(self, start: Tick, end: Tick) -> Bool {
  match self {
    :samples(found) => found.start == start and found.end == end
    :spans(spans) => tile(spans, start, end)
  }
}

pub spec fn Detail.adds_up_to(self, window: Window, summary: Summary?) -> Bool {
  match self {
    :samples(found) => summary is some(total) and summarizes(total, found.values(window.bytes))
    :spans(spans) => summary_of(spans) == summary
  }
}

pub spec fn Detail.is_true_of(self, window: Window, samples: [Sample]) -> Bool {
  match self {
    :samples(found) => found.is_true_of(window.bytes, samples)
    :spans(spans) => are_true_of(spans, samples)
  }
}

// Like `load` for the span on top of the stack, but faster. The same read fetches the blocks of the
// spans under that one, for as long as they're needed and come next in the file.
pub fn Reader.load_top(
  self,
  stack: [Span],
  edit window: Window,
  is_needed: fn(Span) -> Bool,
) -> Detail {
  require not stack.is_empty()
  spec top = stack[stack.size - 1]
  claim if succeeds {
    result.covers(top.start, top.end) and result.adds_up_to(window, top.summary)
  }

  // So whatever the block is true of, the summary above it is too.
  claim every samples: List<Sample> {
    if succeeds and result.is_true_of(window, samples) { top.is_true_of(samples) }
  }

  claim if fails Damage(damage) { damage.span == top }

  // Apart from what it fetches, it only reads the top span's block.
  claim before Reader.load(_, span) { span == top }
  claim never uses files except [Reader.fetch, Reader.load]

  span = stack[stack.size - 1]
  link = span.link()
  if window.find(link) is none {
    @fetch(stack[first_to_fetch(stack, is_needed)..], edit window)
  }

  if intact_detail(span, link, window) is some(detail) { return detail }

  // `load` says what's wrong with it, or reads a form that's too rare to have a fast way.
  match @load(span) {
    :samples(run) => :samples(window.hold(run))
    :spans(spans) => :spans(spans)
  }
}

// Returns how far down the stack one read should go.
fn first_to_fetch(stack: [Span], is_needed: fn(Span) -> Bool) -> Size {
  proved require stack.last()?.detail is not none
  claim result < stack.size and are_neighbors(stack[result..])
  claim every i in result..stack.size - 1 { is_needed(stack[i]) }

  var first: Size = stack.size - 1
  while first > 0 {
    next = stack[first - 1]
    if next.detail is none or next.offset() != stack[first].end_offset() { break }
    if next.end_offset() - stack[stack.size - 1].offset() > read_ahead_bytes { break }
    if not is_needed(next) { break }
    first -= 1
  }

  first
}

// Whether the spans' blocks, from the last to the first, lie side by side in the file.
spec fn are_neighbors(spans: [Span]) -> Bool {
  (every span in spans { span.detail is not none })
    and every i in 1..spans.size { spans[i - 1].offset() == spans[i].end_offset() }
}

// Fills the window with the spans' blocks.
fn Reader.fetch(self, spans: [Span], edit window: Window) {
  proved require not spans.is_empty() and are_neighbors(spans)

  // It reads no other bytes.
  claim before Disk.read_at(_, at, into) {
    at == spans[spans.size - 1].offset() and at + into.size == spans[0].end_offset()
  }

  claim never uses files except [Disk.read_at]

  (from, to) = (spans[spans.size - 1].offset(), spans[0].end_offset())
  (window.offset, window.size) = (from, 0)
  if to > @size { return }
  window.bytes.grow_to(to - from, 0)

  // Unlike `File.read_at`, this never hands a read to another thread.
  match Disk.read_at(@file.handle, from, edit window.bytes[..to - from]) {
    :ok(size) => window.size = size
    :failed(reason) => fail @file.error(reason)
  }
}

// Makes the checks that `load` does, and returns none if it's in any doubt.
fn intact_detail(span: Span, link: Link, window: Window) -> Detail? {
  claim if result is some(detail) {
    detail.covers(span.start, span.end) and detail.adds_up_to(window, span.summary)
  }

  at = try window.find(link)
  saved = window.bytes[at..at + link.size]
  if crc.crc32c(0, saved) != link.checksum { return none }
  if link.layer == 1 {
    found = try packed.find(window.bytes, at, at + link.size)
    if found.start != span.start or found.end != span.end { return none }
    summary = found.summary(window.bytes, span.start, span.end)
    if summary != span.summary { return none }

    // An unsigned sample that's too large for an Int wraps around here, but `load` refuses it.
    if found.packing is :unsigned64 and summary.min < 0 { return none }
    return Detail.samples(found)
  }

  below = try span_block.decode(saved)
  if not tile(below, span.start, span.end) or layer_above(below) != link.layer { return none }
  if summary_of(below) == span.summary { Detail.spans(below) } else { none }
}
