// The file of blocks. Every channel's blocks are added to its end as they fill, and never change.
import bytes
import crc
import io
import ./spans { Block, Link, Span }
import ./summary { Sample }
import ./timing { Tick }

const buffer_bytes = 1 << 20

pub table Problem | message: LogLine {
  missing         | "its block is past the end of the file"
  bad_checksum    | "its block fails its checksum"
  unreadable      | "its block can't be decoded"
  wrong_block     | "its block belongs to another time or layer"
  wrong_summary   | "its summary doesn't match its block"
}

// The block below this span can't be trusted.
pub data Damage { span: Span, problem: Problem }

pub type Writer { file: io.File, size_before: Size, written: Size, buffer: List<u8> = [] }

// Cuts the file to the `size` bytes that are in use, dropping what an unfinished run left there.
pub fn Writer.new(take file: io.File, size: Size) -> Writer {
  file.resize(size)
  Writer { file, size_before: size, written: size }
}

// Adds a block that covers the ticks from `start` to `end`, and returns the span that stands for
// it.
pub fn Writer.add(edit self, block: Block, start: Tick, end: Tick) -> Span {
  proved require start < end and block.covers(start, end)
  claim if succeeds { result.start == start and result.end == end }
  claim every samples: List<Sample> {
    if succeeds and block.is_true_of(samples) { result.is_true_of(samples) }
  }

  if @buffer.size >= buffer_bytes { @flush() }
  at = @buffer.size
  bytes.encode_to(block, edit @buffer)
  link = Link {
    layer: u8(block.layer()),
    offset: @written + at,
    size: @buffer.size - at,
    checksum: crc.crc32c(0, @buffer[at..]),
  }

  Span { start, end, summary: block.summary(), detail: link }
}

fn Writer.flush(edit self) {
  @file.write_at(@written, @buffer)
  @written += @buffer.size
  @buffer.clear()
}

// Makes every block durable, and returns the file's size.
pub fn Writer.sync(edit self) -> Size {
  @flush()
  @file.sync()
  @written
}

// Gives back the space that this writer's blocks took. If that fails, the next writer does it.
pub fn Writer.discard(self) {
  @file.resize(@size_before) catch e { Log.line("overview: couldn't free unused space: {e}") }
}

pub type Reader { file: io.File, size: Size }

pub fn Reader.new(take file: io.File) -> Reader {
  size = file.size()
  Reader { file, size }
}

// Returns the block below a span, but only if it's intact and adds up to that span.
pub fn Reader.load(self, span: Span) -> Block {
  claim if succeeds {
    result.covers(span.start, span.end) and result.summary() == span.summary
  }

  link = span.detail else panic("only a span that has a block is loaded")
  if link.offset + link.size > @size { fail Damage { span, problem: :missing } }
  saved = @file.read_exact(link.offset, link.size) else fail Damage { span, problem: :missing }
  if crc.crc32c(0, saved) != link.checksum { fail Damage { span, problem: :bad_checksum } }
  block = bytes.try_decode<Block>(saved) else fail Damage { span, problem: :unreadable }

  // Since layers only go down, not even a forged file can send a reader round in a circle.
  if not block.covers(span.start, span.end) or block.layer() != link.layer {
    fail Damage { span, problem: :wrong_block }
  }

  if block.summary() != span.summary { fail Damage { span, problem: :wrong_summary } }
  block
}
