// Reads a batch of input a piece at a time, and writes the blocks that it fills.
import chip { Chip }
import io
import ./batch { Batch }
import ./block_file { Writer }
import ./catalog { Catalog }
import ./scan { Scanner }

const write_bytes = 1 << 18

// Returns the catalog with every line added. Its new blocks have been written, but not synced.
pub fn add_lines(take lines: io.Reader, take catalog: Catalog, blocks: io.File) -> Catalog {
  var out = Writer(catalog.block_bytes)
  var batch = Batch(catalog)
  var scanner = Scanner(Chip.vector_width())
  while lines.fill(1) > 0 {
    piece = lines.buffered()
    scanner.scan(piece)
    batch.add(piece, scanner, edit out)
    lines.skip(piece.size)
    if out.waiting_bytes() >= write_bytes { out.flush(blocks) }
  }

  var finished = batch.finish(edit out)
  out.flush(blocks)
  finished.block_bytes = out.end()
  finished
}
