// Reads a batch of input a piece at a time, and writes the blocks that it fills.
//
// A long file is shared among the cores. Each reads and scans a piece, waits for its turn to add
// that to the batch, and then writes the blocks, so the data stays in one core's cache throughout.
import cores
import io
import system { Disk }
import tasks
import ./batch { BadLine, Batch }
import ./block_file { Writer }
import ./catalog { Catalog }
import ./scan { Scanner }
import ./tail { Room }

pub type Source = file(io.File) | stream(io.Reader)

// Opens standard input if there's no path.
pub fn open(path: Path?) -> Source {
  if path is some(name) { return :file(io.open(name)) }
  :file(io.open_stdin() else return :stream(io.stdin()))
}

// Tests pass smaller sizes, and their own number of cores.
pub data Pace {
  piece_bytes: Int = 1 << 17,
  sync_bytes: Int = 1 << 19,  // how much is written before the disk is asked to make a start on it
  workers: Int? = none,
} where piece_bytes >= 1, sync_bytes >= 1

// With fewer pieces than this, a file isn't worth starting threads for.
const min_shared_pieces = 24

// Adding and writing go one piece at a time, so more cores than this would only wait.
const max_workers = 6

// If there's a core to spare, it's left to the syncs, which would otherwise hold up a turn.
fn usual_workers() -> Int {
  count = cores.count()
  min(if count < 4 { count } else { count - 1 }, max_workers)
}

// Returns the catalog with every line added. Its new blocks have been written from `start` on, but
// not all synced.
pub fn add_lines(
  take source: Source,
  take catalog: Catalog,
  blocks: io.File,
  start: Size,
  pace: Pace,
) -> Catalog {
  with Pieces = Adding { start, offset: start, batch: Batch(catalog) },
      Unsynced = Backlog { limit: pace.sync_bytes } {
    match take source {
      :stream(lines) => add_stream(lines, blocks)
      :file(file) => add_file(file, blocks, pace)
    }

    Pieces.finish()
  }
}

fn add_file(take file: io.File, blocks: io.File, pace: Pace) {
  stat = file.stat()
  if stat.kind is not :file or stat.size / pace.piece_bytes < min_shared_pieces {
    return add_stream(file.into_reader(), blocks)
  }

  workers = pace.workers else usual_workers()
  with Turns = Rota {} {
    cores.each(workers + 1, core => {
      if core < workers {
        add_in_turns(file, stat.size, blocks, pace)
        Unsynced.close()
      } else {
        // Unlike `File.sync`, this doesn't hand the work to yet another thread.
        while is_sync_due() {
          if Disk.sync(blocks.handle, false) is :failed(reason) { fail blocks.error(reason) }
        }
      }
    })
  }
}

fn add_stream(take lines: io.Reader, blocks: io.File) {
  claim before Pieces.add(text, scanned, _) { scanned.has_scanned(text) }

  var scanner = Scanner(), out = Writer(0)
  _ = tasks.all(
    () => {
      while lines.fill(1) > 0 {
        piece = lines.buffered()
        scanner.scan(piece)
        Pieces.add(piece, scanner, edit out)
        lines.skip(piece.size)
        write(edit out, blocks)
      }

      Unsynced.close()
    },
    () => while is_sync_due() { blocks.sync() },
  )
}

// Does one core's share of the file's first `size` bytes.
fn add_in_turns(file: io.File, size: Int, blocks: io.File, pace: Pace) {
  claim before Pieces.add(text, scanned, _) { scanned.has_scanned(text) }

  var scanner = Scanner(), out = Writer(0)
  var buffer = List<u8>.filled(pace.piece_bytes, 0)
  out.reserve(pace.piece_bytes)
  loop {
    number = Turns.join()
    at = number * pace.piece_bytes
    if at >= size { return }
    edit piece = buffer[..min(size - at, buffer.size)]

    // As an io.Reader does, this fails if the file has become shorter.
    if file.read_at(at, edit piece) < piece.size { fail file.error(:busy) }
    scanner.scan(piece)
    if not wait_for_turn(number) { fail file.error(:canceled) }
    Pieces.add(piece, scanner, edit out)
    Turns.end()
    write(edit out, blocks)
  }
}

fn write(edit out: Writer, blocks: io.File) {
  size = out.waiting_bytes()
  if size == 0 { return }
  Room.make(blocks, out.end())
  out.flush(blocks)
  Unsynced.add(size)
}

// The batch, and where its first block and its next one go.
type Adding { batch: Batch, start: Size, offset: Size }

locked port Pieces = Adding { add, finish }

// Leaves the blocks that the piece fills in `out`, for the caller to write.
fn Adding.add(edit self, text: [u8], scanned: Scanner, edit out: Writer) fails BadLine {
  out.move_to(@offset)
  @batch.add(text, scanned, edit out)
  @offset = out.end()
}

fn Adding.finish(edit self) -> Catalog fails BadLine {
  catalog = replace(edit @batch, Batch(Catalog {})).finish()
  if @offset == @start { catalog } else { Catalog { ..catalog, block_bytes: @offset } }
}

// Pieces are handed out in order, and added in that order.
type Rota { joined: Int = 0, ended: Int = 0 }

locked port Turns = Rota { join, is_next, end }

const turn_came = tasks.Notify.new()

fn Rota.join(edit self) -> Int { replace(edit @joined, @joined + 1) }

fn Rota.is_next(self, number: Int) -> Bool { @ended == number }

fn Rota.end(edit self) {
  @ended += 1
  turn_came.wake_all()
}

// A turn usually comes sooner than a sleeping core could be woken for it.
const max_polls = 1000

// Returns false if another core has failed, which cancels this one.
fn wait_for_turn(number: Int) -> Bool {
  max_polls.any_below(_ => Turns.is_next(number))
    or turn_came.wait_until(() => Turns.is_next(number))
}

// What has been written since the last sync began. Syncing along the way has the disk work while
// the cores do, and leaves little for the sync that the change depends on.
type Backlog { limit: Int, bytes: Int = 0, is_closed: Bool = false }
type News = due | closed

locked port Unsynced = Backlog { add, close, take_news }

const backlog_changed = tasks.Notify.new()

// Waits until one is, or until there's nothing more to write.
fn is_sync_due() -> Bool {
  backlog_changed.wait_for_item(() => Unsynced.take_news()) is :ok(:due)
}

fn Backlog.add(edit self, bytes: Int) {
  @bytes += bytes
  if @bytes >= @limit { backlog_changed.wake_all() }
}

fn Backlog.close(edit self) {
  @is_closed = true
  backlog_changed.wake_all()
}

fn Backlog.take_news(edit self) -> News? {
  if @is_closed { return News.closed }
  if @bytes < @limit { return none }
  @bytes = 0
  News.due
}
