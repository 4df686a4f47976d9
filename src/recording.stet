// A recording on disk: a folder with a block file and a catalog.
//
// A change adds blocks past the end that the catalog knows of, syncs them, and only then replaces
// the catalog, in one step. So a crash leaves the old recording or the new one, and readers need
// no lock.
import bytes
import crc
import file_details
import io
import ./block_file { Reader }
import ./catalog { Catalog }
import ./ingest { Pace, Source }

part proofs/batches

// The catalog's file is this line, a checksum of the rest, and the encoded Catalog.
const signature = "overview recording 1\n"

pub table RecordingError | message: LogLine {
  missing                | "there's no recording here"
  exists                 | "there's a recording here already, which append can add to"
  damaged_catalog        | "the catalog is damaged"
  missing_blocks         | "the block file is missing"
  short_blocks           | "the block file has been cut short"
}

const catalog_name = "overview.catalog"
const blocks_name = "overview.blocks"

pub data Recording { catalog: Catalog, blocks: Reader, folder: io.Folder }

pub fn open(path: Path) -> Recording {
  folder = io.Folder.open_to_read(path) catch io.Error { reason: :missing | :not_folder, .. } {
    fail RecordingError.missing
  }

  // The catalog comes first, so that the file has all of its blocks, even during an append.
  catalog = read_catalog(folder)
  file = folder.open(blocks_name) catch io.Error { reason: :missing, .. } {
    fail RecordingError.missing_blocks
  }

  Recording { catalog, blocks: Reader(file), folder }
}

// Cores that share one open file slow each other's reads, so this opens it again if it still can.
pub fn Recording.with_own_reader<T: Owned, E>(self, use: fn(Reader) -> T fails E) -> T {
  own = @blocks.reopen(@folder, blocks_name) catch _ { none }
  if own is some(blocks) { use(blocks) } else { use(@blocks) }
}

// An import or an append. It keeps other changes out, and nobody sees it until it's committed.
pub type Change { folder: io.Folder, lock: io.Lock, catalog: Catalog, file: io.File }

pub fn begin_import(path: Path) -> Change {
  folder = io.Folder.open_or_create(path)
  lock = folder.lock()
  if folder.exists(catalog_name) { fail RecordingError.exists }
  file = folder.open_to_write(blocks_name)
  Change(folder, lock, Catalog {}, file)
}

pub fn begin_append(path: Path) -> Change {
  folder = io.Folder.open_to_edit(path) catch io.Error { reason: :missing | :not_folder, .. } {
    fail RecordingError.missing
  }

  lock = folder.lock()
  catalog = read_catalog(folder)
  file = folder.open_to_write(blocks_name, create: false) catch io.Error { reason: :missing, .. } {
    fail RecordingError.missing_blocks
  }

  if file.size() < catalog.block_bytes { fail RecordingError.short_blocks }
  Change(folder, lock, catalog, file)
}

// Cuts the file to the bytes that are in use, dropping what an unfinished run left there.
fn Change.new(
  take folder: io.Folder,
  take lock: io.Lock,
  take catalog: Catalog,
  take file: io.File,
) -> Change {
  own = unshared(file, catalog.block_bytes, folder)
  own.resize(catalog.block_bytes)
  Change { folder, lock, catalog, file: own }
}

// A block file with another hard link may be another recording's too, so it's replaced by a copy
// of its first `size` bytes.
fn unshared(take file: io.File, size: Size, folder: io.Folder) -> io.File {
  if file_details.metadata_of(file).links <= 1 { return file }
  folder.save_with(blocks_name, fill: add => file.read_with(max_bytes: size, f: add))
  folder.open_to_write(blocks_name, create: false)
}

// Adds every line to the recording, or none of them.
pub fn Change.commit(take self, take lines: Source, pace: Pace = Pace {}) {
  // The catalog is only replaced once the blocks have been synced, after the last was written.
  claim before io.Folder.save(_, _, _, _, _) {
    ingest.add_lines returned _ and after ingest.add_lines returned _ { io.File.sync returned _ }
  }

  // What's saved reads back as the catalog that the lines were added to.
  claim before io.Folder.save(_, _, saved, _, _) {
    any ingest.add_lines returned catalog { holds_catalog(saved, catalog) }
  }

  size_before = @catalog.block_bytes
  catalog = ingest.add_lines(lines, take @catalog, @file, pace) catch e {
    free_space_after(size_before, @file)
    fail e
  }

  @file.sync()

  // The lock doesn't stop someone from moving another recording's files in.
  named = @folder.stat(blocks_name) else fail RecordingError.missing_blocks
  if not named.is_same_file(@file.stat()) { fail @file.error(:changed) }
  @folder.save(catalog_name, encode_catalog(catalog))
}

// If this fails, the next change does it.
fn free_space_after(size: Size, file: io.File) {
  file.resize(size) catch e { Log.line("overview: couldn't free unused space: {e}") }
}

fn read_catalog(folder: io.Folder) -> Catalog {
  saved = folder.read(catalog_name) catch io.Error { reason: :missing, .. } {
    fail RecordingError.missing
  }

  decode_catalog(saved) else fail RecordingError.damaged_catalog
}

spec fn holds_catalog(saved: [u8], catalog: Catalog) -> Bool {
  opaque

  at = signature.size + 4
  saved.size >= at
    and saved[..signature.size] == signature
    and saved.load_le32(signature.size) == crc.crc32c(0, saved[at..])
    and bytes.spells(saved[at..], catalog)
}

fn encode_catalog(catalog: Catalog) -> List<u8> {
  claim holds_catalog(result, catalog)

  body = bytes.encode(catalog)
  concat([signature, crc.crc32c(0, body).le_bytes(), body])
}

fn decode_catalog(saved: [u8]) -> Catalog? {
  claim every catalog: Catalog {
    if holds_catalog(saved, catalog) { result == catalog }
  }

  rest = try saved.strip_prefix(signature)
  checksum = try rest.le32(0)
  body = rest[4..]
  if crc.crc32c(0, body) != checksum { return none }
  bytes.try_decode<Catalog>(body)
}
