// A recording on disk: a folder with a block file and a catalog.
//
// A change adds blocks past all that were ever saved in the file, syncs them, and only then
// replaces the catalog, in one step. So a crash leaves the old recording or the new one, and
// readers need no lock. Nor do `mv` and `cp` take one, so a change checks the files just before it
// alters them.
//
// An import writes both files as drafts, and then renames them, the catalog last. So blocks with no
// catalog are a recording that has lost it, unless the draft of the catalog describes just those.
//
// Two files can't be replaced in one step. So to replace a recording, its new blocks wait under
// another name, and the step is to save a pending catalog, which says to look for them there first.
// Then they take the old blocks' name, and the catalog is saved again as an ordinary one.
import file_details
import io
import ./block_file { Reader }
import ./catalog { Catalog }
import ./catalog_file { SavedCatalog, encode_catalog, holds_catalog }
import ./file_names {
  blocks_name, catalog_name, draft_blocks_name, draft_catalog_name, holder_of, open_if_there,
  pending_blocks_name, staged_catalog_name,
}
import ./folder_contents { Contents, contents_of, has_lost_catalog, has_top_blocks }
import ./ingest { Pace, Source }
import ./moved_files { Seen, catalog_checksum, check_in_place }
import ./recovery { finish_or_drop_killed_change, remove_unfinished_saves, settle }
import ./tail { NoTail, Room, Tail, size_without_tail }

pub table RecordingError | message: LogLine {
  missing                | "there's no recording here"
  exists                 | "there's a recording here already, which append can add to, or --replace can replace"
  no_samples             | "--replace needs input that holds a sample, and this has none"
  missing_catalog        | "the catalog is missing, though the block file isn't empty"
  damaged_catalog        | "the catalog is damaged"
  missing_blocks         | "the block file is missing"
  short_blocks           | "the block file has been cut short"
  other_blocks           | "the catalog is another recording's, or else its last block is damaged"
}

const unused_blocks_notice: LogLine =
  "keeping blocks that this catalog doesn't use, in case it's an older one or another recording's"

pub data Recording { catalog: Catalog, blocks: Reader, folder: io.Folder }

pub fn open(path: Path) -> Recording {
  folder = io.Folder.open_to_read(path) catch io.Error { reason: :missing | :not_folder, .. } {
    fail RecordingError.missing
  }

  loop {
    // The catalog comes first, so that the file has all of its blocks, even during an append.
    saved = read_catalog(folder)
    found = open_blocks(folder, saved)

    // If another catalog has been saved meanwhile, these may be a replacement's blocks.
    if holder_of(catalog_name, folder, saved.file) is not :this_file { continue }
    file = take found else fail RecordingError.missing_blocks
    return Recording { catalog: saved.catalog, blocks: Reader(file), folder }
  }
}

fn open_blocks(folder: io.Folder, saved: SavedCatalog) -> io.File? {
  pending = if saved.is_pending { open_if_there(folder, pending_blocks_name) } else { none }
  pending else open_if_there(folder, blocks_name)
}

// Cores that share one open file slow each other's reads, so this opens it again if it still can.
pub fn Recording.with_own_reader<T: Owned, E>(self, use: fn(Reader) -> T fails E) -> T {
  own = @blocks.reopen(@folder, blocks_name) catch _ { none }
  if own is some(blocks) { use(blocks) } else { use(@blocks) }
}

// An import, an append or a replacement. It keeps other changes out, and nobody sees it until it's
// committed.
pub type Change { kind: Kind, folder: io.Folder, lock: io.Lock, catalog: Catalog, file: io.File }

// `--replace` in a folder with no recording is `replacing_nothing`. It has no old blocks to keep
// until the new are whole, so it ends as an import does, but it still refuses input with no
// samples.
type Kind = importing | appending(Seen, Tail) | replacing(Seen) | replacing_nothing

// The file that a change writes its blocks to.
fn Kind.blocks_name(self) -> Str {
  match self {
    :appending(_, _) => blocks_name
    :importing | :replacing(_) | :replacing_nothing => draft_blocks_name
  }
}

fn Kind.needs_samples(self) -> Bool { self is :replacing(_) | :replacing_nothing }

pub fn begin_import(path: Path) -> Change {
  // It only replaces blocks that an unfinished import left, and only removes drafts.
  claim before io.Folder.save(_, _, _, _, _) { folder_contents.is_left_by_import returned true }
  claim before io.Folder.remove(_, name, _) {
    name == draft_catalog_name or name == staged_catalog_name or name == draft_blocks_name
  }

  // It never begins a replacement, nor anything at all in a folder where it finds a catalog.
  claim if succeeds { result.kind is :importing }
  claim if succeeds { io.Folder.exists(_, catalog_name) returned false }

  folder = io.Folder.open_or_create(path)
  lock = folder.lock()
  contents = contents_of(folder)
  match contents {
    :recording => fail RecordingError.exists
    :lost_catalog => fail RecordingError.missing_catalog
    :unfinished_import | :nothing => clear_for_import(folder, contents)
  }

  file = new_draft(folder)
  Change { kind: :importing, folder, lock, catalog: Catalog {}, file }
}

// Begins an import that takes the place of any recording that's there, even a damaged one.
pub fn begin_replace(path: Path) -> Change {
  // Nothing carries over from the old catalog.
  claim if succeeds {
    result.catalog.channels.is_empty()
      and result.catalog.block_bytes == 0
      and result.kind.needs_samples()
  }

  claim if succeeds {
    io.Folder.sync returned _
      and after finish_or_drop_killed_change returned _ { io.Folder.sync returned _ }
  }

  folder = io.Folder.open_or_create(path)
  lock = folder.lock()
  contents = contents_of(folder)
  if not contents.has_recording { clear_for_import(folder, contents) }

  // The name for pending blocks can't be used again while a catalog, even after a power cut, says
  // to look there.
  found = read_catalog(folder) catch RecordingError(_) { none }
  if found is some(saved) {
    finish_or_drop_killed_change(folder, saved)
  } else {
    remove_unfinished_saves(folder)
  }

  folder.sync()

  kind: Kind = if contents.has_recording {
    :replacing(look_at_replaced(folder))
  } else {
    :replacing_nothing
  }

  file = new_draft(folder)
  Change { kind, folder, lock, catalog: Catalog {}, file }
}

// Opening the block file to write refuses one that's read-only, or a symbolic link.
fn look_at_replaced(folder: io.Folder) -> Seen {
  blocks = if open_blocks_to_write(folder) is some(replaced) { replaced.stat() } else { none }
  Seen { blocks, catalog: catalog_checksum(folder) }
}

// Leaves a folder that has no recording with an empty block file.
fn clear_for_import(folder: io.Folder, contents: Contents) {
  if contents is :unfinished_import { folder.save(blocks_name, []) }

  // A short recording is all in its catalog, so its empty block file stays in case that comes back.
  // Opening it syncs the folder, so that a power cut can't leave the old blocks with no draft.
  _ = folder.open_to_write(blocks_name)
}

fn new_draft(folder: io.Folder) -> io.File {
  folder.remove(draft_catalog_name)
  folder.remove(staged_catalog_name)
  folder.remove(draft_blocks_name)
  folder.create_new(draft_blocks_name, replacing: blocks_name)
}

fn open_blocks_to_write(folder: io.Folder) -> io.File? {
  folder.open_to_write(blocks_name, create: false) catch io.Error { reason: :missing, .. } { none }
}

pub fn begin_append(path: Path) -> Change {
  folder = io.Folder.open_to_edit(path) catch io.Error { reason: :missing | :not_folder, .. } {
    fail RecordingError.missing
  }

  lock = folder.lock()
  saved = read_catalog(folder)

  // The next steps rename, remove and copy files on this catalog's word, so a wrong one has to be
  // refused first. They can't wait for the block file's lock, since they decide which file that is.
  check_fit(folder, saved)
  finish_or_drop_killed_change(folder, saved)
  found = open_blocks_to_write(folder) else fail RecordingError.missing_blocks
  file = unshared(found, saved, folder)

  // An append that began in another folder may still have the file, since that folder's lock stays
  // behind when its files are moved. They may also change during the wait, so they're checked
  // again.
  file.lock()
  check_in_place(file, blocks_name, folder)
  seen = Seen { blocks: file.stat(), catalog: saved.checksum }
  check_fit(folder, saved)
  seen.check(folder)

  tail = Tail(file, saved.catalog.block_bytes)
  if tail.start > saved.catalog.block_bytes { Log.line("overview: {unused_blocks_notice}") }

  Change { kind: :appending(seen, tail), folder, lock, catalog: saved.catalog, file }
}

// Fails unless the block file has the catalog's last block. No summary is above that one.
fn check_fit(folder: io.Folder, saved: SavedCatalog) {
  blocks = Reader(open_blocks(folder, saved) else fail RecordingError.missing_blocks)
  end = saved.catalog.block_bytes
  if blocks.size < end { fail RecordingError.short_blocks }
  if not has_top_blocks(blocks, saved.catalog, span => span.end_offset() == end) {
    fail RecordingError.other_blocks
  }
}

// A block file with another hard link may be another recording's too, so it's replaced by a copy
// of all that was saved in it.
fn unshared(take file: io.File, saved: SavedCatalog, folder: io.Folder) -> io.File {
  if file_details.metadata_of(file).links <= 1 { return file }
  seen = Seen { blocks: file.stat(), catalog: saved.checksum }
  size = size_without_tail(file, file.size(), saved.catalog.block_bytes)
  folder.stage_with(
    blocks_name,
    at: draft_blocks_name,
    fill: add => file.read_with(max_bytes: size, f: add),
  )
  seen.rename_if_unchanged(folder, draft_blocks_name, blocks_name)
  folder.open_to_write(blocks_name, create: false)
}

// Adds every line to the recording, or none of them.
pub fn Change.commit(take self, take lines: Source, pace: Pace = Pace {}) {
  // These are a pair, since a catalog is written by either call. Keep them alike.
  claim before io.Folder.save(_, _, saved, _, _) { may_write_catalog(saved, old @kind) }
  claim before io.Folder.stage(_, _, saved, _, _, _, _) { may_write_catalog(saved, old @kind) }

  // New files only take a recording's names once both are whole.
  claim before io.Folder.rename(_, _, _, _, _) {
    io.Folder.save returned _ or io.Folder.stage returned _
  }

  // A first import only saves a draft, and only renames once it has found that there's no catalog.
  claim before io.Folder.save(_, name, _, _, _) {
    if old @kind is :importing | :replacing_nothing { name == draft_catalog_name }
  }

  claim before io.Folder.rename(_, _, _, _, _) {
    if old @kind is :importing | :replacing_nothing {
      io.Folder.exists(_, catalog_name) returned false
    }
  }

  {
    catalog = @kind.add_lines(lines, take @catalog, @file, pace)
    if @kind.needs_samples() and not catalog.has_samples() { fail RecordingError.no_samples }
    @file.sync()
    check_in_place(@file, @kind.blocks_name(), @folder)
    match @kind {
      :importing | :replacing_nothing => {
        @folder.save(draft_catalog_name, encode_catalog(catalog))
        rename_drafts(@folder)
      }
      :appending(seen, tail) => extend_recording(@folder, @file, seen, tail, catalog)
      :replacing(seen) => replace_recording(@folder, seen, catalog)
    }
  } catch e {
    // If this fails, the next change does it.
    @kind.free_unused(@folder, @file) catch cause {
      Log.line("overview: couldn't free unused space: {cause}")
    }

    fail e
  }
}

spec fn may_write_catalog(saved: [u8], kind: Kind) -> Bool {
  // The blocks have been synced, after the last was written.
  ingest.add_lines returned _
    and (after ingest.add_lines returned _ { io.File.sync returned _ })
    // What's saved reads back as the catalog that the lines were added to.
    and (any ingest.add_lines returned catalog { holds_catalog(saved, catalog) })
    // A recording is never given up for input that holds no samples.
    and if kind.needs_samples() {
      any ingest.add_lines returned catalog { catalog.has_samples() }
    }
}

// An append's blocks go in its tail, and the others' go at the start of a draft.
fn Kind.add_lines(
  edit self,
  take lines: Source,
  take catalog: Catalog,
  file: io.File,
  pace: Pace,
) -> Catalog {
  if edit self is :appending(_, tail) {
    start = tail.start
    with Room = edit tail { ingest.add_lines(lines, catalog, file, start, pace) }
  } else {
    with Room = NoTail() { ingest.add_lines(lines, catalog, file, 0, pace) }
  }
}

fn Kind.free_unused(self, folder: io.Folder, file: io.File) {
  match self {
    :importing | :replacing(_) | :replacing_nothing => folder.remove(draft_blocks_name)
    :appending(_, tail) => {
      tail.discard(file)
      folder.remove(staged_catalog_name)
    }
  }
}

// The tail keeps its mark for as long as it can, so that a failure can still cut it off.
fn extend_recording(folder: io.Folder, file: io.File, seen: Seen, tail: Tail, catalog: Catalog) {
  stage_catalog(folder, encode_catalog(catalog))
  Seen { ..seen, blocks: file.stat() }.check(folder)
  tail.keep(file, catalog.block_bytes)
  finished = Seen { ..seen, blocks: file.stat() }
  file.sync()
  finished.rename_if_unchanged(folder, staged_catalog_name, catalog_name)
}

fn replace_recording(folder: io.Folder, seen: Seen, catalog: Catalog) {
  // It doesn't replace a recording that has been moved or copied in since it began.
  seen.check(folder)
  stage_catalog(folder, encode_catalog(catalog, is_pending: true))
  seen.rename_if_unchanged(folder, draft_blocks_name, pending_blocks_name)
  folder.rename(staged_catalog_name, catalog_name)
  settle(folder, catalog)
}

fn stage_catalog(folder: io.Folder, encoded: [u8]) {
  // Unlike a save, a rename would replace a catalog that's read-only.
  if folder.exists(catalog_name) { _ = folder.open_to_write(catalog_name, create: false) }
  folder.stage(catalog_name, encoded, at: staged_catalog_name)
}

fn rename_drafts(folder: io.Folder) {
  // Neither replaces a recording's file that has been moved in since the import began.
  named = folder.stat(blocks_name) else fail RecordingError.missing_blocks
  if named.size > 0 { fail folder.error(blocks_name, :changed) }
  if folder.exists(catalog_name) { fail RecordingError.exists }

  folder.rename(draft_blocks_name, blocks_name)
  folder.rename(draft_catalog_name, catalog_name)
}

fn read_catalog(folder: io.Folder) -> SavedCatalog {
  file = open_if_there(folder, catalog_name) else {
    // A reader has no lock, so an import may finish while it looks at the blocks.
    is_lost = has_lost_catalog(folder)
    open_if_there(folder, catalog_name) else {
      fail if is_lost { RecordingError.missing_catalog } else { RecordingError.missing }
    }
  }

  catalog_file.load(file) else fail RecordingError.damaged_catalog
}
