// Changes a recording, all at once or not at all.
//
// A change writes its blocks where no saved catalog uses them, syncs them, and only then puts its
// catalog in place, in one step. So a crash leaves the old recording or the new one, and readers
// need no lock. This file has the steps that every change shares, and each part has how one kind
// begins and finishes. file_names.stet lists the files that they use.
import file_details
import io
import ./block_file { Reader }
import ./catalog { Catalog }
import ./catalog_file { SavedCatalog, encode_catalog, holds_catalog }
import ./file_names {
  blocks_name, catalog_name, draft_blocks_name, draft_catalog_name, pending_blocks_name,
  staged_catalog_name,
}
import ./folder_contents { Contents, contents_of, has_top_blocks }
import ./ingest { Pace, Source }
import ./moved_files { Seen, catalog_checksum, check_in_place }
import ./recording { RecordingError, open_blocks, read_catalog }
import ./recovery { finish_or_drop_killed_change, remove_unfinished_saves, settle }
import ./tail { NoTail, Room, Tail, size_without_tail }

part change/importing, change/appending, change/replacing

// An import, an append or a replacement. It keeps other changes out, and nobody sees it until it's
// committed.
pub type Change { kind: Kind, folder: io.Folder, lock: io.Lock, catalog: Catalog, file: io.File }

// `--replace` in a folder with no recording is `replacing_nothing`. It has no old blocks to keep
// until the new are whole, so it ends as an import does, but it still refuses input with no
// samples.
type Kind = importing | appending(Seen, Tail) | replacing(Seen) | replacing_nothing

// The file that a change writes its blocks to.
fn Kind.blocks_name(self) -> Str {
  match self {
    :appending(_, _) => blocks_name
    :importing | :replacing(_) | :replacing_nothing => draft_blocks_name
  }
}

fn Kind.needs_samples(self) -> Bool { self is :replacing(_) | :replacing_nothing }

// Adds every line to the recording, or none of them.
pub fn Change.commit(take self, take lines: Source, pace: Pace = Pace {}) {
  // These are a pair, since a catalog is written by either call. Keep them alike.
  claim before io.Folder.save(_, _, saved, _, _) { may_write_catalog(saved, old @kind) }
  claim before io.Folder.stage(_, _, saved, _, _, _, _) { may_write_catalog(saved, old @kind) }

  // New files only take a recording's names once both are whole.
  claim before io.Folder.rename(_, _, _, _, _) {
    io.Folder.save returned _ or io.Folder.stage returned _
  }

  // A first import only saves a draft, and only renames once it has found that there's no catalog.
  claim before io.Folder.save(_, name, _, _, _) {
    if old @kind is :importing | :replacing_nothing { name == draft_catalog_name }
  }

  claim before io.Folder.rename(_, _, _, _, _) {
    if old @kind is :importing | :replacing_nothing {
      io.Folder.exists(_, catalog_name) returned false
    }
  }

  {
    catalog = @kind.add_lines(lines, take @catalog, @file, pace)
    if @kind.needs_samples() and not catalog.has_samples() { fail RecordingError.no_samples }
    @file.sync()
    check_in_place(@file, @kind.blocks_name(), @folder)
    match @kind {
      :importing | :replacing_nothing => finish_import(@folder, catalog)
      :appending(seen, tail) => finish_append(@folder, @file, seen, tail, catalog)
      :replacing(seen) => finish_replacement(@folder, seen, catalog)
    }
  } catch e {
    // If this fails, the next change does it.
    @kind.free_unused(@folder, @file) catch cause {
      Log.line("overview: couldn't free unused space: {cause}")
    }

    fail e
  }
}

spec fn may_write_catalog(saved: [u8], kind: Kind) -> Bool {
  // The blocks have been synced, after the last was written.
  ingest.add_lines returned _
    and (after ingest.add_lines returned _ { io.File.sync returned _ })
    // What's saved reads back as the catalog that the lines were added to.
    and (any ingest.add_lines returned catalog { holds_catalog(saved, catalog) })
    // A recording is never given up for input that holds no samples.
    and if kind.needs_samples() {
      any ingest.add_lines returned catalog { catalog.has_samples() }
    }
}

// An append's blocks go in its tail, and the others' go at the start of a draft.
fn Kind.add_lines(
  edit self,
  take lines: Source,
  take catalog: Catalog,
  file: io.File,
  pace: Pace,
) -> Catalog {
  if edit self is :appending(_, tail) {
    start = tail.start
    with Room = edit tail { ingest.add_lines(lines, catalog, file, start, pace) }
  } else {
    with Room = NoTail() { ingest.add_lines(lines, catalog, file, 0, pace) }
  }
}

fn Kind.free_unused(self, folder: io.Folder, file: io.File) {
  match self {
    :importing | :replacing(_) | :replacing_nothing => folder.remove(draft_blocks_name)
    :appending(_, tail) => {
      tail.discard(file)
      folder.remove(staged_catalog_name)
    }
  }
}

fn stage_catalog(folder: io.Folder, encoded: [u8]) {
  // Unlike a save, a rename would replace a catalog that's read-only.
  if folder.exists(catalog_name) { _ = folder.open_to_write(catalog_name, create: false) }
  folder.stage(catalog_name, encoded, at: staged_catalog_name)
}

fn open_blocks_to_write(folder: io.Folder) -> io.File? {
  folder.open_to_write(blocks_name, create: false) catch io.Error { reason: :missing, .. } { none }
}
