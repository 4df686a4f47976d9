// An append adds blocks in a tail, past all that were ever saved in the block file. It stages its
// catalog, and takes effect when that's renamed.
part of change

const unused_blocks_notice: LogLine =
  "keeping blocks that this catalog doesn't use, in case it's an older one or another recording's"

pub fn begin_append(path: Path) -> Change {
  folder = io.Folder.open_to_edit(path) catch io.Error { reason: :missing | :not_folder, .. } {
    fail RecordingError.missing
  }

  lock = folder.lock()
  saved = read_catalog(folder)

  // The next steps rename, remove and copy files on this catalog's word, so a wrong one has to be
  // refused first. They can't wait for the block file's lock, since they decide which file that is.
  check_fit(folder, saved)
  finish_or_drop_killed_change(folder, saved)
  found = open_blocks_to_write(folder) else fail RecordingError.missing_blocks
  file = unshared(found, saved, folder)

  // An append that began in another folder may still have the file, since that folder's lock stays
  // behind when its files are moved. Anything may happen during the wait, so check them again.
  file.lock()
  check_in_place(file, blocks_name, folder)
  seen = Seen { blocks: file.stat(), catalog: saved.checksum }
  check_fit(folder, saved)
  seen.check(folder)

  tail = Tail(file, saved.catalog.block_bytes)
  if tail.start > saved.catalog.block_bytes { Log.line("overview: {unused_blocks_notice}") }

  Change { kind: :appending(seen, tail), folder, lock, catalog: saved.catalog, file }
}

// Fails unless the block file has the catalog's last block. No summary is above that one.
fn check_fit(folder: io.Folder, saved: SavedCatalog) {
  blocks = Reader(open_blocks(folder, saved) else fail RecordingError.missing_blocks)
  end = saved.catalog.block_bytes
  if blocks.size < end { fail RecordingError.short_blocks }
  if not has_top_blocks(blocks, saved.catalog, span => span.end_offset() == end) {
    fail RecordingError.other_blocks
  }
}

// A block file with another hard link may be another recording's too, so it's replaced by a copy
// of all that was saved in it.
fn unshared(take file: io.File, saved: SavedCatalog, folder: io.Folder) -> io.File {
  if file_details.metadata_of(file).links <= 1 { return file }
  seen = Seen { blocks: file.stat(), catalog: saved.checksum }
  size = size_without_tail(file, file.size(), saved.catalog.block_bytes)
  folder.stage_with(
    blocks_name,
    at: draft_blocks_name,
    fill: add => file.read_with(max_bytes: size, f: add),
  )
  seen.rename_if_unchanged(folder, draft_blocks_name, blocks_name)
  folder.open_to_write(blocks_name, create: false)
}

// The tail keeps its mark for as long as it can, so that a failure can still cut it off.
fn finish_append(folder: io.Folder, file: io.File, seen: Seen, tail: Tail, catalog: Catalog) {
  stage_catalog(folder, encode_catalog(catalog))
  Seen { ..seen, blocks: file.stat() }.check(folder)
  tail.keep(file, catalog.block_bytes)
  finished = Seen { ..seen, blocks: file.stat() }
  file.sync()
  finished.rename_if_unchanged(folder, staged_catalog_name, catalog_name)
}
