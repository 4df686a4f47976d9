// Tells a recording that has lost its catalog from what a killed import has left.
import io
import ./block_file { Damage, Reader }
import ./catalog { Catalog }
import ./catalog_file
import ./file_names {
  blocks_name, catalog_name, draft_catalog_name, open_if_there, pending_blocks_name,
}
import ./spans { Span }

pub table Contents  | has_recording: Bool {
  recording         | true
  lost_catalog      | true
  unfinished_import | false
  nothing           | false
}

// The caller has to hold the folder's lock.
pub fn contents_of(folder: io.Folder) -> Contents {
  if folder.exists(catalog_name) { return :recording }
  if has_pending_blocks(folder) { return :lost_catalog }
  blocks = filled_blocks(folder) else return :nothing
  if is_left_by_import(blocks, folder) { :unfinished_import } else { :lost_catalog }
}

// Says whether a folder with no catalog has a recording's blocks. This needs no lock, since blocks
// don't count if an import has started again and replaced them meanwhile.
pub fn has_lost_catalog(folder: io.Folder) -> Bool {
  has_pending_blocks(folder)
    or (filled_blocks(folder) is some(blocks)
      and not is_left_by_import(blocks, folder)
      and blocks.reopen(folder, blocks_name) is not none)
}

// These may be all the samples of a recording whose catalog is mislaid.
fn has_pending_blocks(folder: io.Folder) -> Bool {
  folder.stat(pending_blocks_name) is some(found) and found.size > 0
}

// Opens the block file, unless it's missing or empty.
fn filled_blocks(folder: io.Folder) -> Reader? {
  if (try folder.stat(blocks_name)).kind is not :file { return none }
  blocks = Reader(folder.open(blocks_name))
  if blocks.size > 0 { blocks } else { none }
}

// Whether these are the blocks of an import that stopped between its two renames. A draft alone
// doesn't show that, since another recording may have been copied in beside it.
fn is_left_by_import(blocks: Reader, folder: io.Folder) -> Bool {
  file = open_if_there(folder, draft_catalog_name) else return false
  draft = catalog_file.load(file) else return false

  // Each block has the checksums of those below it, so the topmost stand for all.
  draft.catalog.block_bytes == blocks.size and has_top_blocks(blocks, draft.catalog, _ => true)
}

// Whether the blocks of the catalog's topmost spans are there and intact, for each that's chosen.
pub fn has_top_blocks(blocks: Reader, catalog: Catalog, is_chosen: fn(Span) -> Bool) -> Bool {
  for _, channel in catalog.channels {
    for span in channel.track.top {
      if span.detail is not none and is_chosen(span) {
        _ = blocks.load(span) catch Damage(_) { return false }
      }
    }
  }

  true
}
