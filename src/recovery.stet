// Finishes or clears away what a killed change has left. The caller holds the folder's lock.
import io
import ./catalog { Catalog }
import ./catalog_file { SavedCatalog, encode_catalog }
import ./file_names {
  blocks_name, catalog_name, draft_blocks_name, is_unfinished_save, open_if_there,
  pending_blocks_name, staged_catalog_name,
}

// Finishes a replacement that was killed after it had saved its catalog, and frees the space of any
// change that was killed sooner. An append's tail is left for the next append to cut off.
pub fn finish_or_drop_killed_change(folder: io.Folder, saved: SavedCatalog) {
  claim before io.Folder.rename(_, _, _, _, _) { saved.is_pending and io.Folder.sync returned _ }

  if saved.is_pending {
    folder.sync()  // Otherwise a power cut could bring the old catalog back, but not its blocks.
    settle(folder, saved.catalog)
  } else if has_staged_replacement(folder) {
    folder.remove(pending_blocks_name, durable: false)
  }

  folder.remove(draft_blocks_name, durable: false)
  folder.remove(staged_catalog_name, durable: false)
  remove_unfinished_saves(folder)
}

// Without this sign that their catalog was never saved, pending blocks may just have lost it.
fn has_staged_replacement(folder: io.Folder) -> Bool {
  open_if_there(folder, staged_catalog_name) is some(file) and catalog_file.is_marked_pending(file)
}

// Turns a recording whose catalog is pending into an ordinary one, and so frees the old blocks.
pub fn settle(folder: io.Folder, catalog: Catalog) {
  if folder.exists(pending_blocks_name) { folder.rename(pending_blocks_name, blocks_name) }
  folder.save(catalog_name, encode_catalog(catalog))
}

// A save that's killed leaves a hidden file, which may be as large as the recording.
pub fn remove_unfinished_saves(folder: io.Folder) {
  for name in folder.list_names() {
    if is_unfinished_save(name) { folder.remove(name, durable: false) }
  }
}
