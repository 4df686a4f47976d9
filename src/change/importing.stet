// A first import writes both files as drafts, and then renames them, the catalog last. So blocks
// with no catalog are a recording that has lost it, unless the draft catalog describes just those.
part of change

pub fn begin_import(path: Path) -> Change {
  // It only replaces blocks that an unfinished import left, and only removes drafts.
  claim before io.Folder.save(_, _, _, _, _) { folder_contents.is_left_by_import returned true }
  claim before io.Folder.remove(_, name, _) {
    name == draft_catalog_name or name == staged_catalog_name or name == draft_blocks_name
  }

  // It never begins a replacement, nor anything at all in a folder where it finds a catalog.
  claim if succeeds { result.kind is :importing }
  claim if succeeds { io.Folder.exists(_, catalog_name) returned false }

  folder = io.Folder.open_or_create(path)
  lock = folder.lock()
  contents = contents_of(folder)
  match contents {
    :recording => fail RecordingError.exists
    :lost_catalog => fail RecordingError.missing_catalog
    :unfinished_import | :nothing => clear_for_import(folder, contents)
  }

  file = new_draft(folder)
  Change { kind: :importing, folder, lock, catalog: Catalog {}, file }
}

// Leaves a folder that has no recording with an empty block file.
fn clear_for_import(folder: io.Folder, contents: Contents) {
  if contents is :unfinished_import { folder.save(blocks_name, []) }

  // A short recording is all in its catalog, so its empty block file stays in case that comes back.
  // Opening it syncs the folder, so that a power cut can't leave the old blocks with no draft.
  _ = folder.open_to_write(blocks_name)
}

fn new_draft(folder: io.Folder) -> io.File {
  folder.remove(draft_catalog_name)
  folder.remove(staged_catalog_name)
  folder.remove(draft_blocks_name)
  folder.create_new(draft_blocks_name, replacing: blocks_name)
}

fn finish_import(folder: io.Folder, catalog: Catalog) {
  folder.save(draft_catalog_name, encode_catalog(catalog))

  // Neither rename replaces a recording's file that has been moved in since the import began.
  named = folder.stat(blocks_name) else fail RecordingError.missing_blocks
  if named.size > 0 { fail folder.error(blocks_name, :changed) }
  if folder.exists(catalog_name) { fail RecordingError.exists }

  folder.rename(draft_blocks_name, blocks_name)
  folder.rename(draft_catalog_name, catalog_name)
}
