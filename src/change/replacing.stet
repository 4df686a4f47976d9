// Two files can't be replaced in one step. So to replace a recording, its new blocks wait under
// another name, and the step is to save a pending catalog, which says to look for them there first.
// Then they take the old blocks' name, and the catalog is saved again as an ordinary one.
part of change

// Begins an import that takes the place of any recording that's there, even a damaged one.
pub fn begin_replace(path: Path) -> Change {
  // Nothing carries over from the old catalog.
  claim if succeeds {
    result.catalog.channels.is_empty()
      and result.catalog.block_bytes == 0
      and result.kind.needs_samples()
  }

  claim if succeeds {
    io.Folder.sync returned _
      and after finish_or_drop_killed_change returned _ { io.Folder.sync returned _ }
  }

  folder = io.Folder.open_or_create(path)
  lock = folder.lock()
  contents = contents_of(folder)
  if not contents.has_recording { clear_for_import(folder, contents) }

  // The name for pending blocks can't be used again while a catalog, even after a power cut, says
  // to look there.
  found = read_catalog(folder) catch RecordingError(_) { none }
  if found is some(saved) {
    finish_or_drop_killed_change(folder, saved)
  } else {
    remove_unfinished_saves(folder)
  }

  folder.sync()

  kind: Kind = if contents.has_recording {
    :replacing(look_at_replaced(folder))
  } else {
    :replacing_nothing
  }

  file = new_draft(folder)
  Change { kind, folder, lock, catalog: Catalog {}, file }
}

// Opening the block file to write refuses one that's read-only, or a symbolic link.
fn look_at_replaced(folder: io.Folder) -> Seen {
  blocks = if open_blocks_to_write(folder) is some(replaced) { replaced.stat() } else { none }
  Seen { blocks, catalog: catalog_checksum(folder) }
}

fn finish_replacement(folder: io.Folder, seen: Seen, catalog: Catalog) {
  // It doesn't replace a recording that has been moved or copied in since it began.
  seen.check(folder)
  stage_catalog(folder, encode_catalog(catalog, is_pending: true))
  seen.rename_if_unchanged(folder, draft_blocks_name, pending_blocks_name)
  folder.rename(staged_catalog_name, catalog_name)
  settle(folder, catalog)
}
