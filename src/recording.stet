// Opens a recording to read. It's a folder with a block file and a catalog, and change.stet alters
// those in such a way that a reader needs no lock.
import io
import ./block_file { Reader }
import ./catalog { Catalog }
import ./catalog_file { SavedCatalog }
import ./file_names { blocks_name, catalog_name, holder_of, open_if_there, pending_blocks_name }
import ./folder_contents { has_lost_catalog }

pub table RecordingError | message: LogLine {
  missing                | "there's no recording here"
  exists                 | "there's a recording here already, which append can add to, or --replace can replace"
  no_samples             | "--replace needs input that holds a sample, and this has none"
  missing_catalog        | "the catalog is missing, though the block file isn't empty"
  damaged_catalog        | "the catalog is damaged"
  missing_blocks         | "the block file is missing"
  short_blocks           | "the block file has been cut short"
  other_blocks           | "the catalog is another recording's, or else its last block is damaged"
}

pub data Recording { catalog: Catalog, blocks: Reader, folder: io.Folder }

pub fn open(path: Path) -> Recording {
  folder = io.Folder.open_to_read(path) catch io.Error { reason: :missing | :not_folder, .. } {
    fail RecordingError.missing
  }

  loop {
    // The catalog comes first, so that the file has all of its blocks, even during an append.
    saved = read_catalog(folder)
    found = open_blocks(folder, saved)

    // If another catalog has been saved meanwhile, these may be a replacement's blocks.
    if holder_of(catalog_name, folder, saved.file) is not :this_file { continue }
    file = take found else fail RecordingError.missing_blocks
    return Recording { catalog: saved.catalog, blocks: Reader(file), folder }
  }
}

pub fn read_catalog(folder: io.Folder) -> SavedCatalog {
  file = open_if_there(folder, catalog_name) else {
    // A reader has no lock, so an import may finish while it looks at the blocks.
    is_lost = has_lost_catalog(folder)
    open_if_there(folder, catalog_name) else {
      fail if is_lost { RecordingError.missing_catalog } else { RecordingError.missing }
    }
  }

  catalog_file.load(file) else fail RecordingError.damaged_catalog
}

pub fn open_blocks(folder: io.Folder, saved: SavedCatalog) -> io.File? {
  pending = if saved.is_pending { open_if_there(folder, pending_blocks_name) } else { none }
  pending else open_if_there(folder, blocks_name)
}

// Cores that share one open file slow each other's reads, so this opens it again if it still can.
pub fn Recording.with_own_reader<T: Owned, E>(self, use: fn(Reader) -> T fails E) -> T {
  own = @blocks.reopen(@folder, blocks_name) catch _ { none }
  if own is some(blocks) { use(blocks) } else { use(@blocks) }
}
