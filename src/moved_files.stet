// `mv` and `cp` take no lock, so a change checks a recording's files just before it alters them.
// An append's tail has a check of its own (tail.stet).
import io
import system { Stat }
import ./catalog_file
import ./file_names { blocks_name, catalog_name, holder_of, open_if_there }
import ./recording { RecordingError }

// A recording's block file and its catalog's checksum, as a change saw them.
pub data Seen { blocks: Stat?, catalog: u32? }

// Fails if either file has been moved, replaced or written to since.
pub fn Seen.check(self, folder: io.Folder) {
  if folder.stat(blocks_name) != @blocks { fail folder.error(blocks_name, :changed) }
  if catalog_checksum(folder) != @catalog { fail folder.error(catalog_name, :changed) }
}

// A durable rename would sync first, and so leave time for a copy after the check.
pub fn Seen.rename_if_unchanged(self, folder: io.Folder, synced_name: Str, to: Str) {
  @check(folder)
  folder.rename(synced_name, to, durable: false)
  folder.sync()
}

// It's none if there's no catalog.
pub fn catalog_checksum(folder: io.Folder) -> u32? {
  catalog_file.checksum_in(try open_if_there(folder, catalog_name))
}

// No lock stops someone from moving a block file away, or another one in.
pub fn check_in_place(file: io.File, name: Str, folder: io.Folder) {
  match holder_of(name, folder, file) {
    :this_file => {}
    :another_file => fail file.error(:changed)
    :nothing => fail RecordingError.missing_blocks
  }
}
