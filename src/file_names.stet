// The six files that a recording's folder may have, and when each may be removed. All others are
// the user's own, apart from what an unfinished save of one of these has left.
import file_trees
import io

// Each channel's rate and topmost summaries. A change takes effect when its catalog gets this name.
// It's never removed, and only an append or a replacement puts another in its place.
pub const catalog_name = "overview.catalog"

// The blocks, which are never removed either. An append only cuts off a tail that still has its
// mark, and an import only empties the file if the draft catalog describes just what's in it. Only
// a replacement gives up saved blocks, once its own catalog has taken effect.
pub const blocks_name = "overview.blocks"

// A first import's catalog, until its last rename. It's what shows that blocks with no catalog are
// an unfinished import's, so an import or a replacement empties any such blocks before it removes
// this. An append leaves it.
pub const draft_catalog_name = "overview.catalog.draft"

// The blocks of an import or a replacement, or an append's copy of a block file that has another
// hard link. No saved catalog uses it, so any change may remove it.
pub const draft_blocks_name = "overview.blocks.draft"

// The catalog of an append or a replacement, until it takes effect. Any change may remove it, but
// one that removes pending blocks on the strength of it has to do that first.
pub const staged_catalog_name = "overview.catalog.staged"

// A replacement's finished blocks, until they take the old ones' name. They may be all of a
// recording's samples, so they're only removed if the catalog is an ordinary one and a pending one
// is still staged, which shows that they never took effect. A later replacement's take their place.
pub const pending_blocks_name = "overview.blocks.pending"

// Whether this is the hidden file of a killed save, which any change may remove. Those of the
// user's own files don't count.
pub fn is_unfinished_save(name: Str) -> Bool {
  (target, _) = name.trim_prefix(".").trim_suffix(".saving~").cut_last('.')
  file_trees.is_unfinished(name)
    and (target == blocks_name or target == catalog_name or target == draft_catalog_name)
}

pub fn open_if_there(folder: io.Folder, name: Str) -> io.File? {
  folder.open(name) catch io.Error { reason: :missing, .. } { none }
}

pub type Holder = this_file | another_file | nothing

// Says what has the name now, which this file had when it was opened.
pub fn holder_of(name: Str, folder: io.Folder, file: io.File) -> Holder {
  named = folder.stat(name) else return :nothing
  if named.is_same_file(file.stat()) { :this_file } else { :another_file }
}
