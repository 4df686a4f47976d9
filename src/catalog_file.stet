// The format of a catalog's file.
import bytes
import crc
import io
import ./catalog { Catalog }

part proofs/batches

// The file is one of these lines, which have the same size, a checksum of the rest, and the encoded
// Catalog. A pending catalog is a replacement's, whose blocks may still have their pending name.
const signature = "overview recording 1\n"
const pending_signature = "overview replacing 1\n"

// While the file is open, no later catalog can have its identity.
pub data SavedCatalog { catalog: Catalog, is_pending: Bool, checksum: u32?, file: io.File }

// Returns none if it's damaged.
pub fn load(take file: io.File) -> SavedCatalog? {
  saved = file.read_all()
  catalog = try decode_catalog(saved)
  is_pending = saved.starts_with(pending_signature)
  SavedCatalog { catalog, is_pending, checksum: saved.le32(signature.size), file }
}

// Tells one catalog from another without reading it all.
pub fn checksum_in(file: io.File) -> u32? { (try file.read_exact(signature.size, 4)).le32(0) }

pub fn is_marked_pending(file: io.File) -> Bool {
  file.read_exact(0, pending_signature.size) is some(line) and line == pending_signature
}

pub spec fn holds_catalog(saved: [u8], catalog: Catalog) -> Bool {
  opaque

  at = signature.size + 4
  saved.size >= at
    and (saved[..signature.size] == signature or saved[..signature.size] == pending_signature)
    and saved.load_le32(signature.size) == crc.crc32c(0, saved[at..])
    and bytes.spells(saved[at..], catalog)
}

pub fn encode_catalog(catalog: Catalog, is_pending: Bool = false) -> List<u8> {
  claim holds_catalog(result, catalog)

  body = bytes.encode(catalog)
  first_line = if is_pending { pending_signature } else { signature }
  concat([first_line, crc.crc32c(0, body).le_bytes(), body])
}

fn decode_catalog(saved: [u8]) -> Catalog? {
  claim every catalog: Catalog {
    if holds_catalog(saved, catalog) { result == catalog }
  }

  rest = try (saved.strip_prefix(signature) else saved.strip_prefix(pending_signature))
  checksum = try rest.le32(0)
  body = rest[4..]
  if crc.crc32c(0, body) != checksum { return none }
  bytes.try_decode<Catalog>(body)
}
