// The checksum of a page, or of a block that holds pages or changes.
import xxh

// This can't be a CRC, since those bytes are the user's. A CRC comes out the same for every record
// that ends in that same CRC, so it would take an old version of one for the new.
pub fn hash(contents: [u8]) -> u32 { u32.wrap(xxh.xxh64(contents)) }
