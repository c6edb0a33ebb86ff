// The checksum of a page, or of a block that holds pages or changes. A checksum is of either kind:
// a hash, or the CRC that earlier releases used.
import bytes { Bytes }
import crc
import xxh

pub type Kind = crc | hash

// This can't be a CRC, since those bytes are the user's. A CRC comes out the same for every record
// that ends in that same CRC, so it would take an old version of one for the new.
pub fn hash(contents: [u8]) -> u32 { u32.wrap(xxh.xxh64(contents)) }

// A blank page's is 0 in either kind, so that a blank file can be sparse.
pub fn Kind.of_page(self, contents: [u8]) -> u32 {
  match self {
    :crc => page_crc(contents)
    :hash => page_hash(contents)
  }
}

// Comparing a page with this is many times faster than testing each byte.
const zeros = [u8(0); 65_536]

fn page_hash(page: [u8]) -> u32 {
  if page == zeros[..page.size] { 0 } else { hash(page) }
}

// CRC-32C without its inversions.
fn page_crc(page: [u8]) -> u32 { ~crc.crc32c(0xffff_ffff, page) }

// A write may be finished in a data file of either format, so it commits both kinds for each page.
// An earlier release committed only the CRC.
pub data PageChecksums { page: Size, crc: u32, hash: u32? = none }

// Control files have the CRC under the name that it had when it was the only kind.
pub PageChecksums is Bytes { crc as "checksum" }

pub fn PageChecksums.new(page: Size, contents: [u8]) -> PageChecksums {
  PageChecksums { page, crc: page_crc(contents), hash: page_hash(contents) }
}

pub fn PageChecksums.of_kind(self, kind: Kind) -> u32? {
  match kind {
    :crc => @crc
    :hash => @hash
  }
}
