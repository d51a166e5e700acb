// The envelope for saved state: little-endian 64-bit words, and then their CRC-32.
import crc

pub const word_count = 21
const body_size = 8 * word_count
pub const size = body_size + 4

// "gauge", and the layout's version. A copy with any other tag is refused, so change it only if
// copies that are already saved would be misread (see layout.stet).
pub const format_tag = 0x01_65_67_75_61_67

const tag_bytes = u64(format_tag).le_bytes()
const tag_checksum = crc.crc32(0, tag_bytes)

pub type Words = [Int; word_count]

pub fn seal(words: Words) -> [u8; size] {
  claim is_intact(result)
  claim every i in 0..word_count { word_at(result, i) == words[i] }

  var bytes = [u8(0); size]
  for i in 0..word_count {
    invariant every done in 0..i { word_at(bytes, done) == words[done] }

    bytes.store_le64(8 * i, u64.wrap(words[i]))
  }

  // What follows the tag is a whole number of the 16-byte blocks that the CRC is quickest on.
  first_sum = if words[0] == format_tag { tag_checksum } else { crc.crc32(0, bytes[..8]) }

  // A checksum that's continued from the first word's is that of the whole body.
  proof crc.crc32_of_concatenation(0, bytes[..8], bytes[8..body_size])
  prove if words[0] == format_tag { bytes[..8] == tag_bytes[..] }
  prove crc.crc32_of(0, tag_bytes) == tag_checksum
  prove first_sum == crc.crc32_of(0, bytes[..8])
  bytes.store_le32(body_size, crc.crc32(first_sum, bytes[8..body_size]))
  bytes
}

// Returns none if the bytes are damaged.
pub fn unseal(bytes: [u8]) -> Words? {
  claim (result is not none) == is_intact(bytes)
  claim if result is some(words) {
    every i in 0..word_count { words[i] == word_at(bytes, i) }
  }

  if bytes.size != size { return none }
  if bytes.load_le32(body_size) != crc.crc32(0, bytes[..body_size]) { return none }
  var words = [0; word_count]
  for i in 0..word_count { words[i] = Int.wrap(bytes.load_le64(8 * i)) }
  words
}

pub spec fn is_intact(bytes: [u8]) -> Bool {
  bytes.size == size and bytes.load_le32(body_size) == crc.crc32_of(0, bytes[..body_size])
}

pub spec fn word_at(bytes: [u8], i: Int) -> Int {
  require 0 <= i < word_count, bytes.size == size

  Int.wrap(bytes.load_le64(8 * i))
}

pub proof fn changed_byte_shows(bytes: [u8], at: Int, byte: u8) {
  require is_intact(bytes), 0 <= at < size, bytes[at] != byte

  claim not is_intact(bytes.with_item_at(at, byte))

  if at < body_size { crc.crc32_shows_change(0, bytes[..body_size], at, byte) }
}
