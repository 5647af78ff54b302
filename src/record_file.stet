// The record as a file: a marker, the record's bytes, and then a checksum of both. Most damage to a
// position or a time still decodes, so it takes the checksum to notice it.
import bytes
import crc
import ./record { Record }

// The 2 names this framing, which came with the record's second layout. It isn't raised for a new
// layout, because a file with any other marker is taken for the first version's, which had none.
const marker = "fires 2\n"
const checksum_size = 4

pub fn encode(saved: Record) -> List<u8> {
  var contents = copy marker.bytes
  bytes.encode_to(saved, edit contents)
  contents.put_be32(crc.crc32c(0, contents))
  contents
}

// Returns none if the file is damaged.
pub fn decode(contents: [u8]) -> Record? {
  claim if result is not none and contents.starts_with(marker) {
    contents.be32(contents.size - 4) == crc.crc32c(0, contents[..contents.size - 4])
  }

  // The first version saved the bare record. A file whose marker is damaged doesn't decode as one.
  if not contents.starts_with(marker) { return bytes.try_decode<Record>(contents) }

  end = contents.size - checksum_size
  if end < marker.size or contents.be32(end) != crc.crc32c(0, contents[..end]) { return none }
  bytes.try_decode<Record>(contents[marker.size..end])
}

pub proof fn reads_back(saved: Record) { claim decode(encode(saved)) == saved }
