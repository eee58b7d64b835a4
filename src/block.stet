// The bytes that are sent in one slot. Numbers are big-endian.
//
//   1 byte    kind: 0 for the index's root page, 1 for another page, 2 for part of a file, 3 idle
//   8 bytes   edition: the file's or the page's, as edition.stet says, or 0 if it's idle
//   4 bytes   number: which page of the index, or which part of the file
//   4 bytes   how many slots after this one the root page comes next
//   ...       payload, padded with zeros
//   4 bytes   CRC-32 of all that's above
import crc

must not panic

const header_size = 17
const checksum_size = 4

pub type BlockSize = Int where 64 <= it <= 65535
pub type Kind = root | page | part | idle

// Two editions are the same or they differ. Neither is the later one.
pub type Edition = u64

pub data Block { kind: Kind, edition: Edition, number: u32, to_root: u32, payload: [u8] }

pub fn payload_size(block_size: BlockSize) -> Size { block_size - header_size - checksum_size }

// Returns how many blocks a file takes. Even an empty one has a block, so that it's on the air.
pub fn part_count(file_size: u32, block_size: BlockSize) -> Size {
  max(1, Int(file_size).ceil_div(payload_size(block_size)))
}

// Whether `padded` is `bytes`, followed by nothing but zeros.
pub spec fn is_padding_of(padded: [u8], bytes: [u8]) -> Bool {
  padded.starts_with(bytes) and every at in bytes.size..padded.size { padded[at] == 0 }
}

// Whether a payload is the file's part of this number.
pub spec fn has_part_of(payload: [u8], file: [u8], number: Int) -> Bool {
  start = number * payload.size
  0 <= start <= file.size and is_padding_of(payload, file[start..].first_items(payload.size))
}

pub fn Block.encode(self, size: BlockSize) -> List<u8> {
  require @payload.size <= payload_size(size)
  claim result.size == size

  // It reads back.
  claim if @to_root > 0 {
    decode(result) is some(heard)
      and heard.kind == @kind
      and heard.edition == @edition
      and heard.number == @number
      and heard.to_root == @to_root
      and is_padding_of(heard.payload, @payload)
  }

  var bytes = List.filled(size, u8(0))
  bytes[0] = u8(Int(@kind))
  bytes.store_be64(1, @edition)
  bytes.store_be32(9, @number)
  bytes.store_be32(13, @to_root)
  bytes[header_size..header_size + @payload.size].copy_from(@payload)
  end = size - checksum_size
  checksum = crc.crc32(0, bytes[..end])
  bytes.store_be32(end, checksum)
  bytes
}

// Returns none if the block is damaged. The payload still has its padding.
pub fn decode(bytes: [u8]) -> Block? {
  claim terminates
  claim if result is some(heard) {
    heard.to_root > 0 and heard.payload.size == bytes.size - header_size - checksum_size
  }

  size = try BlockSize.of(bytes.size)
  end = size - checksum_size
  if crc.crc32(0, bytes[..end]) != bytes.load_be32(end) { return none }
  to_root = bytes.load_be32(13)
  if to_root == 0 { return none }

  Block {
    kind: try Kind.all.get(bytes[0]),
    edition: bytes.load_be64(1),
    number: bytes.load_be32(9),
    to_root,
    payload: bytes[header_size..end],
  }
}

// The payload of these bytes, if they're the part of this number in this edition of a file.
pub spec fn payload_of(bytes: [u8], edition: Edition, number: Int) -> [u8]? {
  if bytes.size > Size.max_items() { return none }
  heard = try decode(bytes)
  if heard.kind is :part and heard.edition == edition and heard.number == number {
    heard.payload
  } else {
    none
  }
}
