// One cycle's blocks, ready to transmit. This is also the file that `onair build` writes:
//
//   6 bytes   "ONAIR1"
//   2 bytes   block size, big-endian
//   4 bytes   number of slots, big-endian
//   ...       each slot's block
import ./block { BlockSize }
import ./volume { Volume }

const magic = "ONAIR1"
pub const header_size = 12

pub type SlotCount = Int where 1 <= it < 1 << 32

pub type Cycle {
  pub readonly block_size: BlockSize,
  pub readonly slots: SlotCount,
  pub readonly bytes: List<u8>,
} where bytes.size == header_size + slots * block_size

// Whether it tells the truth about the volume in every slot, as it's played round and round.
pub spec fn Cycle.plays(self, source: Volume) -> Bool {
  @block_size == source.block_size
    and @slots == source.schedule.exact_cycle()
    and every now: Size { source.is_true_block(@block_at(now), now) }
}

pub fn record(source: Volume) -> Cycle {
  claim result.plays(source)

  // It's the same once it's been saved and loaded.
  claim parse(result.bytes) == result

  slots: SlotCount = source.schedule.cycle_slots()
  var bytes = copy magic.bytes
  bytes.put_be16(u16(source.block_size))
  bytes.put_be32(u32(slots))
  bytes.reserve(slots * source.block_size)
  spec header = bytes
  for slot in 0..slots {
    invariant bytes.size == header_size + slot * source.block_size and bytes.starts_with(header)
    invariant every now: Size {
      start = header_size + now % slots * source.block_size
      if now % slots < slot {
        start + source.block_size <= bytes.size
          and source.is_true_block(bytes[start..start + source.block_size], now)
      }
    }

    bytes.extend(source.block_at(slot))
  }

  Cycle { block_size: source.block_size, slots, bytes }
}

// Returns none unless the header is right. The blocks are left for a receiver to check.
pub fn parse(take bytes: List<u8>) -> Cycle? {
  claim never panics

  (block_size, slots) = try parse_header(bytes)
  if bytes.size != header_size + slots * block_size { return none }
  Cycle { block_size, slots, bytes }
}

// Returns the size of the cycle that begins with this header.
pub fn stated_size(header: [u8]) -> Size? {
  claim never panics

  (block_size, slots) = try parse_header(header)
  header_size + slots * block_size
}

fn parse_header(bytes: [u8]) -> (BlockSize, SlotCount)? {
  if not bytes.starts_with(magic) { return none }
  (try BlockSize.of(try bytes.be16(6)), try SlotCount.of(try bytes.be32(8)))
}

pub fn Cycle.block_at(self, slot: Size) -> [u8] {
  claim never panics
  claim result.size == @block_size

  start = header_size + slot % @slots * @block_size
  @bytes[start..start + @block_size]
}
