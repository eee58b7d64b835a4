// Puts editions on a channel, for tests.
import ./channel { Channel }
import ./cycle { Cycle }
import ./volume { Volume }

// Editions that take turns, `gap` slots each, until the last change, whose edition stays.
pub data Season { volumes: List<Volume>, air: Channel }

pub fn Season.new(take volumes: List<Volume>, gap: Size, changes: Size) -> Season {
  Season { air: taking_turns(volumes.map(built => cycle.record(built)), gap, changes), volumes }
}

pub fn taking_turns(cycles: [Cycle], gap: Size, changes: Size) -> Channel {
  var air = Channel(cycles[0])
  for change in 1..=changes { air.switch_at(change * gap, cycles[change % cycles.size]) }
  air
}

pub fn Season.on_air(self, slot: Size) -> read Volume {
  @volumes[@air.edition_at(slot) % @volumes.size]
}
