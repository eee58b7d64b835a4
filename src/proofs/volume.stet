// The spec's two promises about what a cycle carries.
part of volume

// Every part of every file is sent within any stretch that's as long as a cycle.
pub proof fn every_file_is_in_every_cycle(
  built: Volume,
  file: Size,
  part: Size,
  start: Size,
  slot: Size,
) {
  require file < built.files.size, part < built.files[file].blocks
  require slot == built.schedule.beat(built.files[file].seat(part)).next(start)
  claim start <= slot < start + built.schedule.cycle_slots()
  claim built.cargo_at(slot) == :part(file, part)

  schedule.every_block_is_in_every_cycle(built.schedule, built.files[file].seat(part), start, slot)
}

// No part of a more urgent file repeats less often than any part of a less urgent one.
pub proof fn urgent_parts_repeat_as_often(
  built: Volume,
  more: Size,
  less: Size,
  more_part: Size,
  less_part: Size,
  often: Beat,
  seldom: Beat,
) {
  require more < built.files.size, more_part < built.files[more].blocks
  require less < built.files.size, less_part < built.files[less].blocks
  require Int(built.files[more].source.urgency) <= Int(built.files[less].source.urgency)
  require often == built.part_beat(more, more_part), seldom == built.part_beat(less, less_part)
  claim built.keeps(often, :part(more, more_part)) and built.keeps(seldom, :part(less, less_part))
  claim often.period <= seldom.period

  // The more urgent file is in the same lane or an earlier one.
  schedule.earlier_lanes_repeat_as_often(
    built.schedule,
    built.files[more].head.lane,
    built.files[less].head.lane,
  )
}
