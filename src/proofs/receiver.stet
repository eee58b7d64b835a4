// Why a receiver on a clear channel meets any goal that can be met. It always wakes for the very
// next block that it needs, so it never loses the time that it had.
part of receiver

// Whether a receiver that wakes in slot `now` is on its way to the goal, with time enough left.
pub spec fn Receiver.is_on_course(self, aim: Goal, now: Size) -> Bool {
  built = aim.built
  @is_after(aim) and match @state {
    :tuning_in => @file is none and aim.can_be_met(now)
    :awaiting_root =>
      @file is none and aim.can_be_met(now) and built.cargo_at(now) == :page(built.root())
    :awaiting_page(sure, _, depth) => @file is none
      and sure is some(id)
      and id.number < built.root()
      and id.index == built.index_edition
      and id.is_for(built.pages[id.number].folder)
      and is_at_page(aim, id.number, depth, now)
    :awaiting_part(timing, number) => @file is some(file)
      and is_collecting(aim, file, timing, now)
      and number < file.count
      and not file.has(number)
      and built.cargo_at(now) == :part(aim.number, number)
    :staying_awake(_) => false
  }
}

spec fn Receiver.is_after(self, aim: Goal) -> Bool {
  @path == aim.file().source.path and @block_size == aim.built.block_size
}

// Whether it has just heard the page that it needs.
spec fn Receiver.is_reading(self, aim: Goal, heard: Block, depth: Size, now: Size) -> Bool {
  @is_after(aim)
    and @file is none
    and is_at_page(aim, heard.number, depth, now)
    and aim.built.is_page_edition(heard.edition, heard.number)
    and aim.built.is_true_page(heard.payload, heard.number, now)
}

// Whether it has just heard a part of the file.
spec fn Receiver.is_keeping(self, aim: Goal, heard: Block, now: Size) -> Bool {
  @state is :awaiting_part(timing, _)
    and @is_collecting(aim, timing, now)
    and heard.kind is :part
    and heard.edition == aim.file().edition
    and heard.payload.size == block.payload_size(@block_size)
    and aim.built.cargo_at(now) == :part(aim.number, heard.number)
    and block.has_part_of(heard.payload, aim.file().source.contents, heard.number)
}

spec fn Receiver.is_collecting(self, aim: Goal, timing: Track, now: Int) -> Bool {
  @is_after(aim) and @file is some(file) and is_collecting(aim, file, timing, now)
}

// Whether the page that's sent now leads to the file, with time enough for the rest of the way.
spec fn is_at_page(aim: Goal, number: Size, depth: Size, now: Size) -> Bool {
  aim.built.cargo_at(now) == :page(number)
    and index.file_from(aim.built.pages, number, aim.file().source.path, depth) == aim.number
    and aim.has_time(aim.route_from(number, depth)[1..], now + 1)
}

// Whether all that's held and known of the file is true, with time enough for each missing part.
spec fn is_collecting(aim: Goal, file: Assembly, timing: Track, now: Int) -> Bool {
  file.edition == aim.file().edition
    and file.count == aim.file().blocks
    and file.part_size == block.payload_size(aim.built.block_size)
    and file.holds_only(aim.file().source.contents)
    and aim.built.is_true_track(timing, aim.number)
    and every part in 0..file.count { file.has(part) or aim.has_time_for(part, now) }
}

// Whether a step delivers the file, or else leaves the receiver on course.
pub spec fn Receiver.has_kept_course(self, aim: Goal, next: Next) -> Bool {
  match next {
    :wake_at(slot) => @is_on_course(aim, slot)
    :deliver(contents) => contents == aim.file().source.contents
    :no_such_file => false
  }
}

pub proof fn courses_end_in_time(radio: Receiver, aim: Goal, now: Size) {
  require radio.is_on_course(aim, now)
  claim now < aim.deadline

  match radio.state {
    :tuning_in | :awaiting_root =>
      goal.time_runs_out(aim, aim.route_from(aim.built.root(), 0), now, now)
    :awaiting_page(some(id), _, depth) =>
      goal.time_runs_out(aim, aim.route_from(id.number, depth)[1..], now + 1, now)
    :awaiting_page(none, _, _) | :awaiting_part(_, _) | :staying_awake(_) => {}
  }
}

// A receiver that wakes for the next airing of a page has all the time that there was.
proof fn first_airing_is_best(aim: Goal, number: Size, depth: Size, from: Size, slot: Size) {
  require aim.has_time(aim.route_from(number, depth), from)
  require every other: Size {
    if from <= other < slot { aim.built.cargo_at(other) != :page(number) }
  }

  claim aim.has_time(aim.route_from(number, depth)[1..], slot + 1)

  rest = aim.route_from(number, depth)[1..]
  prove every other: Size {
    if slot <= other and aim.has_time(rest, other + 1) { aim.has_time(rest, slot + 1) }
  }
}

// So does one that wakes for the missing part with the least delay.
proof fn first_part_is_best(
  aim: Goal,
  file: Assembly,
  timing: Track,
  from: Size,
  number: Size,
  slot: Size,
) {
  require is_collecting(aim, file, timing, from), number < file.count
  require slot == from + timing.delay(number, from)
  require every part in 0..file.count {
    file.has(part) or timing.delay(number, from) <= timing.delay(part, from)
  }

  claim is_collecting(aim, file, timing, slot)
    and aim.built.cargo_at(slot) == :part(aim.number, number)

  prove every part in 0..file.count {
    every other: Size {
      if from <= other and timing.falls_on(part, other) { from + timing.delay(part, from) <= other }
    }
  }
}

// Whether what a page said leads on to the file, with time enough for the rest of the way.
spec fn leads_on(aim: Goal, found: page.Target?, depth: Size, now: Size) -> Bool {
  is_last = depth == aim.file().source.path.parts('/').size - 1
  match found {
    some(:range(link)) => is_next_page(aim, link, depth)
    some(:folder(link)) => not is_last and depth < 1 << 56 and is_next_page(aim, link, depth + 1)
    some(:file(listing)) => is_last and is_listing_of(aim, listing, now)
    none => false
  }
}

spec fn is_next_page(aim: Goal, link: Link, depth: Size) -> Bool {
  link.number < aim.built.root()
    and Size.of(link.beat.first) is some(slot)
    and is_at_page(aim, link.number, depth, slot)
}

spec fn is_listing_of(aim: Goal, listing: Listing, now: Size) -> Bool {
  aim.built.is_true(:file(listing), :file(aim.number)) and aim.has_time([], now + 1)
}

proof fn true_pages_lead_on(
  aim: Goal,
  payload: [u8],
  number: Size,
  depth: Size,
  now: Slot,
  name: Str,
) {
  require is_at_page(aim, number, depth, now), aim.built.is_true_page(payload, number, now)
  require aim.file().source.path.parts('/').get(depth) == name.bytes
  claim page.look_up(payload, name, now) returns found and leads_on(aim, found, depth, now)

  rest = aim.route_from(number, depth)[1..]
  match page.look_up(payload, name, now) {
    some(:range(link)) => {
      prove index.child_for(aim.built.pages, number, aim.file().source.path, depth)
        == :range(link.number)
      links_are_soonest(aim, link, now + 1)
      first_airing_is_best(aim, link.number, depth, now + 1, link.beat.first)
    }
    some(:folder(link)) => {
      prove index.child_for(aim.built.pages, number, aim.file().source.path, depth)
        == :folder(link.number)
      links_are_soonest(aim, link, now + 1)
      first_airing_is_best(aim, link.number, depth + 1, now + 1, link.beat.first)
    }
    else => prove rest.is_empty()
  }
}

proof fn links_are_soonest(aim: Goal, link: Link, from: Size) {
  require aim.built.keeps(link.beat, :page(link.number)),
    from <= link.beat.first < from + link.beat.period
  require link.beat.first <= 1 << 56
  claim aim.built.cargo_at(link.beat.first) == :page(link.number)
  claim every other: Size {
    if from <= other < link.beat.first { aim.built.cargo_at(other) != :page(link.number) }
  }
}

// A receiver that has just tuned in either has the root page, or loses nothing by sleeping until
// it.
proof fn roots_are_awaited(aim: Goal, now: Slot, to_root: u32) {
  require aim.can_be_met(now), aim.built.is_next_root(now + to_root, now)
  claim if aim.built.cargo_at(now) == :page(aim.built.root()) {
    is_at_page(aim, aim.built.root(), 0, now)
  } else {
    aim.can_be_met(now + to_root)
  }

  root = aim.built.root()
  first_airing_is_best(
    aim,
    root,
    0,
    now,
    if aim.built.cargo_at(now) == :page(root) { now } else { now + to_root },
  )
}
