// Turns what a slot carries into the bytes that are sent.
part of volume

// Returns the bytes to send in a slot. Even an idle one points to the root page.
pub fn Volume.block_at(self, slot: Size) -> List<u8> {
  claim result.size == @block_size

  // The bytes tell the truth in this slot of any cycle.
  claim every now: Size {
    if @schedule.is_same_phase(slot, now) { @is_true_block(result, now) }
  }

  prove every now: Size {
    if @schedule.is_same_phase(slot, now) {
      @cargo_at(now) == @cargo_at(slot)
        and now % @schedule.frame_slots == slot % @schedule.frame_slots
    }
  } by {
    schedule.cycles_are_alike(@schedule, slot, now)
  }

  prove every now: Size {
    @is_next_root(now + @schedule.frame_slots - now % @schedule.frame_slots, now)
  }

  to_root = u32(@schedule.frame_slots - slot % @schedule.frame_slots)
  idle = Block { kind: :idle, edition: 0, number: 0, to_root, payload: [] }
  match @cargo_at(slot) {
    none => idle.encode(@block_size)
    some(:page(number)) => {
      payload = @page_at(number, slot)
      kind: block.Kind = if number == @root() { :root } else { :page }
      marked = edition.of_page(@index_edition, @pages[number].folder)
      Block { kind, edition: marked, number: u32(number), to_root, payload }.encode(@block_size)
    }
    some(:part(file, number)) => {
      room = block.payload_size(@block_size)
      payload = @files[file].source.contents[number * room..].first_items(room)
      Block {
        kind: :part,
        edition: @files[file].edition,
        number: u32(number),
        to_root,
        payload,
      }.encode(@block_size)
    }
  }
}

fn Volume.page_at(self, number: Size, slot: Size) -> List<u8> {
  claim every now: Size {
    every padded: List<u8> {
      if @schedule.is_same_phase(slot, now) and block.is_padding_of(padded, result) {
        @is_true_page(padded, number, now)
      }
    }
  }

  entries = @entries(number)
  payload = page.encode(entries, slot)
  prove every now: Size {
    every padded: List<u8> {
      if @schedule.is_same_phase(slot, now) and block.is_padding_of(padded, payload) {
        @is_true_page(padded, number, now)
      }
    }
  } by {
    cycle = @schedule.exact_cycle()
    page.pages_repeat(entries, slot, cycle, (now - slot).floor_div(cycle))
    page_is_true(self, number, entries, padded, now)
  }

  payload
}

fn Volume.entries(self, number: Size) -> List<page.Entry> {
  claim @are_true(result, @pages[number].entries)
  claim every entry in result { @schedule.exact_cycle() % entry.target.beat().period == 0 }

  @pages[number].entries.map(entry => page.Entry { name: entry.name, target: @target(entry.child) })
}

fn Volume.target(self, child: Child) -> Target {
  claim @is_true(result, child) and @schedule.exact_cycle() % result.beat().period == 0

  match child {
    :folder(number) => :folder(@link(number))
    :range(number) => :range(@link(number))
    :file(number) => {
      file = @files[number]
      size = u32(file.source.contents.size)
      timing = @schedule.track(file.head)
      prove every part in 0..file.blocks {
        every slot: Size {
          timing.falls_on(part, slot) == (@schedule.seat_at(slot) == file.seat(part))
        }
      } by {
        schedule.tracks_are_exact(@schedule, file.head, file.seat(part), timing, slot)
      }

      :file(Listing { edition: file.edition, size, track: timing })
    }
  }
}
