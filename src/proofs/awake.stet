// The terms of the claims about a receiver that's staying awake.
part of receiver

pub spec fn Receiver.is_awake(self) -> Bool { @state is :staying_awake(_) }

spec fn Receiver.stays_awake(self, next: Next, now: Slot) -> Bool {
  if next is :wake_at(slot) { slot == now + 1 and @is_awake() }
}

pub spec fn Receiver.holds(self, marked: Edition, number: Int) -> Bool {
  @file is some(file) and file.edition == marked and file.has(number)
}

// Whether this part is of the edition that it last saw listed, and is held or is in `bytes`.
pub spec fn Receiver.is_offered(self, bytes: [u8], marked: Edition, number: Int) -> Bool {
  @file is some(file)
    and file.edition == marked
    and 0 <= number < file.count
    and (file.has(number)
      or (bytes.size == @block_size and block.payload_of(bytes, marked, number) is not none))
}

// Whether the step says that the parts were joined, or dropped for another edition.
pub spec fn Step.ends_an_edition(self) -> Bool {
  @next is :deliver(_) or @event is :spoiled | :replaced(_, _)
}
