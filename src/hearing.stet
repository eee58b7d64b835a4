// One slot, as a watcher works through it.
import ./block { Block }
import ./edition
import ./lead { Lead, Reading }
import ./listener { Slot }
import ./page { Entry }
import ./shelf { MaxSize, Update }
import ./span { Span }

// What a watcher made of one slot.
pub data Turn {
  is_lost: Bool = false,
  has_read_page: Bool = false,
  has_timed_root: Bool = false,  // it learned when the root page comes
  updates: List<Update> = [],
  sleep: Int = 0,               // how many slots pass before it listens again
  is_last_miss: Bool = false,   // it stays awake from here on
  has_caught_up: Bool = false,  // it was staying awake, and is now up to date
}

// An undamaged block, and what has been made of it so far.
pub type Hearing {
  pub readonly now: Slot,
  pub readonly block: Block,
  pub readonly entries: List<Entry>,  // if it's a page
  pub turn: Turn = Turn {},
}

// Returns none for a damaged block, or for a malformed page, which is as good as lost.
pub fn hearing_of(now: Slot, bytes: [u8]) -> Hearing? {
  heard = try block.decode(bytes)
  if heard.kind is :part | :idle { return Hearing { now, block: heard, entries: [] } }
  entries = page.decode(heard.payload, now) catch _ { return none }
  Hearing { now, block: heard, entries }
}

// Reads the page in place of this lead's. Returns none if it's another folder's.
pub fn Hearing.read_for(self, wanted: Lead, watched: Span) -> Reading? {
  wanted.read(@block, @entries, watched)
}

// Whether any file that it announces has this block's edition, and is within the limit.
pub spec fn Hearing.is_sound(self, max_size: MaxSize?) -> Bool {
  every update in @turn.updates {
    if update.what is :new(contents) | :changed(contents) {
      @block.edition == edition.of_file(update.path, contents)
        and if max_size is some(limit) { contents.size <= limit }
    }
  }
}
