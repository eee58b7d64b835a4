// How far a watcher has fallen behind. It's up to date once it has read all of a check's pages
// since its last miss, and has the files that were unfinished then.
import ./listener { Slot }
import ./shelf { Shelf, Update }

type Stage =
  | reading_pages
  | pages_read             // the next `catch_up` lists the files that are unfinished
  | collecting(Set<Text>)  // those that are left

pub type Standing {
  pub readonly misses: Size = 0,  // since it last gained a part or was up to date
  last_miss: Slot = 0,
  stage: Stage = :reading_pages,
}

pub fn Standing.new() -> Standing { Standing {} }

// A plan from before the last miss may have been spoiled by the same change of edition, and the
// check that followed that miss makes up for it.
pub fn Standing.is_new_miss(self, planned_at: Slot) -> Bool { planned_at >= @last_miss }

pub fn Standing.count_miss(edit self, now: Slot) {
  @misses += 1
  (@last_miss, @stage) = (now, :reading_pages)
}

pub fn Standing.clear_misses(edit self) { @misses = 0 }

// A check that counts has ended, or a survey has read a whole index.
pub fn Standing.note_pages_read(edit self) {
  if @stage is :reading_pages { @stage = :pages_read }
}

// Takes in a slot's updates. If the watcher is now up to date, starts afresh and returns true.
pub fn Standing.catch_up(edit self, updates: [Update], files: Shelf) -> Bool {
  match edit @stage {
    :reading_pages => {}
    :pages_read => @stage = :collecting(Set.of(files.unfinished_paths()))
    :collecting(left) => for update in updates {
      if update.what is not :progress(_) { left.swap_remove(update.path) }
    }
  }

  is_up_to_date = @stage is :collecting(left) and left.is_empty()
  if is_up_to_date { (@misses, @stage) = (0, :reading_pages) }
  is_up_to_date
}
