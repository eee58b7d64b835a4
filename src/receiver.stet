// A receiver that wants one file. It knows only the block size and the bytes that it hears, and
// after each block it says when to turn the radio on again. If new editions keep spoiling its
// plans, it leaves the radio on.
part proofs/awake, proofs/receiver

import ./assembly { Assembly, History }
import ./beat { Beat }
import ./block { Block, BlockSize, Edition }
import ./edition
import ./goal { Goal }
import ./index
import ./listener { Event, Slot, last_slot, max_misses }
import ./lookout { Lookout }
import ./page { Link, Listing }
import ./page_id { PageId, id_of }
import ./spelling { PlainPath }
import ./track { Track }

type Misses = Int where 0 <= it < max_misses

pub type Next = wake_at(Size) | deliver(List<u8>) | no_such_file

pub data Step {
  event: Event,
  next: Next,
  is_last_miss: Bool = false,  // the receiver stays awake from here on
}

// `depth` is which of the path's names to look for on the page. `sure` is the page that's sure to
// be the one for that name, if any is known.
type State =
  | tuning_in  // it doesn't know when the root page comes
  | awaiting_root
  | awaiting_page(sure: PageId?, timing: Beat, depth: Size)
  | awaiting_part(track: Track, number: Size)
  | staying_awake(Lookout)

pub type Receiver {
  pub readonly path: Text,
  pub readonly block_size: BlockSize,
  state: State = :tuning_in,
  misses: Misses = 0,  // since it last gained a part

  // This outlives a return to the root, since a new volume may have the same edition of the file.
  file: Assembly? = none,

  // All that it has been given to hear.
  pub readonly history: ProofOnly<History> = proof_only(History { blocks: [] }),
}
  claim if @file is some(file) {
    file.came_from(@history)
      and file.part_size == block.payload_size(@block_size)
      and file.lacks_a_part()
  }
  claim match @state {
    :tuning_in | :awaiting_root | :staying_awake(_) => true
    :awaiting_page(_, timing, depth) => is_in_range(timing) and depth < @path.parts('/').size
    :awaiting_part(timing, _) => is_track_in_range(timing) and @file is not none
  }

spec fn is_in_range(timing: Beat) -> Bool {
  0 <= timing.first <= 2 * last_slot and timing.period < 1 << 32
}

spec fn is_track_in_range(timing: Track) -> Bool {
  is_in_range(timing.head) and timing.frame_slots < 1 << 32
}

// Whether each part of `contents` was heard in a block that had this edition.
pub spec fn Receiver.has_heard(self, contents: [u8], marked: Edition) -> Bool {
  assembly.is_joined_from(contents, marked, @history, block.payload_size(@block_size))
}

// Whether this block is in the history, if it's a part.
spec fn Receiver.was_heard(self, heard: Block) -> Bool {
  heard.kind is not :part or any bytes in @history.blocks {
    block.payload_of(bytes, heard.edition, heard.number) == heard.payload
  }
}

pub fn Receiver.new(path: PlainPath, block_size: BlockSize) -> Receiver {
  claim result.path == path and result.history.blocks.is_empty()
  claim every aim: Goal {
    every now: Size {
      is_wanted = aim.file().source.path == path and aim.built.block_size == block_size
      if is_wanted and aim.can_be_met(now) { result.is_on_course(aim, now) }
    }
  }

  Receiver { path, block_size }
}

pub fn Receiver.hear(edit self, now: Slot, bytes: [u8]) -> Step {
  claim @path == old @path
    and @block_size == old @block_size
    and @history.blocks == old @history.blocks + [bytes]

  // No bytes can crash it, hang it or send it back in time.
  claim never panics
  claim terminates
  claim if result.next is :wake_at(slot) { now < slot <= now + (1 << 32) }

  // Whatever is on the air, a file that's delivered is joined from blocks that were heard. They all
  // have one edition, and it's that of these very contents, at the path that was asked for.
  claim if result.next is :deliver(contents) {
    @has_heard(contents, edition.of_file(@path, contents))
  }

  // From its last miss until its answer, it never sleeps, and never passes up a part or forgets
  // one. It can't sit on a whole file either, since what it holds always lacks a part.
  claim if (old self).is_awake() or result.is_last_miss { @stays_awake(result.next, now) }
  claim every marked: Edition {
    every number: Int {
      if (old self).is_awake() and (old self).is_offered(bytes, marked, number) {
        @holds(marked, number) or result.ends_an_edition()
      }
    }
  }

  // On a clear channel, it meets any goal that can be met.
  claim every aim: Goal {
    if (old self).is_on_course(aim, now)
        and aim.built.is_true_block(bytes, now)
        and bytes.size == @block_size {
      @has_kept_course(aim, result.next)
    }
  }

  @history = proof_only(History { blocks: @history.blocks + [bytes] })
  heard = block.decode(bytes) else return @carry_on(now)
  if @state is :staying_awake(_) { return @overhear(now, heard) }

  before = @stage()
  step = @follow(now, heard)
  if not is_miss(step.event, heard, before, @stage()) { return step }
  if @misses + 1 < max_misses {
    @misses += 1
    return step
  }

  @stay_awake()
  Step { event: step.event, next: :wake_at(now + 1), is_last_miss: true }
}

// Returns how far along its path the block is that the receiver wakes for, or none if any will do.
fn Receiver.stage(self) -> Int? {
  match @state {
    :tuning_in | :staying_awake(_) => none
    :awaiting_root => 0
    :awaiting_page(_, _, depth) => 1 + depth
    :awaiting_part(_, _) => Int.max_value()
  }
}

// Whether a receiver woke for a certain block, and what it heard took it no further.
fn is_miss(event: Event, heard: Block, stage_before: Int?, stage_after: Int?) -> Bool {
  before = stage_before else return false
  match event {
    :stray | :unwanted => true
    :noise | :part(_) | :spoiled | :absent => false

    // The root is read whenever it's heard, though it may only lead back over old ground.
    :descended | :found(_, _) | :replaced(_, _) =>
      heard.kind is :root and stage_after is some(after) and after <= before
  }
}

fn Receiver.stay_awake(edit self) {
  var lookout = Lookout(@path)
  if @state is :awaiting_page(some(sure), _, depth) { lookout.add_lead(sure, depth) }

  @state = :staying_awake(lookout)
}

// Uses any block that helps, as a receiver does while it's staying awake.
fn Receiver.overhear(edit self, now: Slot, heard: Block) -> Step {
  proved require @state is :staying_awake(_) and @was_heard(heard)

  if @file is some(file) and file.accepts(heard) and not file.has(heard.number) {
    return @keep_part(now, heard)
  }

  if heard.kind is :part | :idle { return Step { event: :unwanted, next: :wake_at(now + 1) } }
  :staying_awake(lookout) = edit @state else panic("it's staying awake")
  finding = lookout.read(heard, now) catch _ { return @carry_on(now) }
  event: Event = match finding {
    :nothing => :unwanted
    :lead => :descended
    :listed(listing) => @note_listing(listing)
    :absent => return Step { event: :absent, next: :no_such_file }
  }

  Step { event, next: :wake_at(now + 1) }
}

// Goes on along the path, as a receiver does while it sleeps between blocks.
fn Receiver.follow(edit self, now: Slot, heard: Block) -> Step {
  proved require heard.to_root > 0 and @was_heard(heard)
  claim if result.next is :wake_at(slot) { now < slot <= now + (1 << 32) }

  // On a clear channel it keeps its course, and never misses.
  claim every aim: Goal {
    if (old self).is_on_course(aim, now)
        and aim.built.tells_truth(heard, now)
        and heard.payload.size == block.payload_size(@block_size) {
      @has_kept_course(aim, result.next)
        and not is_miss(result.event, heard, (old self).stage(), @stage())
    }
  }

  prove every aim: Goal {
    if aim.can_be_met(now) and aim.built.tells_truth(heard, now) {
      if heard.kind is :root {
        is_at_page(aim, heard.number, 0, now)
      } else {
        aim.can_be_met(now + heard.to_root)
      }
    }
  } by {
    roots_are_awaited(aim, now, heard.to_root)
  }

  // The root never comes in place of another block.
  prove every aim: Goal {
    if @is_on_course(aim, now) and aim.built.tells_truth(heard, now) and heard.kind is :root {
      @state is :tuning_in | :awaiting_root
    }
  }

  if heard.kind is :root { return @read_page(now, heard, 0, is_sure: true) }

  match @state {
    :tuning_in | :awaiting_root | :staying_awake(_) => {}
    :awaiting_page(sure, _, depth) => {
      if heard.kind is :page {
        return @read_page(now, heard, depth, is_sure: sure == id_of(heard))
      }
    }
    :awaiting_part(_, number) => {
      if heard.number == number and @listed_file().accepts(heard) { return @keep_part(now, heard) }
    }
  }

  // Either the receiver has just tuned in, or a new volume has made its times useless.
  @start_over(now, heard)
}

fn Receiver.start_over(edit self, now: Slot, heard: Block) -> Step {
  Step { event: :stray, next: @await_root(now, heard) }
}

// A lost block says nothing about the schedule, so the receiver keeps to the times that it has.
fn Receiver.carry_on(edit self, now: Slot) -> Step {
  Step { event: :noise, next: @keep_waiting(now) }
}

fn Receiver.keep_waiting(edit self, now: Slot) -> Next {
  claim every aim: Goal {
    if old @state is :awaiting_part(timing, _) and (old self).is_collecting(aim, timing, now + 1) {
      @has_kept_course(aim, result)
    }
  }

  match @state {
    :tuning_in | :awaiting_root => {
      @state = :tuning_in
      :wake_at(now + 1)
    }
    :awaiting_page(_, timing, _) => :wake_at(timing.next(now + 1))
    :awaiting_part(timing, _) => @await_part(now, timing)
    :staying_awake(_) => :wake_at(now + 1)
  }
}

// If the index has changed, the page may not be the one for this name. Any page of the right folder
// is still followed, or editions that came faster than pages would keep the file out of reach. But
// only a page that `is_sure` can show that there's no such file.
fn Receiver.read_page(edit self, now: Slot, heard: Block, depth: Size, is_sure: Bool) -> Step {
  proved require depth < @path.parts('/').size
  claim result.next is not :deliver(_)
  claim if is_sure { result.event is not :stray | :unwanted }
  claim every aim: Goal {
    if is_sure and (old self).is_reading(aim, heard, depth, now) {
      @has_kept_course(aim, result.next)
    }
  }

  names = @path.split('/').list()
  id = id_of(heard)
  if not is_sure and not id.is_for(spelling.folder_at(@path, depth)) {
    return @start_over(now, heard)
  }

  is_last = depth == names.size - 1
  name = names[depth]
  prove every aim: Goal {
    if @is_reading(aim, heard, depth, now) {
      page.look_up(heard.payload, name, now) returns found and leads_on(aim, found, depth, now)
    }
  } by {
    true_pages_lead_on(aim, heard.payload, heard.number, depth, now, name)
  }

  target = page.look_up(heard.payload, name, now) catch _ { return @carry_on(now) }
  match target {
    some(:range(link)) =>
      @descend(if is_sure { id.through_range(link) } else { none }, link.beat, depth)
    some(:folder(link)) if not is_last => {
      folder = spelling.folder_at(@path, depth)
      below = id.through_folder(link, folder, spelling.subfolder(folder, name))
      @descend(below, link.beat, depth + 1)
    }
    some(:file(listing)) if is_last => @open(now, listing)
    _ if not is_sure => @start_over(now, heard)
    else => Step { event: :absent, next: :no_such_file }
  }
}

fn Receiver.descend(edit self, sure: PageId?, timing: Beat, depth: Size) -> Step {
  proved require is_in_range(timing) and depth < @path.parts('/').size

  @state = :awaiting_page(sure, timing, depth)
  Step { event: :descended, next: :wake_at(timing.first) }
}

fn Receiver.open(edit self, now: Slot, listing: Listing) -> Step {
  proved require is_track_in_range(listing.track)
  claim every aim: Goal {
    if @is_after(aim) and old @file is none and is_listing_of(aim, listing, now) {
      @has_kept_course(aim, result.next)
    }
  }

  event = @note_listing(listing)
  prove every aim: Goal {
    if @is_after(aim) and old @file is none and is_listing_of(aim, listing, now) {
      @is_collecting(aim, listing.track, now + 1)
    }
  }

  Step { event, next: @await_part(now, listing.track) }
}

fn Receiver.note_listing(edit self, listing: Listing) -> Event {
  if @file is none { @file = Assembly(listing.edition, listing.size, @block_size) }
  @listed_file().note_listing(listing, @block_size)
}

fn Receiver.keep_part(edit self, now: Slot, heard: Block) -> Step {
  proved require @file is some(file) and file.accepts(heard) and @was_heard(heard)
  claim if result.next is :deliver(contents) {
    @has_heard(contents, edition.of_file(@path, contents))
  }

  claim every aim: Goal {
    if (old self).is_keeping(aim, heard, now) { @has_kept_course(aim, result.next) }
  }

  @misses = 0
  edit file = @file else panic("a page has listed the file")
  match take file.keep(@path, heard) {
    :partial => {
      prove every aim: Goal {
        if (old self).is_keeping(aim, heard, now) {
          @state is :awaiting_part(timing, _) and @is_collecting(aim, timing, now + 1)
        }
      }

      Step { event: :part(heard.number), next: @keep_waiting(now) }
    }
    :whole(contents) => {
      (@file, @state) = (none, :tuning_in)
      Step { event: :part(heard.number), next: :deliver(contents) }
    }
    :spoiled => Step {
      event: :spoiled,
      next: if @state is :staying_awake(_) { :wake_at(now + 1) } else { @await_root(now, heard) },
    }
  }
}

fn Receiver.await_root(edit self, now: Slot, heard: Block) -> Next {
  @state = :awaiting_root
  :wake_at(now + heard.to_root)
}

// Sleeps until whichever missing part comes first. That needn't be the first in the file.
fn Receiver.await_part(edit self, now: Slot, timing: Track) -> Next {
  proved require is_track_in_range(timing)
  claim every aim: Goal {
    if (old self).is_collecting(aim, timing, now + 1) { @has_kept_course(aim, result) }
  }

  file = @listed_file()
  number = file.next_missing(timing.next_number(file.count, now + 1))
  @state = :awaiting_part(timing, number)
  slot = timing.beat(number).next(now + 1)
  prove every aim: Goal {
    if is_collecting(aim, file, timing, now + 1) {
      is_collecting(aim, file, timing, slot)
        and aim.built.cargo_at(slot) == :part(aim.number, number)
    }
  } by {
    first_part_is_best(aim, file, timing, now + 1, number, slot)
  }

  :wake_at(slot)
}

fn Receiver.listed_file(self) -> edit Assembly { @file else panic("a page has listed the file") }
