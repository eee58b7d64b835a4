// Small volumes for tests. Their blocks are tiny, so a few files make a deep index.
import random
import ./block { Block, BlockSize }
import ./channel { Channel, Conditions, Outcome, Reception }
import ./edition
import ./index { Source }
import ./shelf { MaxSize }
import ./urgency { Urgency }
import ./volume { Volume }

// There are few paths, so that two generated volumes share some.
pub table Place | path: Str {
  top           | "a.txt"
  other_top     | "z"
  inner         | "a/b"
  other_inner   | "a/c"
  deep          | "a/d/e"
  aside         | "m/b"
}

pub type SmallSize = Int where 0 <= it <= 400
pub data Sketch { place: Place, urgency: Urgency, size: SmallSize, salt: u8 }

// Files with different salts differ in every byte.
pub fn source(path: Str, level: Urgency, size: Size, salt: u8 = 0) -> Source {
  Source { path, urgency: level, contents: List.filled_by(size, i => u8(i % 251) +% salt) }
}

// No disk has two files of one path, or a file and a folder.
pub fn clashes(path: Str, others: [Text]) -> Bool {
  others.any(other => "{path}/".starts_with("{other}/") or other.starts_with("{path}/"))
}

pub fn volume_of(sketches: [Sketch], block_size: BlockSize = 64) -> Volume {
  var by_path = Map<Text, Source>()
  for sketch in sketches {
    by_path[sketch.place.path] = source(sketch.place.path, sketch.urgency, sketch.size, sketch.salt)
  }

  Volume(by_path.values(), block_size)
}

// These two folders have the same mark, so every page of the one passes for a page of the other.
pub const twin = "t25182"
pub const other_twin = "t81869"

expect edition.folder_mark("{twin}/") == edition.folder_mark("{other_twin}/")

// Two editions in which each twin has a file named f, and a bulletin of another size moves them.
// The first twin's file has 300 bytes.
pub fn twin_editions(other_size: Size, other_salt: u8 = 0) -> List<Volume> {
  files = [
    source("{twin}/f", :normal, 300),
    source("{other_twin}/f", :normal, other_size, other_salt),
  ]
  [40, 140].map(size => Volume(files + [source("news", :critical, size)], 64))
}

// ## What's on the air

pub fn decoded(sent: [u8]) -> Block { block.decode(sent) else panic("a block was sent damaged") }

// Returns a slot's payload, with its padding.
pub fn payload_at(built: Volume, slot: Size) -> List<u8> {
  sent = built.block_at(slot)
  decoded(sent).payload
}

// Returns the first slot that has the page of this number.
pub fn slot_of_page(built: Volume, number: Size) -> Size {
  var slot = 0
  while built.cargo_at(slot) != :page(number) { slot += 1 }
  slot
}

// ## What a listener should get

pub fn is_watched(path: Str, watched: Str) -> Bool {
  watched == "" or "{path}/".starts_with("{watched}/")
}

pub fn fits(contents: [u8], max_size: MaxSize?) -> Bool {
  limit = max_size else return true
  contents.size <= limit
}

pub fn truth(built: Volume, path: Str) -> Outcome {
  file = built.files.first_where(each => each.source.path == path) else return :no_such_file
  :delivered(file.source.contents)
}

// This also checks that the receiver didn't need its last digest to keep a mixed file out.
pub fn fetch(
  air: Channel,
  path: Str,
  start: Size,
  conditions: Conditions = Conditions {},
) -> Reception {
  var noise = random.new(start)
  air.fetch(path, start, conditions, edit noise, (_, step) => { expect step.event is not :spoiled })
}
