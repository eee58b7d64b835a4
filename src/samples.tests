// Small volumes for tests. Their blocks are tiny, so a few files make a deep index.
import random
import ./block { BlockSize }
import ./channel { Channel, Conditions, Outcome, Reception }
import ./index { Source }
import ./shelf { MaxSize }
import ./urgency { Urgency }
import ./volume { Volume }

// There are few paths, so that two generated volumes share some.
pub table Place | path: Str {
  top           | "a.txt"
  other_top     | "z"
  inner         | "a/b"
  other_inner   | "a/c"
  deep          | "a/d/e"
  aside         | "m/b"
}

pub type SmallSize = Int where 0 <= it <= 400
pub data Sketch { place: Place, urgency: Urgency, size: SmallSize, salt: u8 }

// Files with different salts differ in every byte.
pub fn source(path: Str, level: Urgency, size: Size, salt: u8 = 0) -> Source {
  Source { path, urgency: level, contents: List.filled_by(size, i => u8(i % 251) +% salt) }
}

// No disk has two files of one path, or a file and a folder.
pub fn clashes(path: Str, others: [Text]) -> Bool {
  others.any(other => "{path}/".starts_with("{other}/") or other.starts_with("{path}/"))
}

pub fn volume_of(sketches: [Sketch], block_size: BlockSize = 64) -> Volume {
  var by_path = Map<Text, Source>()
  for sketch in sketches {
    by_path[sketch.place.path] = source(sketch.place.path, sketch.urgency, sketch.size, sketch.salt)
  }

  Volume(by_path.values(), block_size)
}

pub fn fits(contents: [u8], max_size: MaxSize?) -> Bool {
  limit = max_size else return true
  contents.size <= limit
}

pub fn truth(built: Volume, path: Str) -> Outcome {
  file = built.files.first_where(each => each.source.path == path) else return :no_such_file
  :delivered(file.source.contents)
}

// This also checks that the receiver didn't need its last digest to keep a mixed file out.
pub fn fetch(
  air: Channel,
  path: Str,
  start: Size,
  conditions: Conditions = Conditions {},
) -> Reception {
  var noise = random.new(start)
  air.fetch(path, start, conditions, edit noise, (_, step) => { expect step.event is not :spoiled })
}
