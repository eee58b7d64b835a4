// Reads a folder tree as a volume.
import io
import ./block { BlockSize }
import ./index { Source }
import ./seating
import ./urgency
import ./volume { Volume }

// This file, at the top of the tree, gives the urgency levels. It isn't broadcast.
const rules_name = "URGENCY"

const max_file_size = (1 << 32) - 1

pub data Unfit { message: Text }

pub fn read_volume(path: Path, block_size: BlockSize) -> Volume {
  claim if succeeds { result.block_size == block_size }

  // The volume has just the files that were read.
  claim if succeeds {
    any read_sources returned sources {
      is_permutation(result.files.map(file => file.source), sources)
    }
  }

  tree = io.Folder.open_to_read(path)
  sources = read_sources(tree) catch io.Error { reason: :too_large, path: name, .. } {
    fail Unfit { message: too_large(name) }
  }

  Volume(sources, block_size) catch e {
    fail Unfit {
      message: match e {
        index.NameTooLong(long) =>
          "{tree.name_of(long.path)}: names can have {long.max_size} bytes at this --block-size"
        seating.TooLarge(:file(name)) => too_large(tree.name_of(name))
        seating.TooLarge(:cycle) => "{tree.name}: a cycle must have under 2^32 slots"
      },
    }
  }
}

fn too_large(name: Str) -> Text { "{name}: a file must be under 4 GiB" }

spec fn is_broadcast(entry: io.Entry) -> Bool {
  entry.stat.kind is not :folder and entry.name != "URGENCY"
}

fn read_sources(tree: io.Folder) -> List<Source> {
  // Every file that the walk lists is kept, except the rules. That it lists them all is tested.
  claim if succeeds {
    any io.Folder.walk returned entries {
      result.map(source => source.path) == entries.filter(is_broadcast).map(entry => entry.name)
    }
  }

  // Each has the bytes that were read from its own path.
  claim if succeeds {
    every source in result {
      any io.Folder.read(path: path) returned contents {
        path == source.path and contents == source.contents
      }
    }
  }

  // Each has the level that the rules gave to its path.
  claim if succeeds {
    any urgency.assign(_, asked, _) returned given {
      every at, source in result {
        asked.get(at) == source.path and given.get(at) == source.urgency
      }
    }
  }

  entries = tree.walk(enter: _ => true)
  var paths = List<Text>(), folders = List<Text>(), rules = ""
  for at, entry in entries {
    invariant paths == entries[..at].filter(is_broadcast).map(each => each.name)

    if entry.stat.kind is :folder {
      folders.push(entry.name)
      continue
    }

    // Skipping a link would drop an advisory, and following one could broadcast a private file.
    if entry.stat.kind is not :file {
      fail Unfit { message: "{tree.name_of(entry.name)}: only files and folders can be broadcast" }
    }

    if entry.name == rules_name {
      rules = tree.read_text(rules_name, max_bytes: max_file_size)
    } else {
      paths.push(entry.name)
    }
  }

  levels = urgency.assign(rules, paths, folders) catch e {
    fail Unfit { message: "{tree.name_of(rules_name)}:{e.line_number}: {e.mistake.message}" }
  }

  var sources = List<Source>()
  for at, path in paths {
    contents = tree.read(path, max_bytes: max_file_size)
    sources.push(Source { path, urgency: levels[at], contents })
  }

  sources
}
