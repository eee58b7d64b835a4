// Splits a tree's directories into pages of one block each. It doesn't know when any is sent.
import ./block { BlockSize }
import ./page
import ./urgency { Urgency }

// A file to broadcast. Its path is relative to the volume, as in warnings/typhoon.txt.
pub data Source { path: Text, urgency: Urgency, contents: List<u8> }

// Each case holds a position, in the list of files or in the list of pages.
pub type Child = file(Size) | folder(Size) | range(Size)
pub data Entry { name: Text, child: Child }

pub data Page {
  folder: Text,      // empty for the top, and otherwise ending in a slash
  urgency: Urgency,  // that of the most urgent file that it leads to
  entries: List<Entry>,
}

// Whether this entry is the way to a name, unless a later one on its page is.
pub fn Entry.covers(self, name: [u8]) -> Bool {
  if @child is :range(_) { @name.bytes <= name } else { @name.bytes == name }
}

pub data NameTooLong { path: Text, max_size: Size }

type Builder { block_size: BlockSize, pages: List<Page> = [] }

// Returns the pages. Each comes after all that it leads to, so the root is last.
pub fn build(files: [Source], block_size: BlockSize) -> List<Page> fails NameTooLong {
  require every i in 1..files.size { files[i - 1].path < files[i].path }
  claim if succeeds { result.size > 0 }

  var builder = Builder { block_size }
  _ = builder.add_folder("", files, 0)
  builder.pages
}

// Adds the pages of a folder that holds `files`, which are numbered from `first`. Returns the
// number of its top page.
fn Builder.add_folder(edit self, folder: Str, files: [Source], first: Size) -> Size {
  claim if succeeds { result < @pages.size }

  max_size = page.max_name_size(@block_size)
  var entries = List<(Entry, Urgency)>(), at = 0
  while at < files.size {
    (name, below) = files[at].path[folder.size..].cut('/')
    if name.size > max_size { fail NameTooLong { path: "{folder}{name}", max_size } }
    if below is none {
      entries.push((Entry { name, child: :file(first + at) }, files[at].urgency))
      at += 1
    } else {
      inner = "{folder}{name}/"
      end = at + files[at..].partition_point(file => file.path.starts_with(inner))
      top = @add_folder(inner, files[at..end], first + at)
      entries.push((Entry { name, child: :folder(top) }, @pages[top].urgency))
      at = end
    }
  }

  // The paths' order won't do, since "a.txt" comes before "a/b" but after "a".
  entries.sort_by(((entry, _)) => entry.name[..])
  @add_tree(folder, entries)
}

// Adds pages for the entries, then pages of ranges over those, and so on until one page is enough.
fn Builder.add_tree(edit self, folder: Str, take entries: List<(Entry, Urgency)>) -> Size {
  claim result < @pages.size

  first = @pages.size
  @add_row(folder, entries)
  if @pages.size == first + 1 { return first }

  var ranges = List<(Entry, Urgency)>()
  for number in first..@pages.size {
    below = @pages[number]
    ranges.push((Entry { name: below.entries[0].name, child: :range(number) }, below.urgency))
  }

  @add_tree(folder, ranges)
}

fn Builder.add_row(edit self, folder: Str, take entries: List<(Entry, Urgency)>) {
  empty = Page { folder, urgency: :background, entries: [] }
  var filling = copy empty, used = 0
  for (entry, level) in take entries {
    if used + entry.size() > block.payload_size(@block_size) {
      @pages.push(replace(edit filling, empty))
      used = 0
    }

    used += entry.size()
    filling.entries.push(entry)
    if Int(level) < Int(filling.urgency) { filling.urgency = level }
  }

  @pages.push(filling)
}

fn Entry.size(self) -> Size {
  @name.size + if @child is :file(_) { page.file_entry_size } else { page.link_entry_size }
}
