// Splits a tree's directories into pages of one block each. It doesn't know when any is sent.
import ./block { BlockSize }
import ./page
import ./spelling { Folder, PlainPath, is_folder_at }
import ./urgency { Urgency }

// A file to broadcast.
pub data Source { path: PlainPath, urgency: Urgency, contents: List<u8> }

// Each case holds a position, in the list of files or in the list of pages.
pub type Child = file(Size) | folder(Size) | range(Size)
pub data Entry { name: Text, child: Child }

pub data Page {
  folder: Folder,
  urgency: Urgency,  // that of the most urgent file that it leads to
  entries: List<Entry>,
}

pub data NameTooLong { path: Text, max_size: Size }

type Builder { block_size: BlockSize, pages: List<Page> = [] }

// Returns the pages. Each comes after all that it leads to, so the root is last.
pub fn build(files: [Source], block_size: BlockSize) -> List<Page> fails NameTooLong {
  require every i in 1..files.size { files[i - 1].path < files[i].path }
  claim if succeeds { result.size > 0 }

  var builder = Builder { block_size }
  _ = builder.add_folder("", files, 0)
  builder.pages
}

pub fn root_of(pages: [Page]) -> Size {
  require pages.size > 0

  // Other claims name the root by this function, so they rely on this one.
  claim result + 1 == pages.size

  pages.size - 1
}

// Adds the pages of a folder that holds `files`, which are numbered from `first`. Returns the
// number of its top page.
fn Builder.add_folder(edit self, folder: Folder, files: [Source], first: Size) -> Size {
  claim if succeeds { result < @pages.size }

  max_size = page.max_name_size(@block_size)
  var entries = List<(Entry, Urgency)>(), at = 0
  while at < files.size {
    (name, below) = files[at].path[folder.size..].cut('/')
    if name.size > max_size { fail NameTooLong { path: "{folder}{name}", max_size } }
    if below is none {
      entries.push((Entry { name, child: :file(first + at) }, files[at].urgency))
      at += 1
    } else {
      inner = spelling.subfolder(folder, name)
      end = at + files[at..].partition_point(file => file.path.starts_with(inner))
      top = @add_folder(inner, files[at..end], first + at)
      entries.push((Entry { name, child: :folder(top) }, @pages[top].urgency))
      at = end
    }
  }

  // The paths' order won't do, since "a.txt" comes before "a/b" but after "a".
  entries.sort_by(((entry, _)) => entry.name[..])
  @add_tree(folder, entries)
}

// Adds pages for the entries, then pages of ranges over those, and so on until one page is enough.
fn Builder.add_tree(edit self, folder: Folder, take entries: List<(Entry, Urgency)>) -> Size {
  claim result < @pages.size

  first = @pages.size
  @add_row(folder, entries)
  if @pages.size == first + 1 { return first }

  var ranges = List<(Entry, Urgency)>()
  for number in first..@pages.size {
    below = @pages[number]
    ranges.push((Entry { name: below.entries[0].name, child: :range(number) }, below.urgency))
  }

  @add_tree(folder, ranges)
}

fn Builder.add_row(edit self, folder: Folder, take entries: List<(Entry, Urgency)>) {
  empty = Page { folder, urgency: :background, entries: [] }
  var filling = copy empty, used = 0
  for (entry, level) in take entries {
    if used + entry.size() > block.payload_size(@block_size) {
      @pages.push(replace(edit filling, empty))
      used = 0
    }

    used += entry.size()
    filling.entries.push(entry)
    if Int(level) < Int(filling.urgency) { filling.urgency = level }
  }

  @pages.push(filling)
}

fn Entry.size(self) -> Size {
  @name.size + if @child is :file(_) { page.file_entry_size } else { page.link_entry_size }
}

// The pages that lead to a file, starting with the root.
pub data Route { pages: List<Size>, file: Size }

// Follows a path through the pages, as a receiver does through their bytes.
pub fn find(pages: [Page], path: Str) -> Route? {
  require pages.size > 0
  claim result?.file == file_from(pages, root_of(pages), path, 0)
  claim if result is some(route) { route.pages == route_from(pages, root_of(pages), path, 0) }

  names = path.split('/').list()
  var heard = List<Size>(), number: Size = root_of(pages), depth: Size = 0, folder = ""
  loop {
    invariant number < pages.size and depth < names.size and is_folder_at(folder, path, depth)
    invariant file_from(pages, number, path, depth) == file_from(pages, root_of(pages), path, 0)
    invariant heard + route_from(pages, number, path, depth)
      == route_from(pages, root_of(pages), path, 0)

    if pages[number].folder != folder { return none }
    heard.push(number)
    name = names[depth]
    is_last = depth == names.size - 1
    entry = try pages[number].entries.last_where(each => {
      if each.child is :range(_) { each.name <= name } else { each.name == name }
    })

    match entry.child {
      :range(below) if below < number => number = below
      :folder(below) if below < number and not is_last => {
        (number, depth) = (below, depth + 1)
        folder.add("{name}/")
      }
      :file(file) if is_last => return Route { pages: heard, file }
      else => return none
    }
  }
}

// ## Following a path, for the claims

pub spec fn below_root(pages: [Page]) -> [Page] { pages[..max(0, pages.size - 1)] }

pub spec fn Entry.covers(self, name: [u8]) -> Bool {
  if @child is :range(_) { @name.bytes <= name } else { @name.bytes == name }
}

// Where page `number` sends a reader who's looking for the path's name at this depth.
pub spec fn child_for(pages: [Page], number: Int, path: Str, depth: Int) -> Child? {
  name = try path.parts('/').get(depth)
  listed = try pages.get(number)
  if not is_folder_at(listed.folder, path, depth) { return none }
  listed.entries.last_where(entry => entry.covers(name))?.child
}

// The file that the reader comes to in the end.
pub spec fn file_from(pages: [Page], number: Size, path: Str, depth: Int) -> Size? {
  decreases number

  is_last = depth == path.parts('/').size - 1
  match child_for(pages, number, path, depth) {
    some(:range(below)) if below < number => file_from(pages, below, path, depth)
    some(:folder(below)) if below < number and not is_last =>
      file_from(pages, below, path, depth + 1)
    some(:file(file)) if is_last => file
    else => none
  }
}

// The pages that it hears on the way.
pub spec fn route_from(pages: [Page], number: Size, path: Str, depth: Int) -> List<Size> {
  decreases number
  claim result.size >= 1 and every heard in result { heard <= number }

  is_last = depth == path.parts('/').size - 1
  [number] + match child_for(pages, number, path, depth) {
    some(:range(below)) if below < number => route_from(pages, below, path, depth)
    some(:folder(below)) if below < number and not is_last =>
      route_from(pages, below, path, depth + 1)
    else => []
  }
}
