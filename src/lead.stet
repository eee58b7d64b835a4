// Reads a page for a watcher, which wants every name in a span of paths.
import ./beat { Beat }
import ./block { Block }
import ./page { Entry, Listing }
import ./page_id { PageId, id_of }
import ./span { Span }
import ./spelling { Folder }

// How much a watcher knows of a page's place in the index, from most to least.
pub type Trust =
  | traced  // the root's own links led to it
  | marked  // so did those of a page that was known only by its mark
  | adrift  // it's somewhere in the folder, and so can't show that a name is missing

// A page to read, and the watched paths that it should account for.
pub data Lead { page: PageId, folder: Folder, paths: Span, trust: Trust }

// What a page says of the watched paths.
pub data Reading {
  page: PageId,
  is_sure: Bool,  // whether there's no file in the gaps
  files: List<(Text, Listing)>,
  links: List<(Lead, Beat)>,
  gaps: List<Span>,  // the lead's paths that no entry stands for
}

pub fn to_root(heard: Block, watched: Span) -> Lead {
  Lead { page: id_of(heard), folder: "", paths: watched, trust: :traced }
}

// For a page that nothing has led to, but which has this folder's mark.
pub fn by_mark(heard: Block, folder: Folder) -> Lead {
  Lead { page: id_of(heard), folder, paths: span.of_folder(folder), trust: :adrift }
}

// Returns none if the page is of no use in place of this one.
fn Lead.trust_in(self, heard: PageId) -> Trust? {
  if heard == @page { return @trust }
  if heard.is_for(@folder) { :adrift } else { none }
}

// Reads the page that came for this lead. Returns none if it's another folder's.
pub fn Lead.read(self, heard: Block, entries: [Entry], watched: Span) -> Reading? {
  // Only the very page that a sure link named is sure.
  claim if result is some(reading) and reading.is_sure {
    id_of(heard) == @page and @trust is not :adrift
  }

  id = id_of(heard)
  trust = try @trust_in(id)
  var files = List<(Text, Listing)>(), links = List<(Lead, Beat)>(), covered = List<Span>()
  for at, entry in entries {
    path = "{@folder}{entry.name}"
    paths = @span_of(path, entries, at).clipped(watched) else continue
    match entry.target {
      :file(listing) => files.push((path, listing))
      :range(link) => {
        below = id.through_range(link)
        links.push((Lead { page: below, folder: @folder, paths, trust }, link.beat))
      }
      :folder(link) => {
        folder = spelling.subfolder(@folder, entry.name)
        inner = Lead {
          page: id.through_folder(link, @folder, folder),
          folder,
          paths,
          trust: if trust is :traced { :traced } else { :marked },
        }

        links.push((inner, link.beat))
      }
    }

    covered.push(paths)
  }

  Reading { page: id, is_sure: trust is not :adrift, files, links, gaps: @paths.gaps(covered) }
}

// Returns the paths that one of a page's entries stands for, given its own.
fn Lead.span_of(self, path: Str, entries: [Entry], at: Size) -> Span {
  match entries[at].target {
    :file(_) => span.of_file(path)
    :folder(_) => span.of_folder("{path}/")
    :range(_) => {
      low = span.key_of(path)
      if entries.get(at + 1) is some(next) {
        return Span { low, high: span.key_of("{@folder}{next.name}") }
      }

      // The last range ends where the lead does, unless the page is from further along.
      Span { high: if low < @paths.high { @paths.high } else { span.of_folder(@folder).high }, low }
    }
  }
}
