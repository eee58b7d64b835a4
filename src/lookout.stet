// Reads the index for a receiver that's staying awake, and so hears its pages in any order.
import ./block { Block, Edition }
import ./edition { IndexEdition }
import ./page { Listing, Malformed }
import ./spelling { folder_at }

// What a page says of the path.
pub type Finding =
  | nothing
  | lead             // it links to the next page on the path
  | listed(Listing)  // it lists the file
  | absent           // it shows that there's no such file

pub type Lookout {
  pub readonly path: Text,
  parent_mark: u32,  // of the folder that would list the file

  // The pages that are sure to be on the path, by their edition and number, and which of the path's
  // names each is for. The root comes in every frame, and mustn't undo any of this.
  leads: Map<(Edition, u32), Size> = Map(),

  // The indexes in which those have led to the file's own page. Another page that seems to list it
  // there is for a folder that happens to have the same mark.
  traced: Set<IndexEdition> = Set(),
}
  claim every _, depth in @leads { depth < @path.parts('/').size }

pub fn Lookout.new(path: Str) -> Lookout {
  claim result.path == path

  Lookout { path, parent_mark: edition.folder_mark(spelling.parent_of(path)) }
}

pub fn Lookout.add_lead(edit self, sure_in: Edition, number: u32, depth: Size) {
  proved require depth < @path.parts('/').size

  @leads[(sure_in, number)] = depth
}

// Any page of the file's folder may list it. But only one that the root of its own index led to can
// show that there's no such file.
pub fn Lookout.read(edit self, heard: Block, now: Size) -> Finding fails Malformed {
  on_air = edition.index_of(heard.edition)
  sure_depth = if heard.kind is :root { 0 } else { @leads.get((heard.edition, heard.number)) }
  depth = sure_depth else return if @traced.has(on_air) { :nothing } else { @glance(heard, now) }

  names = @path.split('/').list()
  is_last = depth == names.size - 1
  match page.look_up(heard.payload, names[depth], now) {
    some(:range(link)) => @add_lead(heard.edition, link.number, depth)
    some(:folder(link)) if not is_last => {
      marked =
        edition.of_subfolder(heard.edition, folder_at(@path, depth), folder_at(@path, depth + 1))
      @add_lead(marked, link.number, depth + 1)
    }
    some(:file(listing)) if is_last => {
      @traced.add(on_air)
      return :listed(listing)
    }
    else => return :absent
  }

  :lead
}

// Reads a page that nothing has led to, going by its word for which folder it's for.
fn Lookout.glance(self, heard: Block, now: Size) -> Finding fails Malformed {
  // The top has no name to look up.
  if @path.is_empty() or edition.mark_of(heard.edition) != @parent_mark { return :nothing }

  names = @path.split('/').list()
  some(:file(listing)) =
    page.look_up(heard.payload, names[names.size - 1], now) else return :nothing
  :listed(listing)
}
