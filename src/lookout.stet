// Reads the index for a receiver that's staying awake, and so hears its pages in any order.
import ./block { Block }
import ./edition { IndexEdition }
import ./page { Listing, Malformed }
import ./page_id { PageId, id_of }
import ./spelling { folder_at }

// What a page says of the path.
pub type Finding =
  | nothing
  | lead             // it links to the next page on the path
  | listed(Listing)  // it lists the file
  | absent           // it shows that there's no such file

pub type Lookout {
  pub readonly path: Text,
  parent_mark: u32,  // of the folder that would list the file

  // The pages that are sure to be on the path, and which of the path's names each is for. The root
  // comes in every frame, and mustn't undo any of this.
  leads: Map<PageId, Size> = Map(),

  // The indexes in which those have led to the file's own page. Another page that seems to list it
  // there is for a folder that happens to have the same mark.
  traced: Set<IndexEdition> = Set(),
}
  claim every _, depth in @leads { depth < @path.parts('/').size }

pub fn Lookout.new(path: Str) -> Lookout {
  claim result.path == path

  Lookout { path, parent_mark: edition.folder_mark(spelling.parent_of(path)) }
}

pub fn Lookout.add_lead(edit self, id: PageId, depth: Size) {
  proved require depth < @path.parts('/').size

  @leads[id] = depth
}

// Any page of the file's folder may list it. But only one that the root of its own index led to can
// show that there's no such file.
pub fn Lookout.read(edit self, heard: Block, now: Size) -> Finding fails Malformed {
  id = id_of(heard)
  sure_depth = if heard.kind is :root { 0 } else { @leads.get(id) }
  depth = sure_depth else return if @traced.has(id.index) { :nothing } else { @glance(heard, now) }

  names = @path.split('/').list()
  is_last = depth == names.size - 1
  match page.look_up(heard.payload, names[depth], now) {
    some(:range(link)) => @add_lead(id.through_range(link), depth)
    some(:folder(link)) if not is_last => {
      below = id.through_folder(link, folder_at(@path, depth), folder_at(@path, depth + 1))
      @add_lead(below, depth + 1)
    }
    some(:file(listing)) if is_last => {
      @traced.add(id.index)
      return :listed(listing)
    }
    else => return :absent
  }

  :lead
}

// Reads a page that nothing has led to, going by its word for which folder it's for.
fn Lookout.glance(self, heard: Block, now: Size) -> Finding fails Malformed {
  // The top has no name to look up.
  if @path.is_empty() or id_of(heard).mark != @parent_mark { return :nothing }

  names = @path.split('/').list()
  some(:file(listing)) =
    page.look_up(heard.payload, names[names.size - 1], now) else return :nothing
  :listed(listing)
}
