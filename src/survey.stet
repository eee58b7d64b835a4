// Reads the index for a watcher that's staying awake, and so hears its pages in any order.
import ./block { Block }
import ./edition { IndexEdition }
import ./lead { Lead, Reading }
import ./page { Entry }
import ./page_id { PageId, id_of }
import ./span { Span }

pub type Survey {
  // The pages that are sure to be watched. They outlast their turn on the air, since an edition
  // with the same paths may follow.
  leads: Map<PageId, Lead> = Map(),
  unread: Map<IndexEdition, Set<u32>> = Map(),
  rooted: Set<IndexEdition> = Set(),  // the indexes whose root page it has read
}

// Starts with the pages that the watcher's checks were waiting for.
pub fn Survey.new(awaited: [Lead]) -> Survey {
  var started = Survey {}
  for each in awaited {
    if each.trust is :traced { started.add_lead(each) }
  }

  started
}

fn Survey.add_lead(edit self, next: Lead) {
  if @leads.has(next.page) { return }
  @leads[next.page] = next
  @unread.get_or_insert(next.page.index, Set()).add(next.page.number)
}

// Returns none if nothing has led to the page.
pub fn Survey.read(edit self, heard: Block, entries: [Entry], watched: Span) -> Reading? {
  id = id_of(heard)
  if heard.kind is :root and @rooted.add(id.index) { @add_lead(lead.to_root(heard, watched)) }

  reading = try (try @leads.get(id)).read(heard, entries, watched)
  for (next, _) in reading.links { @add_lead(next) }

  @unread[id.index].swap_remove(id.number)
  reading
}

pub fn Survey.has_read_all_of(self, index: IndexEdition) -> Bool {
  @rooted.has(index) and @unread[index].is_empty()
}
