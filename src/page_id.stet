// How a receiver or a watcher knows a page, so that it can tell whether it's the one that a link
// named.
import ./block { Block, Edition }
import ./edition { IndexEdition }
import ./page { Link }
import ./spelling { Folder }

// Pages that share this have the same names. Two indexes can share a digest, so it has the
// folder's mark too.
pub data PageId { index: IndexEdition, number: u32, mark: u32 }

pub PageId is Ordered

pub fn PageId.new(marked: Edition, number: u32) -> PageId {
  PageId { index: edition.index_of(marked), number, mark: edition.mark_of(marked) }
}

pub fn id_of(heard: Block) -> PageId { PageId(heard.edition, heard.number) }

pub fn PageId.is_for(self, folder: Folder) -> Bool { @mark == edition.folder_mark(folder) }

// Returns the page that a range on this one leads to.
pub fn PageId.through_range(self, link: Link) -> PageId { PageId { ..self, number: link.number } }

// Returns the page that a subfolder's entry leads to, if this page is for `folder`. In a cycle from
// before pages had marks, they all have the same bits in place of one.
pub fn PageId.through_folder(self, link: Link, folder: Folder, subfolder: Folder) -> PageId {
  mark = if @is_for(folder) { edition.folder_mark(subfolder) } else { @mark }
  PageId { index: @index, number: link.number, mark }
}
