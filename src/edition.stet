// Editions are digests, so nobody has to remember to number them.
import sha256
import ./block { Edition }
import ./spelling { Folder }

// Returns the first 64 bits of the SHA-256 of the path, a zero byte and the contents.
pub fn of_file(path: Str, contents: [u8]) -> Edition {
  var hash = sha256.Sha256()
  hash.add(path)
  hash.add([0])
  hash.add(contents)
  hash.digest().load_be64(0)
}

expect of_file("a", "hi") == 0xea57e3ca46dec444  // This is sha256sum's answer.

// The paths alone settle how the index is split into pages. So in volumes that share this edition,
// the page of one number has the same names, whatever the files' contents and levels are.
pub type IndexEdition = u32

pub fn of_index(paths: [Str]) -> IndexEdition {
  var hash = sha256.Sha256()
  for path in paths {
    hash.add(path)
    hash.add([0])
  }

  hash.digest().load_be32(0)
}

// Returns the index's edition, followed by 32 bits that say which folder the page is for.
pub fn of_page(index: IndexEdition, folder: Folder) -> Edition {
  claim index_of(result) == index and mark_of(result) == folder_mark(folder)

  (u64(index) << 32) + folder_mark(folder)
}

pub fn index_of(page: Edition) -> IndexEdition { u32(page >> 32) }

pub fn mark_of(page: Edition) -> u32 { u32.wrap(page) }

// A mark is a digest of the folder's own path, which has no slash at its end.
pub fn folder_mark(folder: Folder) -> u32 { u32.wrap(of_file(folder.trim_suffix("/"), [])) }
