// How paths and folders are spelled in a volume. What a user types is respelled once, by
// `plain_path`, and nothing after that has to allow for another spelling.

// Names with one slash between each two, as in warnings/typhoon.txt. The top is the empty path.
pub type PlainPath = Text where it.is_empty() or it.split('/').all(is_name)

// What comes before a name in its path, as in warnings/. The top is empty here too.
pub type Folder = Text where it.is_empty() or it.ends_with("/")

fn is_name(text: Str) -> Bool { text != "" and text != "." }

pub fn plain_path(typed: Str) -> PlainPath { typed.split('/').filter(is_name).join("/") }

// Returns the folder that the path would be, if it were one.
pub fn as_folder(path: PlainPath) -> Folder {
  if path.is_empty() { "" } else { "{path}/" }
}

pub fn subfolder(folder: Folder, name: Str) -> Folder {
  claim every path: Text {
    every depth: Size {
      if is_folder_at(folder, path, depth) and path.parts('/').get(depth) == name.bytes {
        is_folder_at(result, path, depth + 1)
      }
    }
  }

  "{folder}{name}/"
}

// Returns the folder that has the path's last name.
pub fn parent_of(path: Str) -> Folder { folder_at(path, path.split('/').list().size - 1) }

// Returns the folder that has the path's name at this depth.
pub fn folder_at(path: Str, depth: Size) -> Folder {
  claim is_folder_at(result, path, depth)

  var folder = ""
  for name in path.split('/').list().first_items(depth) { folder.add("{name}/") }

  folder
}

pub spec fn is_folder_at(folder: [u8], path: Str, depth: Int) -> Bool {
  folder == path.parts('/').first_items(max(0, depth)).flat_map(name => name + ['/'])
}
