// Editions are digests, so nobody has to remember to number them.
import sha256
import ./block { Edition }

// Returns the first 64 bits of the SHA-256 of the path, a zero byte and the contents.
pub fn of_file(path: Str, contents: [u8]) -> Edition {
  var hash = sha256.Sha256()
  hash.add(path)
  hash.add([0])
  hash.add(contents)
  hash.digest().load_be64(0)
}

expect of_file("a", "hi") == 0xea57e3ca46dec444  // This is sha256sum's answer.
