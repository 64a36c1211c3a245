// What the rules file and the prefix file have in common.

import ../definitions/notation { lines_in, lines_of }

const line_ends = ascii_set("\r\n")

// Returns a file's lines, without the byte order mark that some editors put before the first.
pub fn lines(file: [u8]) -> List<[u8]> {
  claim result == lines_of(file)

  var found = List<[u8]>(), rest = file.strip_prefix("\u{feff}") else file
  while not rest.is_empty() {
    invariant found + lines_in(rest) == lines_of(file)
    decreases rest.size

    end = rest.find_in(line_ends) else return found + [rest]
    found.push(rest[..end])
    rest = rest[end..].strip_prefix("\r\n") else rest[end + 1..]
  }

  found
}
