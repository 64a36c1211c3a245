// What the rules file and the prefix file have in common.

const line_ends = ascii_set("\r\n")

// Returns a file's lines, without the byte order mark that some editors put before the first.
pub fn lines(file: [u8]) -> List<[u8]> {
  claim result == lines_of(file)

  var found = List<[u8]>(), rest = file.strip_prefix("\u{feff}") else file
  while not rest.is_empty() {
    invariant found + lines_in(rest) == lines_of(file)
    decreases rest.size

    end = rest.find_in(line_ends) else return found + [rest]
    found.push(rest[..end])
    rest = rest[end..].strip_prefix("\r\n") else rest[end + 1..]
  }

  found
}

// The terms that the claims use.

// A byte order mark isn't part of the first line.
pub spec fn lines_of(file: [u8]) -> [[u8]] {
  lines_in(if file.starts_with([0xef, 0xbb, 0xbf]) { file[3..] } else { file })
}

// A line ends with LF, CR LF or a CR alone, and the last needs no ending.
spec fn lines_in(text: [u8]) -> [[u8]] {
  decreases text.size

  if text.size == 0 { return [] }
  end = text.find_where(c => c is '\r' | '\n') else return [text]
  is_cr_lf = text[end] == '\r' and text.get(end + 1) == '\n'
  [text[..end]] + lines_in(text[end + (if is_cr_lf { 2 } else { 1 })..])
}
