// What the rules file and the prefix file have in common.

// Returns a file's lines, without the byte order mark that some editors put before the first.
pub fn lines(file: [u8]) -> List<[u8]> { (file.strip_prefix("\u{feff}") else file).lines() }
