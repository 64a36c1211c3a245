// How lines, call signs, exchanges and a factor are written, by definition. Only claims use this.

import ../core/exchange { Exchange, Values }
import ../core/rules_file { Line }
import ../core/terms { Factor }

// A byte order mark isn't part of the first line.
pub spec fn lines_of(file: [u8]) -> [[u8]] {
  lines_in(if file.starts_with([0xef, 0xbb, 0xbf]) { file[3..] } else { file })
}

// A line ends with LF, CR LF or a CR alone, and the last needs no ending.
pub spec fn lines_in(text: [u8]) -> [[u8]] {
  decreases text.size

  if text.size == 0 { return [] }
  end = text.find_where(c => c is '\r' | '\n') else return [text]
  is_cr_lf = text[end] == '\r' and text.get(end + 1) == '\n'
  [text[..end]] + lines_in(text[end + (if is_cr_lf { 2 } else { 1 })..])
}

pub spec fn is_call_sign(text: [u8]) -> Bool {
  text.trim().size > 0 and every c in text.trim() { c is 'A'..='Z' | 'a'..='z' | '0'..='9' | '/' }
}

// Two spellings are one call sign if they differ only in case and in the space around them.
pub spec fn canonical(text: [u8]) -> [u8] { text.trim().map(c => c.upper_ascii()) }

pub spec fn zone_up_to(highest: Int, text: [u8]) -> Int? {
  require text.size <= Size.max_items()

  number = try text.parse_digits(10)
  if 1 <= number <= highest { number } else { none }
}

pub spec fn is_shown_as(values: Values, exchange: Exchange, text: Text) -> Bool {
  match exchange.kind {
    :cq_zone | :itu_zone => text.bytes == signed_decimal(exchange.value)
    :list(_) => values.names.get(exchange.value) == text
  }
}

// With no factor line, the factor is 1.
pub spec fn is_factor_of(lines: [Line], factor: Factor) -> Bool {
  (factor == 1 or any line in lines { line.keyword == "factor" }) and every line in lines {
    if line.keyword == "factor" {
      line.words.size == 1 and hundredths_written(line.words[0]) == factor.units
    }
  }
}

// A number from 1 to 100, as digits, perhaps followed by a point and one or two more digits.
pub spec fn hundredths_written(word: [u8]) -> Int? {
  require word.size <= Size.max_items()

  point = word.find('.') else word.size
  whole = try word[..point].parse_digits(10)
  fraction = match word.size - point {
    0 => 0
    2 => 10 * try word[point + 1..].parse_digits(10)
    3 => try word[point + 1..].parse_digits(10)
    else => return none
  }

  if 100 <= 100 * whole + fraction <= 100 * 100 { 100 * whole + fraction } else { none }
}
