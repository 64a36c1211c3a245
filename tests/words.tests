// A slow model of how an operator reads the parts of a call sign. It's written from NOTES.md and
// README.md, and calls none of the library's code.

import ../core/portable

// `kept` has every part but the tags, and `main` leaves out MM and AM too.
pub data Words { kept: List<Text> = [], main: List<Text> = [], is_afloat: Bool = false }

const letters = ascii_set_where(c => c is 'A'..='Z')
const digits = ascii_set_where(c => c is '0'..='9')

pub fn Words.new(call: Str) -> Words {
  var words = Words {}
  for at, word in call.split('/').list() {
    if at > 0 and word is "MM" | "AM" {
      words.is_afloat = true
      words.kept.push(word)
    } else if at == 0 or word == "" or word.find_in(digits) is not none {
      words.kept.push(word)
      words.main.push(word)
    }
  }

  words
}

pub fn Words.untagged(self) -> Text { @kept.join("/") }

pub fn Words.swapped(self) -> Text? {
  [first, second] = @kept else return none
  if @kept.all(word => word.find_in(digits) is not none) { "{second}/{first}" } else { none }
}

fn is_call(word: Str) -> Bool {
  word.size > 2 and word.find_in(digits) is not none and letters.has(word[word.size - 1])
}

pub fn Words.is_garbled(self) -> Bool {
  @main.size > 2 or @main.has("") or not @main.any(word => is_call(word))
}

// Returns the text whose longest prefix says where the station is.
pub fn Words.whereabouts(self) -> Text {
  if @is_garbled() { return @main[0] }

  // The sort is stable, so of two equal calls the second is the home call.
  [other, home] = @main.sorted_by(word => (is_call(word), word.size)) else return @main[0]
  if other.size > 1 or not digits.has(other[0]) { return other }
  suffix_at = home.trim_end_chars(letters).size
  "{home[..suffix_at - 1]}{other}{home[suffix_at..]}"
}

const sample_parts: List<Text> = [
  "", "P", "QRP", "MM", "AM", "6", "66", "W1", "1A", "EA8", "K1A", "VK9X", "7K1A", "K1A1",
]

test "every call sign of up to four sample parts is read as the model says" {
  var calls = sample_parts
  for _ in 0..3 {
    calls = sample_parts + calls.flat_map(call => sample_parts.map(word => "{call}/{word}"))
  }

  for call in calls {
    words = Words(call)
    expect portable.read(call) == portable.Reading {
      untagged: words.untagged().bytes,
      is_garbled: words.is_garbled(),
      is_at_sea_or_in_air: words.is_afloat,
      locator: words.whereabouts().bytes,
    }
  }
}
