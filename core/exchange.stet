// What a station sends besides its call sign.

import ./place { Division, parse_cq_zone, parse_itu_zone }

// What the rules can ask a station to send.
pub type Kind = cq_zone | itu_zone | list(Size)

pub fn Kind.division(self) -> Division {
  match self {
    :cq_zone => :cq_zone
    :itu_zone => :itu_zone
    :list(list) => :list(list)
  }
}

// `area` is the number of the zone, or of the list's value.
pub data Exchange { kind: Kind, area: Int }

// One way to write a value from a list, in upper case.
pub data Spelling { list: Size, text: List<u8> }

// Every spelling in a contest's lists, and the number of the value that it spells.
pub type Spellings = Map<Spelling, Int>

pub fn is_blank(sent: [u8]) -> Bool { sent.trim().is_empty() }

// Returns none unless the text is of this kind. Its case and the space around it don't matter.
pub fn parse(sent: [u8], kind: Kind, spellings: Spellings) -> Exchange? {
  text = sent.trim()
  match kind {
    :cq_zone => Exchange { kind, area: try parse_cq_zone(text) }
    :itu_zone => Exchange { kind, area: try parse_itu_zone(text) }
    :list(list) => Exchange {
      kind,
      area: try spellings.get(Spelling { list, text: text.upper_ascii() }),
    }
  }
}
