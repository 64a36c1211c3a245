// What a station sends besides its call sign.

import ./place { Division, parse_cq_zone, parse_itu_zone }

// What the rules can ask a station to send.
pub type Kind = cq_zone | itu_zone

pub fn Kind.division(self) -> Division {
  match self {
    :cq_zone => :cq_zone
    :itu_zone => :itu_zone
  }
}

// `area` is the zone's number.
pub data Exchange { kind: Kind, area: Int }

pub fn is_blank(sent: [u8]) -> Bool { sent.trim().is_empty() }

// Returns none unless the text is of this kind. Space around it is ignored.
pub fn parse(sent: [u8], kind: Kind) -> Exchange? {
  match kind {
    :cq_zone => Exchange { kind, area: try parse_cq_zone(sent.trim()) }
    :itu_zone => Exchange { kind, area: try parse_itu_zone(sent.trim()) }
  }
}
