// A contact after the rules have been applied to it, but before it's compared with the log.

import ../definitions/scoring { has_no_duplicates }
import ./call_sign { CallSign }
import ./exchange { ExchangeStatus, Kind }
import ./place { Area }

pub type Mode = cw | phone | digital

// How widely a repeat limit or a multiplier applies. With neither, it covers the whole contest.
pub data Scope { is_per_band: Bool, is_per_mode: Bool }

// One part of the contest under some scope, such as 20 meters in any mode.
pub data Slot { band: Size?, mode: Mode? }

pub fn Scope.slot(self, band: Size, mode: Mode) -> Slot {
  Slot {
    band: if @is_per_band { band } else { none },
    mode: if @is_per_mode { mode } else { none },
  }
}

// Two contacts share a slot unless they differ in something that the scope names.
pub proof fn slots_follow_the_scope(scope: Scope, a: (Size, Mode), b: (Size, Mode)) {
  claim (scope.slot(a.0, a.1) == scope.slot(b.0, b.1))
    == ((a.0 == b.0 or not scope.is_per_band) and (a.1 == b.1 or not scope.is_per_mode))
}

// What the repeat limit counts. `call` is the name that all of the station's spellings share.
pub data Station { call: CallSign, slot: Slot }

// What an exchange is remembered by. Unlike a Station, it covers every band and mode.
pub data Sender { call: CallSign, kind: Kind }

pub data Multiplier { area: Area, value: Int, slot: Slot }

pub type Points = Int where it >= 0

pub type Entry {
  pub readonly station: Station,
  pub readonly points: Points,
  pub readonly exchange: ExchangeStatus,
  pub readonly multipliers: List<Multiplier>,
}
  claim has_no_duplicates(@multipliers)

pub fn Entry.new(
  take station: Station,
  points: Points,
  exchange: ExchangeStatus = :not_asked,
) -> Entry {
  Entry { station, points, exchange, multipliers: [] }
}

// Two rules may offer the same multiplier, and the entry then has it once.
pub fn Entry.offer(edit self, multiplier: Multiplier) { @multipliers.push_unique(multiplier) }
