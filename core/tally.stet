// Keeps a log's running score, so that adding or valuing a contact takes a few lookups.

import ../definitions/scoring
import ./entry { Entry, Multiplier, Points, Sender, Station }
import ./exchange { Exchange }
import ./terms { Terms }

// The points or the score wouldn't fit in 64 bits.
pub data TooLarge {}

pub type Tally {
  pub readonly terms: Terms,
  pub readonly log: ProofOnly<List<Entry>> = proof_only([]),
  pub readonly contacts: Int = 0,
  pub readonly points: Points = 0,
  reached: Set<Multiplier> = Set(),
  times_worked: Map<Station, Int> = Map(),
  exchanges: Map<Sender, Exchange> = Map(),
}
  claim @contacts == scoring.contacts(@terms, @log)
  claim @points == scoring.points(@terms, @log)
  claim @reached.keys() == scoring.multipliers(@terms, @log)
  claim every station: Station {
    (@times_worked.get(station) else 0)
      == min(@log.count(entry => entry.station == station), @terms.limit)
  }
  claim every sender: Sender {
    @exchanges.get(sender) == scoring.remembered(@terms, @log, sender)
  }

pub fn Tally.new(terms: Terms) -> Tally { Tally { terms } }

pub fn Tally.multipliers(self) -> Size { @reached.size }

pub fn Tally.total(self) -> Int fails TooLarge {
  claim succeeds == scoring.fits_64_bits(@terms, @log)
  claim if succeeds { result == scoring.total(@terms, @log) }

  total_of(@terms, @points, @reached.size)
}

pub fn Tally.is_repeat(self, entry: Entry) -> Bool {
  claim result == scoring.is_repeat(@terms, @log, entry)

  (@times_worked.get(entry.station) else 0) >= @terms.limit
}

// Returns the exchange of the sender's latest entry that counted and had one of its kind.
pub fn Tally.remembered(self, sender: Sender) -> Exchange? {
  claim result == scoring.remembered(@terms, @log, sender)

  @exchanges.get(sender)
}

// What logging one more entry would add to the points, the multipliers and the total.
pub data Gain { points: Int, multipliers: Int, value: Int }

pub const no_gain = Gain { points: 0, multipliers: 0, value: 0 }

pub fn Tally.gain(self, entry: Entry) -> Gain fails TooLarge {
  proved require scoring.fits_64_bits(@terms, @log)

  claim succeeds == scoring.fits_64_bits(@terms, @log + [entry])
  claim if succeeds { scoring.is_gain(@terms, @log, @log + [entry], result) }

  if @is_repeat(entry) { return no_gain }
  multipliers = entry.multipliers.count(multiplier => not @reached.has(multiplier))
  spec before = scoring.multipliers(@terms, @log)
  spec fresh = entry.multipliers.filter(multiplier => not before.has(multiplier))
  prove scoring.multipliers(@terms, @log + [entry]) == before + fresh
  prove multipliers == fresh.size

  points_after = @points.checked_add(entry.points) else fail TooLarge {}
  total_after = total_of(@terms, points_after, @reached.size + multipliers)
  Gain { points: entry.points, multipliers, value: total_after - @total() }
}

pub fn Tally.add(edit self, entry: Entry) fails TooLarge {
  proved require @log.size < Int.max_value()

  claim @terms == old @terms
  claim succeeds == (scoring.points(@terms, old @log + [entry]) <= Int.max_value())
  claim if succeeds { @log == old @log + [entry] }

  edit times = @times_worked.get_or_insert(entry.station, 0)
  if times < @terms.limit {
    @points = @points.checked_add(entry.points) else fail TooLarge {}
    @contacts += 1
    times += 1
    reach(edit @reached, entry)
    if entry.exchange.used() is some(sent) {
      @exchanges.put(Sender { call: entry.station.call, kind: sent.kind }, sent)
    }
  }

  @log = proof_only(@log + [entry])
}

fn reach(edit reached: Set<Multiplier>, entry: Entry) {
  spec before = old reached.keys()
  claim reached.keys()
    == before + entry.multipliers.filter(multiplier => not before.has(multiplier))

  for at, multiplier in entry.multipliers {
    invariant reached.keys()
      == before + entry.multipliers[..at].filter(each => not before.has(each))

    reached.add(multiplier)
  }
}

fn total_of(terms: Terms, points: Int, multipliers: Int) -> Int fails TooLarge {
  before_factor = points.checked_mul(if terms.has_multipliers { multipliers } else { 1 })
    else fail TooLarge {}
  before_factor.mul_div(terms.factor.units, 100, :floor) else fail TooLarge {}
}
