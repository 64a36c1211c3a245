// Scores an amateur radio contest's log, says what each of its lines earned, and says what each
// announced station would add to it.

// A panic would end the logging program in the middle of a contest.
must not panic

part laws, definitions/rulebook, proofs/contest

import ./core/atlas { Atlas }
import ./core/call_sign { CallSign }
import ./core/cty
import ./core/entry { Entry, Mode, Multiplier, Sender, Station }
import ./core/exchange { Exchange, ExchangeStatus, Kind, is_blank }
import ./core/place { Continent, Place }
import ./core/portable
import ./core/rules { Facts, Rules }
import ./core/rules_file
import ./core/tally { Gain, Tally, TooLarge, no_gain }
import ./definitions/call_parts
import ./definitions/cty_format
import ./definitions/listing {
  Site, as_listed, has_match, is_garbled, is_listed, is_located, is_nowhere, station_name,
  station_parts, wins,
}
import ./definitions/matching
import ./definitions/notation { canonical, is_call_sign }
import ./definitions/scoring

// A contest's rules and prefixes, compiled for one operator. No call changes it.
pub type Contest { rules: Rules, atlas: Atlas, own_station: CallSign }

pub type Source = rules | prefixes | own_call

// Why a contest can't be compiled. Lines count from 1, and 0 means the source as a whole.
pub data CompileError { source: Source, line: Int, message: Text }

// A line of the log, or an announced station. The call sign and the exchange may be in either case,
// and the exchange may be blank.
pub data Contact { call: [u8], hertz: Int, mode: Mode, exchange: [u8] = [] }

// Whether a contact counts, or else the first reason why it earns nothing.
pub type Verdict =
  | counts
  | bad_call
  | own_call
  | out_of_band
  | wrong_mode
  | unknown_region
  | bad_exchange
  | not_eligible
  | repeat

pub data Score {
  // How many of the log's contacts count.
  contacts: Int,
  points: Int,
  multipliers: Int,
  total: Int,
}

// The exchange that a contact is scored by. `text` is a zone's number, or a value's first spelling
// in capitals. It's remembered if it filled a blank, and otherwise it was given.
pub data ShownExchange { text: Text, is_remembered: Bool }

// What an announced station would earn if it were logged next. `index` is its position among the
// announcements. Only `counts`, `repeat` and `not_eligible` can come with an exchange, or be
// missing one.
pub data Prospect {
  index: Size,
  verdict: Verdict,
  gain: Gain,
  exchange: ShownExchange?,
  // An exchange is due, and none was given or remembered.
  is_exchange_missing: Bool,
}

pub data Ranking { score: Score, prospects: List<Prospect> }

// Each line is what that contact earned after those before it. Its `index` is its position in the
// log.
pub data CheckedLog { score: Score, lines: List<Prospect> }

// `region` is a name such as "Canary Islands", and `main_prefix` is what the rules call it.
pub data Location {
  region: Str,
  main_prefix: [u8],
  continent: Continent,
  cq_zone: Int,
  itu_zone: Int,
}

// Compiles the contents of a rules file and of a cty.dat prefix file. It keeps none of its
// arguments.
export fn Contest.compile(rules_text: [u8], prefixes_text: [u8], own_call: [u8]) -> Contest
    fails CompileError {
  // The contest has every region and entry of the prefix file, and no others.
  claim if succeeds {
    cty_format.is_read_from(result.atlas, notation.lines_of(prefixes_text))
  }

  claim if succeeds {
    result.atlas.ignores_starred == rules_file.ignores_starred_regions(rules_text)
  }

  claim if succeeds {
    result.own_station == station_name(result.atlas.listings, canonical(own_call))
  }

  claim if succeeds {
    is_call_sign(own_call) and not is_garbled(result.atlas.listings, canonical(own_call))
  }

  claim if succeeds { matching.are_apart(result.rules.bands) }
  claim if succeeds {
    notation.is_factor_of(rules_file.split_lines(rules_text), result.rules.factor)
  }

  atlas = cty.read(prefixes_text, rules_file.ignores_starred_regions(rules_text)) catch e {
    fail CompileError { source: :prefixes, line: e.line, message: e.message }
  }

  not_a_call = CompileError { source: :own_call, line: 0, message: "it isn't a call sign" }
  call = call_sign.parse(own_call) else fail not_a_call
  own_station = atlas.identify(call) else fail not_a_call

  home = atlas.locate(call) else {
    message = if portable.read(call).is_at_sea_or_in_air {
      "it's at sea or in the air, so it has no place"
    } else {
      "no prefix matches it"
    }

    fail CompileError { source: :own_call, line: 0, message }
  }

  compiled = rules_file.read(rules_text, atlas, home) catch e {
    fail CompileError { source: :rules, line: e.line, message: e.message }
  }

  Contest { rules: compiled, atlas, own_station }
}

// Returns where a call sign is, or none if it's garbled, at sea or in the air, or nothing matches
// it. The start of a call sign is looked up too, if it has no slash. The result's text belongs to
// the contest.
export fn Contest.locate(self, call: [u8]) -> Location? {
  spec listings = @atlas.listings
  spec ignores_starred = @atlas.ignores_starred
  claim (result is not none)
    == (is_call_sign(call)
      and not is_nowhere(listings, canonical(call))
      and has_match(listings, canonical(call), ignores_starred))

  // A listed full call sign overrides any prefix, in either order. Otherwise the longest prefix of
  // the part that says where the station is wins.
  claim if result is some(location) {
    any listing in listings {
      wins(listings, canonical(call), ignores_starred, listing)
        and @is_region_of(listing.site, location)
    }
  }

  // How regions are counted never changes a station's continent or zones.
  claim if result is some(location) {
    any listing in listings {
      wins(listings, canonical(call), false, listing)
        and listing.site.lies_at(location.continent, location.cq_zone, location.itu_zone)
    }
  }

  place = try @atlas.locate(try call_sign.parse(call))
  region = @atlas.regions[place.region]
  Location {
    region: region.name,
    main_prefix: region.code,
    continent: place.continent,
    cq_zone: place.cq_zone,
    itu_zone: place.itu_zone,
  }
}

// Scores a log, whose contacts are in the order in which they were made.
export fn Contest.score(self, log: [Contact]) -> Score fails TooLarge {
  claim succeeds == @fits_64_bits(log)
  claim if succeeds { @is_score_of(log, result) }
  claim if succeeds { @is_by_the_book(log, result) }

  proof entries_score_by_the_book(self, log)
  score_of(@tally(log))
}

// Scores a log, and ranks announced stations by what each would add to it, the most valuable first.
// Those that are worth the same stay in the order given.
export fn Contest.rank(self, log: [Contact], announced: [Contact]) -> Ranking fails TooLarge {
  claim succeeds
    == (@fits_64_bits(log) and every contact in announced { @fits_64_bits(log + [contact]) })
  claim if succeeds { @is_score_of(log, result.score) }
  claim if succeeds { @is_by_the_book(log, result.score) }

  // A station's predicted value is the exact change in score from logging it.
  claim if succeeds {
    every prospect in result.prospects {
      prospect.index < announced.size and @is_prospect_of(log, announced[prospect.index], prospect)
    }
  }

  // Every announcement is ranked once.
  claim if succeeds { result.prospects.size == announced.size }
  claim if succeeds {
    every index in 0..announced.size { result.prospects.any(prospect => prospect.index == index) }
  }

  claim if succeeds { is_ranked(result.prospects) }

  proof entries_score_by_the_book(self, log)
  so_far = @tally(log)
  score = score_of(so_far)
  var prospects = List<Prospect>()
  for index, contact in announced {
    invariant prospects.size == index
    invariant every i in 0..index {
      prospects[i].index == i and @is_prospect_of(log, announced[i], prospects[i])
    }

    ruling = @judge(so_far, contact, proof_only(log))
    prospects.push(@prospect(so_far, contact, ruling, index, proof_only(log)))
  }

  prospects.sort_with((a, b) => a.gain.value > b.gain.value)
  Ranking { score, prospects }
}

// Scores a log, and says what each of its contacts earned, in order.
export fn Contest.check(self, log: [Contact]) -> CheckedLog fails TooLarge {
  claim succeeds == @fits_64_bits(log)
  claim if succeeds { @is_score_of(log, result.score) }
  claim if succeeds { @is_by_the_book(log, result.score) }

  // Each line is valued as an announcement would be, after the lines before it.
  claim if succeeds {
    result.lines.size == log.size and every i in 0..log.size {
      result.lines[i].index == i and @is_prospect_of(log[..i], log[i], result.lines[i])
    }
  }

  // The lines add up to the score.
  claim if succeeds {
    result.lines.sum(line => line.gain.value) == result.score.total
      and result.lines.sum(line => line.gain.points) == result.score.points
      and result.lines.sum(line => line.gain.multipliers) == result.score.multipliers
  }

  proof entries_score_by_the_book(self, log)
  var so_far = Tally(@rules.terms()), lines = List<Prospect>()
  for index, contact in log {
    invariant so_far.terms == @rules.terms() and so_far.log == @entries(log[..index])
    invariant @fits_64_bits(log[..index])
    invariant lines.size == index
    invariant every i in 0..index {
      lines[i].index == i and @is_prospect_of(log[..i], log[i], lines[i])
    }

    invariant lines.sum(line => line.gain.value) == @total(log[..index])
    invariant lines.sum(line => line.gain.points) == scoring.points(so_far.terms, so_far.log)
    invariant lines.sum(line => line.gain.multipliers) == @reached(log[..index]).size

    prove log[..index + 1] == log[..index] + [contact]
    proof the_start_of_a_log_fits(self, log, index + 1)
    proof entries_of_one_more(self, log[..index], contact)
    ruling = @judge(so_far, contact, proof_only(log[..index]))
    lines.push(@prospect(so_far, contact, ruling, index, proof_only(log[..index])))
    if ruling is :accepted(entry) { so_far.add(entry) }
  }

  CheckedLog { score: score_of(so_far), lines }
}

fn score_of(tally: Tally) -> Score fails TooLarge {
  Score {
    contacts: tally.contacts,
    points: tally.points,
    multipliers: tally.multipliers(),
    total: tally.total(),
  }
}

fn Contest.tally(self, log: [Contact]) -> Tally fails TooLarge {
  claim if fails { not @fits_64_bits(log) }
  claim if succeeds {
    result.terms == @rules.terms() and result.log == @entries(log)
  }

  var tally = Tally(@rules.terms())
  for at, contact in log {
    // Each contact is judged against just those before it.
    invariant tally.terms == @rules.terms() and tally.log == @entries(log[..at])

    proof the_start_of_a_log_fits(self, log, at + 1)
    :accepted(entry) = @judge(tally, contact, proof_only(log[..at])) else continue
    tally.add(entry)
  }

  tally
}

fn Contest.prospect(
  self,
  so_far: Tally,
  contact: Contact,
  ruling: Ruling,
  index: Size,
  log: ProofOnly<[Contact]>,
) -> Prospect fails TooLarge {
  proved require so_far.terms == @rules.terms() and so_far.log == @entries(log)
  proved require @fits_64_bits(log)
  proved require @is_ruling_on(@counted(log), contact, ruling)

  claim succeeds == @fits_64_bits(log + [contact])
  claim if succeeds {
    result.index == index and @is_prospect_of(log, contact, result)
  }

  proof repeats_are_found(self, log, contact)
  proof exchanges_are_known(self, log, contact)
  (verdict, gain, status): (Verdict, Gain, ExchangeStatus) = match ruling {
    :refused(reason) => (reason, no_gain, :not_asked)
    :not_eligible(exchange) => (:not_eligible, no_gain, exchange)
    :accepted(entry) => {
      // An entry that earns something isn't a repeat, which saves looking it up again.
      earned = so_far.gain(entry)
      is_repeat = earned == no_gain and so_far.is_repeat(entry)
      (if is_repeat { :repeat } else { :counts }, earned, entry.exchange)
    }
  }

  Prospect {
    index,
    verdict,
    gain,
    exchange: @show(status),
    is_exchange_missing: status is :missing,
  }
}

fn Contest.show(self, status: ExchangeStatus) -> ShownExchange? {
  proved require if status.used() is some(exchange) { @rules.values.knows(exchange) }

  ShownExchange {
    text: @rules.values.show(try status.used()),
    is_remembered: status is :remembered(_),
  }
}

// A contact that's `refused` never got as far as having an exchange to be scored by.
type Ruling = accepted(Entry) | not_eligible(ExchangeStatus) | refused(Verdict)

// Applies every rule but the repeat limit to a contact that comes after those in `so_far`.
fn Contest.judge(self, so_far: Tally, contact: Contact, log: ProofOnly<[Contact]>) -> Ruling {
  proved require so_far.terms == @rules.terms() and so_far.log == @entries(log)

  claim @is_ruling_on(@counted(log), contact, result)

  proof exchanges_are_remembered(self, log)
  call = call_sign.parse(contact.call) else return :refused(:bad_call)
  station = @atlas.identify(call) else return :refused(:bad_call)
  if station == @own_station { return :refused(:own_call) }
  band = @rules.band_at(contact.hertz) else return :refused(:out_of_band)
  if not @rules.modes.has(contact.mode) { return :refused(:wrong_mode) }
  place = @atlas.locate(call) else return :refused(:unknown_region)
  exchange: ExchangeStatus = match @rules.kind_due(band, contact.mode, place) {
    none => :not_asked
    some(kind) if is_blank(contact.exchange) => {
      earlier = so_far.remembered(Sender { call: station, kind })
      if earlier is some(sent) { :remembered(sent) } else { :missing }
    }
    some(kind) => {
      sent = @rules.values.parse(contact.exchange, kind) else return :refused(:bad_exchange)
      :given(sent)
    }
  }

  match @rules.entry(station, band, contact.mode, place, exchange) {
    some(entry) => :accepted(entry)
    none => :not_eligible(exchange)
  }
}
