// What the rules make of the contacts that a caller passes, by definition. Only claims use this.

part of contest

spec fn Contest.is_by_the_book(self, log: [Contact], score: Score) -> Bool {
  score.contacts == @counted(log).size
    and score.points == @counted(log).sum(credit => @points_for(credit))
    and score.multipliers == @reached(log).size
    and @lists_each_multiplier_once(@counted(log), @reached(log))
    and is_rounded_down(score.total, @before_factor(score) * @rules.factor.units)
}

spec fn Contest.before_factor(self, score: Score) -> Int {
  score.points * if @rules.multipliers.size == 0 { 1 } else { score.multipliers }
}

spec fn is_rounded_down(whole: Int, hundredths: Int) -> Bool {
  100 * whole <= hundredths < 100 * (whole + 1)
}

// A contact that counts, and the exchange that it's scored by.
spec data Credit { contact: Contact, exchange: Exchange? }

// The contacts of a log that count. Nothing else earns a point or a multiplier.
spec fn Contest.counted(self, log: [Contact]) -> [Credit] {
  claim every credit in result { log.has(credit.contact) }

  last = log.last() else return []
  earlier = @counted(log[..log.size - 1])
  if @verdict(earlier, last) != :counts { return earlier }
  earlier + [Credit { contact: last, exchange: @exchange_of(earlier, last) }]
}

spec fn Contest.points_for(self, credit: Credit) -> Int {
  facts = @facts(credit.contact, credit.exchange) else return 0
  @rules.points_for(facts) else 0
}

spec fn Contest.offers(self, credit: Credit, multiplier: Multiplier) -> Bool {
  @facts(credit.contact, credit.exchange) is some(facts) and @rules.offers(facts, multiplier)
}

spec fn Contest.lists_each_multiplier_once(self, counted: [Credit], list: [Multiplier]) -> Bool {
  has_no_duplicates(list) and every multiplier: Multiplier {
    list.has(multiplier) == counted.any(credit => @offers(credit, multiplier))
  }
}

// The verdict on a contact that comes after those that have counted.
spec fn Contest.verdict(self, counted: [Credit], contact: Contact) -> Verdict {
  if @refusal(counted, contact) is some(reason) { return reason }
  if @times_counted(counted, contact) >= @rules.limit { :repeat } else { :counts }
}

// The first reason why a contact earns nothing, apart from the repeat limit.
spec fn Contest.refusal(self, counted: [Credit], contact: Contact) -> Verdict? {
  if not is_call_sign(contact.call) { return :bad_call }
  if is_garbled(@atlas.listings, canonical(contact.call)) { return :bad_call }
  if @name_of(contact) == @own_station { return :own_call }
  if @band_of(contact) is none { return :out_of_band }
  if not @rules.modes.has(contact.mode) { return :wrong_mode }
  facts = @facts(contact, @exchange_of(counted, contact)) else return :unknown_region
  if @kind_due(contact) is not none and not contact.is_blank() and facts.exchange is none {
    return :bad_exchange
  }

  if @rules.points_for(facts) is none { :not_eligible } else { none }
}

spec fn Contact.is_blank(self) -> Bool { @exchange.trim().size == 0 }

// This goes by the prefix file's place, whatever the station sends.
spec fn Contest.kind_due(self, contact: Contact) -> Kind? {
  @rules.kind_for(try @facts(contact, none))
}

spec fn Contest.exchange_of(self, counted: [Credit], contact: Contact) -> Exchange? {
  kind = try @kind_due(contact)
  if contact.is_blank() { return @latest_exchange(counted, @name_of(contact), kind) }
  @rules.values.parse(contact.exchange, kind)
}

// The band and the mode don't matter.
spec fn Contest.latest_exchange(self, counted: [Credit], name: [u8], kind: Kind) -> Exchange? {
  last = counted.last() else return none
  if @name_of(last.contact) == name and last.exchange?.kind == kind { return last.exchange }
  @latest_exchange(counted[..counted.size - 1], name, kind)
}

// The exchange that's shown beside a verdict.
spec fn Contest.exchange_used(self, counted: [Credit], contact: Contact) -> Exchange? {
  match @verdict(counted, contact) {
    :counts | :repeat | :not_eligible => @exchange_of(counted, contact)
    else => none
  }
}

// Whether an exchange is due, and none was given or remembered.
spec fn Contest.is_exchange_missing(self, counted: [Credit], contact: Contact) -> Bool {
  kind = @kind_due(contact) else return false
  @verdict(counted, contact) is :counts | :repeat | :not_eligible
    and contact.is_blank()
    and @latest_exchange(counted, @name_of(contact), kind) is none
}

spec fn Contest.times_counted(self, counted: [Credit], contact: Contact) -> Int {
  counted.count(credit => @is_same_station(credit.contact, contact))
}

// How many of a log's contacts with this station count or are repeats. One that's refused doesn't
// use up the limit.
spec fn Contest.times_worked(self, log: [Contact], contact: Contact) -> Int {
  last = log.last() else return 0
  earlier = log[..log.size - 1]
  is_worked = @refusal(@counted(earlier), last) is none and @is_same_station(last, contact)
  @times_worked(earlier, contact) + Int(is_worked)
}

// One name in one scope is one station.
spec fn Contest.is_same_station(self, a: Contact, b: Contact) -> Bool {
  @name_of(a) == @name_of(b)
    and (@band_of(a) == @band_of(b) or not @rules.limit_scope.is_per_band)
    and (a.mode == b.mode or not @rules.limit_scope.is_per_mode)
}

spec fn Contest.name_of(self, contact: Contact) -> [u8] {
  station_name(@atlas.listings, canonical(contact.call))
}

spec fn Contest.band_of(self, contact: Contact) -> Int? {
  @rules.bands.find_where(band => band.low_hertz <= contact.hertz <= band.high_hertz)
}

spec fn Contest.facts(self, contact: Contact, exchange: Exchange?) -> Facts? {
  // A contact is scored in the place that the prefix file gives.
  claim if result is some(facts) {
    is_located(@atlas.listings, canonical(contact.call), @atlas.ignores_starred, facts.place)
  }

  band = try @band_of(contact)
  Facts { band, mode: contact.mode, place: try @atlas.place_of(canonical(contact.call)), exchange }
}

// The rest shows that the entries which the code tallies keep to the definitions above.

// `is_by_the_book` checks this list against the contacts, and doesn't take it as given.
spec fn Contest.reached(self, log: [Contact]) -> [Multiplier] {
  scoring.multipliers(@rules.terms(), @entries(log))
}

spec fn Contest.entry_of(self, counted: [Credit], contact: Contact) -> Entry? {
  if @refusal(counted, contact) is not none { return none }
  facts = try @facts(contact, none)
  @rules.entry(@name_of(contact), facts.band, facts.mode, facts.place, @status_of(counted, contact))
}

spec fn Contest.status_of(self, counted: [Credit], contact: Contact) -> ExchangeStatus {
  if @kind_due(contact) is none { return :not_asked }
  exchange = @exchange_of(counted, contact) else return :missing
  if contact.is_blank() { :remembered(exchange) } else { :given(exchange) }
}

spec fn Contest.is_entry_of(self, counted: [Credit], contact: Contact, entry: Entry) -> Bool {
  facts = @facts(contact, @exchange_of(counted, contact)) else return false
  entry.station.call == @name_of(contact)
    and entry.station.slot == @rules.limit_scope.slot(facts.band, facts.mode)
    and entry.points == @rules.points_for(facts)
    and entry.exchange.used() == @exchange_of(counted, contact)
    and every multiplier: Multiplier {
      entry.multipliers.has(multiplier) == @rules.offers(facts, multiplier)
    }
}

proof fn entry_is_as_defined(contest: Contest, counted: [Credit], contact: Contact) {
  spec found = contest.entry_of(counted, contact)
  claim (found is none) == (contest.refusal(counted, contact) is not none)
  claim if found is some(entry) { contest.is_entry_of(counted, contact, entry) }
}

proof fn entries_of_one_more(contest: Contest, log: [Contact], contact: Contact) {
  claim contest.entries(log + [contact]) == match contest.entry_of(contest.counted(log), contact) {
    some(entry) => contest.entries(log) + [entry]
    none => contest.entries(log)
  }
}

proof fn entries_only_grow(contest: Contest, log: [Contact], size: Int) {
  require 0 <= size <= log.size

  claim contest.entries(log[..size]).is_prefix_of(contest.entries(log))

  if size == log.size { return }
  entries_only_grow(contest, log[..log.size - 1], size)
}

proof fn the_start_of_a_log_fits(contest: Contest, log: [Contact], size: Int) {
  require 0 <= size <= log.size

  claim if contest.fits_64_bits(log) { contest.fits_64_bits(log[..size]) }

  entries_only_grow(contest, log, size)
  start = contest.entries(log[..size])
  rest = contest.entries(log)[start.size..]

  // Neither the points nor the total can fall as the log goes on.
  scoring.points_only_grow(contest.rules.terms(), start, rest)
  scoring.total_only_grows(contest.rules.terms(), start, rest)
}

proof fn stations_are_counted(
  contest: Contest,
  log: [Contact],
  contact: Contact,
  station: Station,
) {
  require station.call == contest.name_of(contact)
  require contest.band_of(contact) is some(band)
    and station.slot == contest.rules.limit_scope.slot(band, contact.mode)

  claim contest.entries(log).count(earlier => earlier.station == station)
    == contest.times_worked(log, contact)

  last = log.last() else return
  earlier = log[..log.size - 1]
  stations_are_counted(contest, earlier, contact, station)
  entry_is_as_defined(contest, contest.counted(earlier), last)
}

proof fn repeats_are_found(contest: Contest, log: [Contact], contact: Contact) {
  spec counted = contest.counted(log)
  claim if contest.entry_of(counted, contact) is some(entry) {
    contest.verdict(counted, contact)
      == if scoring.is_repeat(contest.rules.terms(), contest.entries(log), entry) {
        :repeat
      } else {
        :counts
      }
  }

  entry = contest.entry_of(counted, contact) else return
  stations_are_counted(contest, log, contact, entry.station)
  no_station_counts_too_often(contest, log, contact)
}

proof fn exchanges_are_remembered(contest: Contest, log: [Contact]) {
  claim every sender: Sender {
    scoring.remembered(contest.rules.terms(), contest.entries(log), sender)
      == contest.latest_exchange(contest.counted(log), sender.call, sender.kind)
  }

  last = log.last() else return
  earlier = log[..log.size - 1]
  exchanges_are_remembered(contest, earlier)
  repeats_are_found(contest, earlier, last)
}

proof fn exchanges_are_known(contest: Contest, log: [Contact], contact: Contact) {
  claim if contest.exchange_of(contest.counted(log), contact) is some(exchange) {
    contest.rules.values.knows(exchange)
  }

  kind = contest.kind_due(contact) else return
  no_exchange_is_made_up(contest, log, contest.name_of(contact), kind)
}

proof fn entries_score_by_the_book(contest: Contest, log: [Contact]) {
  spec terms = contest.rules.terms()
  claim scoring.contacts(terms, contest.entries(log)) == contest.counted(log).size
  claim scoring.points(terms, contest.entries(log))
    == contest.counted(log).sum(credit => contest.points_for(credit))
  claim contest.lists_each_multiplier_once(contest.counted(log), contest.reached(log))

  last = log.last() else return
  earlier = log[..log.size - 1]
  counted = contest.counted(earlier)
  entries_score_by_the_book(contest, earlier)
  repeats_are_found(contest, earlier, last)
  entry_is_as_defined(contest, counted, last)
  if contest.entry_of(counted, last) is some(entry) {
    prove contest.entries(log) == contest.entries(earlier) + [entry]
    if contest.verdict(counted, last) == :counts {
      credit = Credit { contact: last, exchange: contest.exchange_of(counted, last) }
      prove contest.counted(log) == counted + [credit]
      prove every multiplier: Multiplier {
        contest.reached(log).has(multiplier)
          == (contest.reached(earlier).has(multiplier) or contest.offers(credit, multiplier))
      }

      prove every multiplier: Multiplier {
        contest.counted(log).any(each => contest.offers(each, multiplier))
          == (counted.any(each => contest.offers(each, multiplier))
            or contest.offers(credit, multiplier))
      }
    } else {
      prove contest.counted(log) == counted
      prove contest.reached(log) == contest.reached(earlier)
    }
  } else {
    prove contest.entries(log) == contest.entries(earlier)
    prove contest.counted(log) == counted
  }
}

proof fn counts_ignore_the_factor(contest: Contest, other: Contest, log: [Contact]) {
  require contest.is_same_but_for_factor(other)

  claim other.counted(log) == contest.counted(log)
  claim scoring.points(other.rules.terms(), other.entries(log))
    == scoring.points(contest.rules.terms(), contest.entries(log))
  claim other.reached(log).size == contest.reached(log).size

  entries_score_by_the_book(contest, log)
  entries_score_by_the_book(other, log)
}

proof fn prospects_ignore_the_factor(
  contest: Contest,
  other: Contest,
  log: [Contact],
  contact: Contact,
  a: Prospect,
  b: Prospect,
) {
  require contest.is_same_but_for_factor(other), a.index == b.index
  require contest.is_prospect_of(log, contact, a), other.is_prospect_of(log, contact, b)

  claim a.is_same_but_for_value(b)

  counts_ignore_the_factor(contest, other, log)
  counts_ignore_the_factor(contest, other, log + [contact])
}
