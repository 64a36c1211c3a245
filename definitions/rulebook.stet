// The terms that the claims in contest.stet and laws.stet use: first what the answers have to be,
// and then what the rules make of the contacts that a caller passes.

part of contest

spec fn Contest.is_by_the_book(self, log: [Contact], score: Score) -> Bool {
  score.contacts == @counted(log).size
    and score.points == @counted(log).sum(credit => @points_for(credit))
    and score.multipliers == @reached(log).size
    and @lists_each_multiplier_once(@counted(log), @reached(log))
    and is_rounded_down(score.total, @before_factor(score) * @rules.factor.units)
}

spec fn Contest.before_factor(self, score: Score) -> Int {
  score.points * if @rules.multipliers.size == 0 { 1 } else { score.multipliers }
}

spec fn is_rounded_down(whole: Int, hundredths: Int) -> Bool {
  100 * whole <= hundredths < 100 * (whole + 1)
}

spec fn Contest.is_region_of(self, site: Site, location: Location) -> Bool {
  region = @atlas.regions.get(site.region) else return false
  location.region == region.name and location.main_prefix == region.code
}

spec fn is_ranked(prospects: [Prospect]) -> Bool {
  every j in 0..prospects.size {
    every i in 0..j {
      prospects[i].gain.value > prospects[j].gain.value
        or prospects[i].gain.value == prospects[j].gain.value
          and prospects[i].index < prospects[j].index
    }
  }
}

spec fn Contest.is_prospect_of(self, log: [Contact], contact: Contact, prospect: Prospect) -> Bool {
  scoring.is_gain(@rules.terms(), @entries(log), @entries(log + [contact]), prospect.gain)
    and prospect.verdict == @verdict(@counted(log), contact)
    and (prospect.verdict == :counts or prospect.gain == no_gain)
    and @is_shown_as(@exchange_used(@counted(log), contact), contact, prospect.exchange)
    and prospect.is_exchange_missing == @is_exchange_missing(@counted(log), contact)
}

spec fn Contest.is_shown_as(
  self,
  used: Exchange?,
  contact: Contact,
  shown: ShownExchange?,
) -> Bool {
  exchange = used else return shown is none
  shown is some(it)
    and notation.is_shown_as(@rules.values, exchange, it.text)
    and it.is_remembered == contact.is_blank()
}

spec fn Contest.is_same_but_for_factor(self, other: Contest) -> Bool {
  identical(other, Contest { ..self, rules: Rules { ..@rules, factor: other.rules.factor } })
}

spec fn Prospect.is_same_but_for_value(self, other: Prospect) -> Bool {
  other == Prospect { ..self, gain: Gain { ..@gain, value: other.gain.value } }
}

// A contact that counts, and the exchange that it's scored by.
spec data Credit { contact: Contact, exchange: Exchange? }

// The contacts of a log that count. Nothing else earns a point or a multiplier.
spec fn Contest.counted(self, log: [Contact]) -> [Credit] {
  claim every credit in result { log.has(credit.contact) }

  last = log.last() else return []
  earlier = @counted(log[..log.size - 1])
  if @verdict(earlier, last) != :counts { return earlier }
  earlier + [Credit { contact: last, exchange: @exchange_of(earlier, last) }]
}

spec fn Contest.points_for(self, credit: Credit) -> Int {
  facts = @facts(credit.contact, credit.exchange) else return 0
  matching.points_for(@rules, facts) else 0
}

spec fn Contest.offers(self, credit: Credit, multiplier: Multiplier) -> Bool {
  @facts(credit.contact, credit.exchange) is some(facts)
    and matching.offers(@rules, facts, multiplier)
}

spec fn Contest.lists_each_multiplier_once(self, counted: [Credit], list: [Multiplier]) -> Bool {
  scoring.has_no_duplicates(list) and every multiplier: Multiplier {
    list.has(multiplier) == counted.any(credit => @offers(credit, multiplier))
  }
}

// The verdict on a contact that comes after those that have counted.
spec fn Contest.verdict(self, counted: [Credit], contact: Contact) -> Verdict {
  if @refusal(counted, contact) is some(reason) { return reason }
  if @times_counted(counted, contact) >= @rules.limit { :repeat } else { :counts }
}

// The first reason why a contact earns nothing, apart from the repeat limit.
spec fn Contest.refusal(self, counted: [Credit], contact: Contact) -> Verdict? {
  if not is_call_sign(contact.call) { return :bad_call }
  if is_garbled(@atlas.listings, canonical(contact.call)) { return :bad_call }
  if @name_of(contact) == @own_station { return :own_call }
  if @band_of(contact) is none { return :out_of_band }
  if not @rules.modes.has(contact.mode) { return :wrong_mode }
  facts = @facts(contact, @exchange_of(counted, contact)) else return :unknown_region
  if @kind_due(contact) is not none and not contact.is_blank() and facts.exchange is none {
    return :bad_exchange
  }

  if matching.points_for(@rules, facts) is none { :not_eligible } else { none }
}

spec fn Contact.is_blank(self) -> Bool { @exchange.trim().size == 0 }

// This goes by the prefix file's place, whatever the station sends.
spec fn Contest.kind_due(self, contact: Contact) -> Kind? {
  matching.kind_for(@rules, try @facts(contact, none))
}

spec fn Contest.exchange_of(self, counted: [Credit], contact: Contact) -> Exchange? {
  kind = try @kind_due(contact)
  if contact.is_blank() { return @latest_exchange(counted, @name_of(contact), kind) }
  @rules.values.parse(contact.exchange, kind)
}

// The band and the mode don't matter.
spec fn Contest.latest_exchange(self, counted: [Credit], name: [u8], kind: Kind) -> Exchange? {
  last = counted.last() else return none
  if @name_of(last.contact) == name and last.exchange?.kind == kind { return last.exchange }
  @latest_exchange(counted[..counted.size - 1], name, kind)
}

// The exchange that's shown beside a verdict.
spec fn Contest.exchange_used(self, counted: [Credit], contact: Contact) -> Exchange? {
  match @verdict(counted, contact) {
    :counts | :repeat | :not_eligible => @exchange_of(counted, contact)
    else => none
  }
}

// Whether an exchange is due, and none was given or remembered.
spec fn Contest.is_exchange_missing(self, counted: [Credit], contact: Contact) -> Bool {
  kind = @kind_due(contact) else return false
  @verdict(counted, contact) is :counts | :repeat | :not_eligible
    and contact.is_blank()
    and @latest_exchange(counted, @name_of(contact), kind) is none
}

spec fn Contest.times_counted(self, counted: [Credit], contact: Contact) -> Int {
  counted.count(credit => @is_same_station(credit.contact, contact))
}

// How many of a log's contacts with this station count or are repeats. One that's refused doesn't
// use up the limit.
spec fn Contest.times_worked(self, log: [Contact], contact: Contact) -> Int {
  last = log.last() else return 0
  earlier = log[..log.size - 1]
  is_worked = @refusal(@counted(earlier), last) is none and @is_same_station(last, contact)
  @times_worked(earlier, contact) + Int(is_worked)
}

// One name in one scope is one station.
spec fn Contest.is_same_station(self, a: Contact, b: Contact) -> Bool {
  @name_of(a) == @name_of(b)
    and (@band_of(a) == @band_of(b) or not @rules.limit_scope.is_per_band)
    and (a.mode == b.mode or not @rules.limit_scope.is_per_mode)
}

spec fn Contest.name_of(self, contact: Contact) -> [u8] {
  station_name(@atlas.listings, canonical(contact.call))
}

spec fn Contest.band_of(self, contact: Contact) -> Int? {
  @rules.bands.find_where(band => band.low_hertz <= contact.hertz <= band.high_hertz)
}

spec fn Contest.facts(self, contact: Contact, exchange: Exchange?) -> Facts? {
  // A contact is scored in the place that the prefix file gives.
  claim if result is some(facts) {
    is_located(@atlas.listings, canonical(contact.call), @atlas.ignores_starred, facts.place)
  }

  band = try @band_of(contact)
  Facts { band, mode: contact.mode, place: try @atlas.place_of(canonical(contact.call)), exchange }
}

// The rest restates a log as the entries that scoring.stet adds up. `is_by_the_book` checks the
// resulting score against the contacts themselves.

spec fn Contest.entries(self, log: [Contact]) -> [Entry] {
  claim result.size <= log.size

  last = log.last() else return []
  earlier = log[..log.size - 1]
  entry = @entry_of(@counted(earlier), last) else return @entries(earlier)
  @entries(earlier) + [entry]
}

spec fn Contest.total(self, log: [Contact]) -> Int { scoring.total(@rules.terms(), @entries(log)) }

spec fn Contest.fits_64_bits(self, log: [Contact]) -> Bool {
  scoring.fits_64_bits(@rules.terms(), @entries(log))
}

spec fn Contest.is_score_of(self, log: [Contact], score: Score) -> Bool {
  score.contacts == scoring.contacts(@rules.terms(), @entries(log))
    and score.points == scoring.points(@rules.terms(), @entries(log))
    and score.multipliers == scoring.multipliers(@rules.terms(), @entries(log)).size
    and score.total == @total(log)
}

// `is_by_the_book` checks this list against the contacts, and doesn't take it as given.
spec fn Contest.reached(self, log: [Contact]) -> [Multiplier] {
  scoring.multipliers(@rules.terms(), @entries(log))
}

spec fn Contest.entry_of(self, counted: [Credit], contact: Contact) -> Entry? {
  if @refusal(counted, contact) is not none { return none }
  facts = try @facts(contact, none)
  @rules.entry(@name_of(contact), facts.band, facts.mode, facts.place, @status_of(counted, contact))
}

spec fn Contest.status_of(self, counted: [Credit], contact: Contact) -> ExchangeStatus {
  if @kind_due(contact) is none { return :not_asked }
  exchange = @exchange_of(counted, contact) else return :missing
  if contact.is_blank() { :remembered(exchange) } else { :given(exchange) }
}
