// What the rules make of the contacts that a caller passes, by definition. Only claims use this.

part of contest

spec fn Contest.is_by_the_book(self, log: [Contact], score: Score) -> Bool {
  score.contacts == @counted(log).size
    and score.points == @counted(log).sum(contact => @points_for(contact))
    and score.multipliers == @reached(log).size
    and @lists_each_multiplier_once(@counted(log), @reached(log))
    and score.total
      == score.points * if @rules.multipliers.size == 0 { 1 } else { score.multipliers }
}

// The contacts of a log that count. Nothing else earns a point or a multiplier.
spec fn Contest.counted(self, log: [Contact]) -> [Contact] {
  last = log.last() else return []
  earlier = log[..log.size - 1]
  if @verdict(earlier, last) == :counts { @counted(earlier) + [last] } else { @counted(earlier) }
}

spec fn Contest.points_for(self, contact: Contact) -> Int {
  facts = @facts(contact) else return 0
  @rules.points_for(facts) else 0
}

spec fn Contest.offers(self, contact: Contact, multiplier: Multiplier) -> Bool {
  @facts(contact) is some(facts) and @rules.offers(facts, multiplier)
}

spec fn Contest.lists_each_multiplier_once(self, counted: [Contact], list: [Multiplier]) -> Bool {
  has_no_duplicates(list) and every multiplier: Multiplier {
    list.has(multiplier) == counted.any(contact => @offers(contact, multiplier))
  }
}

// The verdict on a contact that comes after `log`.
spec fn Contest.verdict(self, log: [Contact], contact: Contact) -> Verdict {
  if @refusal(contact) is some(reason) { return reason }
  if @times_worked(log, contact) >= @rules.limit { :repeat } else { :counts }
}

// The first reason why a contact earns nothing, whatever is in the log.
spec fn Contest.refusal(self, contact: Contact) -> Verdict? {
  if not is_call_sign(contact.call) { return :bad_call }
  if is_garbled(@atlas.listings, canonical(contact.call)) { return :bad_call }
  if @name_of(contact) == @own_station { return :own_call }
  if @band_of(contact) is none { return :out_of_band }
  if not @rules.modes.has(contact.mode) { return :wrong_mode }
  facts = @facts(contact) else return :unknown_region
  if @rules.points_for(facts) is none { :not_eligible } else { none }
}

// A contact that's refused doesn't use up the limit.
spec fn Contest.times_worked(self, log: [Contact], contact: Contact) -> Int {
  log.count(earlier => @refusal(earlier) is none and @is_same_station(earlier, contact))
}

// One name in one scope is one station.
spec fn Contest.is_same_station(self, a: Contact, b: Contact) -> Bool {
  @name_of(a) == @name_of(b)
    and (@band_of(a) == @band_of(b) or not @rules.limit_scope.is_per_band)
    and (a.mode == b.mode or not @rules.limit_scope.is_per_mode)
}

spec fn Contest.name_of(self, contact: Contact) -> [u8] {
  station_name(@atlas.listings, canonical(contact.call))
}

spec fn Contest.band_of(self, contact: Contact) -> Int? {
  @rules.bands.find_where(band => band.low_hertz <= contact.hertz <= band.high_hertz)
}

spec fn Contest.facts(self, contact: Contact) -> Facts? {
  // A contact is scored in the place that the prefix file gives.
  claim if result is some(facts) {
    is_located(@atlas.listings, canonical(contact.call), @atlas.ignores_starred, facts.place)
  }

  band = try @band_of(contact)
  Facts { band, mode: contact.mode, place: try @atlas.place_of(canonical(contact.call)) }
}

// The rest shows that the entries which the code tallies keep to the definitions above.

// `is_by_the_book` checks this list against the contacts, and doesn't take it as given.
spec fn Contest.reached(self, log: [Contact]) -> [Multiplier] {
  scoring.multipliers(@rules.terms(), @entries(log))
}

spec fn Contest.entry_of(self, contact: Contact) -> Entry? {
  if @refusal(contact) is not none { return none }
  @rules.entry(@name_of(contact), try @facts(contact))
}

spec fn Contest.is_entry_of(self, contact: Contact, entry: Entry) -> Bool {
  facts = @facts(contact) else return false
  entry.station.call == @name_of(contact)
    and entry.station.slot == @rules.limit_scope.slot(facts.band, facts.mode)
    and entry.points == @rules.points_for(facts)
    and every multiplier: Multiplier {
      entry.multipliers.has(multiplier) == @rules.offers(facts, multiplier)
    }
}

proof fn entry_is_as_defined(contest: Contest, contact: Contact) {
  claim (contest.entry_of(contact) is none) == (contest.refusal(contact) is not none)
  claim if contest.entry_of(contact) is some(entry) { contest.is_entry_of(contact, entry) }
}

proof fn repeats_are_found(contest: Contest, log: [Contact], contact: Contact) {
  claim if contest.entry_of(contact) is some(entry) {
    contest.entries(log).count(earlier => earlier.station == entry.station)
      == contest.times_worked(log, contact)
  }

  last = log.last() else return
  repeats_are_found(contest, log[..log.size - 1], contact)
  entry_is_as_defined(contest, last)
}

proof fn entries_score_by_the_book(contest: Contest, log: [Contact]) {
  spec terms = contest.rules.terms()
  claim scoring.contacts(terms, contest.entries(log)) == contest.counted(log).size
  claim scoring.points(terms, contest.entries(log))
    == contest.counted(log).sum(contact => contest.points_for(contact))
  claim contest.lists_each_multiplier_once(contest.counted(log), contest.reached(log))

  last = log.last() else return
  earlier = log[..log.size - 1]
  entries_score_by_the_book(contest, earlier)
  repeats_are_found(contest, earlier, last)
  entry_is_as_defined(contest, last)
  prove log == earlier + [last]
  if contest.entry_of(last) is some(entry) {
    prove contest.entries(log) == contest.entries(earlier) + [entry]
    prove scoring.is_repeat(terms, contest.entries(earlier), entry)
      == (contest.verdict(earlier, last) != :counts)
    if contest.verdict(earlier, last) == :counts {
      prove contest.counted(log) == contest.counted(earlier) + [last]
      prove every multiplier: Multiplier {
        contest.reached(log).has(multiplier)
          == (contest.reached(earlier).has(multiplier) or contest.offers(last, multiplier))
      }

      prove every multiplier: Multiplier {
        contest.counted(log).any(contact => contest.offers(contact, multiplier))
          == (contest.counted(earlier).any(contact => contest.offers(contact, multiplier))
            or contest.offers(last, multiplier))
      }
    } else {
      prove contest.counted(log) == contest.counted(earlier)
      prove contest.reached(log) == contest.reached(earlier)
    }
  } else {
    prove contest.entries(log) == contest.entries(earlier)
  }
}
