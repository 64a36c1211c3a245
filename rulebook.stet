// What the rules make of the contacts that a caller passes, by definition. Only claims use this.

part of contest

// The verdict on a contact that comes after `log`.
spec fn Contest.verdict(self, log: [Contact], contact: Contact) -> Verdict {
  if @refusal(contact) is some(reason) { return reason }
  if @times_worked(log, contact) >= @rules.limit { :repeat } else { :counts }
}

// The first reason why a contact earns nothing, whatever is in the log.
spec fn Contest.refusal(self, contact: Contact) -> Verdict? {
  if not is_call_sign(contact.call) { return :bad_call }
  if canonical(contact.call) == @own_call { return :own_call }
  if @band_of(contact) is none { return :out_of_band }
  if not @rules.modes.has(contact.mode) { return :wrong_mode }
  facts = @facts(contact) else return :unknown_region
  if @rules.points_for(facts) is none { :not_eligible } else { none }
}

// A contact that's refused doesn't use up the limit.
spec fn Contest.times_worked(self, log: [Contact], contact: Contact) -> Int {
  log.count(earlier => @refusal(earlier) is none and @is_same_station(earlier, contact))
}

// One call sign in one scope is one station.
spec fn Contest.is_same_station(self, a: Contact, b: Contact) -> Bool {
  canonical(a.call) == canonical(b.call)
    and (@band_of(a) == @band_of(b) or not @rules.limit_scope.is_per_band)
    and (a.mode == b.mode or not @rules.limit_scope.is_per_mode)
}

spec fn Contest.band_of(self, contact: Contact) -> Int? {
  @rules.bands.find_where(band => band.low_hertz <= contact.hertz <= band.high_hertz)
}

spec fn Contest.facts(self, contact: Contact) -> Facts? {
  // A contact is scored in the place that the prefix file gives.
  claim if result is some(facts) {
    is_located(@atlas.listings, canonical(contact.call), facts.place)
  }

  band = try @band_of(contact)
  Facts { band, mode: contact.mode, place: try @atlas.locate(canonical(contact.call)) }
}

spec fn Contest.is_entry_of(self, contact: Contact, entry: Entry) -> Bool {
  facts = @facts(contact) else return false
  entry.station.call == canonical(contact.call)
    and entry.station.slot == @rules.limit_scope.slot(facts.band, facts.mode)
    and entry.points == @rules.points_for(facts)
    and every multiplier: Multiplier {
      entry.multipliers.has(multiplier) == @rules.offers(facts, multiplier)
    }
}

proof fn entry_is_as_defined(contest: Contest, contact: Contact) {
  claim (contest.entry_for(contact) is none) == (contest.refusal(contact) is not none)
  claim if contest.entry_for(contact) is some(entry) { contest.is_entry_of(contact, entry) }
}

proof fn repeats_are_found(contest: Contest, log: [Contact], contact: Contact) {
  claim if contest.entry_for(contact) is some(entry) {
    contest.entries(log).count(earlier => earlier.station == entry.station)
      == contest.times_worked(log, contact)
  }

  last = log.last() else return
  repeats_are_found(contest, log[..log.size - 1], contact)
  entry_is_as_defined(contest, contact)
  entry_is_as_defined(contest, last)
}
