// Harm that must never come to an operator, whatever the rules and the log say.

part of contest

import ./proofs/call_lemmas

// What `rank` predicts is what `score` says once the station has been logged.
pub proof fn predictions_come_true(
  contest: Contest,
  log: [Contact],
  announced: [Contact],
  prospect: Prospect,
  longer_log: [Contact],
) {
  require contest.rank(log, announced) returns ranking and ranking.prospects.has(prospect)
  require prospect.index < announced.size, longer_log == log + [announced[prospect.index]]

  claim if contest.score(log) returns before and contest.score(longer_log) returns after {
    after.total == before.total + prospect.gain.value
      and after.points == before.points + prospect.gain.points
      and after.multipliers == before.multipliers + prospect.gain.multipliers
      and after.contacts == before.contacts + Int(prospect.verdict == :counts)
      and after.total >= before.total
  }

  contact = announced[prospect.index]
  prove contest.is_prospect_of(log, contact, prospect)
  prove contest.counted(longer_log).size
    == contest.counted(log).size + Int(prospect.verdict == :counts)
}

// Each checked line is what ranking it against the earlier lines gives.
pub proof fn checking_agrees_with_ranking(contest: Contest, log: [Contact], at: Size) {
  require at < log.size

  claim if contest.check(log) returns checked {
    contest.rank(log[..at], log[at..at + 1]).prospects
      == [Prospect { ..checked.lines[at], index: 0 }]
  }

  the_start_of_a_log_fits(contest, log, at)
  the_start_of_a_log_fits(contest, log, at + 1)
}

// Nobody is warned off a station that isn't in the log.
pub proof fn a_new_call_is_no_repeat(contest: Contest, log: [Contact], contact: Contact) {
  require every earlier in log { contest.name_of(earlier) != contest.name_of(contact) }

  claim contest.verdict(contest.counted(log), contact) != :repeat
}

// Two call signs are one station just when they have the same parts in any order, once their tags
// are dropped.
pub proof fn stations_go_by_their_parts(contest: Contest, a: Contact, b: Contact) {
  spec a_parts = station_parts(contest.atlas.listings, canonical(a.call))
  spec b_parts = station_parts(contest.atlas.listings, canonical(b.call))
  claim (contest.name_of(a) == contest.name_of(b)) == is_permutation(a_parts, b_parts)

  call_lemmas.names_follow_the_parts(a_parts, b_parts)
}

// Adding /P to a call sign makes no new station and doesn't move it, unless it's listed that way.
pub proof fn signing_portable_changes_nothing(contest: Contest, plain: Contact, tagged: Contact) {
  require not canonical(plain.call).has('/')
  require canonical(tagged.call) == canonical(plain.call) + "/P"
  require not is_listed(contest.atlas.listings, canonical(tagged.call))

  claim contest.name_of(tagged) == contest.name_of(plain)
  claim is_garbled(contest.atlas.listings, canonical(plain.call))
    or contest.atlas.place_of(canonical(tagged.call))
      == contest.atlas.place_of(canonical(plain.call))

  call = canonical(plain.call)
  parts_join(call, '/', "P")
  prove canonical(tagged.call).parts('/') == [call, "P"]
  prove call_parts.untagged_parts(canonical(tagged.call)) == [call]
  call_lemmas.one_part_is_read_whole(call)
  prove call_parts.untagged(canonical(tagged.call)) == call
  prove call_parts.locator(canonical(tagged.call)) == call
}

// Logging a listed station with its two parts the other way round doesn't lose its place, unless
// that order has a listing of its own.
pub proof fn a_listing_holds_in_either_order(
  contest: Contest,
  listed: Contact,
  reversed: Contact,
  first: [u8],
  second: [u8],
) {
  require not first.has('/'), first.any(c => c is '0'..='9')
  require not second.has('/'), second.any(c => c is '0'..='9')
  require canonical(listed.call) == first + "/" + second
  require canonical(reversed.call) == second + "/" + first
  require is_listed(contest.atlas.listings, canonical(listed.call))
  require not is_listed(contest.atlas.listings, canonical(reversed.call))

  claim not is_garbled(contest.atlas.listings, canonical(reversed.call))
  claim contest.atlas.place_of(canonical(reversed.call))
    == contest.atlas.place_of(canonical(listed.call))

  parts_join(second, '/', first)
  prove canonical(reversed.call).parts('/') == [second, first]
  prove call_parts.untagged_parts(canonical(reversed.call)) == [second, first]
  prove call_parts.untagged(canonical(reversed.call)) == canonical(reversed.call)
  prove as_listed(contest.atlas.listings, canonical(reversed.call)) == canonical(listed.call)
}

// A station that has been worked from home is still new when it signs from somewhere else.
pub proof fn a_station_abroad_is_new(
  contest: Contest,
  home: Contact,
  abroad: Contact,
  prefix: [u8],
) {
  require not canonical(home.call).has('/'), not prefix.has('/'), prefix.any(c => c is '0'..='9')
  require canonical(abroad.call) == canonical(home.call) + "/" + prefix

  claim not contest.is_same_station(home, abroad)

  stations_go_by_their_parts(contest, home, abroad)
}

// No spelling of a call sign, no exchange and no move within a band gets a station past the limit.
pub proof fn no_station_counts_too_often(contest: Contest, log: [Contact], station: Contact) {
  claim contest.times_counted(contest.counted(log), station)
    == min(contest.times_worked(log, station), contest.rules.limit)

  last = log.last() else return
  earlier = log[..log.size - 1]
  no_station_counts_too_often(contest, earlier, station)
  counted = contest.counted(earlier)
  if contest.is_same_station(last, station) {
    prove contest.times_counted(counted, last) == contest.times_counted(counted, station)
  }
}

// A repeat, or a garbled or otherwise refused line, anywhere in the log, costs no other contact its
// credit.
pub proof fn a_refused_contact_changes_nothing(
  contest: Contest,
  before: [Contact],
  refused: Contact,
  after: [Contact],
) {
  require contest.verdict(contest.counted(before), refused) != :counts

  claim contest.counted(before + [refused] + after) == contest.counted(before + after)
  claim contest.reached(before + [refused] + after) == contest.reached(before + after)

  repeats_are_found(contest, before, refused)
  entries_of_one_more(contest, before, refused)
  last = after.last() else return
  rest = after[..after.size - 1]
  a_refused_contact_changes_nothing(contest, before, refused, rest)
  prove before + [refused] + after == before + [refused] + rest + [last]
  prove before + after == before + rest + [last]
  repeats_are_found(contest, before + [refused] + rest, last)
  repeats_are_found(contest, before + rest, last)
  entries_of_one_more(contest, before + [refused] + rest, last)
  entries_of_one_more(contest, before + rest, last)
}

// Deleting a line that doesn't count changes neither the score nor what any later contact gets.
pub proof fn a_refused_contact_can_be_deleted(
  contest: Contest,
  log: [Contact],
  at: Size,
  shorter_log: [Contact],
  next: Contact,
) {
  require at < log.size, shorter_log == log[..at] + log[at + 1..]
  require contest.verdict(contest.counted(log[..at]), log[at]) != :counts

  claim if contest.rank(log, [next]) returns ranking {
    contest.rank(shorter_log, [next]) == ranking
  }

  before = log[..at]
  after = log[at + 1..]
  prove log == before + [log[at]] + after
  prove log + [next] == before + [log[at]] + (after + [next])
  prove shorter_log + [next] == before + (after + [next])
  a_refused_contact_changes_nothing(contest, before, log[at], after)
  a_refused_contact_changes_nothing(contest, before, log[at], after + [next])
  entries_score_by_the_book(contest, log)
  entries_score_by_the_book(contest, shorter_log)
  entries_score_by_the_book(contest, log + [next])
  entries_score_by_the_book(contest, shorter_log + [next])
  prove contest.total(shorter_log) == contest.total(log)
  prove contest.total(shorter_log + [next]) == contest.total(log + [next])
}

// A blank exchange is never called wrong, and nor is any under rules that ask for none.
pub proof fn only_a_wrong_answer_is_a_bad_exchange(
  contest: Contest,
  log: [Contact],
  contact: Contact,
) {
  require contact.exchange.trim().size == 0 or contest.rules.exchanges.size == 0

  claim contest.verdict(contest.counted(log), contact) != :bad_exchange
}

// A station that owes an exchange is never scored without one in silence, and no other is marked.
pub proof fn a_forgotten_exchange_is_pointed_out(
  contest: Contest,
  log: [Contact],
  contact: Contact,
  prospect: Prospect,
) {
  require contest.is_prospect_of(log, contact, prospect)

  claim prospect.is_exchange_missing
    == (prospect.verdict is :counts | :repeat | :not_eligible
      and contest.kind_due(contact) is not none
      and prospect.exchange is none)
}

// A blank is only ever filled with something that the same station sent earlier in the log.
pub proof fn no_exchange_is_made_up(contest: Contest, log: [Contact], name: [u8], kind: Kind) {
  claim if contest.latest_exchange(contest.counted(log), name, kind) is some(exchange) {
    any earlier in log {
      contest.name_of(earlier) == name
        and contest.rules.values.parse(earlier.exchange, kind) == exchange
    }
  }

  last = log.last() else return
  before = log[..log.size - 1]
  no_exchange_is_made_up(contest, before, name, kind)
  only_a_sent_exchange_replaces_one(contest, contest.counted(before), last, name, kind)
}

// A factor changes no count of contacts, points or multipliers, and never lowers the score.
pub proof fn a_factor_changes_only_the_total(contest: Contest, other: Contest, log: [Contact]) {
  require contest.is_same_but_for_factor(other)

  claim if contest.score(log) returns a and other.score(log) returns b {
    b == Score { ..a, total: b.total }
      and (contest.rules.factor > other.rules.factor or a.total <= b.total)
  }

  counts_ignore_the_factor(contest, other, log)
}

// Nor does it change an announced station's verdict, exchange, points or multipliers.
pub proof fn a_factor_changes_only_ranked_values(
  contest: Contest,
  other: Contest,
  log: [Contact],
  announced: [Contact],
  a: Prospect,
  b: Prospect,
) {
  require contest.is_same_but_for_factor(other)
  require contest.rank(log, announced) returns ranking and ranking.prospects.has(a)
  require other.rank(log, announced) returns other_ranking and other_ranking.prospects.has(b)
  require a.index == b.index

  claim a.is_same_but_for_value(b)

  prospects_ignore_the_factor(contest, other, log, announced[a.index], a, b)
}

// The same goes for each line of a checked log.
pub proof fn a_factor_changes_only_checked_values(
  contest: Contest,
  other: Contest,
  log: [Contact],
  at: Size,
  a: Prospect,
  b: Prospect,
) {
  require contest.is_same_but_for_factor(other), at < log.size
  require contest.check(log) returns checked and checked.lines[at] == a
  require other.check(log) returns other_checked and other_checked.lines[at] == b

  claim a.is_same_but_for_value(b)

  prospects_ignore_the_factor(contest, other, log[..at], log[at], a, b)
}
