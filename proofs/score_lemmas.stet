// What the proofs need to know about a score as its log grows.

import ../core/entry { Entry }
import ../core/terms { Terms }
import ../definitions/scoring { points, total }

// Logging a contact never lowers the score.
pub proof fn logging_never_costs(terms: Terms, log: [Entry], entry: Entry) {
  claim total(terms, log + [entry]) >= total(terms, log)
}

pub proof fn points_only_grow(terms: Terms, log: [Entry], more: [Entry]) {
  claim points(terms, log + more) >= points(terms, log)
}

pub proof fn total_only_grows(terms: Terms, log: [Entry], more: [Entry]) {
  claim total(terms, log + more) >= total(terms, log)

  last = more.last() else return
  rest = more[..more.size - 1]
  total_only_grows(terms, log, rest)
  logging_never_costs(terms, log + rest, last)
  prove log + more == log + rest + [last]
}
