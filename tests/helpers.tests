// What the hand-worked tests share. Unless a test says otherwise, a contest has the sample
// prefixes, and my call sign is W1AW.

import ../contest { Contact, Contest, Prospect }

pub const prefix_file: Str = embed "../samples/prefixes.dat"
pub const worldwide_rules: Str = embed "../samples/worldwide.rules"

// Compiles the sample worldwide rules, with any more lines after them.
pub fn worldwide(more: Str = "", own_call: Str = "W1AW", prefixes: Str = prefix_file) -> Contest {
  Contest.compile("{worldwide_rules}{more}", prefixes, own_call)
}

// Compiles two bands, two modes and a limit, followed by `lines`, which start at line 5.
pub fn with_rules(
  lines: Str,
  own_call: Str = "W1AW",
  prefixes: Str = prefix_file,
  limit: Str = "1 per band",
) -> Contest {
  basics = "band 40m 7000 7300\nband 20m 14000 14350\nmodes cw phone\nlimit {limit}"
  Contest.compile("{basics}\n{lines}", prefixes, own_call)
}

// Compiles a contest in which the United States and Canada send a state, and I'm in Germany. `rule`
// is at line 7, and a contact that it gives no points earns 1.
pub fn state_contest_with(rule: Str) -> Contest {
  states = "list state CT MA OR IN NL=NF\nexchange state if region K VE"
  with_rules("{states}\n{rule}\npoints 1", own_call: "DL1ME")
}

// Returns the line and the message with which these files are refused, or else "accepted".
pub fn complaint(rules: Str, own_call: Str = "W1AW", prefixes: Str = prefix_file) -> Text {
  _ = Contest.compile(rules, prefixes, own_call) catch e { return "{e.line}: {e.message}" }
  "accepted"
}

pub fn on_20m(call: Str) -> Contact { Contact { call: call.bytes, hertz: 14_025_000, mode: :cw } }
pub fn on_40m(call: Str) -> Contact { Contact { call: call.bytes, hertz: 7_025_000, mode: :cw } }

// Reads a band, a call sign and any exchange, as in "20 K1AA MA".
pub fn contact(line: Str) -> Contact {
  (call, exchange) = line[3..].cut(' ')
  heard = if line.starts_with("20") { on_20m(call) } else { on_40m(call) }
  Contact { ..heard, exchange: (exchange else "").bytes }
}

// Reads several contacts, with commas between them.
pub fn contacts(lines: Str) -> List<Contact> { lines.split_text(", ").map(line => contact(line)) }

// Gives the verdict, the value and any exchange, as in "counts 15 MA remembered".
pub fn describe(prospect: Prospect) -> Text {
  mark = if prospect.is_exchange_missing { " missing" } else { "" }
  start = "{prospect.verdict.name} {prospect.gain.value}{mark}"
  exchange = prospect.exchange else return start
  "{start} {exchange.text} {if exchange.is_remembered { "remembered" } else { "given" }}"
}
