// The ways in which a text editor may save a file. None of them changes what the file means.

import ../contest { CompileError, Contest }
import ./helpers { on_20m, prefix_file, worldwide_rules }
import ./world { Call, World }

const byte_order_mark = "\u{feff}"

test "a rules file may begin with a byte order mark" {
  contest = Contest.compile("{byte_order_mark}{worldwide_rules}", prefix_file, "W1AW")
  expect contest.score([on_20m("DL1AA")]).total == 6
}

test "a prefix file's byte order mark isn't part of its first line" {
  file = byte_order_mark + each("", "# A comment.\n") + "Canada: 5: 9: NA: 0: 0: 0: VE: VE;"
  expect Contest.compile(worldwide_rules, file, "VE1ME").locate("VE1AA")?.region == "Canada"
}

test "a CR alone ends a comment in the rules" {
  rules = worldwide_rules.replace("multiplier cq-zone", "# zones\rmultiplier cq-zone")
  expect Contest.compile(rules, prefix_file, "W1AW").score([on_20m("DL1AA")]).total == 6
}

test "every line of both files may end with a CR alone" {
  contest =
    Contest.compile(worldwide_rules.replace("\n", "\r"), prefix_file.replace("\n", "\r"), "W1AW")
  expect contest.score([on_20m("DL1AA")]).total == 6
}

test "each kind of line ending counts once in line numbers" {
  rules = "band 20m 14000 14350\r\nmodes cw\rlimit 1 per band\npoints x"
  expect Contest.compile(rules, prefix_file, "W1AW") fails CompileError {
    source: :rules,
    line: 4,
    ..,
  }
}

// The rest tries generated files, in every mix of line endings.

table Ending | text: Str {
  lf         | "\n"
  cr_lf      | "\r\n"
  cr         | "\r"
}

// The lines take these endings in turn.
type Endings = List<Ending> where it.size >= 1

data Editor { writes_mark: Bool, endings: Endings, ends_last_line: Bool }

fn Editor.save(self, text: Str) -> Text {
  var saved: Text = if @writes_mark { byte_order_mark } else { "" }
  lines = text.lines()
  for at, line in lines {
    saved.add(line)
    if at == lines.size - 1 and not @ends_last_line { break }

    // After a CR, an empty line's LF would make one ending of the two.
    ending = @endings[at % @endings.size]
    saved.add(if ending == :lf and saved.ends_with("\r") { "\r\n" } else { ending.text })
  }

  saved
}

const rule_lines: List<Text> = [
  "# A comment",
  "",
  "band 20m 14000 14350",
  "modes cw",
  "limit 1 per band",
  "points 3",
  "multiplier region per band",
  "ignore starred regions",
]

type RuleLine = Int where 0 <= it < rule_lines.size

// Returns all that an operator could see of two files: the error, or each call's place and score.
fn outcome(rules: Str, prefixes: Str) -> List<Text> {
  compiled = Contest.compile(rules, prefixes, "H1ME") catch e { return ["{e}"] }
  Call.all.map(call => {
    score = compiled.score([on_20m(call.text)])
    "{compiled.locate(call.text).map(it => "{it}") else "nowhere"} {score}"
  })
}

test "files mean the same however an editor saves them" (
  drawn: World,
  is_mended: Bool,
  first_rule: RuleLine,
  editor: Editor,
) {
  rules = (rule_lines[first_rule..] + rule_lines[..first_rule]).join("\n")
  map = if is_mended { drawn.without_clashes() } else { drawn }
  prefixes = "{map.text()}Home: 1: 1: AN: 0: 0: 0: H: H;"
  expect outcome(editor.save(rules), prefixes) == outcome(rules, prefixes)
  expect outcome(rules, editor.save(prefixes)) == outcome(rules, prefixes)
}

test "a mistake is reported at its line, however an editor saves the file" (
  at: RuleLine,
  editor: Editor,
) {
  prefix_lines: List<Text> = ["# A comment", "", "Home: 1: 1: AN: 0: 0: 0: H:", "H,", "", "HA;"]
  rules = editor.save((rule_lines[..at] + ["?"]).join("\n") + "\n" + rule_lines[at..].join("\n"))
  expect Contest.compile(rules, prefix_lines.join("\n"), "H1ME") fails e and e.line == at + 1

  prefixes = editor.save((prefix_lines.first_items(at) + ["?"]).join("\n"))
  expect Contest.compile(rule_lines.join("\n"), prefixes, "H1ME") fails e
    and e.line == min(at, prefix_lines.size) + 1
}
