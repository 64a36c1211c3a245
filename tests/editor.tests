// The ways in which a text editor may save a file. None of them changes what the file means.

import ../contest { Contest }
import ./helpers { on_20m }
import ./world { Call, World }

table Ending | text: Str {
  lf         | "\n"
  cr_lf      | "\r\n"
  cr         | "\r"
}

// The lines take these endings in turn.
type Endings = List<Ending> where it.size >= 1

data Editor { writes_mark: Bool, endings: Endings, ends_last_line: Bool }

fn Editor.save(self, text: Str) -> Text {
  var saved = if @writes_mark { "\u{feff}" } else { "" }
  lines = text.lines()
  for at, line in lines {
    saved.add(line)
    if at == lines.size - 1 and not @ends_last_line { break }

    // After a CR, an empty line's LF would make one ending of the two.
    ending = @endings[at % @endings.size]
    saved.add(if ending == :lf and saved.ends_with("\r") { "\r\n" } else { ending.text })
  }

  saved
}

const rule_lines: List<Text> = [
  "# A comment",
  "",
  "band 20m 14000 14350",
  "modes cw",
  "limit 1 per band",
  "points 3",
  "multiplier region per band",
  "ignore starred regions",
]

type RuleLine = Int where 0 <= it < rule_lines.size

// Returns all that an operator could see of two files: the error, or each call's place and score.
fn outcome(rules: Str, prefixes: Str) -> List<Text> {
  compiled = Contest.compile(rules, prefixes, "H1ME") catch e { return ["{e}"] }
  Call.all.map(call => {
    score = compiled.score([on_20m(call.text)])
    "{compiled.locate(call.text).map(it => "{it}") else "nowhere"} {score}"
  })
}

test "files mean the same however an editor saves them" (
  drawn: World,
  is_mended: Bool,
  first_rule: RuleLine,
  editor: Editor,
) {
  rules = (rule_lines[first_rule..] + rule_lines[..first_rule]).join("\n")
  map = if is_mended { drawn.without_clashes() } else { drawn }
  prefixes = "{map.text()}Home: 1: 1: AN: 0: 0: 0: H: H;"
  expect outcome(editor.save(rules), prefixes) == outcome(rules, prefixes)
  expect outcome(rules, editor.save(prefixes)) == outcome(rules, prefixes)
}

test "a mistake is reported at its line, however an editor saves the file" (
  at: RuleLine,
  editor: Editor,
) {
  prefix_lines: List<Text> = ["# A comment", "", "Home: 1: 1: AN: 0: 0: 0: H:", "H,", "", "HA;"]
  rules = editor.save((rule_lines[..at] + ["?"]).join("\n") + "\n" + rule_lines[at..].join("\n"))
  expect Contest.compile(rules, prefix_lines.join("\n"), "H1ME") fails e and e.line == at + 1

  prefixes = editor.save((prefix_lines.first_items(at) + ["?"]).join("\n"))
  expect Contest.compile(rule_lines.join("\n"), prefixes, "H1ME") fails e
    and e.line == min(at, prefix_lines.size) + 1
}
