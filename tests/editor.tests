// The ways in which a text editor may save a file. None of them changes what the file means.

import ../contest { Contact, Contest }
import ./world { Call, World }

data Editor { writes_mark: Bool, writes_cr: Bool, ends_last_line: Bool }

fn Editor.save(self, text: Str) -> Text {
  mark = if @writes_mark { "\u{feff}" } else { "" }
  line_end = if @writes_cr { "\r\n" } else { "\n" }
  last_line_end = if @ends_last_line { line_end } else { "" }
  "{mark}{text.lines().join(line_end)}{last_line_end}"
}

const rule_lines: List<Text> = [
  "# A comment",
  "",
  "band 20m 14000 14350",
  "modes cw",
  "limit 1 per band",
  "points 3",
  "multiplier region per band",
  "ignore starred regions",
]

type RuleLine = Int where 0 <= it < rule_lines.size

// Returns all that an operator could see of two files: the error, or each call's place and score.
fn outcome(rules: Str, prefixes: Str) -> List<Text> {
  compiled = Contest.compile(rules, prefixes, "H1ME") catch e { return ["{e}"] }
  Call.all.map(call => {
    score = compiled.score([Contact { call: call.text.bytes, hertz: 14_025_000, mode: :cw }])
    "{compiled.locate(call.text).map(it => "{it}") else "nowhere"} {score}"
  })
}

test "files mean the same however an editor saves them" (
  drawn: World,
  is_mended: Bool,
  first_rule: RuleLine,
  editor: Editor,
) {
  rules = (rule_lines[first_rule..] + rule_lines[..first_rule]).join("\n")
  map = if is_mended { drawn.without_clashes() } else { drawn }
  prefixes = "{map.text()}Home: 1: 1: AN: 0: 0: 0: H: H;"
  expect outcome(editor.save(rules), prefixes) == outcome(rules, prefixes)
  expect outcome(rules, editor.save(prefixes)) == outcome(rules, prefixes)
}
