// Conditions that don't mean what they seem to, and so are refused.

import ../contest { CompileError }
import ./exchange { contacts, with_line_7 }

test "an English word isn't taken for a state" {
  condition = each("state CT or MA", "state in CT MA", "not state CT Or MA")
  expect with_line_7("points 5 if {condition}") fails CompileError { source: :rules, line: 7, .. }
}

test "OR in capitals names Oregon, and other values can be in either case" {
  log = contacts("20 K7AA or, 20 K1AA MA")
  expect with_line_7("points 5 if state CT OR MA").score(log).total == 10
  expect with_line_7("points 5 if state ct ma").score(log).total == 6
}
