# Notes

## Open questions
None.

## What must always hold
1. A station is worth exactly what logging it next would add to my score, with or without an exchange. Each checked line is what ranking it against the earlier lines would give, and the lines add up to my score.
2. A forbidden repeat earns me nothing: no points and no multiplier. No other spelling of one station, and no different exchange, gets around the repeat limit. A call sign that's listed in full keeps its tags, so a listed DL1AA/LH is its own station, and not a spelling of DL1AA.
3. A contact that doesn't count, for any reason, earns nothing and changes nothing for any other. It doesn't use up the repeat limit.
4. Each multiplier counts once within its scope. Different lists never share one.
5. My score is the one that I'd get on paper, to the last point: the points times any multipliers, times the factor, rounded down once. The factor is 1 unless the rules give one, and it never changes a verdict, an exchange, or a count of contacts, points or multipliers.
6. Every announced station is in the ranking once, and none is below one that's worth less.
7. A listed full call sign overrides any prefix, in either order if it has two parts with digits. Otherwise the longest prefix of the part that says where the station is wins.
8. A station's continent and zones are the prefix file's, however regions are counted. A sent zone replaces only the zone of its kind, for that contact. It doesn't change my own place, looking up a call sign or the kind of exchange that's due.
9. A station is marked as missing its exchange just when it owes one and is scored without one.
10. A file means the same whichever of the three line endings it uses, in any mix.
11. No garbled announcement or mistyped file crashes my logging program.

## Other rules
Call signs:
- A call sign is letters, digits and slashes.
- One station's spellings can be in different places, as K1AA/VP2E and VP2E/K1AA are. Each contact is scored where its own spelling puts it.
- MM/DL1AA and DL1AA/MM have the same parts, so they're one station, though only the second is at sea.
- Tags are dropped all at once, and before two parts are swapped. So a listing that has a tag holds only as it's written: `=DL1AA/P` doesn't hold for DL1AA/P/QRP, nor `=EA8/K1AA/P` for K1AA/EA8/P.
- A prefix that has a slash is accepted in the prefix file, but never matches, since no part has one.
- Under `ignore starred regions`, a call sign that only a starred region lists still keeps its tags, and keeps its order even if a country lists the other order. If its shape doesn't say which part to look up for its country, the first is used.

Scores:
- A contact that's worth 0 points still earns its multipliers.
- Two multiplier lines with the same AREA and SCOPE offer the same multipliers. With different scopes, each counts.
- Each announcement is valued against the log alone, so a station that's announced twice is ranked twice.

Files:
- Files are UTF-8. A byte order mark at the start is skipped.
- A points line after one with no condition is refused, since it could never apply.
- A factor may have zeros in front, as in `01.5`.
- A list can't be named `and`, `band`, `contest`, `continent`, `cw`, `digital`, `exchange`, `factor`, `if`, `ignore`, `limit`, `list`, `mode`, `modes`, `multiplier`, `not`, `per`, `phone`, `points`, `region`, `regions`, `same` or `starred`. Its values can be any of those.
- A list's values are compared as text, so 03 is 3 only if the list says `3=03`. A condition can name a value by any of its spellings.
- `compile` reports only the first mistake that it finds. It looks at the prefix file, then my call sign, and then the rules. There it reads the band, modes and list lines before the others, and a line's conditions from left to right.
- The sample caller stops at a log line that it can't read, such as one with five words. It reports and skips such an announcement.
