# Notes

## Open questions
None.

## What must always hold
1. A station is worth exactly what logging it next would add to my score, with or without an exchange.
2. A forbidden repeat earns me nothing: no points and no multiplier. No spelling of one station, and no different exchange, gets around the repeat limit.
3. Each multiplier counts once within its scope. Different lists never share one.
4. A listed full call sign overrides any prefix, in either order if it has two parts with digits. Otherwise the longest prefix of the part that says where the station is wins.
5. How regions are counted never changes a station's continent or zones.
6. Every announced station is in the ranking once, and none is below one that's worth less.
7. No garbled announcement or mistyped file crashes my logging program.
8. Each checked line is exactly what ranking it against the earlier lines would give, and the lines add up to my score.
9. A contact that doesn't count changes nothing for any other.
10. A sent zone replaces only the prefix file's zone of that kind, for that contact. My own place, looking up a call sign and the kind of exchange that's due all follow the prefix file.
11. My score is the one that I'd get on paper, to the last point: the points times any multipliers, times the factor, rounded down once.
12. A factor never changes a verdict, an exchange, or a count of contacts, points or multipliers.
13. No factor line is the same as `factor 1`, which leaves every score and value as it is.
14. A station is marked as missing its exchange just when it owes one and is scored without one.
15. A file means the same whichever of the three line endings it uses, in any mix.

## Other rules
- A call sign is letters, digits and slashes. Case and surrounding space don't matter.
- One station's spellings can be in different places, as K1AA/VP2E and VP2E/K1AA are. Each contact is scored where its own spelling puts it.
- MM/DL1AA and DL1AA/MM have the same parts, so they're one station. If DL1AA/P is listed in full, DL1AA/P/QRP still loses both tags, and is DL1AA.
- Tags are dropped before two parts are swapped, so a listing that has a tag, such as `=EA8/K1AA/P`, holds only as it's written.
- A prefix that has a slash is accepted in the prefix file, but never matches, since no part has one.
- A contact earns nothing, and doesn't use up the repeat limit, if its call sign is garbled, unknown or my own, if it's outside the contest's bands or modes, if its exchange is wrong, or if it isn't eligible.
- The earliest contacts with a station are the ones that count, even if a later one would earn more.
- A contact that's worth 0 points still earns its multipliers.
- If a contest has multiplier lines, a log that has reached none scores 0.
- Two multiplier lines with the same area and scope offer the same multipliers. With different scopes, each counts.
- A value is the difference between two scores that have each been rounded down. So under `factor 1.5`, contacts of 1 point are worth 1 and 2 in turn.
- A factor may have zeros in front, as in `01.5`, but needs a digit before its point, and can't have a third after it, even a zero.
- A score is refused as too large if it wouldn't fit in 64 bits once the factor is applied.
- Each announcement is valued against the log alone, so a station that's announced twice is ranked twice.
- A points line after one with no condition is refused, since it could never apply.
- Conditions are compared two at a time, so `region K VE and region VE G and region G K` is accepted, though it never applies.
- A list can't be named `and`, `band`, `contest`, `continent`, `cw`, `digital`, `exchange`, `factor`, `if`, `ignore`, `limit`, `list`, `mode`, `modes`, `multiplier`, `not`, `per`, `phone`, `points`, `region`, `regions`, `same` or `starred`. Its values can be any of those.
- A list's values are compared as text, so 03 is 3 only if the list says `3=03`. A condition can name a value by any of its spellings.
- A prefix or a full call that's listed in two places is refused, unless just one is in a starred region, which then wins. Two countries can't share it even then.
- The prefix file doesn't say which country a starred region is part of. So under `ignore starred regions`, its stations count for whichever country's entry wins, and are unknown if none matches. A call sign that only a starred region lists still keeps its tags and its order, even if a country lists the other order. If its shape doesn't say which part to look up for its country, the first is used.
- Files are UTF-8. A byte order mark at the start is skipped.
- The sample caller stops at a log line that it can't read, such as one with five words. It reports and skips such an announcement.
