# Notes

## Open questions
- **Should I be able to operate from a ship?** W1AW/MM has no place, so `same continent` would have nothing to compare with, and it's refused as my own call sign. A full listing admits it.
- **Are MM/DL1AA and DL1AA/MM one station?** They have the same parts, so here they are, though one is in Scotland and the other at sea. It only shows if DL1AA/MM is listed in full, or MM/DL1AA is my own call sign.
- **If DL1AA/P is listed in full, who is DL1AA/P/QRP?** It isn't listed as written, so it loses both tags and is DL1AA. It then earns points after DL1AA/P, and is a repeat after DL1AA.

## What must always hold
1. A station is worth exactly what logging it next would add to my score.
2. A forbidden repeat earns me nothing: no points and no multiplier. No spelling of one station gets around the repeat limit.
3. Each multiplier counts once within its scope.
4. A listed full call sign overrides any prefix. Otherwise the longest prefix of the part that says where the station is wins.
5. How regions are counted never changes a station's continent or zones.
6. Every announced station is in the ranking once, and none is below one that's worth less.
7. No garbled announcement or mistyped file crashes my logging program.

## Other rules
- A call sign is letters, digits and slashes. Case and surrounding space don't matter.
- One station's spellings can be in different places, as K1AA/VP2E and VP2E/K1AA are. Each contact is scored where its own spelling puts it.
- A prefix that has a slash is accepted in the prefix file, but never matches, since no part has one.
- A contact earns nothing, and doesn't use up the repeat limit, if its call sign is garbled, unknown or my own, if it's outside the contest's bands or modes, or if it isn't eligible.
- The earliest contacts with a station are the ones that count, even if a later one would earn more.
- A contact that's worth 0 points still earns its multipliers.
- If a contest has multiplier lines, a log that has reached none scores 0.
- Two multiplier lines with the same area and scope offer the same multipliers. With different scopes, each counts.
- Each announcement is valued against the log alone, so a station that's announced twice is ranked twice.
- A points line after one with no condition is refused, since it could never apply.
- A prefix or a full call that's listed in two places is refused, unless just one is in a starred region, which then wins. Two countries can't share it even then.
- The prefix file doesn't say which country a starred region is part of. So under `ignore starred regions`, its stations count for whichever country's entry wins, and are unknown if none matches. A call sign that only a starred region lists still keeps its tags. If its shape doesn't say which part to look up for its country, the first is used.
- Files are UTF-8, with lines that end in LF or CR LF. A byte order mark at the start is skipped.
- The sample caller stops at a log line that it can't read. It reports and skips such an announcement.
