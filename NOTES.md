# Notes

## Open questions
- **Is DL1ABC/EA8 in Germany or the Canary Islands?** SPEC.md says that the longest prefix wins, which is DL, though the station is in EA8. The library follows SPEC.md, so such a station needs a full listing in the prefix file. EA8/DL1ABC is in the Canary Islands either way. The same goes for my own call sign, where it changes the points of my whole log, and for a ship such as K1ABC/MM, which counts as the United States.
- **How does a multiplier pay?** SPEC.md calls it a bonus. Here the score is the points times the multipliers, as in the large contests. A contest with no multipliers scores its points.
- **Should a logged zone override the prefix file's?** Some contests score the zone that the station sent. An announcement has no exchange, so its predicted value couldn't then be exact. Places come from the prefix file alone.
- **Should a call sign have to look like one?** Any run of letters, digits and slashes that a prefix matches is a station. So a garbled `K` or `NOISE` is ranked as a new station in the United States, and `DL1ABC/` isn't a repeat of DL1ABC. A stricter shape would catch those, but could refuse an unusual real call sign.
- **Should DL1ABC/P be the same station as DL1ABC?** Here they're different, so one earns points after the other, and a full listing of DL1ABC doesn't place DL1ABC/P. If a contest treats them as one, the score here is too high.
- **Should a condition that names an ignored region be refused?** Under `ignore starred regions`, no station is in Sicily, so `points 5 if region IT9` is accepted and never applies.
- **Should a mode that isn't one of the three constants end the logging program?** It does, since only a bug in that program can pass one. The alternative is to give such a contact the verdict `wrong_mode`.

## What must always hold
1. A station is worth exactly what logging it next would add to my score.
2. A forbidden repeat earns me nothing: no points and no multiplier.
3. Each multiplier counts once within its scope.
4. A listed full call sign overrides any prefix, and otherwise the longest prefix wins.
5. How regions are counted never changes a station's continent or zones.
6. Every announced station is in the ranking once, and none is below one that's worth less.
7. No garbled announcement or mistyped file crashes my logging program.

## Other rules
- A call sign is letters, digits and slashes. Case and surrounding space don't matter.
- A contact earns nothing, and doesn't use up the repeat limit, if its call sign is garbled, unknown or my own, if it's outside the contest's bands or modes, or if it isn't eligible.
- The earliest contacts with a station are the ones that count, even if a later one would earn more.
- A contact that's worth 0 points still earns its multipliers.
- If a contest has multiplier lines, a log that has reached none scores 0.
- Two multiplier lines with the same area and scope offer the same multipliers. With different scopes, each counts.
- Each announcement is valued against the log alone, so a station that's announced twice is ranked twice.
- A points line after one with no condition is refused, since it could never apply.
- A prefix or a full call that's listed in two places is refused, unless just one is in a starred region, which then wins. Two countries can't share it even then.
- The prefix file doesn't say which country a starred region is part of. So under `ignore starred regions`, its stations count for whichever country's entry wins, and are unknown if none matches.
- Files are UTF-8, with lines that end in LF or CR LF. A byte order mark at the start is skipped.
- The sample caller stops at a log line that it can't read. It reports and skips such an announcement.
