# Reviews

## 2027-01-07, at 01df204

**No bug was found.**

### What was tried
All of it ran against the released C library, through hosts/c/rank.c or a throwaway caller.
- 8,000 generated contests, each checked and ranked, against a model written for this review. They had shuffled rules in mixed case, conditions, lists, remembered exchanges, factors, starred regions, overrides and portable call signs. Every printed line agreed.
- Band edges to the hertz, the extreme frequencies, null and empty arguments, and scores on either side of 64 bits, with and without a factor. valgrind found no leak or bad read.
- Files that were doubled, cut short, piped in or in UTF-16, list values spelled like words of the rules, and noise among the announcements.
- A million contacts, ties, repeats or portable call signs, a call sign of 10 MB, 200,000 full listings and a list of 50,000 values. No run took 4 s, with its reading and printing.

No published cty.dat was at hand, so that's still untried. One entry that two countries share refuses the whole file, so try yours before a contest.

### For the owner to decide
Each of these does what README.md or NOTES.md says, but could cost an operator without warning. They use the sample files, with W1AW as my call sign, unless they say otherwise.
1. **A lone digit can move a station to the wrong country.** `KH6AA/7` is on the mainland, but scores as Hawaii. With Midway's `KH4` in the prefix file, `KH6AA/4` is ranked as a new multiplier for Midway. README.md gives the rule, but not this among its wrong guesses.
2. **A country after the call sign is dropped if it has only letters.** `G3AA/DL` scores as England. After `DL1ABC`, `DL1ABC/G` is a `repeat`, where an operator would expect a new station in England.
3. **A prefix that looks like a call can be taken for the home call.** With Anguilla's `VP2E` in the prefix file, `K1AA/VP2E` and `VP2E/K1A` score as the United States. After `K1AA/VP2E`, `VP2E/K1AA` is shown in Anguilla but is a `repeat`, so that multiplier is lost.
4. **A full listing with a tag gets around the repeat limit.** With `=DL1AA/LH` under Germany, `DL1AA` and `DL1AA/LH` both count on one band, though they're in the same place. Rule 2 in NOTES.md reads as if they wouldn't.
5. **A repeat can't supply or correct an exchange.** Under the state rules, as DL1ME, `K1AA` and then `K1AA MA` on one band scores 0. After `K1AA MA` and `K1AA CT`, a blank on another band is filled with MA. The operator has to edit the first line. For the same reason, a mobile station can't be worked again from a new county.
6. **Under `ignore starred regions`, a prefix that only a starred region lists can land in the wrong country.** With `GZ` under Shetland alone, `GZ5Y` scores as England and not Scotland.
7. **My own zone is always the prefix file's.** If W1AW operates from zone 3, `same cq-zone` still means zone 5, unless the prefix file gets a full listing for it.
8. **A prefix file that's cut off between two regions is accepted.** Without the samples' last three regions, `EA8AA` scores as Spain. A cut inside a region is refused.

## 2027-01-07, second review, at 73785de

**No bug was found.** This review looked where the first didn't: at mistyped rules, at life inside a logging program, and at rules that are large.

### What was tried
All of it ran against the released C library, through hosts/c/rank.c or a throwaway caller.
- 40,000 rules files with up to three slips each, such as a lost, added or swapped word, a stray character, or lines that were joined, split or doubled. A reader and scorer written for this review agreed on every one: 27,058 were refused, each at a line that's at fault or for a missing line, and 12,942 gave the same score for a log of 60 contacts.
- 100,000 rankings in one process, among 10,000 good and 10,000 refused compiles. Memory stayed at 6 MB. Answers didn't change on 20,000 short-lived threads with 16 KB stacks, with results freed on another thread, after moving a contest or forking, under a fast timer signal, or in another rounding mode. The header compiles as C99 to C2x, and as C++.
- A condition with 3,200 counties against a million contacts, and 3,200 points lines, 3,200 multiplier lines or 5,000 bands against 100,000. Also 20,000 regions, and a million announcements in rising, falling and sawtooth order. No run took 3 s.
- Odd band edges such as `1e999` and `14,000`, CR and CR CR LF line endings, a no-break space, Latin-1, a closing Ctrl-Z, and comments inside a region's list.
- A prefix file with the quirks of a published one, written from memory: main prefixes such as `3D2/r` and `*4U1V`, listings with two slashes or /MM, and version entries. A real one is still untried.

### For the owner to decide
These add to the eight above, and use the same files. Each does what README.md or NOTES.md says, but could cost an operator without warning.

9. **An English word in a condition can be read as a value.** With Oregon's `OR` in the list, `points 5 if state CT or MA` gives `K7AA OR` 5 points. Likewise `if state in CT MA` takes in Indiana, and `if region is K` takes in Sardinia, if the prefix file has it.
10. **Most rules that can never apply are accepted.** Under the state rules, as DL1ME, with `multiplier state per band if region K and region VE` as the multiplier line, `K1AA MA` and `VE3AA ON` score 0. In the worldwide rules, moving `points 0 if same region` below `points 1 if same continent` gives `K1AA` 2 points. Only a line after one with no condition is refused.
11. **A part that doesn't move a station gets around the repeat limit.** `DL1AA`, `DL1AA/1` and `DL/DL1AA` all count on one band, though all are in Germany. `W1AW/1` isn't my own call sign, and is worth two multipliers.
12. **A full listing holds for only one order of its parts, though both are one station.** With `=9M2/PG5M` under the Spratly Islands, `PG5M/9M2` scores as West Malaysia. The listed spelling is then a `repeat`, so its multiplier is lost.
13. **Every unlisted KG4 call sign is in Guantanamo Bay,** if the prefix file has `KG4` there. Only those with two letters after the digit really are, so `KG4ABC`, on the mainland, is scored as a false multiplier. The longest prefix can't tell them apart.
14. **A forgotten exchange still counts, and can earn more than the right one.** Under `points 5 if not state CT` and then `points 1`, a station that sends CT earns 1, but one that's logged with a blank earns 5. The checked log gives it `counts`, and doesn't say that an exchange was due.
15. **A lone CR after a comment hides the next rule.** If `# zones` and a CR come just before `multiplier cq-zone per band`, `DL1AA` scores 3 and not 6. Some editors show those as two lines. A file that has only CR endings is refused.
