# Reviews

## 2027-01-07, at 01df204

**No bug was found.**

### What was tried
All of it ran against the released C library, through hosts/c/rank.c or a throwaway caller.
- 8,000 generated contests, each checked and ranked, against a model written for this review. They had shuffled rules in mixed case, conditions, lists, remembered exchanges, factors, starred regions, overrides and portable call signs. Every printed line agreed.
- Band edges to the hertz, the extreme frequencies, null and empty arguments, and scores on either side of 64 bits, with and without a factor. valgrind found no leak or bad read.
- Files that were doubled, cut short, piped in or in UTF-16, list values spelled like words of the rules, and noise among the announcements.
- A million contacts, ties, repeats or portable call signs, a call sign of 10 MB, 200,000 full listings and a list of 50,000 values. No run took 4 s, with its reading and printing.

No published cty.dat was at hand, so that's still untried. One entry that two countries share refuses the whole file, so try yours before a contest.

### For the owner to decide
Each of these does what README.md or NOTES.md says, but could cost an operator without warning. They use the sample files, with W1AW as my call sign, unless they say otherwise.
1. **A lone digit can move a station to the wrong country.** `KH6AA/7` is on the mainland, but scores as Hawaii. With Midway's `KH4` in the prefix file, `KH6AA/4` is ranked as a new multiplier for Midway. README.md gives the rule, but not this among its wrong guesses.
2. **A country after the call sign is dropped if it has only letters.** `G3AA/DL` scores as England. After `DL1ABC`, `DL1ABC/G` is a `repeat`, where an operator would expect a new station in England.
3. **A prefix that looks like a call can be taken for the home call.** With Anguilla's `VP2E` in the prefix file, `K1AA/VP2E` and `VP2E/K1A` score as the United States. After `K1AA/VP2E`, `VP2E/K1AA` is shown in Anguilla but is a `repeat`, so that multiplier is lost.
4. **A full listing with a tag gets around the repeat limit.** With `=DL1AA/LH` under Germany, `DL1AA` and `DL1AA/LH` both count on one band, though they're in the same place. Rule 2 in NOTES.md reads as if they wouldn't.
5. **A repeat can't supply or correct an exchange.** Under the state rules, as DL1ME, `K1AA` and then `K1AA MA` on one band scores 0. After `K1AA MA` and `K1AA CT`, a blank on another band is filled with MA. The operator has to edit the first line. For the same reason, a mobile station can't be worked again from a new county.
6. **Under `ignore starred regions`, a prefix that only a starred region lists can land in the wrong country.** With `GZ` under Shetland alone, `GZ5Y` scores as England and not Scotland.
7. **My own zone is always the prefix file's.** If W1AW operates from zone 3, `same cq-zone` still means zone 5, unless the prefix file gets a full listing for it.
8. **A prefix file that's cut off between two regions is accepted.** Without the samples' last three regions, `EA8AA` scores as Spain. A cut inside a region is refused.
