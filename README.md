# contest

A library for C logging programs. It compiles an amateur radio contest's rules and call sign prefixes, scores a log, and ranks announced stations by what each would add to the score. Your program keeps the radio link and the log.

## Try it

    stet release contest.stet --lib c -o dist/c
    cc -O2 -iquote dist/c hosts/c/rank.c dist/c/libcontest.a -o dist/rank
    dist/rank samples/worldwide.rules samples/prefixes.dat W1AW samples/log.txt samples/announced.txt

```text
Score 77: 11 points and 7 multipliers, from 4 of 5 contacts
 Value Points Mults       kHz  Call        Region
    49      3     2   14002.1  EA8/DL1AA   Canary Islands
    35      3     1    7021.0  G3AA        England
    22      0     2   14060.0  KH6XYZ      United States
    21      3     0   14018.3  DK2BB       Germany
     0      0     0   14025.0  DL1AA       Germany (repeat)
     0      0     0   10110.0  JA1AA       Japan (out of band)
```

Each line of the log and of the announcements is a frequency in kHz, a mode and a call sign.

## Call it from C

Include contest.h, which has every type. hosts/c/rank.c is a whole caller to start from.

| Function | It returns | Free it with |
|-|-|-|
| `contest_Contest_compile(rules, prefixes, own_call)` | A contest, or an error with its source, line and message | `contest_drop_Contest` or `contest_drop_CompileError` |
| `contest_Contest_score(&contest, log)` | The contacts that count, the points, the multipliers and the total | |
| `contest_Contest_rank(&contest, log, announced)` | The score, and each announcement's position, verdict and gain, the most valuable first | `contest_drop_Ranking` |
| `contest_Contest_locate(&contest, call)` | The region, continent and zones, if they're known | |

A contact is a call sign, a frequency in hertz and a mode. Each call takes the whole log and remembers nothing, so you can correct or delete contacts freely, and threads can share a contest. Pass announcements in batches: ranking 5,000 against a log of 20,000 takes about 10 ms, and a million against a million about a second.

## Rules

```text
band 40m  7000  7300
band 20m 14000 14350
modes cw phone
limit 1 per band and mode

points 0 if same region
points 2 if same continent and band 40m
points 1 if same continent
points 3

multiplier region per band if not region K VE
multiplier cq-zone per contest
```

| Line | Meaning |
|-|-|
| `band NAME LOW HIGH` | A band, in kHz, with both edges included. Bands can't overlap |
| `modes MODE...` | Any of `cw`, `phone` and `digital` |
| `limit COUNT per SCOPE` | How often one station may be worked. There's exactly one such line |
| `points NUMBER [if CONDITIONS]` | The first line that matches gives the points. If none does, the contact isn't eligible |
| `multiplier AREA per SCOPE [if CONDITIONS]` | Optional. Each new area in the scope is a multiplier |
| `ignore starred regions` | Optional. Sicily, and the others that the prefix file stars, count as parts of their countries. They keep their own continents and zones. A condition that names one is then refused |

- A SCOPE is `contest`, `band`, `mode` or `band and mode`. An AREA is `region`, `continent`, `cq-zone` or `itu-zone`.
- A condition is `same AREA`, which compares the station with your own call sign, or else `band`, `mode` or an AREA, followed by the values that match. A region goes by its main prefix. Put `not` before a condition, and `and` between them.
- Case doesn't matter, and `#` starts a comment.

The score is the points times the multipliers, or just the points if there's no multiplier line.

## Prefixes

The prefix file is in the cty.dat format that contest loggers share, with its `=` for a full call sign and its overrides for zones and continents. samples/prefixes.dat has a few regions. Use a full file in a contest.

## What's proved

Of scoring and ranking, for any compiled rules and any contacts that you pass:
- A station's predicted value, points and multipliers are exactly the change in what `score` returns when that station is added to the log.
- Each announcement's verdict is the first reason why it earns nothing, or `counts` if there's none.
- One call sign in one scope is one station, whatever its case and the space around it. Its earliest contacts count, up to the limit, and a call sign that isn't in the log is never called a repeat.
- A forbidden repeat adds no points and no multiplier. Nor does a contact that's refused for another reason, and that one doesn't use up the limit.
- Each contact that counts earns the points of the first rule whose conditions hold for its band, its mode and the place that `locate` gives.
- A log has just the multipliers that its counted contacts offer, each once within its scope. The total is the points times the multipliers, or the points if the contest has no multiplier rule.
- Logging a contact never lowers the score.
- The ranking has every announcement once, by falling value, with ties in the order given.
- Scoring and ranking fail only if the points or the total wouldn't fit in 64 bits, for the log or with one of the stations added.

Of a contest that `compile` accepts:
- It has every region and entry of the prefix file, with their zones and continents, and no others.
- `locate` finds a place for every call sign that an entry matches, and for nothing else. A listed full call sign overrides any prefix, and otherwise the longest prefix wins. If a starred region and a country have the same entry, the starred region wins.
- Under `ignore starred regions`, the region is chosen in the same way from the other regions' entries alone, and a call sign that none of those matches has no place. Its continent and zones are the same as without that line.
- No other entry is in two places, and no frequency is in two bands.

No file, call sign or frequency makes the library panic. Running out of memory still ends the process, and so does a mode that isn't one of the three constants, which is checked on every call.

The claims are on the four functions in contest.stet, and in laws.stet. They rest on the definitions in rulebook.stet, core/scoring.stet, core/listing.stet and core/cty_format.stet.

## What's only tested

- **Reading the rules file.** The proofs start from the compiled rules. That those say what your file says is only tested, including the `ignore` line, the areas that a condition names, and that `same` means your own call sign's place.
- **Which files are accepted.** That a good file compiles is only tested, and so is what an error says. The prefix files were handwritten or generated, and none was a published cty.dat.
- **The C side.** The caller is tested, and so is the built library, at full size, on noise and from several threads.

Locations, scores, verdicts and rankings are also compared with a slow model in tests/, under generated rules and generated prefix files, with starred regions and every kind of override.
