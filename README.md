# contest

This is a library for C programs that log amateur radio contests. It scores your log, and ranks the stations that the packet network announces by what each would add to your score, so that you know whom to call next. Your program keeps the radio link and the log.

In a contest, each contact with another station earns points, and the score is usually the points times the multipliers. A *multiplier* is a bonus for reaching somewhere new, such as your first station in Germany on the 20 meter band. An *exchange* is what a station sends you besides its call sign, such as its state or its zone. Zones are numbered parts of the world, and there are two sets of them, CQ and ITU.

You give the library three things: the contest's rules, your own call sign, and a prefix file, which says where a station is from how its call sign begins.

## Try it

These commands build the library and a sample caller, and then rank six announced stations against W1AW's log of five contacts:

    stet release contest.stet --lib c -o dist/c
    cc -O2 -iquote dist/c hosts/c/rank.c dist/c/libcontest.a -o dist/rank
    dist/rank samples/worldwide.rules samples/prefixes.dat W1AW samples/log.txt samples/announced.txt

```text
Score 77: 11 points and 7 multipliers, from 4 of 5 contacts
 Value Points Mults       kHz  Call        Region
    49      3     2   14002.1  EA8/DL1AA   Canary Islands
    35      3     1    7021.0  G3AA        England
    22      0     2   14060.0  KH6XYZ      United States
    21      3     0   14018.3  DK2BB       Germany
     0      0     0   14025.0  DL1AA       Germany (repeat)
     0      0     0   10110.0  JA1AA       Japan (out of band)
```

EA8/DL1AA is worth 49 because it's on another continent, which earns 3 points, and both its region and its zone are new on that band, which makes 2 multipliers. Logging it would raise the score from 11 × 7 = 77 to 14 × 9 = 126.

Each line of the log and of the announcements is a frequency in kHz, a mode, a call sign and an optional exchange. If you name no announcements, the caller checks the log, and shows what each line earned. The next example checks a log from another contest, whose exchange is a state or a province:

    dist/rank samples/states.rules samples/prefixes.dat DL1ME samples/states_log.txt

```text
Score 27: 9 points and 3 multipliers, from 3 of 6 contacts
 Value Points Mults       kHz  Call        Region
     0      0     0   14025.0  K1AA        United States (bad exchange)
     3      3     1   14025.0  K1AA        United States (MA, given)
     0      0     0   14031.2  K1AA/P      United States (repeat; CT, given)
     9      3     1   14044.0  VO1AA       Canada (NL, given)
    15      3     1    7012.5  K1AA        United States (MA, remembered)
     0      0     0   14018.3  G3AA        England (not eligible)
```

## Call it from C

Include contest.h, which has every type. hosts/c/rank.c is a whole caller to start from.

| Function | It returns | Free it with |
|-|-|-|
| `contest_Contest_compile(rules, prefixes, own_call)` | A contest, or an error with its source, line and message | `contest_drop_Contest` or `contest_drop_CompileError` |
| `contest_Contest_score(&contest, log)` | The contacts that count, the points, the multipliers and the total | |
| `contest_Contest_rank(&contest, log, announced)` | The score, and each announcement's position, verdict, gain and exchange, the most valuable first | `contest_drop_Ranking` |
| `contest_Contest_check(&contest, log)` | The score, and the same for each line of the log, in order. A line's gain is what it added to the lines before it | `contest_drop_CheckedLog` |
| `contest_Contest_locate(&contest, call)` | The region, continent and zones, if they're known. Text with no slash needn't be a whole call sign, so `DL` gives Germany | |

A contact is a call sign, a frequency in hertz, a mode and an exchange, which is blank if you leave it zero. Each call takes the whole log and remembers nothing, so you can correct or delete contacts freely, and threads can share a contest. Pass announcements in batches: ranking 5,000 against a log of 20,000 takes about 10 ms, and ranking a million against a million takes a second or two. Call signs with slashes take two or three times as long. Checking a million lines takes a second or two as well.

## Rules

A rules file has one rule on each line, as in this example:

```text
band 40m  7000  7300
band 20m 14000 14350
modes cw phone
limit 1 per band and mode

points 0 if same region
points 2 if same continent and band 40m
points 1 if same continent
points 3

multiplier region per band if not region K VE
multiplier cq-zone per contest
```

| Line | Meaning |
|-|-|
| `band NAME LOW HIGH` | A band, in kHz, with both edges included. Bands can't overlap |
| `modes MODE...` | Any of `cw`, `phone` and `digital` |
| `limit COUNT per SCOPE` | How often one station may be worked. There's exactly one such line |
| `points NUMBER [if CONDITIONS]` | The first line that matches gives the points. If none does, the contact isn't eligible |
| `multiplier AREA per SCOPE [if CONDITIONS]` | Optional. Each new value of the AREA in the SCOPE is a multiplier |
| `list NAME VALUE...` | Optional. A new AREA, as in `list state CT MA NL=NF`. Names and values are letters and digits, and `=` joins spellings of one value. Lines with one name add up |
| `exchange KIND [if CONDITIONS]` | Optional. KIND is `cq-zone`, `itu-zone` or a list. The first line that matches, judged by the prefix file's place, says which kind is due. If none does, the exchange is ignored |
| `factor NUMBER` | Optional, and only once. It multiplies the score, as for low power. NUMBER is from 1 to 100, in digits, perhaps with a point and one or two more digits. It takes no condition |
| `ignore starred regions` | Optional. Sicily, and the others that the prefix file stars, count as parts of their countries. They keep their own continents and zones. A condition that names one is then refused |

- A SCOPE is `contest`, `band`, `mode` or `band and mode`. An AREA is `region`, `continent`, `cq-zone`, `itu-zone` or a list.
- A condition is `same AREA`, which compares the station with your own call sign, or else `band`, `mode` or an AREA, followed by the values that match. A region goes by its main prefix. Put `not` before a condition, and `and` between them.
- In a condition, `and` always joins two conditions. So a condition has to name a list value that's spelled AND by another spelling, as `if county ANDERSON` does after `list county AND=ANDERSON`.
- Only spaces go between a condition's values. `or`, `in` and `is` are refused among them, unless the word is wholly in capitals. Then it's a value, so `CT OR MA` names three states.
- Otherwise case doesn't matter, and `#` starts a comment.
- Alternatives go in one condition, as in `region K VE`. A line is refused if two of its conditions name values of the same kind and have none in common, as `region K and region VE` do. A kind is the band, the mode or one AREA, and two spellings of one value are the same value. Conditions with `not` or `same` are left out of this check. A rule that can't apply for some other reason, such as an earlier line that matches first, may still be accepted.

The score is the points times the multipliers, or just the points if there's no multiplier line. That's multiplied by any factor, and rounded down to a whole number. A value in a ranking or a checked log is the change in that rounded score.

In the rules, the prefix file and the sample caller's files, a line ends with LF, CR LF or a CR alone, in any mix.

## Exchanges

An exchange's case and the space around it don't matter.

- **A zone** is digits, 1 to 40 for CQ or 1 to 90 for ITU, and 03 is 3. It replaces the prefix file's zone of that kind, for that contact's points and multipliers.
- **A list's value** is shown by its first spelling, in capitals. A contact with no value from a list offers no multiplier for it, and meets a condition on it only with `not`.
- **A wrong one,** which isn't blank and isn't of the kind that's due, gets `bad_exchange`. That comes after `unknown_region` and before `not_eligible`.
- **A blank** is filled from that station's latest earlier contact, on any band or mode, that counted and had an exchange of the kind now due. Failing that, the contact has the prefix file's zones and no list value.

A station that gets `counts`, `repeat` or `not_eligible` comes with the exchange that was used, if any, and whether it was given or remembered. If one is due, and none was given or remembered, it has `is_exchange_missing` set instead. That changes no verdict, points, multipliers or value. The sample caller shows it as `(exchange missing)`, or as in `(repeat; exchange missing)`.

These are refused, with their line:
- a list line with no values, a spelling twice in one list, or a list named like a word of the rules language;
- a condition's value that isn't in its list, or `same` with a list;
- a list in an exchange line's conditions, or an exchange line after one with no condition;
- a multiplier or a condition on a list that no exchange line names.

## Prefixes

The prefix file is in the cty.dat format that contest loggers share, with its `=` for a full call sign and its overrides for zones and continents. A star before a region's main prefix marks a part of a country, such as Sicily, that only some contests count by itself. samples/prefixes.dat has only a few regions. Use a full file in a contest.

## Portable call signs

These rules hold for the log, the announcements and your own call sign. Slashes divide a call sign into parts. A part after the first that has only letters, such as P, M or QRP, is a tag, and is dropped. MM and AM aren't tags.

1. **Listings come first.** A call sign that's listed in full, as written, is where its listing says, and keeps its tags. Failing that, one that's listed once its tags are dropped is that listed station. So is one that then has just two parts, each with a digit, and is listed with those two swapped: `=9M2/PG5M` holds for PG5M/9M2 too. If both orders are listed, each keeps its own place.
2. **Garbled text** gets `bad_call`. Apart from MM or AM after the first part, a call sign needs one or two parts, and neither can be empty. One has to look like a call: three characters or more, with a digit, and ending in a letter.
3. **With MM or AM after the first part,** it's at sea or in the air. It has no place, and gets `unknown_region`.
4. **With one part,** the longest prefix wins.
5. **With two,** the home call is the one that looks like a call. If both do, it's the longer, or the second if they're equally long. The other part says where the station is, by its longest prefix, so DL1ABC/EA8 is in the Canary Islands. A lone digit replaces the home call's last digit, so W1XX/6 is looked up as W6XX. A full listing of either part, or of that result, doesn't apply.

Two call signs are one station if they have the same parts in any order, once tags are dropped. So DL1AA/P is a repeat of DL1AA, and EA8/DL1AA of DL1AA/EA8, but DL1AA/EA8 isn't a repeat of DL1AA. Your own call sign is refused if it's garbled or has no place.

A full listing also admits an unusual real call sign, such as `=RAEM`.

## Limits

- **The longest prefix can be wrong.** If the prefix file has `KG4` under Guantanamo Bay, KG4ABC is put there too, though only call signs with two letters after the digit really are. List each such call sign in full, as `=KG4ABC` under the United States.
- **Reading slashes is a guess.** KH6AA/7 stays in Hawaii, since it's looked up as KH7AA. DL1ABC/F stays in Germany, since F is taken for a tag. K1AA/VP2E stays in the United States, since VP2E is taken for the home call. Write these as KH6AA/W7, F/DL1ABC and VP2E/K1AA, or list them in full, as `=DL1ABC/F` under France.
- **DL1AA/1 is a new station, though it hasn't moved,** so it isn't a repeat of DL1AA. Log it as DL1AA.
- **A repeat can't supply or correct an exchange,** since it changes nothing. Edit the earlier line of the log instead. For the same reason, a mobile station can't be worked again from a new county, beyond the repeat limit.
- **Your own zones are the prefix file's.** If you operate from another, list your call sign in full with that zone, as `=W1AW(3)` under the United States.
- **The prefix file doesn't say which country a starred region is in.** Under `ignore starred regions`, its stations count for whichever country's entry wins, which may be the wrong one, and are unknown if none matches. List the starred region's entries under its country too.
- **A prefix file that's cut off between two regions is accepted.** If the Canary Islands are lost that way, EA8AA is in Spain. To be sure that the file is whole, look up a call sign from its last region.
- **No published cty.dat has been tried,** and one entry that two countries share refuses the whole file. Compile yours before the contest. The error names the line and the entry, so that you can delete one of the two.

## What's proved

The compiler proves these for any contest that `compile` accepts, and any contacts that you pass. The proofs take the rules as they were compiled. Reading them from your rules file is only tested, apart from the factor's number, as the next section says.

### The main promises
- A station's predicted value, points and multipliers are exactly the change in what `score` returns when that station is added to the log, with or without an exchange.
- The ranking has every announcement once, by falling value, with ties in the order given.
- A repeat, or any other contact that doesn't count, adds no points and no multiplier. Deleting it from the log changes neither the score nor what any later contact gets.
- A log has just the multipliers that its counted contacts offer, each once within its scope. The total is the points times the multipliers, or the points if the contest has no multiplier rule. That's multiplied by the factor exactly, and rounded down once.
- `locate` follows the five rules for portable call signs, except that it looks up garbled text that has no slash, if that's letters and digits. A listed full call sign overrides any prefix, in either order if it has two parts with digits. Otherwise the longest prefix of the part that says where the station is wins, and there's no place if none matches. If a starred region and a country have the same entry, the starred region wins.

No file, call sign, exchange or frequency makes the library panic. Running out of memory still ends the process. So does passing a mode that isn't one of the three constants.

### Scores and checked logs
- Each contact that counts earns the points of the first rule whose conditions hold for its band, its mode, its exchange and the place that `locate` gives.
- Each checked line is exactly what ranking it against the earlier lines gives. The lines' values, points and multipliers add up to the score's.
- Logging a contact never lowers the score.
- A different factor changes no verdict, no exchange and no count of contacts, points or multipliers, in a score, a ranking or a checked log, so long as the score still fits in 64 bits. A higher factor never gives a lower score.
- Scoring, ranking and checking fail only if the points or the total wouldn't fit in 64 bits, for the log or with one of the stations added.

### Verdicts and repeats
- A station's verdict is the first of these that applies: `bad_call`, `own_call`, `out_of_band`, `wrong_mode`, `unknown_region`, `bad_exchange`, `not_eligible` and `repeat`. If none does, it's `counts`.
- Of a station's contacts that aren't refused for another reason, the earliest in each scope count, up to the limit. Sending a different exchange doesn't get around that. A station that isn't in the log is never called a repeat.
- Two call signs are one station just when they have the same parts in any order, once tags are dropped, whatever their case and the space around them. A call sign that's listed in full keeps its tags, so a listed DL1AA/LH isn't a repeat of DL1AA.
- Adding /P to a call sign that has no slash neither moves it nor makes a new station, unless it's listed that way. Adding /6, /EA8 or any other part with a digit to it always makes a different station.
- Your own call sign isn't garbled, and is the station that gets `own_call`.

### Exchanges sent and remembered
- A contact is scored by the exchange that it gave or that was remembered, as the section on exchanges says, and that's the one shown. The prefix file's place decides which kind is due. A sent zone replaces only the zone of its kind, and a list's value counts only for its own list.
- A station is marked as missing its exchange just when it gets `counts`, `repeat` or `not_eligible`, one is due, and none was given or remembered.
- A blank is only filled with something that the same station sent earlier. A blank is never a `bad_exchange`, and nor is anything under rules with no exchange line.

### The compiled files
- The contest has every region and entry of the prefix file, with their zones and continents, and no others, whichever line endings the file has. No entry is in two places, unless one is a starred region and the other a country.
- Under `ignore starred regions`, the region is chosen as `locate` otherwise chooses it, but from the other regions' entries alone, and a call sign that none of those matches has no place. One that a starred region lists in full is still neither garbled nor at sea, and is looked up in the order that's listed there. A station's continent and zones are the same as without that line.
- The factor is exactly the number on the rules' factor line, which is in range, written as above and followed by nothing. With no such line it's 1.
- No frequency is in two bands.

### What you have to trust
The claims are on the five functions in contest.stet, and in laws.stet. The terms that they use are defined in definitions/, where rulebook.stet is the place to start. A mistake there could make a claim say the wrong thing.

The claims also name a little of the library's own code. `Rules.terms`, `Scope.slot`, `ExchangeStatus.used`, `split_lines` and `ignores_starred_regions` have no claims, so read those as definitions too. `Atlas.place_of`, `Rules.entry` and `Values.parse` are held to the definitions by claims of their own.

You don't have to trust proofs/, or any other `spec` in core/. Those are steps, which the prover checks.

## What's only tested

- **Reading the rules file is only tested.** That covers the bands, modes, limit, points, multipliers, exchange lines and `ignore` line, what each condition names, and that `same` means your own call sign's place. It covers which spellings are one value, which of them is shown, and every refusal, such as those of English words and of contradictions. It also covers splitting the file into lines and words, which the proof about the factor relies on, and that a factor line leaves the other rules as they were.
- **That a good file compiles is only tested,** and so is what an error says. The tests' prefix files are handwritten or generated.
- **The C side is only tested.** The tests run the sample caller, and call the built library at full size, on noise and from several threads.

Locations, scores, verdicts, exchanges, rankings and checked logs are also compared with a slow model in tests/, under generated rules and generated prefix files, with factors, starred regions, portable call signs and every kind of override.

To check all of this, run `stet prove --thorough` and then `stet test --thorough --scripts`.
