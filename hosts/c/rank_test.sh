#!/bin/sh
# Tests the caller, whose path is the argument. It runs in the package's folder.
set -eu

rank=$1
work=$(mktemp -d)
trap 'rm -r "$work"' EXIT
rules=samples/worldwide.rules
prefixes=samples/prefixes.dat

# Takes an exit code and the caller's arguments. Standard input has all that it should print.
expect() {
  wanted=$1
  shift
  code=0
  "$rank" "$@" >"$work/out" 2>"$work/errors" </dev/null || code=$?
  cat "$work/errors" "$work/out" | sed "s|$work/||" >"$work/printed"
  diff -u - "$work/printed"
  [ "$code" = "$wanted" ] || { echo "rank $*: exited with $code"; exit 1; }
}

# README.md's first example ranks the sample announcements.
expect 0 $rules $prefixes W1AW samples/log.txt samples/announced.txt <<END
Score 77: 11 points and 7 multipliers, from 4 of 5 contacts
 Value Points Mults       kHz  Call        Region
    49      3     2   14002.1  EA8/DL1AA   Canary Islands
    35      3     1    7021.0  G3AA        England
    22      0     2   14060.0  KH6XYZ      United States
    21      3     0   14018.3  DK2BB       Germany
     0      0     0   14025.0  DL1AA       Germany (repeat)
     0      0     0   10110.0  JA1AA       Japan (out of band)
END

# My own call sign can be portable, and with no announcements there's still a score.
expect 0 $rules $prefixes DL1ME/EA8 samples/log.txt /dev/null <<END
Score 84: 12 points and 7 multipliers, from 4 of 5 contacts
 Value Points Mults       kHz  Call        Region
END

# A factor multiplies the score and the values in a ranking.
{ cat $rules; echo 'factor 2'; } >"$work/doubled.rules"
expect 0 "$work/doubled.rules" $prefixes W1AW samples/log.txt samples/announced.txt <<END
Score 154: 11 points and 7 multipliers, from 4 of 5 contacts
 Value Points Mults       kHz  Call        Region
    98      3     2   14002.1  EA8/DL1AA   Canary Islands
    70      3     1    7021.0  G3AA        England
    44      0     2   14060.0  KH6XYZ      United States
    42      3     0   14018.3  DK2BB       Germany
     0      0     0   14025.0  DL1AA       Germany (repeat)
     0      0     0   10110.0  JA1AA       Japan (out of band)
END

# Under a factor with a fraction, a checked log's values add up to the rounded score.
{ echo 'FACTOR 1.50'; cat $rules; } >"$work/low_power.rules"
expect 0 "$work/low_power.rules" $prefixes W1AW samples/log.txt <<END
Score 115: 11 points and 7 multipliers, from 4 of 5 contacts
 Value Points Mults       kHz  Call        Region
     9      3     2   14025.0  DL1AA       Germany
    18      3     1   14031.2  G3AA        England
     0      0     0   14025.0  DL1AA       Germany (repeat)
    40      3     2    7012.5  DL1AA       Germany
    48      2     2   14044.0  VE3AA       Canada
END

# README.md's second example checks a log, and shows each exchange.
states=samples/states.rules
expect 0 $states $prefixes DL1ME samples/states_log.txt <<END
Score 27: 9 points and 3 multipliers, from 3 of 6 contacts
 Value Points Mults       kHz  Call        Region
     0      0     0   14025.0  K1AA        United States (bad exchange)
     3      3     1   14025.0  K1AA        United States (MA, given)
     0      0     0   14031.2  K1AA/P      United States (repeat; CT, given)
     9      3     1   14044.0  VO1AA       Canada (NL, given)
    15      3     1    7012.5  K1AA        United States (MA, remembered)
     0      0     0   14018.3  G3AA        England (not eligible)
END

# An announcement's exchange can be given, remembered or missing. One with five words is skipped.
printf '7025 cw W1CC\n7025 cw VO1AA\n7025 cw W1DD 599 CT\n7025 cw W6AA\tca\r\n' >"$work/sent"
expect 0 $states $prefixes DL1ME samples/states_log.txt "$work/sent" <<END
sent:3: skipped
Score 27: 9 points and 3 multipliers, from 3 of 6 contacts
 Value Points Mults       kHz  Call        Region
    21      3     1    7025.0  VO1AA       Canada (NL, remembered)
    21      3     1    7025.0  W6AA        United States (CA, given)
     9      3     0    7025.0  W1CC        United States (exchange missing)
END

# In a log, that line of five words stops the program.
expect 1 $states $prefixes DL1ME "$work/sent" <<END
sent:3: expected: KHZ MODE CALL [EXCHANGE]
END

# A forgotten exchange is pointed out, even on a repeat, but only if one is due.
cat >"$work/not_ct.rules" <<END
band 40m 7000 7300
band 20m 14000 14350
modes cw phone
limit 1 per band
list state CT MA OR IN NL=NF
exchange state if region K VE
points 5 if not state CT
points 1
END
printf '%s cw %s\n' 14025 K1AA 14025 K1AA 14025 'W1BB CT' 7025 W1BB 14025 G3AA 14025 'W1CC XX' >"$work/forgetful"
expect 0 "$work/not_ct.rules" $prefixes DL1ME "$work/forgetful" <<END
Score 12: 12 points and 0 multipliers, from 4 of 6 contacts
 Value Points Mults       kHz  Call        Region
     5      5     0   14025.0  K1AA        United States (exchange missing)
     0      0     0   14025.0  K1AA        United States (repeat; exchange missing)
     1      1     0   14025.0  W1BB        United States (CT, given)
     1      1     0    7025.0  W1BB        United States (CT, remembered)
     5      5     0   14025.0  G3AA        England
     0      0     0   14025.0  W1CC        United States (bad exchange)
END

# A remark has the verdict, the exchange or both, and a station with no place has no region.
printf '%s\n' 'band 40m 7000 7300' 'band 20m 14000 14350' 'modes cw phone' 'limit 1 per band' \
  'exchange cq-zone' 'points 1 if band 20m' >"$work/only_20m.rules"
printf '%s\n' '7025 cw DL1AA' '7025 cw G3AA 14' '14025 digital JA1AA' '14025 cw W1AW/P' \
  '14025 cw K1AA/MM' >"$work/refused"
expect 0 "$work/only_20m.rules" $prefixes W1AW "$work/refused" <<END
Score 0: 0 points and 0 multipliers, from 0 of 5 contacts
 Value Points Mults       kHz  Call        Region
     0      0     0    7025.0  DL1AA       Germany (not eligible; exchange missing)
     0      0     0    7025.0  G3AA        England (not eligible; 14, given)
     0      0     0   14025.0  JA1AA       Japan (wrong mode)
     0      0     0   14025.0  W1AW/P      United States (own call sign)
     0      0     0   14025.0  K1AA/MM     (unknown region)
END

# A score that's too large is an error, both in checking and in ranking.
printf 'band a 7000 15000\nmodes cw\nlimit 1 per band\npoints 9223372036854775807\n' >"$work/huge.rules"
for announced in "" /dev/null; do
  expect 1 "$work/huge.rules" $prefixes W1AW samples/log.txt $announced <<END
samples/log.txt: the score is too large
END
done

# Unreadable announcements are skipped, blank ones silently, and a garbled call sign isn't printed.
printf '14025 cw K1\033\377\n\nnoise\nnan cw G3AA\n14025 cw G3\000AA\n14025 CW ja1aa\r' >"$work/noisy"
expect 0 $rules $prefixes W1AW /dev/null "$work/noisy" <<END
noisy:3: skipped
noisy:4: skipped
noisy:5: skipped
Score 0: 0 points and 0 multipliers, from 0 of 0 contacts
 Value Points Mults       kHz  Call        Region
     6      3     2   14025.0  ja1aa       Japan
     0      0     0   14025.0  ?           (not a call sign)
END

# The same noise in a log stops the program at its first unreadable line.
expect 1 $rules $prefixes W1AW "$work/noisy" /dev/null <<END
noisy:3: expected: KHZ MODE CALL [EXCHANGE]
END

# Garbled text gets no region, even though it begins with a prefix.
printf '14025 cw NOISE\n' >"$work/garbled"
expect 0 $rules $prefixes W1AW /dev/null "$work/garbled" <<END
Score 0: 0 points and 0 multipliers, from 0 of 0 contacts
 Value Points Mults       kHz  Call        Region
     0      0     0   14025.0  ?           (not a call sign)
END

# The library ignores form feeds around a call sign, so they mustn't be printed with it.
printf '14025 cw \fJA1AA\f\n' >"$work/form_feeds"
expect 0 $rules $prefixes W1AW /dev/null "$work/form_feeds" <<END
Score 0: 0 points and 0 multipliers, from 0 of 0 contacts
 Value Points Mults       kHz  Call        Region
     6      3     2   14025.0  JA1AA       Japan
END

# No byte of noise reaches the terminal, whether it's before a call sign, inside it, after it or
# in an exchange.
for byte in $(seq 0 255); do
  noise=\\0$(printf %03o "$byte")
  printf '14025 cw %b\n' "${noise}JA1AA" "JA1${noise}AA" "JA1AA$noise" "K1AA MA$noise"
done >"$work/every_byte"
"$rank" $rules $prefixes W1AW /dev/null "$work/every_byte" >"$work/out" 2>&1
"$rank" $states $prefixes W1AW /dev/null "$work/every_byte" >>"$work/out" 2>&1
unprintable=$(LC_ALL=C tr -d ' -~\n' <"$work/out" | od -An -c)
[ -z "$unprintable" ] || { echo "rank printed $unprintable"; exit 1; }

# The log and the announcements may begin with a byte order mark.
printf '\357\273\27714025 cw DL1AA\r\n' >"$work/marked"
expect 0 $rules $prefixes W1AW "$work/marked" "$work/marked" <<END
Score 6: 3 points and 2 multipliers, from 1 of 1 contacts
 Value Points Mults       kHz  Call        Region
     0      0     0   14025.0  DL1AA       Germany (repeat)
END

# The log and the announcements may have any mix of line endings.
for first in '\n' '\r\n' '\r'; do
  for second in '\n' '\r\n' '\r'; do
    printf '14025 cw DL1AA%b14025 cw G3AA%b' "$first" "$second" >"$work/ended"
    printf 'noise%b14025 cw G3AA%bnoise%b' "$first" "$second" "$first" >"$work/heard"
    expect 0 $rules $prefixes W1AW "$work/ended" "$work/heard" <<END
heard:1: skipped
heard:3: skipped
Score 18: 6 points and 3 multipliers, from 2 of 2 contacts
 Value Points Mults       kHz  Call        Region
     0      0     0   14025.0  G3AA        England (repeat)
END
  done
done

# A mistake in the rules is reported with its file and line.
printf '\nmodes ssb\n' >"$work/bad.rules"
expect 1 "$work/bad.rules" $prefixes W1AW /dev/null /dev/null <<END
bad.rules:2: 'ssb' isn't cw, phone or digital
END

# A mistake in the prefix file as a whole has no line.
expect 1 $rules /dev/null W1AW /dev/null /dev/null <<END
/dev/null: there are no regions
END

# A mistake in my own call sign is reported with that call sign.
expect 1 $rules $prefixes Q1AA /dev/null /dev/null <<END
Q1AA: no prefix matches it
END

# Too few arguments get the usage.
expect 2 $rules <<END
usage: rank RULES PREFIXES OWN-CALL LOG [ANNOUNCEMENTS]
END
