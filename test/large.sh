#!/bin/sh
# Runs the built program on a large export, and on one very long notes cell.
set -eu

printf 'phrase,waiting_on\nno access,tenant\nawaiting parts,contractor\n' > phrases.csv

awk 'BEGIN {
  print "job,opened,closed,notes"
  for (job = 1; job <= 50000; job++) {
    print job ",01/03/2026,31/03/2026,\"21/03/2026 AB: no access"
    print "04/03/2026 JS: awaiting parts\n04/03/2026 JS: awaiting parts\""
  }
}' > many.csv
"$PROGRAM" many.csv phrases.csv --summary > summary.csv
test "$(grep -c ',30,10,3,17,$' summary.csv)" = 50000

expect_long_history() {
  test "$(grep -c '^1,2,entry,' events.csv)" = 40321
  test "$(grep -c '^1,2,copy,' events.csv)" = 40320
  tail -n 1 events.csv | grep -q ',30,28,1,1$'
}

# A note for each minute of 28 days, newest first, each with a paste of the oldest.
awk 'BEGIN {
  printf "job,opened,closed,notes\n1,01/03/2026,31/03/2026,\""
  for (minute = 28 * 1440 - 1; minute >= 0; minute--) {
    printf "%d/03/2026 %d:%02d AB: no access\n", 3 + minute / 1440, minute / 60 % 24, minute % 60
    print "02/03/2026 JS: awaiting parts"
  }
  print "02/03/2026 JS: awaiting parts\""
}' > long.csv
"$PROGRAM" long.csv phrases.csv > events.csv
expect_long_history

# The same, where every line leads into the next, and each paste has new words after it.
sed -e '/AB: no access$/s/$/, see/' -e '/parts$/s/$/. No access, passed on/' long.csv > led.csv
"$PROGRAM" led.csv phrases.csv > events.csv
expect_long_history

# All three again, with the author first.
with_patterns() {
  sed -E 's|([0-9]+/03)/2026( [0-9:]+)? ([A-Z]{2}):|\3 \1\2:|' "$1" > patterned.csv
  shift
  "$PROGRAM" patterned.csv phrases.csv --stamp '{author} {shortdate}:' \
    --stamp '{author} {shortdate} {time}:' "$@"
}

with_patterns many.csv --summary > summary.csv
test "$(grep -c ',30,10,3,17,$' summary.csv)" = 50000
for export in long.csv led.csv; do
  with_patterns "$export" > events.csv
  expect_long_history
done

# The first two again, with each cell on one line.
on_one_line() {
  awk '{ printf "%s%s", $0, (NR == 1 || /"$/) ? "\n" : "<br>" }' "$1" > marked.csv
  shift
  "$PROGRAM" marked.csv phrases.csv --line-break '<br>' "$@"
}

on_one_line many.csv --summary > summary.csv
test "$(grep -c ',30,10,3,17,$' summary.csv)" = 50000
on_one_line long.csv > events.csv
expect_long_history

# Unsigned notes, oldest first. Each pastes the one before, and every line leads into the next.
awk 'function note(minute) {
  printf "%d/03/2026 %d:%02d: no access. Passed on\n", 3 + minute / 1440, minute / 60 % 24, minute % 60
}
BEGIN {
  first = "02/03/2026 9:00: awaiting parts. Passed on"
  printf "job,opened,closed,notes\n1,01/03/2026,31/03/2026,\"%s\n\n", first
  for (minute = 0; minute < 28 * 1440; minute++) {
    note(minute)
    if (minute == 0) print first; else note(minute - 1)
  }
  print "\""
}' > chain.csv
"$PROGRAM" chain.csv phrases.csv --stamp '{date} {time}:' > events.csv
expect_long_history

# Each note begins with a paste of one that holds a paste, and has words beneath that.
awk 'BEGIN {
  first = "02/03/2026 09:00 Boiler dead."
  second = "02/03/2026 10:00 Rang.\n" first "\nAwaiting parts."
  printf "job,opened,closed,notes\n1,01/03/2026,31/03/2026,\"%s\n%s\n", first, second
  print "02/03/2026 11:00 No access."
  for (minute = 0; minute < 28 * 1440; minute++) {
    printf "%d/03/2026 %d:%02d %s Chased.\n", 3 + minute / 1440, minute / 60 % 24, minute % 60, second
  }
  print "\""
}' > nested.csv
"$PROGRAM" nested.csv phrases.csv > events.csv
test "$(tr -d '"' < events.csv | grep -c '^1,2,entry,')" = 40323
tail -n 1 events.csv | grep -q ',30,29,1,0$'
