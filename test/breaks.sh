#!/bin/sh
# Runs the built program, $PROGRAM, with --breaks for ninety stopped players. It runs in an empty
# folder.
set -eu

printf 'country,area\nFrance,Schengen\nTurkey,\n' > countries.csv
printf 'nationality,destination,visa,limits\n' > rules.csv
printf 'UK,Schengen,yes,300 in 365\nUK,Turkey,no,300 in 365\n' >> rules.csv
printf 'players,country,arrive,depart\neveryone,France,2026-10-01,2026-11-30\n' > earlier.csv
awk 'BEGIN {
  print "player,passport,nationality,issued,expires" > "passports.csv"
  print "visa,passport,destination,from,until,entries" > "visas.csv"
  for (p = 1; p <= 90; p++) {
    print "Player " p ",P" p ",UK,2022-01-01,2032-01-01" > "passports.csv"
    print "V,P" p ",Schengen,2027-01-01,2029-01-01,99" > "visas.csv"
  }
}'

# Plans $1 stays of four days each from 2027-01-01. The last has no rule and the only concert, so
# nearly every break misses fewer concerts than the best one, and fails only at the very end.
plan() {
  awk -v stays="$1" 'function date(n,  year, month) {
    for (year = 2027; n >= 365; year++) n -= 365
    for (month = 1; n >= lengths[month]; month++) n -= lengths[month]
    return sprintf("%d-%02d-%02d", year, month, n + 1)
  }
  BEGIN {
    split("31 28 31 30 31 30 31 31 30 31 30 31", lengths, " ")
    print "players,country,arrive,depart" > "itinerary.csv"
    for (s = 1; s <= stays; s++) {
      country = s == stays ? "Peru" : s % 2 ? "France" : "Turkey"
      print "everyone," country "," date(3 * s - 3) "," date(3 * s) > "itinerary.csv"
    }
    print "concert,date,country,players\nLima," date(3 * stays) ",Peru,everyone" > "concerts.csv"
  }'
}

# Runs the program, which has to exit with 1 within $1 seconds, and print the line $2 for everyone.
expect_each() {
  start=$(date +%s)
  code=0
  "$PROGRAM" --breaks . > out || code=$?
  seconds=$(($(date +%s) - start))
  [ "$code" = 1 ] || { echo "expected exit code 1, but got $code"; exit 1; }
  [ "$(grep -cxF -- "$2" out)" = 90 ] || { echo "expected '$2' in: $(head -20 out)"; exit 1; }
  [ "$seconds" -le "$1" ] || { echo "expected at most $1 s, but it took $seconds"; exit 1; }
}

plan 30
expect_each 4 '    Leave France on 2027-03-29 (itinerary.csv:30)'

# The longest list that's searched, and then one that isn't.
plan 100
expect_each 60 '    Leave France on 2027-10-25 (itinerary.csv:100)'

printf 'everyone,Peru,2027-10-28,9999-12-31\n' >> itinerary.csv
expect_each 60 '  Too long to search for a break.'
