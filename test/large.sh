#!/bin/sh
# Runs the built program, $PROGRAM, on tours far larger than a real one. It runs in an empty folder.
set -eu

# Ninety players, each with 960 earlier stays and 960 planned ones, all in one area.
mkdir tour
cd tour
printf 'country,area\nFrance,Schengen\n' > countries.csv
printf 'nationality,destination,visa,limits\nUK,Schengen,yes,90 in 180; 1000 in 3650\n' > rules.csv
awk 'BEGIN {
  print "player,passport,nationality,issued,expires" > "passports.csv"
  print "visa,passport,destination,from,until,entries" > "visas.csv"
  for (p = 1; p <= 90; p++) {
    print "Player " p ",P" p ",UK,0000-01-01,9999-12-31" > "passports.csv"
    print "V,P" p ",Schengen,0000-01-01,9999-12-31," (p == 90 ? 1919 : 1920) > "visas.csv"
  }
  print "players,country,arrive,depart" > "earlier.csv"
  print "players,country,arrive,depart" > "itinerary.csv"
  print "concert,date,country,players" > "concerts.csv"
  for (year = 1987; year < 2067; year++) for (month = 1; month <= 12; month++) for (d = 0; d < 2; d++) {
    day = sprintf("%d-%02d-%d", year, month, d + 1)
    file = year < 2027 ? "earlier.csv" : "itinerary.csv"
    for (p = 1; p <= 90; p++) print "Player " p ",France," day "0," day "3" > file
    if (year >= 2027) print "Gig," day "1,France,everyone" > "concerts.csv"
  }
}'

# Runs the program, which has to exit with 1, and looks for each argument in its report.
expect_report() {
  code=0
  "$PROGRAM" . > ../out || code=$?
  [ "$code" = 1 ] || { echo "expected exit code 1, but got $code"; exit 1; }
  for text in "$@"; do
    grep -qF -- "$text" ../out || { echo "expected '$text' in: $(head ../out)"; exit 1; }
  done
}

expect_report 'Player 90: PROBLEM on 2066-12-20' '90 players: 89 cleared, 1 with a problem'

# The same stays, on passports that are renewed each year. Player 90 misses the last renewal.
cp -R . ../renewed
cd ../renewed
awk 'BEGIN {
  print "player,passport,nationality,issued,expires,replaces" > "passports.csv"
  print "visa,passport,destination,from,until,entries" > "visas.csv"
  for (p = 1; p <= 90; p++) for (year = (p == 90 ? 2065 : 2066); year >= 1987; year--) {
    dates = year "-01-01," year "-12-31"
    replaces = year == 1987 ? "" : "P" p "-" (year - 1)
    print "Player " p ",P" p "-" year ",UK," dates "," replaces > "passports.csv"
    print "V" year ",P" p "-" year ",Schengen," dates ",24" > "visas.csv"
  }
}'
expect_report 'Player 90: PROBLEM on 2066-01-10' 'Passport P90-2065 expires' '89 cleared, 1 with a'
cd ../tour

# As many stays again, with 640 flights across the date line. Only the last stay has no rule.
printf 'nationality,destination,visa\nUK,Japan,no\nUK,USA,no\nUK,Canada,no\n' > rules.csv
printf 'players,country,arrive,depart\n' > earlier.csv
mv concerts.csv ../concerts.csv
printf 'concert,date,country,players\nLima,2666-03-04,Peru,everyone\n' > concerts.csv
awk 'BEGIN {
  print "players,country,arrive,depart,date_line"
  for (year = 2666; year >= 2027; year--) {
    print "everyone,Japan," year "-03-05," year "-03-05,"
    print "everyone,USA," year "-03-04," year "-03-04,yes"
    print "everyone," (year == 2666 ? "Peru," : "Canada,") year "-03-04," year "-03-09,"
  }
}' > itinerary.csv
expect_report 'Player 1: UNKNOWN on 2666-03-04 in Peru' 'Lima (Peru): Player 1;' '90 unknown'
mv ../concerts.csv .

# One stay and one window that are as long as the calendar.
printf 'nationality,destination,visa,limits\nUK,Schengen,no,3652424 in 3652425\n' > rules.csv
printf 'players,country,arrive,depart\n' > earlier.csv
printf 'players,country,arrive,depart\neveryone,France,0000-01-01,9999-12-31\n' > itinerary.csv
expect_report 'Player 1: PROBLEM on 9999-12-31' 'adds 3,652,425 days' '0 cleared, 90 with a problem'
