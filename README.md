# tourcheck

An orchestra travels together, but its players hold different passports and have taken different private trips. tourcheck follows each player across every border of a tour, and checks their passport's dates, their visa's entries and their days abroad. It tells the tour manager who is cleared to travel. For everyone else it gives the first problem, the trips that contribute to it and the concerts at risk.

It knows no immigration law. It checks the rules that you supply, and nothing else, so read its [limits](#limits) before you rely on it.

## Checking a tour
A tour is a folder of seven CSV files. The folder example/ has one for six players. Build the program, and run it on that folder:

    stet build -o tmp/tourcheck
    tmp/tourcheck example

One of those players is Alice Hart, and passports.csv says that she has a UK passport:

    player,passport,nationality,issued,expires
    Alice Hart,UK101,UK,2021-05-04,2031-05-04

countries.csv puts France, Germany, Italy and Spain in the Schengen area, and rules.csv lets her spend 90 days there in any 180:

    nationality,destination,visa,limits,days_per_visit,months_after_entry,months_after_exit,max_passport_years,note
    UK; Brazil,Schengen,no,90 in 180,,,3,10,

earlier.csv has the two trips that she made before the tour:

    players,country,arrive,depart,passports,visa,trip
    Alice Hart,Spain,2026-10-01,2026-11-30,,,Teaching in Seville
    Alice Hart,Italy,2026-12-20,2027-01-12,,,Family holiday

itinerary.csv then takes everyone to France and Germany. IE301 is the passport that Dara Quinn will use, since Dara has two.

    players,country,arrive,depart,passports,trip
    everyone,France,2027-03-01,2027-03-04,IE301,Spring tour
    everyone,Germany,2027-03-04,2027-03-08,IE301,Spring tour

Alice runs out of days in Germany, so the report begins:

    Alice Hart: PROBLEM on 2027-03-06 in Germany (Schengen)
      This makes 91 days in Schengen out of the last 180. The limit is 90.
      Trips that contribute:
        2026-10-01 to 2026-11-30  Spain    adds 61 days  earlier.csv:2    Teaching in Seville
        2026-12-20 to 2027-01-12  Italy    adds 24 days  earlier.csv:3    Family holiday
        2027-03-01 to 2027-03-04  France   adds 4 days   itinerary.csv:2  Spring tour
        2027-03-04 to 2027-03-08  Germany  adds 2 days   itinerary.csv:3  Spring tour
      Concerts at risk:
        2027-03-06  Berlin (Germany)
        2027-03-09  Belgrade (Serbia)
        2027-03-12  Milan (Italy)

A player is marked UNKNOWN if their first problem is a destination with no rule for their nationality, and NOT CHECKED if they have no row in itinerary.csv. Neither is cleared. The report goes on to list all the rules that are missing, and the players at risk for each concert. It ends:

    Cleared:
      Dara Quinn
      Fang Yu, using visa DEU-305 on 2027-03-01, visa DEU-305 on 2027-03-10

    Earlier stays that no rule counts:
      Thailand

    6 players: 2 cleared, 3 with a problem, 1 unknown, 0 not checked.

A cleared player has to use the visas that are named. Always read "Earlier stays that no rule counts", which has each country in earlier.csv whose area no rule names. It should hold only places that don't matter to the tour. If Spain were on it, Spain's area would be blank or misspelled, and days there wouldn't count toward Schengen's limit.

If the files have a mistake, there's no report. The program gives the mistake's file and line instead, and if there are several, it gives any one of them.

| Exit code | Meaning |
|-|-|
| 0 | Everyone is cleared. |
| 1 | Someone isn't cleared. |
| 2 | A file is missing or has a mistake. |
| 3 | The report couldn't be written. |
| 141 | The pipe that the report went to was closed. |

## Writing your own tour
Copy example/ and edit it in a spreadsheet. Save each file as CSV in UTF-8, with dates written as 2027-03-31. All seven files have to be there, even if one has only its header.

| File | A row is | Columns |
|-|-|-|
| countries.csv | a country, and its shared travel area or a blank | country, area |
| rules.csv | the rule for some nationalities in a country or area | nationality, destination, visa, *limits*, *days_per_visit*, *months_after_entry*, *months_after_exit*, *max_passport_years* |
| passports.csv | one of a player's passports | player, passport, nationality, issued, expires, *replaces* |
| visas.csv | a visa in a passport | visa, passport, destination, from, until, entries |
| earlier.csv | a stay before the journey, which is counted but not checked | players, country, arrive, depart, *passports*, *visa*, *trip*, *date_line* |
| itinerary.csv | a stay on the journey, including a private one | players, country, arrive, depart, *passports*, *trip*, *date_line* |
| concerts.csv | a concert | concert, date, country, players |

Columns in *italics* may be blank or left out. Any file may also have a `note` column, which is ignored. Case doesn't matter in names, and a list in a cell has semicolons between its items. No cell may have a line break in it, not even a note.

**Players.** Under `players`, write `Ann Lee; Bo Chan`, `everyone` or `everyone except Ann Lee; Bo Chan`. If one of them has several passports, list the one that they use under `passports`. Rows of passports.csv with the same name are one player, so give namesakes different names. A player has one journey, which is all of their rows in itinerary.csv.

**Rules.** Every destination needs a rule, even a player's own country. If a country is in a shared area, write the area as the destination of a rule or a visa. Under `visa`, write `yes` or `no`, and under `limits`, any rolling limits, as in `90 in 180; 180 in 365`. The months are how long the passport must stay valid after entering or leaving, and on entry it must be younger than `max_passport_years`.

**Stays and visits.** List every country that's entered on the way, or its border isn't checked. Stays in one area are one visit if each begins on the day that the last ended. A visit spends one visa entry, and is checked against the passport of its first stay. Days that no stay covers are taken to be spent outside every area. For a side trip, end the main stay and begin it again afterward.

**Visas.** One visa has to last a whole visit. Under `entries`, write the number that the visa was issued with, or `multiple`, and put every trip that used an entry in earlier.csv. An earlier stay is taken to have used the visa that was valid on arrival. If there were several, or it used none, write the visa's name or `none` under `visa`. That applies to everyone in the row, so if it's true of just one player, first give them a row of their own.

## Finding a break
A player who is stopped can often still play most of the tour. This command adds each one's best break to the report:

    tmp/tourcheck --breaks example

A break is one stretch to sit out that gets the player cleared, and the best misses the fewest concerts. There's no rule for Elisa Prado's passport in Serbia, so her block ends:

      Best break:
        Leave Germany on 2027-03-08 (itinerary.csv:3)
        Join in Italy on 2027-03-10 (itinerary.csv:5)
        Miss 2027-03-09  Belgrade (Serbia)

`Leave` is the last day that's kept before the break, and `Join` is the first after it. Any `Use` lines name the visas to travel on. Ties go to a break at either end of the journey, then to the shortest, and then to the latest. If no break works, or the player has more than 400 planned days, the block says so. A day of travel counts once for each of its stays. A further section, "Deputies needed", lists who would miss each concert, and a player with no break is listed there under their concerts at risk.

A break is only a suggestion, and changes no verdict, total or exit code. To take it, change the player's stays, write them in the order of travel, and take the player out of the concerts that it misses. What's left of a stay keeps what its row has under `passports` and `date_line`, even in both parts of a split.

**A break is taken to be spent outside every area,** with one exception under [Limits](#limits). If the player would wait somewhere that has a rule, add that stay and check again.

## Less common cases
### A passport is renewed
Keep the old passport's row, and write its number under `replaces` in the new one's. The old one has to be the same player's, have the same nationality and have been issued on an earlier date, and only one row may replace it. The rows may come in any order, and a renewal may itself be renewed. A visa doesn't move to the new passport.

If all of a player's passports are one such chain, their stays needn't name one. A stay is then on the newest that was issued on or before its arrival date, expired or not, or on the oldest if none was. A row that names a passport uses that one, even if it has been replaced.

This holds after a break too, so a player who joins on or after the day of a renewal travels on the new passport, unless the row names one. The best break may therefore differ from the one that's found with the passports named by hand.

### A visa is in a replaced passport
A player may have made an earlier trip on a visa in their old passport, and the program won't guess. This arises when an earlier stay begins a visit, names none of the player's passports and leaves `visa` blank. The stay is refused if a passport older than the one that the dates give has a visa for that area, valid on arrival, whose entries aren't `multiple`. Name the passport that was used under `passports`, and check again.

An earlier stay that continues a visit isn't refused for such a visa, since moving inside an area spends no entry.

### A flight crosses the date line
A flight east may land the day before it left. Give each stop its local dates, and write `yes` under `date_line` for the stay that the flight reaches. Any other stay has `no` or a blank. Rows that begin on the day that the flight lands, or the day after, have to be in the order of travel. For example, write Korea from 5 to 5 March, then USA from 4 to 4 March with `yes`, and then Canada from 4 to 9 March.

The mark is taken on trust, so never use it for a side trip. It applies to everyone in its row, though the message that advises it doesn't say so.

## Limits
The program can't see these slips in the files, so they may clear a player who should be stopped:
- It can't know which area a country is in. If a country is left out of its area, its days don't count toward the area's limit. An earlier stay there isn't listed under "Earlier stays that no rule counts" if the country has a rule of its own, for any nationality, or was put in another area that has one.
- A planned country that's left out of its area gets no warning either, if it has a rule of its own.
- A passport that's named partway through a visit isn't checked.
- A trip that's typed only under `note` isn't counted. Nor is a limit that's pushed there by a comma, typed where a semicolon belongs.
- An earlier stay's dates are taken on trust. One that's typed in the wrong year is counted in that year, even if the player had no passport then.

It refuses two things that can really happen:
- If an earlier visit spans a renewal, name its visa only on its first row. A later row that's on the new passport is refused for naming a visa in the old one.
- A date-line flight inside one area is refused if its stays overlap.

Breaks have limits of their own:
- A break that leaves and joins one area on one date means staying inside it. Going out and back would be another entry.
- A player who's already in the area when a break begins has to leave, even with no `Leave` line. That happens when an earlier stay runs into the itinerary.
- `--breaks` is slow if a rolling limit has a window of thousands of years.

## What's proved, and what's only tested
The checking of a journey is proved, so it holds for every input. Most of the reading of the files, and all of the report's wording, is only tested. The proofs are about runs that finish. Indexes and arithmetic that aren't proved are checked as the program runs.

### Proved
**A cleared player meets the rules.** A player is cleared exactly when they have a planned stay and no problem. On each planned day there's then a rule for the passport that began the visit, the passport's dates meet it, and no limit on days is passed. Any visa that's needed is in that passport, is for that area, is in date and has an entry left.

**Days and entries are counted correctly.** Arrival and departure days both count, and no date counts twice within an area. No entry is spent by moving inside an area, or by a planned visit that needs no visa. A visa that was recorded for an earlier stay is spent by that stay's visit.

**A problem is real, and is the first.** It's on the first day that isn't allowed, in the order of travel, and no other choice of visas would get the player past it. The reason that's found is true, and a visa's fault is true of the visa that was chosen.

**The right concerts and missing rules are found.** Each of a player's concerts is in one of their planned stays. Those at risk are exactly the ones from the problem's day on in its stay, and the ones in later stays, whatever their dates. A player is listed as lacking a rule exactly when one of their planned stays needs it and it wasn't supplied.

**The right trips are found.** Where a limit on days is broken, the days that they add come to the count that broke it. Which trips contribute depends on the problem:

| Problem | Trips |
|-|-|
| A rolling limit | The area's stays so far that reach into the window |
| A passport | All of the visit's stays |
| A visa that's used up | This entry, the earlier ones that took a visa it could have used, and any that took a visa which one of those could have used instead |
| A visa that expires | The visit's stays so far, and the earlier entries that took the longer-lasting visas in that same way |
| Anything else | The visit's stays so far |

**A suggested break works, and none misses fewer concerts.** It takes out one run of the planned days, and never all of them. What's left is accepted in the same order and is cleared on the visas that were chosen, and the missed concerts are exactly those that it doesn't reach. No other break that works in that order misses fewer, on any choice of visas. The answer is that none would do only if none would, and that it's too long to search exactly when there are more than 400 planned days.

**Stays are followed in the order of travel.** Those that come in that order, and don't clash, are accepted and kept in it. A stay can begin before a previous one ends only if a marked date-line flight between them lands on its first day, and then only by one day and in another area. Stays that begin on the day of that landing, or the next, aren't reordered.

**Nothing is lost once it has been read.** Each row of stays or concerts reaches each of its players, with its dates and any date-line mark, and no player or visa is dropped. Where the dates choose among a player's passports, they choose as [described above](#a-passport-is-renewed), even if a break puts off the arrival.

**An earlier visit's entry isn't given back.** If the files are accepted, an earlier stay that begins a visit and leaves `visa` blank is recorded as using any limited visa that it could have used. That's one for its area and valid on arrival, in a passport that its row allows and that had been issued by then, even a replaced one.

**Exit code 0 means that everyone is cleared.** Once the program has begun to read the files, it exits with 0 only if every player that it read is cleared, and writing to standard output didn't fail.

### Only tested
**Reading the files.** This covers splitting a file into rows and cells, reading each cell, accepting good files, and refusing a mistake with its line. The tests plant a mistake in each kind of cell, add stray quotes, empty rows and bytes that aren't UTF-8, and damage the example at every byte. They also check that a misspelled place or nationality clears nobody without a word.

**Putting a journey together.** It's only tested that a player gets no stay that isn't theirs, that stays reach the journey in the order of their rows, and that rows away from a marked flight may come in any order. So is putting a stay or a concert in the right country and area, which passports a row allows (the one that it names, or else a chain of renewals), and all else about which visa an earlier stay used or is refused for. These are compared with a slow model on thousands of made-up tours, with and without renewals.

**The report's text, and the other exit codes.** This covers the sentences and totals, the players listed for each concert, the visas under "Cleared" and the earlier stays that no rule counts. It also covers how the days are shared among the trips, and which of one day's several problems is given. The report is compared with the same model, which tries every choice of visa.

**Showing a break.** This covers who is given a break, how ties are settled, the `Leave`, `Join`, `Use` and `Miss` lines, and "Deputies needed". Breaks are compared with a model that lists and sorts them all, on 3,000 made-up tours. Each is then written back into the files, where it has to clear the player.

**Large tours.** Scripts run ninety players with 1,920 stays each, and time `--breaks` for ninety stopped players with up to 400 planned days each.

## Changing the program
`stet prove --thorough` checks the proofs, and `stet test --thorough --scripts` runs the tests. NOTES.md has the rules that must always hold, and the finer points that this page leaves out. src/cases.tests says how to add a case for the command, and where.
