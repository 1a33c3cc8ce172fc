# tourcheck

Checks each musician's own itinerary against passport dates, visa entries and rolling limits on days abroad. For each journey it reports the first problem, the trips that contribute to it and the concerts at risk. It knows no immigration law: it checks the rules that you supply, and nothing else.

    stet build -o tmp/tourcheck
    tmp/tourcheck example

The report begins:

    Alice Hart: PROBLEM on 2027-03-06 in Germany (Schengen)
      This makes 91 days in Schengen out of the last 180. The limit is 90.
      Trips that contribute:
        2026-10-01 to 2026-11-30  Spain    adds 61 days  earlier.csv:2    Teaching in Seville
        2026-12-20 to 2027-01-12  Italy    adds 24 days  earlier.csv:3    Family holiday
        2027-03-01 to 2027-03-04  France   adds 4 days   itinerary.csv:2  Spring tour
        2027-03-04 to 2027-03-08  Germany  adds 2 days   itinerary.csv:3  Spring tour
      Concerts at risk:
        2027-03-06  Berlin (Germany)
        2027-03-09  Belgrade (Serbia)
        2027-03-12  Milan (Italy)

It ends with the rules that are missing, the players at risk for each concert, who is cleared, and the earlier stays that no rule counts. The exit code is 0 if everyone is cleared, 1 if someone isn't, 2 if a file is missing or has a mistake, and 3 if the report couldn't be written, or 141 if the pipe that it went to was closed.

## Finding a break
    tmp/tourcheck --breaks example

This adds each stopped player's best break to the report: the one stretch to sit out that gets them cleared and misses the fewest concerts. Elisa Prado's block then ends:

      Best break:
        Leave Germany on 2027-03-08 (itinerary.csv:3)
        Join in Italy on 2027-03-10 (itinerary.csv:5)
        Miss 2027-03-09  Belgrade (Serbia)

`Leave` is the last day that's kept before the break, and `Join` is the first after it. `Use` lines name the visas to travel on. Ties go to a break at either end of the journey, then to the shortest, and then to the latest. If no break works, or the player has more than 400 planned days, the block says so. A day of travel counts once for each of its stays. "Deputies needed" lists who would miss each concert, and a player with no break is listed under their concerts at risk.

**A break is taken to be spent outside every area,** with one exception under [Limits](#limits). If the player would wait somewhere that has a rule, add that stay and check again. A break is only a suggestion, and changes no verdict, total or exit code. To take it, change the player's stays, write them in the order of travel, and take the player out of the concerts that it misses. What's left of a stay keeps what its row has under `passports` and `date_line`, even in both parts of a split. So if the row names no passport, a player who joins on or after the day of a renewal travels on the new one.

## The files
Copy example/ and edit it in a spreadsheet. Save as CSV in UTF-8, with dates written as 2027-03-31. All seven files have to be there, even if one has only its header. Columns in *italics* may be blank or left out, and any file may have a `note` column. No cell may have a line break in it, not even a note. Rows of empty cells are ignored, above the header or below it, but count in line numbers. Case doesn't matter in names, and a list in a cell has semicolons between its items.

| File | A row is | Columns |
|-|-|-|
| countries.csv | a country, and its shared travel area or a blank | country, area |
| rules.csv | the rule for some nationalities in a country or area | nationality, destination, visa, *limits*, *days_per_visit*, *months_after_entry*, *months_after_exit*, *max_passport_years* |
| passports.csv | one of a player's passports | player, passport, nationality, issued, expires, *replaces* |
| visas.csv | a visa in a passport | visa, passport, destination, from, until, entries |
| earlier.csv | a stay before the journey, which is counted but not checked | players, country, arrive, depart, *passports*, *visa*, *trip*, *date_line* |
| itinerary.csv | a stay on the journey, including a private one | players, country, arrive, depart, *passports*, *trip*, *date_line* |
| concerts.csv | a concert | concert, date, country, players |

- **Areas.** The program can't know which area a country is in. If countries.csv leaves Spain's blank, or misspells it, days in Spain don't count toward Schengen's limit. The list to check is "Earlier stays that no rule counts", at the end of the report. It has each country in earlier.csv whose area no rule names, so it should hold only places that don't matter to the tour. A country that's put in another area that has a rule won't be on it.
- **Rules.** `visa` is `yes` or `no`. `limits` lists rolling limits, as in `90 in 180; 180 in 365`. The months are how long the passport must stay valid after entering or leaving, and on entry it must be younger than `max_passport_years`.
- **Players** is `Ann Lee; Bo Chan`, `everyone` or `everyone except Ann Lee; Bo Chan`. For each of a row's players who has several passports, list the one that they use under `passports`, unless they're all one chain of renewals. Rows of passports.csv with the same name are one player, so give namesakes different names.
- **Renewals.** Keep the old passport's row, and write its number under `replaces` in the new one's. The old one has to be the same player's, have the same nationality and have been issued on an earlier date, and only one row may replace it. The rows may come in any order, and a renewal may itself be renewed. If all of a player's passports are one such chain, a stay that names none is on the newest that was issued on or before its arrival date, or on the oldest if none was. A row that names a passport uses that one, even if it has been replaced. A visa doesn't move to the new passport.
- **Visits.** Stays in one area are one visit if each begins on the day that the last ended. A visit spends one visa entry, and is checked against the passport of its first stay. List every country that's entered on the way, or its border isn't checked. Days that no stay covers are taken to be spent outside every area. For a side trip, end the main stay and begin it again afterward.
- **The date line.** A flight east may land the day before it left. Write `yes` under `date_line` for the stay that it reaches, and `no` or a blank for any other. Give each stop its local dates. Rows that begin on the day that the flight lands, or the day after, have to be in the order of travel: Korea 5 to 5 March, then USA 4 to 4 March with `yes`, then Canada 4 to 9 March. The mark is taken on trust, so never use it for a side trip.
- **Visas.** `entries` is the number that the visa was issued with, or `multiple`, so put every trip that used one in earlier.csv. An earlier stay is taken to have used the visa that was valid on arrival. If there were several, or it used none, write the visa's name or `none` under `visa`. That applies to everyone in the row, so if it's true of just one player, first give them a row of their own.
- **A visa in a replaced passport.** An earlier stay that begins a visit, names none of the player's passports and leaves `visa` blank is refused if a passport older than the one that the dates give has a visa for that area, valid on arrival, whose entries aren't `multiple`. The message names the first such visa in visas.csv: `Ann may have used visa V in replaced passport P1; name the passport that was used under "passports"`.

## Limits
- A country that's left out of its area goes unlisted under "Earlier stays that no rule counts" if it has a rule of its own, for any nationality. Its days don't count toward the area's limit, and nothing says so.
- An earlier stay's dates are taken on trust. One that's typed in the wrong year is counted in that year, even if the player had no passport then.
- A break that leaves and joins one area on one date means staying inside it. Going out and back would be another entry.
- A player who's already in the area when a break begins has to leave, even with no `Leave` line. That happens when an earlier stay runs into the itinerary.

## What's proved, and what's tested
Proved, for any journey once it has been read:
- **Order.** Stays that come in the order of travel, and don't clash, are accepted and kept in that order. A stay can begin before a previous one ends only if a marked date-line flight between them lands on its first day, and then only by one day and in another area. Stays that begin on the day of that landing, or the next, aren't reordered. Each of the player's concerts is in one of their planned stays.
- **Days.** Arrival and departure days both count, and no date counts twice within an area.
- **Clearance.** A player is cleared exactly when they have a planned stay and no problem, and then each day of each planned stay is allowed. That means that there's a rule for the passport that began the visit, that the passport's dates meet it, and that the day is within the limit for a visit and every rolling limit. Where a visa is needed, it's in that passport, is for that area, is in date and has an entry left.
- **Entries.** None is spent by moving inside an area, or by a planned entry that needs no visa. Each visa that was recorded for an earlier stay is spent by that stay's visit.
- **Problems.** A problem is on the first day that isn't allowed, in the order of travel, and no other choice of visas would get the player past it. The reason that's found is true, and a visa's fault is true of the visa that was chosen.
- **Concerts.** A player's concerts at risk are exactly those from the problem's day on in its stay, and those in later stays, whatever their dates.
- **Trips.** Where a limit on days is broken, the days that the trips add come to the count that broke it. The trips that contribute are:
  - for a rolling limit, the area's stays so far that reach into the window;
  - for a passport, all of the visit's stays;
  - for a visa that's used up, this entry and the earlier ones that took a visa it could have used, along with any that took a visa which one of those could have used instead;
  - for a visa that expires, the visit's stays so far, and the earlier entries that took the longer-lasting visas in that same way;
  - for anything else, the visit's stays so far.
- **Missing rules.** A player is listed under a nationality and destination exactly when one of their planned stays needs that rule and it wasn't supplied.
- **Breaks.** A suggested break takes out one run of the planned days, and never all of them. What's left is accepted in the same order and is cleared on the visas that were chosen, and the missed concerts are exactly those that it doesn't reach. No other break that works in that order, on any choice of visas, misses fewer. The answer is that none would do only if none would, and that it's too long to search exactly when there are more than 400 planned days.

Proved of the command:
- Each row of earlier.csv and itinerary.csv becomes a stay for each of its players, with the dates and date-line mark that were read, and each row of concerts.csv becomes a concert for each of its players. No player or visa is lost once it has been read. That a stay or a concert is put in the right country, and a stay in the right area, is only tested.
- Where the dates choose among a player's passports, a stay is on the newest that was issued on or before its arrival date, or on the oldest if none was. That holds too if a break puts off the arrival. It's only tested that a row which names a passport uses that one, and that the dates choose only when the passports are all one chain of renewals.
- If the files are accepted, an earlier stay that begins a visit and leaves `visa` blank is recorded as using any visa with a limit on entries that it could have used. That's one for its area and valid on arrival, in a passport that its row allows and that had been issued by then, even a replaced one. Which passports a row allows, and that no stay is refused for this without need, are only tested.
- Once it has begun to read the files, it exits with 0 only if every player that it read is cleared, and writing to standard output didn't fail. What it prints, and everything else about the exit code, is only tested.

The proofs stop at both ends of the program. These are only tested:
- **Reading.** Splitting a file into rows and cells, reading each cell, accepting good files, and refusing a mistake with its line. That includes a row's players, dates and date-line mark, all else about which visa an earlier stay is taken to have used, and the rules and documents themselves.
- **Putting a journey together.** That it gets no stay that isn't the player's, that its stays reach it in the order of their rows, earlier.csv first, and that rows away from a marked flight are accepted out of order.
- **The report's text.** That includes its sentences and totals, the players listed for each concert, the visas printed under "Cleared", the earlier stays that no rule counts, how the days are shared among the trips, and which of one day's several problems is given.
- **Showing a break.** That only stopped players are given one, how ties are settled, that the `Leave`, `Join`, `Use` and `Miss` lines describe the break that was found, and who is listed under "Deputies needed".

The tests of those:
- The report is compared with a slow model that tries every choice of visa, on thousands of made-up tours of up to four players. Each cleared journey is made again on the visas that the report names. The trips that are listed for a visa's problem have to bring it about by themselves.
- On 2,000 made-up tours with renewals, the report is compared with that model, and has to be the same as when every passport is named by hand.
- In 3,000 made-up tours, `visa` is left blank in each earlier row in turn. The files have to be refused exactly when a model finds a visa in a replaced passport, several visas or a change of visa, and in its words. No advice about `visa` may apply to another player.
- Repeating a row of countries.csv, or putting empty rows above any file's header, has to change nothing but line numbers.
- Breaks are compared with a slow model that lists and sorts them all, on 3,000 made-up tours, a third of them with renewals. Each is written back into the files, which have to be accepted and to clear the player on the visas that it names.
- A mistake is planted in each kind of cell, and has to be refused with its line. So do bytes that aren't UTF-8, in any file. A misspelled place or nationality mustn't clear anyone. If an area that's blank or twice misspelled does, the report has to list its country.
- Every file of four lines that can be made from a few rows, blanks and stray quotes is read. Each line that isn't blank has to be its own row, or the first that can't be has to be refused.
- The example is damaged at every byte. Either that's refused, or the tour holds just what a second, plain reader finds in the files.
- A script runs ninety players with 1,920 stays each, with and without flights across the date line, and with passports that are renewed every year. Another times `--breaks` for ninety stopped players with 30 stays each, and with 400 planned days each.

The proofs are about runs that finish. Indexes and arithmetic that aren't proved are checked as the program runs.
