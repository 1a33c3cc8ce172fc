# Reviews

## 2027-01-07, at 92a1e85
One small bug was found.

### Bug: a repeated row gets a misspelled area accepted, and a player is cleared
visas.csv and concerts.csv have only their headers. The rest are:

    countries.csv   country,area
                    France,Schengen
                    Spain,Shengen
                    Spain,Shengen
    rules.csv       nationality,destination,visa,limits
                    UK,Schengen,no,90 in 180
    passports.csv   player,passport,nationality,issued,expires
                    Ann,P1,UK,2020-01-01,2030-01-01
    earlier.csv     players,country,arrive,depart
                    Ann,Spain,2026-11-01,2027-01-29
    itinerary.csv   players,country,arrive,depart
                    Ann,France,2027-03-01,2027-03-05

- **The right answer** is to refuse earlier.csv:2 with exit code 2. NOTES.md says that an earlier stay is refused "if its country's shared area is named by no other country and no rule", and only Spain names Shengen. It is refused when Spain's row is there once.
- **The program** clears Ann and exits with 0, though 1 March is her 91st day in 180. The only sign is `Spain (Shengen)` under "Earlier stays that no rule counts".

### For the owner to decide
Each of these was run. They follow a written rule, but could hurt a user. Dates are in March 2027 unless given.

1. **After a renewal, a used visa can look unused.** P1 has a single-entry Schengen visa, and P2 replaces it on 1 January. An earlier stay in Spain from 10 to 12 January names no passport, so it's put on P2, which has no visa, and spends nothing. France 1 to 5 names P1, and is cleared on that visa with no warning. With P1 named for Spain too, the visa has no entry left. Should the report mention an earlier stay that needed a visa and had none?
2. **A passport that's named partway through a visit isn't checked.** France 1 to 5 on a UK passport, then Spain 5 to 10 on a Brazilian one that expired in 2012 and has no rule, is cleared. So is a visit on an old passport whose renewal is issued partway through it, though the old one may have been canceled.
3. **A break isn't always spent outside every area, as README.md says it is.** With France 1 to 5, Serbia 5 to 5 (no rule), France 5 to 8 and a single-entry visa, the break is "Leave France" and "Join in France", both on the 5th. That only works if the player doesn't leave. In the same case a French concert on the 5th is called at risk, which is the cautious answer, though NOTES.md calls one in a finished stay safe.
4. **A break may not say that the player has to leave.** With France from 1 February to 1 March in earlier.csv, France 1 to 10 planned and 30 days a visit, the whole advice is "Join in France on 2027-03-03". She's already there, and has to be out of Schengen on the 2nd.
5. **A gap between stays starts a new visit.** At 5 days a visit, France 1 to 5 and Spain 7 to 10 are cleared, with no word about the 6th.
6. **A side trip can hide the way back.** On a single-entry visa, France 1 to 5 is cleared with Serbia 1 to 1, which is taken to come first, or with Serbia 4 to 5 wrongly marked `date_line`. So is Serbia 5 to 5, with a French concert that day.
7. **A country that's left out of its area can go unlisted.** Take the bug's files, remove Spain from countries.csv, and add the rule `Spain,Spain,no,` for Spanish players at home. Ann is cleared, and Spain isn't under "Earlier stays that no rule counts". With a blank area and no such rule she's cleared too, but Spain is listed.
8. **Some slips in the files can't be seen.** Namesakes are one player, so a row that names one's passport leaves the other unchecked. A trip that's typed only under `note` isn't counted. A rules.csv that's cut short just before its last cell loses that limit.

NOTES.md's open question was tried too. A break did wait for the renewal, though its lines don't say that the new passport is needed.

### What else was tried, with no bug found
- 8,000 random one-player tours against a separate brute-force model, with renewals, date-line marks, several visas and limits, and a leap day. The exit code, the first problem's day and country, the concerts at risk and the best break all agreed. Of those tours, 1,135 were cleared, 4,606 stopped and 2,259 refused.
- Each refusal under `replaces`, and 400 and 401 planned days.
- Byte-order marks, line endings, other separators, a file pasted twice, odd dates and numbers, accented names, and control, format and space characters as names. A repeated concert is listed twice. Two harmless things are refused: a line of only spaces, and Turkish `IŞIK` for `Işık`.
- Odd arguments, links, and full or closed output. A linked folder works. A rules.csv that links outside the folder is refused, with advice that's meant for a programmer.
- Ninety stopped players with `--breaks`. Thirty stays took 0.1 s, or 1.2 s after 200 earlier stays in one visit, or 22 s after 960. Two hundred two-day stays took 9 s. Without `--breaks`, none took over 0.3 s.

## 2027-01-08, at 1fed25f
This looked where the review above didn't: several players at once, the report's text, and the messages for mistakes. The code is the same, so that review's bug and cases still stand. Three small bugs were found. All are in how files are refused, and none clears anyone.

Unless a case gives others, the files are these, and the other three have only their headers:

    countries.csv   country,area
                    France,Schengen
                    Spain,Schengen
    rules.csv       nationality,destination,visa,limits
                    UK,Schengen,no,90 in 180
    passports.csv   player,passport,nationality,issued,expires
                    Ann,P1,UK,2020-01-01,2030-01-01
    itinerary.csv   players,country,arrive,depart
                    Ann,France,2027-03-01,2027-03-05

### Bug: an empty row above the header gets a good file refused
Put the line `,,,` at the top of itinerary.csv, which is how a spreadsheet saves an empty first row.

- **The right answer** is that Ann is cleared. NOTES.md says that a row of empty cells is ignored. It is when it's below the header, and a wholly blank line is ignored above it.
- **The program** exits with 2 and says `itinerary.csv:1: the column "players" is missing`, though the column is there.

### Bug: a byte that isn't UTF-8 is refused with no line
Add `Zoë,P2,UK,2020-01-01,2030-01-01` to passports.csv, and save it as Latin-1, so that `ë` is the byte 0xEB.

- **The right answer** names passports.csv:3. Rule 7 in NOTES.md says that a mistake is refused with its line, and the rest of this file is good UTF-8.
- **The program** exits with 2 and gives only the file's path and `it isn't UTF-8 text`.

### Bug: the mistake that's reported isn't always the first
Make itinerary.csv's rows `Ann,France,2027-13-01,2027-03-05` and then `Ann,France`.

- **The right answer** is to refuse line 2 for its date. NOTES.md says "Only the first mistake in the files is reported".
- **The program** refuses line 3 for its number of cells. Likewise, with Bo below Ann in passports.csv, an overlap of Bo's on line 3 and one of Ann's on line 5, it refuses line 5. If any one mistake will do, it's NOTES.md that should change.

### For the owner to decide
Each of these was run. They follow a written rule, but could hurt a user. The first four clear a player with no warning.

1. **Following a message's advice can hide another player's used visa.** Schengen needs a visa. Ann has A1 until 4 January and A2 from the 5th, and Bo has a single-entry B1. earlier.csv has Ann in Spain from 1 to 5 January, and `Ann; Bo` in France from 5 to 7. The second row is refused for Ann, with the advice to write `none` under `visa`. That applies to Bo too, so he's then cleared for March on B1, which he has spent. With a row each, he's stopped. Should the message say to split a shared row?
2. **A planned country that's left out of its area is never listed.** Remove Spain from countries.csv, and add the rule `UK,Spain,no,90 in 180`. With Spain from 1 November to 29 January in itinerary.csv, Ann is cleared for France on her 91st day. This is case 7 above, but for a planned stay.
3. **An earlier stay in the wrong year goes uncounted.** Spain from 2016-11-01 to 2017-01-29, typed for 2026 to 2027, is accepted and Ann is cleared, though her only passport was issued in 2020.
4. **A comma between limits can put one in the note.** If rules.csv ends with the columns `limits,note`, the hand-typed row `UK,Schengen,no,90 in 180, 2 in 5` loses its second limit, and Ann's five days are cleared.
5. **An earlier visit that spans a renewal can't name its visa on each row.** P1 has visa V, and P2 replaces P1 on 10 January. Spain 5 to 12 and France 12 to 15 January both name V and no passport. The second is refused with "passport P2 has no visa V", though a visit keeps its first passport. Leaving that cell blank is accepted.
6. **A date-line flight inside one area is refused.** With Guam and Hawaii both in USA, Guam 1 to 5 March and Hawaii 4 to 9, marked `yes`, is an overlap. The message doesn't say how to write it.
7. **`--breaks` is slow if a huge window stands for a lifetime limit.** For ninety stopped players with 30 stays each, `730 in 36500` took 0.6 s, `730 in 999999` took 20 s, and the largest, `730 in 3652425`, took 161 s. Without `--breaks` that one took 0.9 s.

### What else was tried, with no bug found
- 5,000 random tours of two to five players, with shared rows, `everyone except`, second passports, renewals and date-line marks. Of those, 3,636 were accepted, and were checked in these ways:
  - Each of their 12,444 players got the same lines as when checked alone. "Missing rules", "Concerts at risk" and "Deputies needed" listed just the right players.
  - The report didn't change with the separator, quoting, line endings, order of columns, case, no-break spaces, or order of countries and rules.
  - Each listed trip matched its row, and 5,140 counts for a rolling limit matched a count made from the files.
  - 9,070 breaks were written back from their printed lines. Each cleared the player on the visas under `Use`, and missed just the concerts under `Miss`.
- A stay as long as the calendar, the largest months and years, limits and entries of 0, an area given as a country, and rows that are for nobody.
- Persian and Japanese text, and escapes and direction marks in names and trips.
- UTF-16, an empty file, a folder or the report itself in place of a file, a link inside the folder, and one tour inside another.
- Large tours of ninety stopped players, run three at a time. With `--breaks` and 400 planned days, a concert in every stay took 3 s, 50 visas each took 7 s, and 1,820 earlier stays took 43 s. Without it, 1,920 stays and concerts took 2 s, and 1,920 stays with 900 visas each took 52 s.
