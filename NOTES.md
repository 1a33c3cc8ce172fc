# Notes

## Open questions
- Should an earlier stay that continues a visit be refused if a limited visa in a replaced passport only becomes valid during that visit? Say that Spain is 5 to 10 January, France is 10 to 12, and the visa begins on the 10th. It's accepted and spends nothing, since only a stay that begins a visit is refused for a replaced passport. With no renewal, the same rows are refused as a change of visa.
- Should the advice to write `yes` under `date_line` also say to split a shared row first? The mark applies to everyone in the row, so it could pass another player's side trip as a flight. Only the advice about `visa` says so.

## Settled questions
- After a break, the rest of a stay that names no passport is on the one that its new arrival date gives. So the best break may differ from the one that's found with the passports named by hand.
- Where the files have several mistakes, reporting any one will do.

## Rules that must always hold
1. Arrival and departure days both count, but no date counts twice within one area.
2. Nobody is cleared who would be in an area on a day that's over one of its limits.
3. A stay is checked against the passport that was used to enter, and only against the visas in that passport.
4. Nobody is cleared on a visa that's out of date or out of entries. Entering an area spends one entry, and moving inside it spends none.
5. A nationality and destination with no supplied rule are marked unknown and never cleared.
6. The problem that's reported is real and is the journey's first, and every concert that the player would reach after it is named as at risk, whatever the calendar says.
7. A mistake in the files is refused, with its line, and is never guessed at or skipped.
8. Stays that overlap by more than the day of travel are accepted only where a date-line flight is marked.
9. Every line of the files that isn't blank is read as its own row, or refused.
10. If a suggested break is written into the files, in the order of travel, they're accepted and the player is cleared.
11. No break that works misses fewer concerts than the suggested one, and the report never says that none would do when one would.
12. Where the dates choose a player's passports, the player gets the same verdict and the same first problem as if those passports had been named by hand, unless an earlier stay is refused under rule 14.
13. Files that have nothing under `replaces` get the same answers as if there were no such column.
14. A renewal never silently gives back a visa entry that an earlier stay may have spent.
15. Repeating a row of countries.csv, in capitals or not, or adding empty rows above a header, changes nothing but line numbers.

## Other rules
- A player has one journey, which is all of their rows in itinerary.csv. A player with none is "not checked", which isn't cleared.
- Days between two stays are spent outside every area. So France 1 to 5 March and Spain 7 to 10 March are two visits, and the 6th isn't counted.
- Days on a second passport count toward a rolling limit, even if that passport has no limit there.
- A player's own country needs a rule. Without one it's unknown, like any other destination.
- One visa must last the whole visit.
- A country in a shared area has no rule or visa of its own, so one that names it is refused.
- Passports and visas are valid on both their first and last dates. A passport must last the whole visit, even if the rule asks for no extra months.
- Months that end on a day which doesn't exist end on that month's last day, so three months after 30 November is the end of February.
- A passport's problem is dated at the border, even if it would expire later in the visit. A visa that expires, or a limit that's passed, is a problem from the first day that it doesn't allow.
- A visit that begins in earlier.csv and runs into the itinerary keeps its passport, visa and first day, and is checked from its first planned day.
- An earlier stay that continues a visit is refused if it names, or is taken to have used, a visa that the visit didn't begin on, since it's unclear whether an entry was spent. `none` says that it wasn't.
- That refusal, and the one for several visas, advise what to write under `visa`. If the refused row has several players, each ends by saying to give the player a row of their own first. A name that's written twice is one player.
- If one day has several problems, the order is: no rule, passport, visa, length of the visit, rolling limit.
- A missing rule is listed even if it comes after the journey's first problem.
- Of several visas that would do, a multiple-entry one is used first, and then the one that expires soonest. The report names the ones that a cleared player has to use. If none is valid on arrival, it names the one that expires last.
- A concert is safe if it's in a stay that the player has already finished, even on the problem's date or, across the date line, the day after.
- Stays are put in order of date, and those with the same dates in the order of their rows. But a player's stays that begin on the arrival date of a marked stay of theirs, or the day after, are in the order of their rows, earlier.csv first.
- Each marked stay orders just its own two days, but marked stays that arrive on days in a row are ordered together. The stays around all of them are taken in the order of their rows, and are refused if they can't be traveled in it.
- Only a marked stay may begin before the one just before it ends, and it needn't. No stay may begin more than a day before any previous stay ends, or before a previous stay in its own area ends. Each is refused as an overlap, and for an unmarked one of one day between two areas, the message tells of `date_line` and of splitting a stay around a side trip.
- Leaving an area one day and arriving in it the next, with no stay between, is refused, since it's unclear whether an entry was spent.
- An earlier stay is refused if it comes after a planned one, or if neither countries.csv nor rules.csv names its country. A planned stay in such a country is unknown.
- An earlier stay is also refused if its country's shared area is named by no other country and no rule, since that's how a misspelled area looks. A country has one area, so a list there is refused.
- The report's last section before the totals lists each country in earlier.csv whose area no rule names, for any nationality. Each is there once, in the order of its first row, spelled as in countries.csv, with its shared area if it has one. The section is left out if it's empty, and changes no verdict and no exit code.
- A concert is refused if one of its players isn't planned to be in its country on its date.
- Passport numbers must be unique, and so must the names of one player's visas. Unknown columns and a second rule for the same nationality and destination are refused.
- A stay is on the passport that its row names, even one that has been replaced. If the row names none of a player's, all of theirs have to be one chain of renewals. The stay is then on the newest that was issued on or before its arrival date, expired or not, or on the oldest if none was.
- A visit keeps the passport of its first stay, even if a renewal is issued before it ends, and a visa stays in the passport that visas.csv gives.
- A row of passports.csv is refused if the passport under `replaces` isn't in the file, is another player's, has another nationality, wasn't issued on an earlier date, or is already replaced by a row above. These are looked for in the order of the rows, after the rest of passports.csv and before visas.csv.
- A row that has only a note is a comment and is ignored, as is a row of empty cells. So a trip that's typed only in the `note` column isn't counted.
- Above the header, a row of empty cells may have any number of cells and any one separator. Below it, the row has to match the header, like any other.
- A passports.csv with no players is refused with its header's line, and a file that has only empty rows with line 1.
- A cell with a line break (LF or CR) is refused in any file and column, and in the header, with the line on which its row begins.
- A refusal gives just one mistake, exits with 2 and prints no report.
- Text that isn't UTF-8 is refused with the line of the file's first bad byte.
- A break takes one unbroken run, but never all, out of a player's list of planned days. That list is in the order of travel, and has a day of travel once for each of its stays. What's left of a stay keeps its country, its date-line mark and any passport that its row names, even in both parts of a split. If the row names none, each part is on the passport that its own arrival date gives. Earlier stays never change.
- A break works if what's left is accepted and cleared in the same order of travel. It doesn't if the stays would only be accepted once they were sorted into another order.
- A break misses a concert if no planned stay that's left has the player in its country on its date.
- Of the breaks that work and miss the fewest concerts, the best is one that takes the list's first or last day, then the one that takes the fewest days, and then the one that begins latest.
- With `--breaks`, a PROBLEM or UNKNOWN block ends with the best break, with "No single break would do.", or, if the list has more than 400 days, with "Too long to search for a break." No verdict, total or exit code changes.
- "Deputies needed" follows "Concerts at risk", in the same form and order, and is left out if it's empty. It lists a stopped player under the concerts that their best break misses, or under their concerts at risk if they're given no break.
