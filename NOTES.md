# Notes

## Rules that must always hold
1. Arrival and departure days both count, but no date counts twice within one area.
2. Nobody is cleared who would be in an area on a day that's over one of its limits.
3. A stay is checked against the passport that was used to enter, and only against the visas in that passport.
4. Nobody is cleared on a visa that's out of date or out of entries. Entering an area spends one entry, and moving inside it spends none.
5. A nationality and destination with no supplied rule are marked unknown and never cleared.
6. The problem that's reported is real and is the journey's first, and every concert that the player would reach after it is named as at risk, whatever the calendar says.
7. A mistake in the files is refused, with its line, and is never guessed at or skipped.
8. Stays that overlap by more than the day of travel are accepted only where a date-line flight is marked.
9. Every line of the files that isn't blank is read as its own row, or refused. Adding empty rows above a header, or repeating a row of countries.csv in capitals or not, changes nothing but line numbers.
10. If a suggested break is written into the files, in the order of travel, they're accepted and the player is cleared. No break that works misses fewer concerts, and the report never says that none would do when one would.
11. A renewal never silently gives back a visa entry that an earlier stay may have spent by beginning a visit. Unless a stay is refused for that, a player whose passports are chosen by the dates gets the same verdict and the same first problem as if those passports had been named by hand.

## Other rules
These are the ones that neither SPEC.md nor README.md gives.

### Checking a journey
- Days on a second passport count toward a rolling limit, even if that passport has no limit there.
- Passports and visas are valid on both their first and last dates. A passport must last the whole visit, even if the rule asks for no extra months.
- Months that end on a day which doesn't exist end on that month's last day, so three months after 30 November is the end of February.
- A visit that begins in earlier.csv and runs into the itinerary keeps its passport, visa and first day, and is checked from its first planned day.
- A passport's problem is dated at the border, even if it would expire later in the visit. A visa that expires, or a limit that's passed, is a problem from the first day that it doesn't allow. If one day has several problems, the order is: no rule, passport, visa, length of the visit, rolling limit.
- Of several visas that would do, a multiple-entry one is used first, and then the one that expires soonest. If none is valid on arrival, the report names the one that expires last.
- "Earlier stays that no rule counts" has each country once, in the order of its first row, spelled as in countries.csv, with its shared area if it has one. A rule for any nationality keeps an area off it. The section is left out if it's empty, and changes no verdict and no exit code.

### The order of stays
- Stays are put in order of date, and those with the same dates in the order of their rows. But a player's stays that begin on the arrival date of a marked stay of theirs, or the day after, are in the order of their rows, earlier.csv first, and are refused if they can't be traveled in it. Marked stays that arrive on days in a row are ordered together.
- Only a marked stay may begin before the one just before it ends, and it needn't. No stay may begin more than a day before any previous stay ends, or before a previous stay in its own area ends. Each is refused as an overlap, and for an unmarked one of one day between two areas, the message tells of `date_line` and of splitting a stay around a side trip.
- Leaving an area one day and arriving in it the next, with no stay between, is refused, since it's unclear whether an entry was spent.
- An earlier stay is refused if it comes after a planned one.

### Breaks
- A break takes one unbroken run, but never all, out of a player's planned days in the order of travel, and earlier stays never change. It works if what's left is accepted and cleared in that same order, without being sorted again. It misses a concert if no planned stay that's left has the player in its country on its date.
- A PROBLEM or UNKNOWN block ends with the best break, with "No single break would do." or with "Too long to search for a break." The section "Deputies needed" follows "Concerts at risk", in the same form and order, and is left out if it's empty.

### What else is refused
- An earlier stay is refused if neither countries.csv nor rules.csv names its country, though a planned stay there is just unknown. It's also refused if its country's shared area is named by no other country and no rule, since that's how a misspelled area looks.
- A country has one area, so a list there is refused. So is a rule or a visa for a country that's in a shared area.
- An earlier stay that continues a visit is refused if it names, or is taken to have used, a visa that the visit didn't begin on, since it's unclear whether an entry was spent. `none` says that it wasn't. If the row has several players, this refusal and the one for several visas end by saying to give the player a row of their own first. A name that's written twice is one player.
- A renewal is refused if the passport under `replaces` isn't in the file, or doesn't meet README.md's conditions. Renewals are checked in the order of their rows, after the rest of passports.csv and before visas.csv. A refusal for a visa in a replaced passport names the first such visa in visas.csv.
- A concert is refused if one of its players isn't planned to be in its country on its date.
- Passport numbers must be unique, and so must the names of one player's visas. Unknown columns and a second rule for the same nationality and destination are refused.

### Lines and line numbers
- A row of empty cells is ignored, but counts in line numbers. Above the header, it may have any number of cells and any one separator. Below it, the row has to match the header like any other, and is also ignored if it has only a note.
- A cell with a line break (LF or CR), even in the header, is refused with the line on which its row begins, and text that isn't UTF-8 with the line of its first bad byte. A passports.csv with no players is refused with its header's line, and a file that has only empty rows with line 1.
