# Notes

## Open questions
SPEC.md is silent on these. Each has the answer that can't clear a player wrongly.
- Do days on a second passport count toward a rolling limit? They do, even if that passport has no limit there, since the days belong to the person.
- Is a player free to enter their own country? Only if a rule says so. Otherwise it's unknown, like any other destination.
- Must a visa last the whole visit, or only be valid at the border? The whole visit, and it has to be one visa.
- Can a country in a shared area have a rule or a visa of its own? No. That's refused, so that it's never ignored.

## Rules that must always hold
1. Arrival and departure days both count, but no date counts twice within one area.
2. Nobody is cleared who would be in an area on a day that's over one of its limits.
3. A stay is checked against the passport that was used to enter, and only against the visas in that passport.
4. Nobody is cleared on a visa that's out of date or out of entries. Entering an area spends one entry, and moving inside it spends none.
5. A nationality and destination with no supplied rule are marked unknown and never cleared.
6. The problem that's reported is real and is the journey's first, and every concert of the player's from then on is named as at risk.
7. A mistake in the files is refused, with its line, and is never guessed at or skipped.
