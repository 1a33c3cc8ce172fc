# Reviews

## 2027-01-07, at 92a1e85
One small bug was found.

### Bug: a repeated row gets a misspelled area accepted, and a player is cleared
visas.csv and concerts.csv have only their headers. The rest are:

    countries.csv   country,area
                    France,Schengen
                    Spain,Shengen
                    Spain,Shengen
    rules.csv       nationality,destination,visa,limits
                    UK,Schengen,no,90 in 180
    passports.csv   player,passport,nationality,issued,expires
                    Ann,P1,UK,2020-01-01,2030-01-01
    earlier.csv     players,country,arrive,depart
                    Ann,Spain,2026-11-01,2027-01-29
    itinerary.csv   players,country,arrive,depart
                    Ann,France,2027-03-01,2027-03-05

- **The right answer** is to refuse earlier.csv:2 with exit code 2. NOTES.md says that an earlier stay is refused "if its country's shared area is named by no other country and no rule", and only Spain names Shengen. It is refused when Spain's row is there once.
- **The program** clears Ann and exits with 0, though 1 March is her 91st day in 180. The only sign is `Spain (Shengen)` under "Earlier stays that no rule counts".

### For the owner to decide
Each of these was run. They follow a written rule, but could hurt a user. Dates are in March 2027 unless given.

1. **After a renewal, a used visa can look unused.** P1 has a single-entry Schengen visa, and P2 replaces it on 1 January. An earlier stay in Spain from 10 to 12 January names no passport, so it's put on P2, which has no visa, and spends nothing. France 1 to 5 names P1, and is cleared on that visa with no warning. With P1 named for Spain too, the visa has no entry left. Should the report mention an earlier stay that needed a visa and had none?
2. **A passport that's named partway through a visit isn't checked.** France 1 to 5 on a UK passport, then Spain 5 to 10 on a Brazilian one that expired in 2012 and has no rule, is cleared. So is a visit on an old passport whose renewal is issued partway through it, though the old one may have been canceled.
3. **A break isn't always spent outside every area, as README.md says it is.** With France 1 to 5, Serbia 5 to 5 (no rule), France 5 to 8 and a single-entry visa, the break is "Leave France" and "Join in France", both on the 5th. That only works if the player doesn't leave. In the same case a French concert on the 5th is called at risk, which is the cautious answer, though NOTES.md calls one in a finished stay safe.
4. **A break may not say that the player has to leave.** With France from 1 February to 1 March in earlier.csv, France 1 to 10 planned and 30 days a visit, the whole advice is "Join in France on 2027-03-03". She's already there, and has to be out of Schengen on the 2nd.
5. **A gap between stays starts a new visit.** At 5 days a visit, France 1 to 5 and Spain 7 to 10 are cleared, with no word about the 6th.
6. **A side trip can hide the way back.** On a single-entry visa, France 1 to 5 is cleared with Serbia 1 to 1, which is taken to come first, or with Serbia 4 to 5 wrongly marked `date_line`. So is Serbia 5 to 5, with a French concert that day.
7. **A country that's left out of its area can go unlisted.** Take the bug's files, remove Spain from countries.csv, and add the rule `Spain,Spain,no,` for Spanish players at home. Ann is cleared, and Spain isn't under "Earlier stays that no rule counts". With a blank area and no such rule she's cleared too, but Spain is listed.
8. **Some slips in the files can't be seen.** Namesakes are one player, so a row that names one's passport leaves the other unchecked. A trip that's typed only under `note` isn't counted. A rules.csv that's cut short just before its last cell loses that limit.

NOTES.md's open question was tried too. A break did wait for the renewal, though its lines don't say that the new passport is needed.

### What else was tried, with no bug found
- 8,000 random one-player tours against a separate brute-force model, with renewals, date-line marks, several visas and limits, and a leap day. The exit code, the first problem's day and country, the concerts at risk and the best break all agreed. Of those tours, 1,135 were cleared, 4,606 stopped and 2,259 refused.
- Each refusal under `replaces`, and 400 and 401 planned days.
- Byte-order marks, line endings, other separators, a file pasted twice, odd dates and numbers, accented names, and control, format and space characters as names. A repeated concert is listed twice. Two harmless things are refused: a line of only spaces, and Turkish `IŞIK` for `Işık`.
- Odd arguments, links, and full or closed output. A linked folder works. A rules.csv that links outside the folder is refused, with advice that's meant for a programmer.
- Ninety stopped players with `--breaks`. Thirty stays took 0.1 s, or 1.2 s after 200 earlier stays in one visit, or 22 s after 960. Two hundred two-day stays took 9 s. Without `--breaks`, none took over 0.3 s.
