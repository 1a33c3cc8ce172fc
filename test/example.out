Alice Hart: PROBLEM on 2027-03-06 in Germany (Schengen)
  This makes 91 days in Schengen out of the last 180. The limit is 90.
  Trips that contribute:
    2026-10-01 to 2026-11-30  Spain    adds 61 days  earlier.csv:2    Teaching in Seville
    2026-12-20 to 2027-01-12  Italy    adds 24 days  earlier.csv:3    Family holiday
    2027-03-01 to 2027-03-04  France   adds 4 days   itinerary.csv:2  Spring tour
    2027-03-04 to 2027-03-08  Germany  adds 2 days   itinerary.csv:3  Spring tour
  Concerts at risk:
    2027-03-06  Berlin (Germany)
    2027-03-09  Belgrade (Serbia)
    2027-03-12  Milan (Italy)

Ben Okafor: PROBLEM on 2027-03-01 in France (Schengen)
  Passport UK102 expires on 2027-06-01. It must last until 2027-06-08, 3 months after leaving Schengen on 2027-03-08.
  Trips that contribute:
    2027-03-01 to 2027-03-04  France   itinerary.csv:2  Spring tour
    2027-03-04 to 2027-03-08  Germany  itinerary.csv:3  Spring tour
  Concerts at risk:
    2027-03-02  Paris (France)
    2027-03-06  Berlin (Germany)

Chen Wei: PROBLEM on 2027-03-10 in Italy (Schengen)
  Visa FRA-771 allows 2 entries to Schengen, and has none left.
  Trips that contribute:
    2027-01-08 to 2027-01-11  Italy   takes an entry  earlier.csv:4    Audition
    2027-03-01 to 2027-03-04  France  takes an entry  itinerary.csv:2  Spring tour
    2027-03-10 to 2027-03-13  Italy   takes an entry  itinerary.csv:5  Spring tour
  Concerts at risk:
    2027-03-12  Milan (Italy)

Elisa Prado: UNKNOWN on 2027-03-08 in Serbia
  No rule was supplied for Brazil passports in Serbia.
  Trips that contribute:
    2027-03-08 to 2027-03-10  Serbia  itinerary.csv:4  Spring tour
  Concerts at risk:
    2027-03-09  Belgrade (Serbia)
    2027-03-12  Milan (Italy)

Missing rules:
  Brazil passports in Serbia: Elisa Prado

Concerts at risk:
  2027-03-02  Paris (France): Ben Okafor
  2027-03-06  Berlin (Germany): Alice Hart; Ben Okafor
  2027-03-09  Belgrade (Serbia): Alice Hart; Elisa Prado
  2027-03-12  Milan (Italy): Alice Hart; Chen Wei; Elisa Prado

Cleared:
  Dara Quinn
  Fang Yu, using visa DEU-305 on 2027-03-01, visa DEU-305 on 2027-03-10

Earlier stays that no rule counts:
  Thailand

6 players: 2 cleared, 3 with a problem, 1 unknown, 0 not checked.
