players,country,arrive,depart,passports,visa,trip
Alice Hart,Spain,2026-10-01,2026-11-30,,,Teaching in Seville
Alice Hart,Italy,2026-12-20,2027-01-12,,,Family holiday
Chen Wei,Italy,2027-01-08,2027-01-11,,,Audition
Dara Quinn,Thailand,2027-01-02,2027-01-16,UK103,,Holiday
