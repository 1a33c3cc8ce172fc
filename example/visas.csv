visa,passport,destination,from,until,entries
FRA-771,CN201,Schengen,2026-12-01,2027-05-31,2
DEU-305,CN202,Schengen,2027-02-15,2027-08-14,multiple
