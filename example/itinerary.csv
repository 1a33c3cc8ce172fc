players,country,arrive,depart,passports,trip
everyone,France,2027-03-01,2027-03-04,IE301,Spring tour
everyone,Germany,2027-03-04,2027-03-08,IE301,Spring tour
everyone except Ben Okafor,Serbia,2027-03-08,2027-03-10,IE301,Spring tour
everyone except Ben Okafor,Italy,2027-03-10,2027-03-13,IE301,Spring tour
