concert,date,country,players
Paris,2027-03-02,France,everyone
Berlin,2027-03-06,Germany,everyone
Belgrade,2027-03-09,Serbia,everyone except Ben Okafor
Milan,2027-03-12,Italy,everyone except Ben Okafor
