nationality,destination,visa,limits,days_per_visit,months_after_entry,months_after_exit,max_passport_years,note
Ireland,Schengen,no,,,,,,These rules are made up for the example.
UK; Brazil,Schengen,no,90 in 180,,,3,10,
China,Schengen,yes,90 in 180,,,3,10,
UK; Ireland; China,Serbia,no,,30,3,,,
