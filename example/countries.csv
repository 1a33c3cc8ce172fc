country,area
France,Schengen
Germany,Schengen
Italy,Schengen
Spain,Schengen
Thailand,
