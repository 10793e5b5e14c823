JæªkVËTDÉZ¼(Ö˜ÈÄ/1oXÜØ>k©Ð=]$V