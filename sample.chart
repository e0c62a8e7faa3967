# An invented waterway, for trying the server. Never navigate by it.
berth zandhaven molenkade graanwerf sluiskade veendorp oudestad

# Each depth and headroom is what you'd measure when the gauge reads `level`.
shallow zandplaat   gauge=bovenrijn level=7.00  depth=2.80
bridge  spoorbrug   gauge=bovenrijn level=7.00  depth=4.00 headroom=7.00
shallow molenbocht  gauge=molenwaal level=3.00  depth=2.90
bridge  kerkbrug    gauge=veenmeer  level=-0.40 depth=3.20 headroom=4.30
shallow veengat     gauge=veenmeer  level=-0.40 depth=2.40
lock    oostsluis   gauge=kanaal    level=1.00  depth=2.60 length=70 beam=8.50
bridge  kanaalbrug  gauge=kanaal    level=1.00  depth=3.00 headroom=5.50
shallow stadsplaat  gauge=bovenrijn level=7.00  depth=2.30
bridge  stadsbrug   gauge=stad      level=0.50  depth=3.00 headroom=4.00 beam=9

route zandhaven-veendorp river zandhaven zandplaat spoorbrug molenkade molenbocht graanwerf kerkbrug veengat veendorp
route zandhaven-veendorp canal zandhaven oostsluis sluiskade kanaalbrug veendorp
route zandhaven-oudestad town  zandhaven stadsplaat stadsbrug oudestad
