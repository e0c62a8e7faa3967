# Notes

## Open questions about the spec
- **Where do the routes come from?** The spec has the skipper select a voyage, and gives no waterway data. So the operator supplies a chart file. The sample chart is invented.
- **Should a water level expire?** The spec gives no lifetime, so a level counts until it's replaced or withdrawn. Advice says how old its oldest level is.
- **Where can ballast be changed?** Pumping takes time, so only at a berth. One amount has to suit every obstacle up to the next berth.
- **Who chooses what's unloaded along the way?** The skipper does. The server doesn't propose lightering.

## Rules that must always hold
1. A voyage that's approved keeps my margins above and below the boat at every listed obstacle.
2. I can really carry any cargo in the range that I'm given: its limits round toward safety.
3. No cargo that I could safely carry is left out of the range.
4. A cargo limit names the place that sets it.
5. A water level that I haven't given is never taken to be favorable.
6. Under way, I'm only told to go on if the boat, as I last reported it, clears everything up to the next berth.
7. Once I'm told that my voyage or a report is saved, it isn't lost, and only someone with its code can see or change it.
