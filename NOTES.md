# Notes

## Rules that must always hold
1. A voyage that's approved keeps my margins above and below the boat at every listed obstacle.
2. I can really carry any cargo in the range that I'm given: its limits round toward safety.
3. No cargo that I could safely carry is left out of the range.
4. A cargo limit names the place that sets it.
5. A water level that I haven't given is never taken to be favorable.
6. Under way, I'm only told to go on if the boat, as I last reported it, clears everything up to the next berth.
7. Once I'm told that my voyage or a report is saved, it isn't lost while I keep using it, and only someone with its code can see or change it.
8. When a wait names levels, and every gauge on that leg is known, entering the strictest one named for each gauge lets that cargo sail the leg, but for the limits that README.md gives.
9. I'm told that no level will do only when none would.
10. "This load keeps your margins" means that it does on every leg, with the ballast that I gave.
11. No voyage is confirmed, and I'm never told to go on, while a figure that counts on this connection is in doubt.
12. A server that has started has every obstacle of its chart on a route.
13. I'm told ARRIVED only at the destination that I confirmed, unless my voyage was saved before destinations were kept.
14. My route changes only by `DIVERT`, and only to one where my cargo can keep both margins all the way to my destination, and make every planned unloading.
15. Lightening by the amount named is enough, and a kilogram less isn't.
16. `RANGE` and `PLAN` never change my voyage.
17. After an accepted `DRAUGHT`, my cargo and ballast together are what my table gives for that draught, less under a kilogram.
18. `DRAUGHT` changes nothing in my voyage that `CARGO` wouldn't.
19. Under way, planned unloading goes only by `UNLOAD`, or by a report that shows at least half of it gone.
20. No address can open more than 500 voyages at a time, however often the server restarts.

## Other rules
- A chart's mistakes are printed in quotes, as `line 2: "depth is missing"`, but for `line 8: kerkbrug is on no route`.
- The server is for a trusted network or an encrypted tunnel. Codes travel unencrypted, anyone can tell that a quota is reached, and 20 addresses can fill the server.
- The machine's clock is trusted. While it's over 90 days fast, a new voyage at a full quota may replace one that's in use, and a level that's given while it's fast is later shown as newer than it is.
- The operator supplies the chart.
- A level counts until it's replaced or withdrawn. Advice says how old its oldest level is.
- Ballast changes only at berths, so one amount has to suit every obstacle up to the next berth.
- The skipper chooses what's unloaded. Under way, `RANGE` says how much to lighten, and the advice doesn't propose it.
- The boat is taken as level. Trim, squat, waves and water density are left to the skipper's margins, and so is cargo that stands higher than the `HEIGHT` given.
- A range under way that ends at the loading table's end says `full load leaving BERTH`, even if there's still unloading planned at that berth.
- A margin that's met exactly is kept, and a hull that's exactly as long or wide as a place admits fits. There's no margin at the sides.
- A forecast's low end counts for the bed, and its high end for a bridge.
- Under a leg that can't be sailed at any level, the places that the hull doesn't fit come first, and then each gauge with too little room, in the order that the leg meets them. Of beds or undersides that tie, the first on the leg is named.
- The wheelhouse is called down wherever the least ballast in a leg's range needs it, even if the boat has enough on board to pass with it up.
- Cargo and ballast together never go past the loading table's last row.
- A berth has no depth of its own. If it's shallow, the chart has to list a shallow on each side of it.
- Nothing about the boat has a default, and a number with more than three decimals is refused and not rounded. Lengths and levels go up to 1,000 m, and weights to 100,000 t.
- A route that doesn't call at a berth with planned unloading has no range. Selecting another voyage cancels the unloading, and keeps the levels.
- A refused command changes no figure of an inquiry or voyage, so `SHOW` lists the earlier one while it's in doubt, and the `next:` line doesn't ask for it. After `ERR down` it may have been saved. Any report is safe to send again, but a second `CONFIRM` makes a second voyage.
- The gauge that a refused `LEVEL` names is its second word, and may be behind the boat or on another of the voyage's routes. A refused line that begins with `DIVERT` leaves that doubt even with no space after it, as in `DIVERTlink`, and no other, even if it has a digit. A digit is one of 0 to 9. A figure that's refused again keeps its place among the doubts, and so does a level while another voyage is selected.
- An inquiry is lost when its connection ends. Only a confirmed voyage is saved, and its boat, margins and destination are then fixed.
- Under way, planned unloading counts as done only when `CARGO` or `DRAUGHT` is accepted at that berth, and `AT` a later berth is refused until then. `AT` may go back. The cargo can't be less than the unloading that's planned further on, so change that first.
- A draught isn't saved, only the cargo that it gives, and the advice goes by that weight, which may be under a kilogram too light. A later `BALLAST` leaves that cargo as it is, even when it puts it in doubt.
- The doubt after a draught stays if the boat moves on, or if the ballast goes back to what was subtracted. It begins whenever the saved berth is the draught's, even if the boat has been elsewhere since. `RANGE`, `PLAN` and `DIVERT` leave a refused `DIVERT` out of the doubts, so beside just that one they still say that the ballast changed.
- Advice uses the chart that the server last started with. If the route, the boat's berth or a stop for unloading is gone from it, or the route ends anywhere but at the voyage's destination, the advice is to wait. Reports are still taken while the route is there. With only the voyage there, `AT` and a new unloading are refused, and `DIVERT` to the lost route is refused as unknown. A voyage that was saved with no destination goes by the chart's.
- There may be 10,000 open voyages, and 500 from one address. All of an IPv6 /48 is one address. A voyage counts toward the address that confirmed it, whichever resumes it, unless it was saved by a build whose count ended at each restart. When a new one needs room, it replaces the one that's been unused longest, if that's over 90 days. An address that has its 500 can replace only its own. Each report is a use. So are `RESUME`, `ADVICE`, `SHOW`, `RANGE` and `PLAN`, once the last use is over a day old, and they're answered even if that can't be saved, though a stalled disk holds that answer up.
- A connection is closed after 30 silent minutes, a line of over 8,192 bytes or one that's unfinished after 5 minutes, a code that no voyage has, or a first line that isn't a command. It's reset if a reply takes over 16 MB to build, as `VOYAGES` does for some 40,000 routes.
