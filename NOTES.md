# Notes

## Rules that must always hold
1. A voyage that's approved keeps my margins above and below the boat at every listed obstacle. "This load keeps your margins" means that it does with the ballast that I gave.
2. A range holds exactly the cargoes that I can safely carry, so its limits round toward safety, and each names the place that sets it. Lightening by the amount named is enough, and a kilogram less isn't.
3. A water level that I haven't given is never taken to be favorable.
4. I'm only told to go on if the boat, as I last reported it, clears everything up to the next berth. I'm never told to, and no voyage is confirmed, while a figure that counts on this connection is in doubt.
5. Once I'm told that my voyage or a report is saved, it isn't lost while I keep using it, and only someone with its code can see or change it.
6. When a wait names levels, and every gauge on that leg is known, entering the strictest one named for each gauge lets that cargo sail the leg, but for the limits that README.md gives. I'm told that no level will do only when none would.
7. A server that has started has every obstacle of its chart on a route.
8. I'm told ARRIVED only at the destination that I confirmed, unless my voyage was saved before destinations were kept.
9. `RANGE` and `PLAN` never change my voyage. My route changes only by `DIVERT`, and only to one where my cargo can keep both margins all the way to my destination, and make every planned unloading.
10. After an accepted `DRAUGHT`, my cargo and ballast together are what my table gives for that draught, less under a kilogram, and it has changed nothing that `CARGO` wouldn't.
11. Under way, planned unloading goes only by `UNLOAD`, or by a report that shows at least half of it gone.
12. No address can open more than 500 voyages at a time, however often the server restarts.

## Other rules
### The calculation
- Nothing about the boat has a default. A number with more than three decimals is refused, and not rounded.
- A margin that's met exactly is kept, and a hull that's exactly as long or wide as a place admits fits. There's no margin at the sides.
- A forecast's low end counts for the bed, and its high end for a bridge.
- One amount of ballast has to suit every obstacle up to the next berth, and cargo and ballast together never go past the loading table's last row.
- The wheelhouse is called down wherever the least ballast in a leg's range needs it, even if the boat has enough on board to pass with it up.
- A route that doesn't call at the boat's berth, or at one with planned unloading, has no range.
- Under way, the cargo in `RANGE` and `PLAN` is what's on board before this berth's planned unloading. A range that ends at the loading table's end says `full load leaving BERTH`, even if there's still unloading planned at that berth.
- A leg that has to wait says `wait at BERTH`, and counts on the most ballast that the beds allow. One that no level will open, even with the wheelhouse lowered, says `can't be sailed at any level`. The advice before that leg is `STOP at BERTH: no level will open the leg to NEXT`, with `stop` in lower case among the later stops.
- Under such a leg, the places that the hull doesn't fit come first, and then each gauge with too little room, in the order that the leg meets them. Of beds or undersides that tie, the first on the leg is named.

### Reports
- Selecting another voyage in an inquiry cancels the unloading, and keeps the levels. Those levels still count under way, where `LEVEL` and `SHOW` go by the gauges of all the voyage's routes.
- A refused command changes no figure, though after `ERR down` it may have been saved. Any report is safe to send again, but a second `CONFIRM` makes a second voyage.
- `AT` may go back. The advice never proposes lightening.
- A draught isn't saved, only the cargo that it gives, which a later `BALLAST` doesn't change. Its reply begins `a draught of 2.00 m is 688 t on board`.
- `DIVERT` to the route that the boat is on needs no range.
- These are the reasons to refuse a report under way:
  - Any report is refused if the chart has lost the voyage. For `AT` or a new unloading, losing the route is enough.
  - `LEVEL` names no gauge of the voyage, `AT` names no berth of the route, or a new unloading isn't at a berth that the boat has yet to leave.
  - `AT` would pass a berth whose unloading isn't reported.
  - The cargo would be more than the loading table holds or less than what's still to be unloaded, or the ballast would be more than the tanks hold.
  - A cargo doesn't show half of this berth's unloading gone. That refusal comes last.
  - `DRAUGHT` is sent while the ballast is in doubt, is outside the table, or weighs less than the ballast. Those three come first.
  - `DIVERT` is refused, as `RANGE` and `PLAN` are, if the chart has lost the voyage or ends it elsewhere, then if the boat has arrived, and then for a doubt. It's also refused if it names no route of the voyage, or another route where the cargo doesn't fit.

### Doubts
- While a figure is in doubt, `SHOW` lists the earlier one, and the `next:` line doesn't ask for it.
- Doubts are asked for oldest first. A figure that's refused again keeps its place, and so does a level while another voyage is selected. A refused `DRAUGHT` is asked for as `CARGO`, and either will do.
- The gauge that a refused `LEVEL` names is its second word, and may be behind the boat or on another of the voyage's routes. If it's no gauge of the voyage, or the command was unknown, any accepted `LEVEL` ends the doubt. With no voyage selected, or one with no gauges, there's no doubt about a level.
- In an inquiry, a level's doubt counts only while the selected voyage has that gauge, or has any gauge if it named none. `ERR doubt` comes ahead of every refusal but `ERR usage` and `ERR missing`.
- A refused line that begins with `DIVERT` leaves that doubt even with no space after it, as in `DIVERTlink`, and no other, even if it has a digit. A digit is one of 0 to 9.
- The doubt after a draught begins whenever the saved berth is the draught's, even if the boat has been elsewhere since. It stays if the boat moves on, or if the ballast goes back to what was subtracted. If no refused report counts beside it, its words are `the ballast changed after your draught, so send DRAUGHT or CARGO`. Otherwise it's asked for as `CARGO` among the others.

### The chart and the saved voyages
- A chart's mistakes are printed in quotes, as `line 2: "depth is missing"`, but for `line 8: kerkbrug is on no route`. The first such obstacle is named, if there's no other mistake. A berth may be unused.
- Advice uses the chart that the server last started with. If the route, the boat's berth or a stop for unloading is gone from it, or the route ends anywhere but at the voyage's destination, the advice is to wait. `DIVERT` to a lost route is refused as unknown.
- All of an IPv6 /48 is one address. A voyage counts toward the address that confirmed it, whichever resumes it, unless it was saved by a build whose count ended at each restart.
- Each report is a use of a voyage. So are `RESUME`, `ADVICE`, `SHOW`, `RANGE` and `PLAN`, once the last use is over a day old. They're answered even if that can't be saved, though a stalled disk holds the answer up.
- When a new voyage needs room, it replaces the one that's been unused longest, if that's over 90 days. An address that has its 500 can replace only its own.
