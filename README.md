# Barge Load and Clearance

A TCP dialogue that tells a skipper how much a barge can carry, when shallows call for a light boat and low bridges for a heavy one. It allows for water ballast, a lowered wheelhouse and unloading on the way. Once a load is confirmed, it takes new water levels and says where to wait or adjust ballast, how much to lighten, and which other routes are open.

## Running it

    stet build
    tmp/main --listen 127.0.0.1:7400 --chart sample.chart --data data

Connect to that port with any line-based client, such as netcat. sample.chart is an invented waterway, so never navigate by it.

**The server is for a trusted network or an encrypted tunnel.** The connection isn't encrypted, and anyone who can reach it may make an inquiry and begin voyages. It trusts the machine's clock.

An address may have 500 voyages open, and a restart doesn't forget them. **Skippers behind one tunnel share those 500, so each should `FINISH` their voyage,** even once it has arrived. A number that stands for the address is saved with the voyage, and someone with the data folder could work the address out from it.

## The dialogue
Send one command on a line, in metres and tonnes with up to three decimals. A reply is any number of indented lines, and then one that begins with `OK` or `ERR`. The server asks for what it needs next, and `HELP` lists every command. These lines make an inquiry:

    TABLE 0.6=0 1.6=480 2.6=1000
    HULL 67 8.2
    HEIGHT 6.5 4.5
    TANKS 200
    MARGINS 0.3 0.2
    VOYAGE zandhaven-veendorp
    LEVEL bovenrijn 6.8 7.1
    LEVEL molenwaal 3
    LEVEL veenmeer -0.4
    UNLOAD graanwerf 150
    RANGE

`TABLE` pairs each draught with the weight on board. `HEIGHT` is the empty boat's air draught with the wheelhouse up, and then down. `MARGINS` are above and then below. A `LEVEL` is one reading, a low and a high one, or `unknown`. The last reply is:

      river: from 190 t (headroom at kerkbrug) to 896 t (depth at zandplaat)
      canal: no range: it doesn't call at graanwerf to unload
    OK next: PLAN <route> <cargo> <ballast> - how to sail with this on board

`PLAN` shows each leg's ballast and wheelhouse for a load. Its last line says that the load keeps your margins, or that the cargo does only if you adjust ballast at the berths that it lists, or that the load can't be confirmed. `CONFIRM` takes either of the first two, begins the voyage and gives a code, and `RESUME <code>` comes back to it from any connection. Under way, each report gets new advice for every leg ahead, as `ADVICE` does. Going on from above:

| Send | The reply's last line |
|-|-|
| `CONFIRM river 700 0` | `OK GO to molenkade` |
| `LEVEL molenwaal 2.2` | `OK GO to molenkade; then wait at molenkade` |
| `AT molenkade` | `OK WAIT at molenkade` |
| `LEVEL molenwaal 2.4` | `OK GO to graanwerf` |
| `LEVEL veenmeer 0.5` | `OK GO to graanwerf; then adjust ballast at graanwerf` |
| `AT graanwerf` | `OK UNLOAD 150 t at graanwerf, and report CARGO; then adjust ballast at graanwerf` |
| `CARGO 550` | `OK ADJUST: take in ballast to between 138 t and 200 t, and report BALLAST` |
| `BALLAST 150` | `OK GO to veendorp, lower the wheelhouse for kerkbrug` |
| `AT veendorp` | `OK ARRIVED at veendorp, and FINISH ends the voyage` |

### Reporting a draught
Under way, `DRAUGHT <metres>` reports the cargo by what you read off the hull's marks. The weight on board is what your table gives for that draught, on a straight line between its rows, and rounded down to a kilogram. The cargo is that weight less the ballast that you last reported, so **if you've pumped ballast, report `BALLAST` before `DRAUGHT`.**

From there it goes as `CARGO` would, and settles the unloading at this berth. With 100 t of ballast, the reply to `DRAUGHT 2` begins:

      a draught of 2.00 m is 688 t on board
      at zandhaven with 588 t of cargo and 100 t of ballast

It's refused while the ballast is in doubt, if it's outside your table, if the weight is less than the ballast, or if `CARGO` would refuse that cargo.

If the last cargo that you reported on this connection was a `DRAUGHT` at this berth, a `BALLAST` other than the one that it subtracted is saved, and puts the cargo in doubt:

    OK WAIT at molenkade: the ballast changed after your draught, so send DRAUGHT or CARGO

If a refused report is in doubt too, it's asked for as `CARGO` among the others. **Ballast that's reported late from another berth or connection goes unnoticed,** and so it does if you've resumed a different voyage in between. Then send `DRAUGHT` again yourself.

### Reporting the unloading
At a berth with unloading planned, `CARGO` or `DRAUGHT` has to lower the saved cargo by at least half of it, and then settles all of it. Otherwise, unless there's another reason to refuse it, it gets:

    ERR load: 150 t is still to be unloaded at graanwerf, so unload it first, or change it with UNLOAD

To take on cargo there as well, report the unloading first. **Ballast that you've pumped out and not reported looks like unloaded cargo to `DRAUGHT`,** and unloading that it has settled only comes back by `UNLOAD`.

### Lightening or changing route
Under way, `RANGE` and `PLAN` look from the berth that you last reported to your destination, with the saved boat, levels and remaining unloading. **You're taken to be lying at the berth that you last reported,** so if you've left it, send `AT` from the next one first. With 700 t at molenkade, molenwaal at 2.2 and nothing to unload, `RANGE` gets:

      river: from 40 t (headroom at kerkbrug) to 636 t (depth at molenbocht); lighten by 64 t
      canal: no range: it doesn't call at molenkade
    OK at molenkade with 700 t of cargo and 0 t of ballast

A range is followed by `the cargo fits`, `lighten by N t` or `N t too light`. Cargo means what's on board before any unloading that's still planned at this berth, so lightening is on top of that. Report what's left after both with one `CARGO` or `DRAUGHT`. `PLAN` tries any load on the rest of a route, and neither changes the voyage. `LEVEL` and `SHOW` go by the gauges of all the voyage's routes, and levels from the inquiry still count.

`DIVERT <route>` moves the voyage to another of its routes, exactly when `RANGE` says that the cargo fits there, though the ballast may still need adjusting. It changes nothing else, and every connection then goes by the new route. `DIVERT` to the route that you're on needs no range, so it's safe to send again. If the chart has lost your route, you can still report levels, the load and changes to planned unloading, and then divert.

All three are refused if the chart has lost the voyage or ends it elsewhere, if you've arrived, or while a cargo, ballast or level is in doubt on that connection.

### When a report is refused
Under way, a `CARGO`, `BALLAST`, `LEVEL` or `DIVERT` line that gets any `ERR` leaves that figure in doubt, until a report of the same figure is accepted. `DRAUGHT` counts as `CARGO` for both, so a refused one is asked for as `CARGO`, and either will do. If a `LEVEL` named no gauge of the voyage, any accepted `LEVEL` will do, and on a voyage with no gauges it leaves no doubt. To stay on your route after a refused `DIVERT`, send `DIVERT` with its name. While there's a doubt, a last line that would begin with GO or ADJUST names the figures instead, oldest doubt first:

    OK WAIT at zandhaven: a report was refused, so send LEVEL bovenrijn and BALLAST again

Under way, any other line that gets `ERR unknown` and has a digit in it, such as `DRAFT 2.1` or `CARGO740`, could be any figure. It leaves `BALLAST`, `CARGO` and `LEVEL` in doubt, in that order, the last as if it named no gauge. **A misspelt command leaves no doubt in an inquiry, or if it has no digit,** as in `LEVL kanaal unknown`.

In an inquiry, a refused `TABLE`, `HULL`, `HEIGHT`, `TANKS`, `MARGINS` or `LEVEL` is in doubt until the same is accepted, or until `CONFIRM` or `RESUME` ends the inquiry. Meanwhile `RANGE`, `PLAN` and `CONFIRM` get this, ahead of every refusal but `ERR usage` and `ERR missing`:

    ERR doubt: a report was refused, so send MARGINS and LEVEL bovenrijn again

A level's doubt is as under way, but counts only while the selected voyage has that gauge, or has any gauge if it named none. With no voyage selected, `LEVEL` leaves no doubt.

**Doubts aren't saved.** They belong to that connection, and go when it ends, finishes the voyage or resumes a different one. Any other connection is advised from the figures that were last saved, so after you reconnect, send again whatever didn't get `OK`.

### When a leg can't be sailed
The leg says `wait at BERTH`, and under it are the gauges that have no level, and the level that each place needs. Once every gauge on the leg is known, the strictest level named for each one lets that cargo through. There are two limits to that:
- Levels are whole millimetres, and a draught may not be. So where the room from a bed to an underside is exactly what the boat needs, the named level may miss by up to a millimetre, and there may be none that suits that cargo.
- A level of more than 1,000 m either way may be named, but `LEVEL` doesn't take it.

If waiting won't help, the leg says `can't be sailed at any level`, and why. Either the boat is too long or too wide for a place, or the places that share a gauge leave less room, from their highest bed to their lowest underside, than it needs with the wheelhouse lowered and both margins. Under way, the last line says `STOP at BERTH: no level will open the leg to NEXT` before such a leg, with `stop` in lower case if it's among the later stops.

## The chart
Each line is one of these, and `#` begins a comment. Declare a place before a route uses it.

    berth NAME ...
    shallow NAME gauge=NAME level=M depth=M
    bridge NAME gauge=NAME level=M depth=M headroom=M
    lock NAME gauge=NAME level=M depth=M length=M beam=M
    route VOYAGE ROUTE BERTH PLACE ... BERTH

A berth is where a boat can wait, unload and pump ballast. An obstacle's `depth` and `headroom` are what you'd measure when its gauge reads `level`. Any obstacle may also have a `headroom`, or the greatest `length` or `beam` that it admits. List a lock's second sill as a shallow on the other gauge.

A chart with a mistake stops the server from starting. A shallow, bridge or lock that no route lists is a mistake, and the first such is named if there's no other mistake. A berth may be unused. **An obstacle that's left off only some of its routes can't be detected,** so check each route's line.

## What's proved
The proofs start from a chart and a command that have been read. Apart from GO, ARRIVED and holding back ADJUST, they stop before the results are put into words, and none covers sending a reply.

They go by the chart and by the figures that the server has accepted, so they can't tell when those differ from your real boat or the real water. **Keeping your margins always counts on lowering the wheelhouse where a leg's line says to.**

### The calculation
These hold for any boat, route and levels. They take the draught to be level, and to follow a straight line between the loading table's rows.
- A route's range holds exactly the cargoes, to the kilogram, that are within the loading table and can sail every leg: after the planned unloading, some ballast keeps both margins at each obstacle. So its limits round toward safety, and leave nothing out.
- Each limit of a range names a place that stops the boat one kilogram past it.
- A cargo is found to fit exactly when it's in the range. If it's above or below the range, changing it by the amount found is enough, and a kilogram less isn't.
- A load is approved exactly when its cargo is in the range, and never if a gauge on the route has no level. Its ballast may still need adjusting.
- Any ballast in a leg's range keeps both margins on that leg.
- A plan finds that a load keeps your margins exactly when it does on every leg with the ballast that you gave. It finds that a load can't be confirmed exactly when it wouldn't be approved.
- You're told that no level will do for a leg exactly when the hull doesn't fit a place, or a bed and an underside on one gauge leave too little room. Then no level and no load would get the boat through.
- If every gauge on a leg is known, then the strictest level that a wait names for each lets that cargo sail the leg, with the ballast that it names. That's for exactly that level, since water that goes further may close another place. The proof leaves out the two cases under "When a leg can't be sailed".
- The ballast that a wait names fits the tanks and the loading table. With it, and the wheelhouse lowered, each level named is just enough for that place's bed or underside.
- A wait gives at least one reason, and lists as unknown exactly the leg's gauges that have no level.

### A voyage
Besides the refusals given here, any report is refused if it can't be saved, or if the voyage has ended.
- An inquiry has only the levels that you gave and haven't replaced or withdrawn, and a refused command changes none of its figures.
- In an inquiry, a refused line that's recognized as a part of the boat or a level leaves that figure in doubt. While the inquiry lasts, the doubt ends exactly when that figure is accepted. While one counts, `RANGE` and `PLAN` are refused, and no voyage is begun. Recognizing the line is only tested.
- A voyage begins at its route's first berth, bound for its last, with the boat, levels, unloading and load that the inquiry had, and only if that cargo can be carried.
- A report changes just what it's about, to just what it says, and `CARGO` or `DRAUGHT` also settles the unloading at that berth. So only `DIVERT` changes the route, and it changes nothing else. The boat, margins and destination never change. At each change, the store also checks that they don't, and that a new route changes nothing else.
- Planned unloading goes only by `UNLOAD`, or by a report at that berth which lowers the saved cargo by at least half of it.
- Right after an accepted `DRAUGHT`, your saved cargo and ballast together are what your table gives for that draught, less under a kilogram. A later `BALLAST` changes that total.
- `DRAUGHT` is refused while the ballast is in doubt, if it's outside the table, or if its weight is less than the saved ballast. Otherwise it leaves the same voyage, or gets the same refusal, as `CARGO` would for that weight less the ballast.
- `RANGE` and `PLAN` never change a voyage. They and `DIVERT` are refused if the chart has lost the voyage or ends it elsewhere, if you've arrived, or while a cargo, ballast or level is in doubt.
- Apart from that, `DIVERT` is accepted exactly when it names a route of the voyage, and either you're on that route or your cargo can go that way. That means that from your berth the route makes every planned unloading, and some ballast on each leg keeps both margins.
- `LEVEL`, `AT`, `UNLOAD`, `CARGO` and `BALLAST` are refused exactly when one of these is so:
  - The chart has lost the voyage. For `AT` or a new unloading, losing the route is enough.
  - `LEVEL` names no gauge of the voyage, `AT` names no berth of your route, or a new unloading isn't at a berth that you have yet to leave.
  - `AT` would pass a berth whose unloading isn't reported.
  - The cargo would be more than the loading table holds or less than what's still to be unloaded, or the ballast would be more than the tanks hold.
  - `CARGO` doesn't lower the saved cargo by at least half of the unloading that's planned at this berth.
- The legs ahead are the chart's, from the berth that you last reported to the end of the route.
- The advice's last line begins with GO exactly when no figure is in doubt, the chart still has your route, stops and destination, there's nothing to unload here, and the saved cargo and ballast keep both margins to the next berth. It names that berth, and each place where the wheelhouse has to be down. It never says GO if a gauge on that leg has no level.
- The advice says ARRIVED only when the berth that you last reported is the destination that you confirmed, and it names that berth. This leaves out a voyage that was saved before destinations were kept, which goes by the chart's.
- A refused line that's recognized as a report of the cargo, the ballast, a level or the route leaves that figure in doubt. While that connection holds the voyage, the doubt ends exactly when such a report is accepted. Until then no reply begins with GO, and no advice with ADJUST. The same goes for each figure that an unknown line with a digit could be. Recognizing the line is only tested, and **a refused `AT` or `UNLOAD` leaves no doubt.**
- An accepted line puts the cargo in doubt exactly when it's a `BALLAST` at the berth of a `DRAUGHT` that subtracted another amount, and that draught is the last cargo that the connection reported since it took up the voyage. That doubt holds the boat back, and ends, as a refused `CARGO`'s does. Under way, no other accepted line begins a doubt.
- Unless there's unloading here, a doubt or a changed chart, the next move is to wait or stop only when no ballast would get the cargo to the next berth. It's then to stop exactly when no level will do. Any ballast in an ADJUST keeps both margins to the next berth.

### Your code
These take the store's word for its tables, and for having put a change on disk.
- A connection reaches only the voyage whose code it sent, or which it began. A new code is 16 random bytes.
- Looking at a voyage, reporting on it or finishing it changes no other, and what's found or refused doesn't depend on any other. This says nothing of timing, and `ERR full` does tell anyone that a quota has been reached.
- A new voyage changes no other, but may replace one whose last noted use was over 90 days ago by the machine's clock. That one is from the same address, unless the whole server is full.
- `CONFIRM` and a report under way get `OK` only once they're saved, and the advice is about the voyage that was saved.

## What's only tested
- Reading the chart and the commands, and putting the results into words. The way from the chart's text to the replies is compared with a model that tries every load.
- That a chart is refused if it has an obstacle on no route, which is checked at every start.
- That an inquiry keeps the boat and the unloading as you entered them, and that `RANGE` and `PLAN` hand them to the calculation. Also where `ERR doubt` comes among its refusals, over runs of random entries.
- Every word of the advice under way, which is compared with such a model over runs of random reports and chart corrections. It covers the move, each leg's line, the later stops and the oldest level.
- That `RANGE` and `PLAN` under way hand the saved cargo and the rest of each route to the calculation, and the words and order of their refusals and `DIVERT`'s. The limits, the amounts to lighten and the verdicts are compared with a model that tries every cargo, over runs of random reports on three routes.
- The line that gives a draught's weight, and the words and order of `DRAUGHT`'s own refusals. That weight is compared with a model that tries every kilogram.
- That once you've sent your real ballast and your real cargo or draught at a berth, in any order and with any of them mistyped, you're only told to move on your real load.
- Which figures a refused line is about, which accepted lines count as that figure, and the words that ask for it again. Each kind of slip is tried at every character of a `BALLAST`, `CARGO`, `DRAUGHT` and `LEVEL`.
- Which places are named when a route has no range or no level will do, the berths listed for adjusting ballast, and that the wheelhouse is called down only where some ballast in the leg's range needs it.
- That a wait counts on the most ballast that the beds allow, and that with exactly enough room it misses by a millimetre at most.
- That `CONFIRM` takes every load that's approved, and gives the code that it saved the voyage under.
- That a code which is nearly right is refused, and that no code is saved or logged. That two codes never share a voyage rests on SHA-256.
- That a stranger's whole dialogue is the same whether or not another voyage is open, and that three connections taking random turns each see just their own.
- That a saved voyage survives crashes, a bad disk and simultaneous reports, and that looking at it counts as using it.
- The quotas, that they hold across a shutdown, a kill or a power cut, and that the voyage which is replaced is the one that's been unused longest.
- That a voyage with no saved destination goes by the chart's.
- 500 voyages on a route of 2,000 obstacles, a voyage of 101 such routes, a chart of 870 voyages, and that a connection keeps no copy of the chart.
