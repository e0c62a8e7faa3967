# Barge Load and Clearance

This TCP server tells a skipper how much a barge can carry, when shallows call for a light boat and low bridges for a heavy one. It allows for water ballast, a lowered wheelhouse and unloading on the way. Once a load is confirmed, it takes new water levels and says where to wait or adjust ballast. Read [Limits](#limits) before you rely on it.

## Running it

    stet build
    tmp/main --listen 127.0.0.1:7400 --chart sample.chart --data data

The server saves confirmed voyages in the `--data` folder. Any line-based client can talk to it. To ask what a barge can carry, paste this into bash in a second terminal:

```bash
exec 3<>/dev/tcp/127.0.0.1/7400
cat >&3 <<'END'
TABLE 0.6=0 1.6=480 2.6=1000
HULL 67 8.2
HEIGHT 6.5 4.5
TANKS 200
MARGINS 0.3 0.2
VOYAGE zandhaven-veendorp
LEVEL bovenrijn 6.8 7.1
LEVEL molenwaal 3
LEVEL veenmeer -0.4
UNLOAD graanwerf 150
RANGE
QUIT
END
tail -n 4 <&3
```

It prints each route's range of cargo, with the places that set it:

      river: from 190 t (headroom at kerkbrug) to 896 t (depth at zandplaat)
      canal: no range: it doesn't call at graanwerf to unload
    OK next: PLAN <route> <cargo> <ballast> - how to sail with this on board
    OK goodbye

The server exits with 0 after a shutdown, 2 for a bad option or a mistake in the chart, 3 if another server is using the data, 4 if the data is damaged, and 1 for any other failure.

## The dialogue
Send one command on a line, in metres and tonnes. A reply is any number of indented lines, and then one that begins with `OK` or `ERR`. The server asks for what it needs next, and `HELP` lists every command. NOTES.md has the finer rules.

`TABLE` pairs each draught with the weight on board. `HEIGHT` is the empty boat's air draught with the wheelhouse up, and then down. `MARGINS` are above and then below. A `LEVEL` is one reading, a low and a high one, or `unknown`.

`PLAN` shows each leg's ballast and wheelhouse for a load. If a leg can't be sailed, it names the levels to wait for, or says why no level will do. `CONFIRM` begins the voyage, even if the ballast still needs adjusting, and gives a code. `RESUME <code>` comes back to the voyage from any connection.

### Under way
Each report gets new advice for every leg ahead, as `ADVICE` does. Send these in place of the `QUIT` above:

| Send | The reply's last line |
|-|-|
| `CONFIRM river 700 0` | `OK GO to molenkade` |
| `LEVEL molenwaal 2.2` | `OK GO to molenkade; then wait at molenkade` |
| `AT molenkade` | `OK WAIT at molenkade` |
| `LEVEL molenwaal 2.4` | `OK GO to graanwerf` |
| `LEVEL veenmeer 0.5` | `OK GO to graanwerf; then adjust ballast at graanwerf` |
| `AT graanwerf` | `OK UNLOAD 150 t at graanwerf, and report CARGO; then adjust ballast at graanwerf` |
| `CARGO 550` | `OK ADJUST: take in ballast to between 138 t and 200 t, and report BALLAST` |
| `BALLAST 150` | `OK GO to veendorp, lower the wheelhouse for kerkbrug` |
| `AT veendorp` | `OK ARRIVED at veendorp, and FINISH ends the voyage` |

`DRAUGHT <metres>` reports the cargo by the hull's marks, as your table's weight for that draught less the ballast that you last reported. At a berth with planned unloading, `CARGO` or `DRAUGHT` has to lower the cargo by at least half of that unloading, and then settles all of it. To take on cargo there too, report the unloading first.

`RANGE` and `PLAN` now look at the rest of each route. A range ends in `the cargo fits`, `lighten by N t` or `N t too light`. Lightening is on top of any unloading that's still planned at this berth, so report what's left after both. `DIVERT <route>` moves the voyage to a route where the cargo fits.

### Doubts
A figure is in doubt from when a report of it is refused until one is accepted. Meanwhile the server asks for it, in place of GO or ADJUST:

    OK WAIT at zandhaven: a report was refused, so send LEVEL bovenrijn and BALLAST again

- In an inquiry, this goes for each part of the boat and each level. `RANGE`, `PLAN` and `CONFIRM` then get `ERR doubt`.
- Under way, it goes for the cargo, the ballast, each level and `DIVERT`. To stay on your route after a refused `DIVERT`, send `DIVERT` with its name. The other doubts also hold up `RANGE`, `PLAN` and `DIVERT`, and the ballast's holds up `DRAUGHT`.
- Under way, an unknown command with a digit in it, such as `DRAFT 2.1`, puts `BALLAST`, `CARGO` and `LEVEL` in doubt, in that order.
- If your last report of the cargo was a `DRAUGHT` at this berth, a `BALLAST` other than the one that it subtracted is saved, and puts the cargo in doubt.

## The chart
The operator supplies the chart. Each line is one of these, and `#` begins a comment. Declare a place before a route uses it.

    berth NAME ...
    shallow NAME gauge=NAME level=M depth=M
    bridge NAME gauge=NAME level=M depth=M headroom=M
    lock NAME gauge=NAME level=M depth=M length=M beam=M
    route VOYAGE ROUTE BERTH PLACE ... BERTH

A berth is where a boat can wait, unload and pump ballast. An obstacle's `depth` and `headroom` are what you'd measure when its gauge reads `level`. Any obstacle may also have a `headroom`, or the greatest `length` or `beam` that it admits. List a lock's second sill as a shallow on the other gauge. An obstacle that's on no route is a mistake.

## Limits
### For the skipper
- sample.chart is an invented waterway, so never navigate by it.
- The server goes by the chart and the figures that it has accepted, and can't tell when the real boat or water differs. You're taken to be lying at the berth that you last reported, so if you've left it, send `AT` from the next one first.
- Keeping your margins counts on lowering the wheelhouse wherever a leg's line says to.
- The boat is taken as level, with its draught on a straight line between your table's rows. Your margins have to cover trim, squat, waves, water density and cargo that stands higher than `HEIGHT`.
- A point is a decimal point, so `CARGO 1.000` is 1 t. A level that's typed in centimetres is taken as metres. A number may have three decimals, and may go up to 1,000 m or 100,000 t.
- A level counts until you replace or withdraw it. The advice gives the age of the oldest one ahead, but `RANGE`, `PLAN` and `SHOW` don't give a level's age.
- A wait may name a level of over 1,000 m either way, which `LEVEL` doesn't take. Where the room between a bed and a bridge is exactly what you need, the level named may miss by up to a millimetre, and there may be none that suits your cargo.
- A draught's weight is rounded down to a kilogram, and the advice goes by that weight.
- If you've pumped ballast, report `BALLAST` before `DRAUGHT`. Ballast that you've pumped out and not reported looks like unloaded cargo, and **unloading that a draught has settled comes back only by `UNLOAD`.** A late `BALLAST` raises no doubt if it comes from another berth or connection, or after you've resumed a different voyage, so then send `DRAUGHT` again yourself.
- **Doubts aren't saved.** No other connection has them, and they go when yours ends, confirms a load, finishes its voyage or resumes a different one. After you reconnect, send again whatever didn't get `OK`.
- A refused `AT` or `UNLOAD` leaves no doubt. Nor does a misspelt command in an inquiry, or one with no digit, such as `LEVL kanaal unknown`.
- An inquiry is lost when its connection ends. The server closes a connection after 30 silent minutes, a line that's over 8,192 bytes or unfinished after 5 minutes, a wrong code, or a first line that isn't a command.

### For the operator
- **The server is for a trusted network or an encrypted tunnel.** Codes travel unencrypted, and anyone who can connect may begin voyages, and can tell when a quota is reached.
- There may be 10,000 open voyages, and 500 from one address, so 20 addresses can fill the server. Skippers behind one tunnel share those 500, so each should `FINISH` their voyage, even once it has arrived.
- Someone with the data folder could work out the address that a voyage was confirmed from.
- The machine's clock is trusted. A level that's given while the clock is fast later looks newer than it is. While it's over 90 days fast, a new voyage at a full quota may replace one that's in use.
- An obstacle that's left off only some of its routes can't be detected, so check each route's line.
- A berth has no depth of its own. If it's shallow, list a shallow on each side of it.
- A saved level is kept when the chart moves its gauge's zero, so rename that gauge. Boats then wait for a new level.
- If a crash is followed by damage to the end of the journal in the data folder, a voyage may go back to an earlier report, and only the log says so.
- A connection is reset if a reply takes over 16 MB to build. `VOYAGES` can do that at some 14,000 long routes, or 40,000 short ones.

## What's proved
The proofs start from a chart and a command that have been read. Apart from GO, ARRIVED and holding back ADJUST, they stop before the results are put into words.

### The calculation
- A range holds exactly the cargoes, to the kilogram, that are within the loading table and can keep both margins on every leg, with some ballast and after the planned unloading. Each limit names a place that stops the boat one kilogram past it.
- A cargo is found to fit, and a load is approved, exactly when the cargo is in the range, and so never if a gauge on the route has no level. Changing a cargo by the amount found is enough, and a kilogram less isn't.
- Any ballast in a leg's range keeps both margins on that leg.
- A plan finds that a load keeps your margins exactly when it does on every leg with the ballast that you gave, and that it can't be confirmed exactly when it wouldn't be approved.
- You're told that no level will do for a leg exactly when the hull doesn't fit a place, or a bed and an underside on one gauge leave too little room. Then no level and no load would get the boat through.
- A wait gives at least one reason, and lists as unknown exactly the leg's gauges that have no level. Its ballast fits the tanks and the table, and with that ballast and the wheelhouse lowered, each level that it names is just enough for that place. If every gauge on the leg is known, exactly the strictest level named for each lets that cargo sail the leg, but for the two cases under Limits.

### A voyage
- An inquiry has only the levels that you gave and haven't replaced or withdrawn, and a refused command changes none of its figures.
- A voyage begins at its route's first berth, bound for its last, with the inquiry's boat, levels, unloading and load, and only if that cargo can be carried.
- A report changes just what it's about, to just what it says, and a cargo also settles this berth's unloading. The boat, margins and destination never change, which the store also checks at each change. `RANGE` and `PLAN` change nothing. Planned unloading goes only by `UNLOAD`, or by a report at that berth which shows half of it gone.
- Right after an accepted `DRAUGHT`, your cargo and ballast together are what your table gives for it, less under a kilogram. It's taken or refused just as `CARGO` would be for that cargo, apart from its own three refusals.
- A report of a voyage that's open is refused exactly for the reasons that NOTES.md lists, or because it can't be saved. `DIVERT` to another route needs your cargo to keep both margins all the way, and to make every planned unloading.
- The advice is about the chart's legs from your last berth. It says GO exactly when no figure is in doubt, the chart still has your route, stops and destination, there's nothing to unload here, and the saved load keeps both margins to the next berth. It names that berth, and each place where the wheelhouse has to be down. It never says GO if a gauge on that leg has no level.
- Unless there's unloading here, a doubt or a changed chart, the advice is to wait or stop only when no ballast would get the cargo to the next berth. It's then to stop exactly when no level will do. Any ballast in an ADJUST keeps both margins to that berth.
- The advice says ARRIVED only at the destination that you confirmed, unless the voyage was saved before destinations were kept.
- A refused line leaves in doubt just the figures that it's recognized as, and the only accepted line that begins a doubt is the `BALLAST` after a draught. While the inquiry lasts, or the connection holds that voyage, a doubt ends exactly when its figure is accepted. Until then you get no GO or ADJUST under way, and wherever it counts, the commands that it holds up are refused.

### Your code
These take the store's word for its tables, and for having put a change on disk.
- A connection reaches only the voyage whose code it sent, or which it began. A new code is 16 random bytes.
- Looking at a voyage, reporting on it or finishing it changes no other, and what's found or refused doesn't depend on any other. This says nothing of timing.
- A new voyage changes no other, but may replace one whose last noted use was over 90 days ago. That one is from the same address, unless the whole server is full.
- `CONFIRM` and a report under way get `OK` only once they're saved, and the advice is about the voyage that was saved.

## What's only tested
- Reading the chart and the commands is only tested, and so are the words of the replies, the order of refusals and sending a reply. An obstacle on no route is checked for at every start.
- So is the way that your entries, the saved cargo and the rest of each route reach the calculation. Slow models that try every kilogram are compared with the ranges, the plans, `DIVERT`, a draught's weight and every word of the advice, over runs of random reports.
- Recognizing which figures a line is about is only tested, with each kind of slip at every character of a report. Tests also show that once you've sent your real ballast and cargo at a berth, in any order and with any of them mistyped, you're only moved on your real load.
- Tests cover the places named when there's no range or no level will do, the berths listed for adjusting ballast, the ballast that a wait counts on, its miss of a millimetre at most, and that the wheelhouse isn't called down needlessly.
- They show that `CONFIRM` takes every approved load and gives its code, that a code which is nearly right is refused, that no code is saved or logged, and that each connection sees just its own voyage. That two codes never share a voyage rests on SHA-256.
- They show that voyages and quotas survive crashes, a bad disk and simultaneous reports, that a look counts as a use, that the voyage replaced is the one unused longest, and that a voyage with no saved destination goes by the chart's.
- The built server is tried with 500 voyages on a route of 2,000 obstacles, a voyage of 101 such routes and a chart of 870 voyages. A test shows that a connection keeps no copy of the chart.

`stet prove --thorough` runs the proofs, and `stet test --thorough --scripts` runs the tests.
