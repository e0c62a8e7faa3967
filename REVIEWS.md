# Reviews

## 2027-01-09, of 05f9676
**No bug found.** These were tried on the built server:
- 583 random voyages on 150 charts of three routes, with 58,000 reports, against a separate model in exact fractions. It agreed on what's refused, each draught's weight, the ranges, the amounts to lighten, when it's GO and the bridges that GO has to name.
- Draughts at the table's ends and at a margin, odd numbers and spaces, and lines that are too long, cut off or sent together.
- A wrong code, `DRAUGHT` racing `BALLAST` on eight connections, `FINISH` from another connection, kills and restarts, and a disk that takes no writes.
- A data folder that's shared, linked, cut short or replaced while in use, and a chart that's cut short, doubled or has other line endings.
- 10,000 voyages with 800-row tables (162 MB, and 0.3 s to restart), and routes of 20,000 obstacles or 5,000 legs (0.02 s a reply).

### For the owner to decide
Each of these follows a ticket or a gap that README.md or NOTES.md names, but could hurt a skipper. The worst is first. They use the sample chart, after the ten lines that begin TICKET.md's cases.

1. **A `BALLAST` that comes after `DRAUGHT` can get GO for a boat that's too deep.** Send `CONFIRM river 700 100`, `AT molenkade` and `LEVEL molenwaal 2.2`, and pump the tanks dry. `BALLAST O` (the letter) is refused, `DRAUGHT 2.024` is taken, and the `BALLAST 0` that the server asks for ends `OK GO to graanwerf`. The boat draws 2.024 m, and molenbocht allows 1.90 m with the margin. It's the same with no refusal, if the two are just sent in that order. It works upward too: after `CONFIRM river 100 0` and `AT graanwerf`, `BALLAST 1OO`, `DRAUGHT 1` and `BALLAST 100` get GO with 192 t on board, where kerkbrug needs 240 t. Should the server ask for the draught again? This is open question 1 in NOTES.md.
2. **A report with a misspelt command leaves no doubt.** After `CONFIRM river 600 0`, `AT molenkade` and `LEVEL molenwaal 2.2`, `DRAFT 2.1` gets `ERR unknown`, and `ADVICE` ends `OK GO to graanwerf`. With `DRAUGHT 2.1` it's WAIT. `DRAUGHT2.1`, `CARGO740` and `LEVELmolenwaal 2` get GO too, though `DIVERTcanal` does hold the boat. Should they?
3. **A refused `LEVEL` can still be followed by GO on the old level,** in three ways. With 700 t, bovenrijn at 5.5 means WAIT, but each of these ends `OK GO to molenkade`:
   - In the inquiry, `LEVEL bovenrijn 5,5`, and then `CONFIRM river 700 0`.
   - Under way, `LEVEL bovenrijn 5,5`, and then `RESUME` on a new connection. A lost connection is also when an `ERR` is likeliest to be missed.
   - Under way, `LEVEL bovenrjin 5.5`, and then `LEVEL kanaal 1`, for a gauge on the other route.
4. **A draught that's read before unloading cancels that unloading, and the reply doesn't say so.** After `UNLOAD graanwerf 150`, `CONFIRM river 250 0` and `AT graanwerf`, `DRAUGHT 1.121` finds 250.08 t still on board, and ends `OK GO to veendorp, …`. If the 150 t then goes ashore unreported, the boat is 140 t too light for kerkbrug. `CARGO` does the same, but a skipper may well read the marks on arrival.
5. **A refused `AT` or `UNLOAD` leaves no doubt.** After `CONFIRM river 700 0` and `LEVEL molenwaal 2.2`, `AT molenkad` is refused, and `ADVICE` ends `OK GO to molenkade; then wait at molenkade`, to a boat that's there and has to wait. After a refused `UNLOAD graanwerf 600,0`, `AT graanwerf` gets GO, though the 100 t that would be left is too light for kerkbrug.
6. **A bridge that's left off one route is ignored on it.** With a copy of the river route that lacks kerkbrug, `PLAN` says that the empty boat keeps its margins there.
7. **If the journal loses its end after a crash, skippers aren't told.** After an accepted `LEVEL bovenrijn 5.5` and a kill, the last record in data/state.1 was cut short by hand. The server started and logged the torn bytes, and `RESUME` said GO on the earlier level. The store can't tell that from a write that never finished. Every cut of the saved voyages after a clean stop was refused with exit code 4.
8. **Rounding at an exact margin.** The first two cost only time, and the last takes a table that no barge has.
   - After `TABLE 0.6=0 1.3=400 2.6=1000`, `TANKS 0`, `CONFIRM river 500 0` and `AT graanwerf`, `DRAUGHT 1.1` meets kerkbrug's margin exactly, but gets WAIT for being `0.001 t too light`.
   - After `TANKS 0` and `HEIGHT 6.5 5.6`, `PLAN river 500.5 0` asks for veenmeer at -0.961 m or lower, and there for -0.96 m or higher. No level suits that cargo.
   - After `TABLE 0.6=0 2.6=1`, `TANKS 0`, `CONFIRM river 0.7 0`, `AT molenkade` and `LEVEL molenwaal 2.2`, `DRAUGHT 1.901` gets GO, a millimetre into the margin below.

## 2027-01-09, a second review, of 19da4c6
**One bug found,** in a quota. None was found in the ranges or the advice.

### The bug: each restart lets an address open another 500 voyages
- **Input:** Start the server with the sample chart and an empty data folder. From one address, open 500 connections in turn, and on each send the ten lines that begin TICKET.md's cases, and then `CONFIRM river 700 0`. A 501st gets `ERR full`. Stop the server, start it on the same data, and send the same again from the same address.
- **The right answer:** `ERR full: too many voyages are open, and FINISH ends one`. NOTES.md allows 500 open voyages from one address, and all 500 are still open.
- **What it did:** It gave a code and `OK GO to molenkade`, and took 499 more before it refused one. That's so after SIGTERM and after a kill. After 19 restarts, 127.0.0.1 held all 10,000 voyages, and the first `CONFIRM` from 127.0.0.2 got `ERR full`. So one address can shut every other skipper out, though NOTES.md says that it takes 20. Every change to the chart needs a restart.

### What else was tried
These were tried on the built server, and all went as the documents say:
- A skipper who does just what the advice says, on 4,151 voyages over 120 random charts, with changing levels. Each GO kept both margins in exact fractions, the levels that each of 1,058 waits named opened the leg, no ADJUST was needless, and every boat arrived.
- Charts that change under a saved voyage: a renamed berth, stop, gauge or destination, berths that swap places, and a new bridge. A chart with a byte order mark is read, and one that isn't UTF-8 is refused.
- Voyages that were saved by the builds of c98b143 and f150570, and then resumed with this one.
- Eight skippers reporting through 20 kills, 20 shutdowns and 20 handovers by `STET_TAKE_OVER`. No report that got `OK` was lost.
- 40,000 reports and 3,000 voyages on one connection, a server that's short of memory, and clients that never read or that close their sending side.
- The limits of 30 silent minutes and 5 for a line, on either side and in real time. Also numbers that would overflow, and control bytes in a line.

Replacing a voyage after 90 days wasn't tried.

### For the owner to decide
These go on from the eight above, and begin with the same ten lines. The worst is first.

9. **A refused correction to the boat or its margins doesn't hold up `CONFIRM`.** `MARGINS 0,5 0,5` is refused, and `CONFIRM river 790 0` then gets GO on the earlier margins, which are fixed for the voyage. With the margins that were meant, veengat allows 636 t. This is gap 3's first case, but here no later report can mend it.
10. **A Dutch thousands point is read as a decimal point.** After `CONFIRM river 700 0` and `LEVEL bovenrijn 6.5`, `CARGO 1.000` is taken as 1 t, and ends `OK GO to molenkade; …`. `CARGO 1000` gets WAIT. Only the reply's lines above the last say `1 t`.
11. **A saved level is kept when the chart moves its gauge's zero.** After `CONFIRM river 700 0`, `LEVEL bovenrijn 5.5` gets WAIT. Start the server with each `level=7.00` changed to `level=5.00`, as for a gauge that now reads 2 m less. `RESUME` says GO, in the same water. Renaming the gauge does make the boat wait, so should README.md tell the operator to do that?
12. **`RANGE`, `PLAN` and `SHOW` don't say how old a level is.** Under way, `PLAN canal 700 0` ends `OK this load keeps your margins` on the inquiry's level for kanaal. The advice gives an age only for the route that the boat is on, so that one's age isn't seen before `DIVERT`.
13. **Skippers behind one tunnel share one address's 500 voyages.** README.md suggests a tunnel. With 500 voyages that had ARRIVED and weren't finished, the next `CONFIRM` got `ERR full`, and only their own codes can end them in under 90 days. Today a restart hides this, so weigh it when the bug is mended.
14. **`VOYAGES` can reset the connection well before the 40,000 routes that NOTES.md mentions.** On one river of 120 harbours named `haven-N`, with a voyage from each to every other, its 14,280 routes go over the 16 MB. There's no `ERR`, and the inquiry is lost. With 100 harbours it's answered.
