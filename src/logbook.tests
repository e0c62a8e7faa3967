import system { FakeDisk }
import tasks
import ./boat { Boat, Margins }
import ./plan { Load }
import ./samples { after_reports, barge, leg_of, water }
import ./trip { Trip }
import ./units { Name }

fn day(number: Int) -> Moment { Moment.epoch() + 24h * number }

fn open(edit state: State, code: Str, source: u64, now: Moment) {
  entry = Entry { sailing: after_reports([]), source, reported_at: now }
  state.add(key_for(code), entry, Quota { in_all: 3, per_address: 2 })
}

test "one address can't take all the room" {
  var state = State {}
  for code in ["a", "b"] { open(edit state, code, 1, day(0)) }
  expect open(edit state, "c", 1, day(0)) fails Refusal { reason: :full, .. }

  open(edit state, "c", 2, day(0))
  expect open(edit state, "d", 3, day(0)) fails Refusal { reason: :full, .. }
}

test "a voyage is removed only if it has been unused for 90 days, and its room is needed" {
  var state = State {}
  for code in ["quiet", "active"] { open(edit state, code, 1, day(0)) }
  state.replace(key_for("active"), after_reports([]), day(50))
  expect open(edit state, "c", 1, day(90)) fails Refusal { reason: :full, .. }

  open(edit state, "c", 2, day(91))
  expect state.sailing(key_for("quiet")).berth == "zandhaven"

  open(edit state, "d", 3, day(91))
  expect state.sailing(key_for("quiet")) fails Refusal { reason: :code, .. }
  expect state.sailing(key_for("active")).berth == "zandhaven"
}

test "an address that's at its own quota doesn't take the voyage of another" {
  var state = State {}
  open(edit state, "laid-up", 2, day(0))
  for code in ["a", "b"] { open(edit state, code, 1, day(1)) }

  open(edit state, "c", 1, day(100))
  expect state.sailing(key_for("laid-up")).berth == "zandhaven"
}

test "one new voyage doesn't empty the logbook when the clock jumps a year ahead" {
  var state = State {}
  for source, code in ["a", "b", "c"] { open(edit state, code, u64(source), day(0)) }

  open(edit state, "d", 3, day(365))
  expect state.voyages.size() == 3
}

// With the quotas of `open`, whether an address could add a voyage to these addresses' voyages.
fn has_room(sources: [u64], source: u64) -> Bool {
  sources.size < 3 and sources.count(other => other == source) < 2
}

test "a new voyage removes just the one that's been unused longest of those that would make room" (
  arrivals: List<(u8, u8)>,
) {
  var state = State {}, today = 0, kept = List<(Text, u64, Int)>()
  for i, (address, days_later) in arrivals {
    source = u64(address % 3)
    today += 1 + Int(days_later) % 100
    if not has_room(kept.map(voyage => voyage.1), source) {
      in_the_way = kept.find_where(((code, _, opened)) => {
        others = kept.filter(voyage => voyage.0 != code)
        today - opened > 90 and has_room(others.map(voyage => voyage.1), source)
      })

      if in_the_way is some(at) { _ = kept.remove(at) }
    }

    if has_room(kept.map(voyage => voyage.1), source) {
      open(edit state, "{i}", source, day(today))
      kept.push(("{i}", source, today))
    } else {
      expect open(edit state, "{i}", source, day(today)) fails Refusal { reason: :full, .. }
    }

    expect state.voyages.all().keys() == kept.map(voyage => key_for(voyage.0).hash).sorted()
  }
}

test "a voyage whose skipper only asks for advice isn't taken to be abandoned"
    with Fs, Disk, FileInfo, FileControl = FakeDisk.new() {
  with saved_state.Store = database.open_in("data") {
    sailing = after_reports([])
    for i in 0..quota.per_address { begin(key_for("{i}"), sailing, 1) }
    _ = tasks.sleep(24h * 60)
    _ = find(key_for("0"))
    _ = tasks.sleep(24h * 60)

    begin(key_for("new"), sailing, 1)
    expect find(key_for("1")) fails Refusal { reason: :code, .. }
    expect find(key_for("0")) == sailing
  }
}

fn sailing_of(
  voyage_name: Name,
  route: Name,
  vessel: Boat,
  cargo: Int,
  to: Name = "b",
) -> Underway {
  trip = Trip(vessel, water(0, 0), [leg_of("a", [], to)], Map())
  underway.confirm(voyage_name, route, trip, Load { cargo, ballast: 0 })
    else panic("it's open water")
}

// Returns whether the store's rules let one voyage be saved over another.
fn may_become(was: Underway, now: Underway) -> Bool {
  var state = State {}, tx = saved_state.fake_tx("", day(0))
  state.add(key_for("a"), Entry { sailing: was, source: 1, reported_at: day(0) }, quota)
  before = copy state
  state.replace(key_for("a"), now, day(0))
  saved_state.run_rules(before, state, edit tx)
  tx.broken_rule is none
}

test "the store takes a new load or a new route, but not both, and no new boat, margins or end" {
  was = sailing_of("v", "r", barge(), 5)
  expect may_become(was, sailing_of("v", "r", barge(), 6))
  expect may_become(was, sailing_of("v", "other", barge(), 5))

  reckless = Boat { ..barge(), margins: Margins { above: 0, below: 0 } }
  expect not may_become(was, sailing_of("v", "r", reckless, 5))
  expect not may_become(was, sailing_of("v", "other", barge(), 6))
  expect not may_become(was, sailing_of("other", "r", barge(), 5))
  expect not may_become(was, sailing_of("v", "r", barge(), 5, to: "other"))
}
