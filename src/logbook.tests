import ./samples { after_reports }

fn day(number: Int) -> Moment { Moment.epoch() + 24h * number }

fn open(edit state: State, code: Str, source: u64, now: Moment) {
  entry = Entry { sailing: after_reports([]), source, reported_at: now }
  state.add(key_for(code), entry, Quota { in_all: 3, per_address: 2 })
}

test "one address can't take all the room" {
  var state = State {}
  for code in ["a", "b"] { open(edit state, code, 1, day(0)) }
  expect open(edit state, "c", 1, day(0)) fails Refusal { reason: :full, .. }

  open(edit state, "c", 2, day(0))
  expect open(edit state, "d", 3, day(0)) fails Refusal { reason: :full, .. }
}

test "a voyage is removed only if it has had no report for 90 days, and its room is needed" {
  var state = State {}
  for code in ["quiet", "active"] { open(edit state, code, 1, day(0)) }
  state.replace(key_for("active"), after_reports([]), day(50))
  expect open(edit state, "c", 1, day(90)) fails Refusal { reason: :full, .. }

  open(edit state, "c", 2, day(91))
  expect state.voyage(key_for("quiet")).berth == "zandhaven"

  open(edit state, "d", 3, day(91))
  expect state.voyage(key_for("quiet")) fails Refusal { reason: :code, .. }
  expect state.voyage(key_for("active")).berth == "zandhaven"
}
