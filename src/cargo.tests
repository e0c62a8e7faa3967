import ./samples { barge, bridge, leg_of, shallow, water }
import ./trip { Drops, MissedStop }
import ./units { Name }

fn range_of(legs: List<Leg>, drops: [(Name, Kilograms)] = []) -> Window {
  cargo_range(Trip(barge(), water(0, 0), legs, Map.of_pairs(drops)))
}

test "ballast lowers the least cargo, and doesn't raise the most" {
  range = range_of([leg_of("a", [shallow("bar", 2_200), bridge("low", 4_000)], "b")])
  expect range.least == Limit { weight: 200_000, place: "low", cause: :headroom }
  expect range.most == Limit { weight: 700_000, place: "bar", cause: :bed }
}

test "ballast can be changed at a berth, but not between two" {
  bar = shallow("bar", 1_400)  // It allows 300 t.
  low = bridge("low", 4_000)   // It needs 400 t.
  expect range_of([leg_of("a", [bar, low], "c")]) fails :squeezed(_, _)

  range = range_of([leg_of("a", [bar], "b"), leg_of("b", [low], "c")])
  expect (range.least.weight, range.most.weight) == (200_000, 300_000)
}

test "unloading helps at a later shallow, and hurts at a later bridge" {
  legs = [leg_of("a", [], "b"), leg_of("b", [shallow("bar", 2_200), bridge("low", 4_000)], "c")]
  range = range_of(copy legs[..], [("b", 100_000)])
  expect range.least == Limit { weight: 300_000, place: "low", cause: :headroom }
  expect range.most == Limit { weight: 800_000, place: "bar", cause: :bed }

  // It doesn't let the boat set out with more than its table allows.
  expect range_of(copy legs[..], [("b", 400_000)]).most
    == Limit { weight: 1_000_000, place: "a", cause: :full_load }
}

test "the cargo has to cover all that's unloaded" {
  legs: List<Leg> = [leg_of("a", [], "b"), leg_of("b", [], "c"), leg_of("c", [], "d")]
  expect range_of(legs, [("c", 5), ("b", 7)]).least
    == Limit { weight: 12, place: "c", cause: :empty_hold }
  expect range_of(legs, [("b", 1_000_001)]) fails :conflict(_, _)
  expect range_of(legs, [("x", 5)]) fails MissedStop.unloading("x")
}

test "unloading before the first leg doesn't let the boat hold more than its table allows" {
  legs: List<Leg> = [leg_of("a", [bridge("low", 4_000)], "b")]  // It needs 200 t of cargo.
  range = range_of(legs, [("a", 800_000)])
  expect range.least == Limit { weight: 1_000_000, place: "low", cause: :headroom }
  expect range.most == Limit { weight: 1_000_000, place: "a", cause: :full_load }
  expect range_of(legs, [("a", 800_001)]) fails :conflict(_, _)
}

// This trip's range is from 200 t to 700 t.
fn fit_of(cargo: Kilograms) -> Fit {
  legs: List<Leg> = [leg_of("a", [shallow("bar", 2_200), bridge("low", 4_000)], "b")]
  fit(Trip(barge(), water(0, 0), legs, Map()), cargo).1
}

test fit_of {
  0       => :too_light(200_000)
  199_999 => :too_light(1)
  200_000 => :fits
  700_000 => :fits
  700_001 => :too_heavy(1)
}
