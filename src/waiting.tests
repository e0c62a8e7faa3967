import ./chart { Obstacle }
import ./plan
import ./samples { barge, bridge, leg_of, shallow, water }

fn holdups_for(cargo: Kilograms, obstacles: List<Obstacle>) -> List<Holdup> {
  holdups(barge(), water(0, 0), leg_of("a", obstacles, "b"), cargo)
}

test "a shallow waits for higher water with no ballast, rounded up" {
  expect holdups_for(700_001, [shallow("bar", 2_200)])
    == [:higher_water(Need { place: "bar", gauge: "g", reading: 1, ballast: 0 })]
}

test "a bridge waits for lower water with all the ballast that the bed allows, rounded down" {
  expect holdups_for(199_999, [bridge("low", 4_000)])
    == [:lower_water(Need { place: "low", gauge: "g", reading: -1, ballast: 200_000 })]
  expect holdups_for(250_000, [shallow("bar", 1_400), bridge("low", 4_000)])
    == [:lower_water(Need { place: "low", gauge: "g", reading: -200, ballast: 50_000 })]
}

test "every holdup is listed, and an unknown gauge only once" {
  lock = Obstacle { ..shallow("lock", 9_000), gauge: "h", max_beam: 5_000 }
  expect holdups_for(0, [
    lock,
    Obstacle { ..bridge("low", 4_000), gauge: "h" },
    shallow("bar", 700),
  ]) is [:no_level("h"), :too_large("lock"), :higher_water(_)]
}

type Cargo = Int where 0 <= it <= 1_000_000
type Depth = Int where 500 <= it <= 3_200
type Headroom = Int where 2_500 <= it <= 5_500

test "a leg has a holdup exactly when it can't be sailed" (
  cargo: Cargo,
  depth: Depth,
  headroom: Headroom,
) {
  leg = leg_of("a", [shallow("bar", depth), bridge("low", headroom)], "b")
  expect holdups(barge(), water(-7, 30), leg, cargo).is_empty()
    == (plan.setting_for(barge(), water(-7, 30), leg, cargo) is not none)
}

test "the reading to wait for is just enough" (cargo: Cargo, depth: Depth, headroom: Headroom) {
  leg = leg_of("a", [each(shallow("bar", depth), bridge("low", headroom))], "b")
  (enough, too_little) = match holdups(barge(), water(-7, 30), leg, cargo) {
    [:higher_water(need)] => (need.reading, need.reading - 1)
    [:lower_water(need)] => (need.reading, need.reading + 1)
    else => return
  }

  expect plan.setting_for(barge(), water(enough, enough), leg, cargo) is not none
  expect plan.setting_for(barge(), water(too_little, too_little), leg, cargo) is none
}
