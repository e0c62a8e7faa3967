import ./chart { Obstacle }
import ./plan
import ./samples { barge, bridge, leg_of, shallow, water }

fn holdups_for(cargo: Kilograms, obstacles: List<Obstacle>) -> List<Holdup> {
  holdups(barge(), water(0, 0), leg_of("a", obstacles, "b"), cargo)
}

test "a shallow waits for higher water with no ballast, rounded up" {
  expect holdups_for(700_001, [shallow("bar", 2_200)])
    == [:higher_water(Need { place: "bar", gauge: "g", reading: 1, ballast: 0 })]
}

test "a bridge waits for lower water with all the ballast that the bed allows, rounded down" {
  expect holdups_for(199_999, [bridge("low", 4_000)])
    == [:lower_water(Need { place: "low", gauge: "g", reading: -1, ballast: 200_000 })]
  expect holdups_for(250_000, [shallow("bar", 1_400), bridge("low", 4_000)])
    == [:lower_water(Need { place: "low", gauge: "g", reading: -200, ballast: 50_000 })]
}

test "every holdup is listed, and an unknown gauge only once" {
  lock = Obstacle { ..shallow("lock", 9_000), gauge: "h" }
  expect holdups_for(0, [
    lock,
    Obstacle { ..bridge("low", 4_000), gauge: "h" },
    shallow("bar", 700),
  ]) is [:no_level("h"), :higher_water(_)]
}

fn outlook_for(cargo: Kilograms, obstacles: List<Obstacle>) -> Outlook {
  outlook(barge(), water(0, 0), leg_of("a", obstacles, "b"), cargo)
}

test "a place that's too narrow is given alone, with no level to wait for" {
  lock = Obstacle { ..shallow("lock", 9_000), gauge: "h", max_beam: 5_000 }
  expect outlook_for(0, [
    lock,
    Obstacle { ..bridge("low", 4_000), gauge: "h" },
    shallow("bar", 700),
  ]) == :hopeless([:too_large("lock")])
}

test "the hull comes first, then the gauges as they're met, and a tie goes to the first place" {
  expect outlook_for(0, [
    Obstacle { ..shallow("deep", 9_000), gauge: "h" },
    shallow("bar", 1_000),
    bridge("low", 4_000),
    Obstacle { ..shallow("same-bar", 1_500), charted_level: 500 },
    Obstacle { ..bridge("as-low", 3_500), charted_level: 500 },
    Obstacle { ..bridge("culvert", 2_000), gauge: "h", depth: 3_000, max_length: 66_999 },
  ])
    == :hopeless([
      :too_large("culvert"),
      :too_little_room(Gap { bed: "culvert", bridge: "culvert", room: 5_000 }, 5_600),
      :too_little_room(Gap { bed: "bar", bridge: "low", room: 5_000 }, 5_600),
    ])
}

test "with exactly the room that it needs, a boat still waits" {
  expect outlook_for(700_000, [shallow("bar", 1_600), bridge("low", 4_000)])
    == :wait([:higher_water(Need { place: "bar", gauge: "g", reading: 600, ballast: 0 })])
  expect outlook_for(700_000, [shallow("bar", 1_600), bridge("low", 3_999)]) is :hopeless(_)
}

type Cargo = Int where 0 <= it <= 1_000_000
type Depth = Int where 500 <= it <= 3_200
type Headroom = Int where 2_500 <= it <= 5_500

test "a leg has a holdup exactly when it can't be sailed" (
  cargo: Cargo,
  depth: Depth,
  headroom: Headroom,
) {
  leg = leg_of("a", [shallow("bar", depth), bridge("low", headroom)], "b")
  expect holdups(barge(), water(-7, 30), leg, cargo).is_empty()
    == (plan.setting_for(barge(), water(-7, 30), leg, cargo) is not none)
}

test "the reading to wait for is just enough" (cargo: Cargo, depth: Depth, headroom: Headroom) {
  leg = leg_of("a", [each(shallow("bar", depth), bridge("low", headroom))], "b")
  (enough, too_little) = match holdups(barge(), water(-7, 30), leg, cargo) {
    [:higher_water(need)] => (need.reading, need.reading - 1)
    [:lower_water(need)] => (need.reading, need.reading + 1)
    else => return
  }

  expect plan.setting_for(barge(), water(enough, enough), leg, cargo) is not none
  expect plan.setting_for(barge(), water(too_little, too_little), leg, cargo) is none
}
