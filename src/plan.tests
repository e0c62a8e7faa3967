import ./samples { barge, bridge, leg_of, shallow, water }

fn setting_with(cargo: Int, obstacles: List<Obstacle>) -> Setting? {
  setting_for(barge(), water(0, 0), leg_of("a", obstacles, "b"), cargo)
}

test "ballast is enough for the bridge, and no more than the bed, the tanks and the table allow" {
  obstacles: List<Obstacle> = [shallow("bar", 1_700), bridge("low", 4_000)]
  expect setting_with(300_000, obstacles)
    == Setting { least_ballast: 100_000, most_ballast: 150_000, lower_at: ["low"] }
  expect setting_with(200_000, obstacles)?.most_ballast == 200_000
  expect setting_with(199_999, obstacles) is none and setting_with(450_001, obstacles) is none
  expect setting_with(950_000, [])?.most_ballast == 50_000
}

test "the wheelhouse stays up only where it clears with the least ballast in the range" {
  expect setting_with(400_000, [bridge("high", 6_000)])?.lower_at == []
  expect setting_with(399_999, [bridge("high", 6_000)])?.lower_at == ["high"]
}

test "ballast is carried on until a leg needs it changed" {
  legs: List<Leg> = [
    leg_of("a", [bridge("low", 4_000)], "b"),
    leg_of("b", [], "c"),
    leg_of("c", [shallow("bar", 1_500)], "d"),
    leg_of("d", [], "e"),
  ]
  steps = steps_for(Trip(barge(), water(0, 0), legs, Map()), Load { cargo: 300_000, ballast: 0 })
  expect steps.map(step => step.ballast) == [0, 100_000, 100_000, 50_000]
}
