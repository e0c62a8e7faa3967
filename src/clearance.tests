import ./samples { barge, bridge, leg_of, shallow, water }

fn window_for(obstacles: List<Obstacle>, levels: Levels = water(0, 0)) -> Window {
  weight_window(barge(), levels, leg_of("a", obstacles, "b"))
}

test "the lowest bridge sets the least weight, and the worst shallow sets the most" {
  window = window_for([
    shallow("deep", 2_500),
    bridge("low", 4_000),
    shallow("bar", 2_200),
    bridge("high", 4_500),
  ])
  expect window.least == Limit { weight: 400_000, place: "low", cause: :headroom }
  expect window.most == Limit { weight: 700_000, place: "bar", cause: :bed }
}

test "open water is limited only by the loading table" {
  window = window_for([shallow("deep", 9_000)])
  expect window.least == Limit { weight: 0, place: "a", cause: :empty_hold }
  expect window.most == Limit { weight: 1_000_000, place: "a", cause: :full_load }
}

test "a forecast's low end counts for the bed, and its high end for a bridge" {
  window = window_for([shallow("bar", 2_200), bridge("low", 4_000)], water(-100, 200))
  expect (window.least.weight, window.most.weight) == (500_000, 650_000)
}

test "the bed under a bridge counts too" {
  expect window_for([Obstacle { ..bridge("low", 4_000), depth: 1_600 }]).most.weight == 400_000
  expect window_for([Obstacle { ..bridge("low", 4_000), depth: 1_599 }]) fails :squeezed(_, _)
}

test "a leg that no weight clears says why" {
  expect window_for([shallow("deep", 9_000)], Levels()) fails :no_level("g")
  expect window_for([shallow("bar", 799)]) fails :too_shallow("bar")
  expect window_for([bridge("low", 2_799)]) fails :too_low("low")

  lock = Obstacle { ..shallow("lock", 9_000), max_length: 67_000, max_beam: 8_200 }
  expect window_for([lock]).most.weight == 1_000_000
  expect window_for([Obstacle { ..lock, max_length: 66_999 }]) fails :too_large("lock")
  expect window_for([Obstacle { ..lock, max_beam: 8_199 }]) fails :too_large("lock")
}
