// What a wait promises a skipper, and why the levels that it names keep that promise.
part of waiting

// ## The promise

spec fn has_room_to_spare(boat: Boat, leg: Leg) -> Bool {
  not is_barred(boat, leg) and not has_gap_under(leg.obstacles, room_needed(boat) + 1)
}

spec fn is_worth_waiting(
  named: [Holdup],
  boat: Boat,
  levels: Levels,
  leg: Leg,
  cargo: Int,
) -> Bool {
  every later: Levels {
    if follows(named, leg, levels, later) {
      can_sail(boat, later, leg, cargo) and every holdup in named {
        if holdup.ballast() is some(ballast) { clears_leg(boat, later, leg, cargo + ballast) }
      }
    }
  }
}

spec fn lists_unknown_gauges(named: [Holdup], levels: Levels, leg: Leg) -> Bool {
  every gauge: Name {
    named.has(:no_level(gauge)) == (depends_on([leg], gauge) and not levels.has(gauge))
  }
}

// The boat can take the ballast that's named. With it, the named place has its margin at the named
// reading or past it, and at no other.
spec fn is_exact(holdup: Holdup, boat: Boat, leg: Leg, cargo: Int) -> Bool {
  match holdup {
    :no_level(_) => true
    :higher_water(need) => need.can_be_taken(boat, cargo) and any obstacle in leg.obstacles {
      need.is_about(obstacle) and every reading: Int {
        clears_bed(boat, obstacle, cargo + need.ballast, reading) == (reading >= need.reading)
      }
    }
    :lower_water(need) => need.can_be_taken(boat, cargo) and any obstacle in leg.obstacles {
      need.is_about(obstacle) and every reading: Int {
        clears_underside(boat, obstacle, cargo + need.ballast, reading, :lowered)
          == (reading <= need.reading)
      }
    }
  }
}

spec fn Need.can_be_taken(self, boat: Boat, cargo: Int) -> Bool {
  0 <= @ballast <= boat.tanks and cargo + @ballast <= boat.loading.capacity()
}

spec fn Need.is_about(self, obstacle: Obstacle) -> Bool {
  @place == obstacle.name and @gauge == obstacle.gauge
}

spec fn Holdup.ballast(self) -> Int? {
  if self is :higher_water(need) | :lower_water(need) { need.ballast } else { none }
}

// Every gauge on the leg was known. It's now at the strictest reading that was named for it, in
// either direction, or as it was if none was named.
spec fn follows(named: [Holdup], leg: Leg, before: Levels, later: Levels) -> Bool {
  every obstacle in leg.obstacles {
    before.get(obstacle.gauge) is some(was)
      and later.get(obstacle.gauge) is some(now)
      and is_as_asked(named, obstacle.gauge, was.forecast, now.forecast)
  }
}

spec fn is_as_asked(named: [Holdup], gauge: Name, was: Forecast, now: Forecast) -> Bool {
  if every each in named { each.rise_to(gauge) is none and each.fall_to(gauge) is none } {
    return now == was
  }

  is_highest = (any each in named { each.rise_to(gauge) == now.low }) and every each in named {
    if each.rise_to(gauge) is some(reading) { reading <= now.low }
  }

  is_lowest = (any each in named { each.fall_to(gauge) == now.high }) and every each in named {
    if each.fall_to(gauge) is some(reading) { reading >= now.high }
  }

  now.low == now.high and (is_highest or is_lowest)
}

spec fn Holdup.rise_to(self, gauge: Name) -> Int? {
  if self is :higher_water(need) and need.gauge == gauge { need.reading } else { none }
}

spec fn Holdup.fall_to(self, gauge: Name) -> Int? {
  if self is :lower_water(need) and need.gauge == gauge { need.reading } else { none }
}

// ## Why it's kept
// All the readings are for one weight, whose draught is from `least` to `most`, a millimetre apart
// at most. So with room to spare, what any bed asks for is no higher than what any bridge does.

spec fn lowest_for(boat: Boat, obstacle: Obstacle, draught: Int) -> Int {
  obstacle.charted_level - obstacle.depth + boat.margins.below + draught
}

spec fn highest_for(boat: Boat, obstacle: Obstacle, draught: Int) -> Int? {
  lowest_for(boat, obstacle, draught) + (try room_between(obstacle, obstacle)) - room_needed(boat)
}

spec fn names_only_needs(
  named: [Holdup],
  boat: Boat,
  levels: Levels,
  leg: Leg,
  least: Int,
  most: Int,
) -> Bool {
  every holdup in named {
    holdup is :no_level(_) or any obstacle in leg.obstacles {
      levels.get(obstacle.gauge) is some(was)
        and is_need_of(holdup, boat, obstacle, was.forecast, least, most)
    }
  }
}

spec fn is_need_of(
  holdup: Holdup,
  boat: Boat,
  obstacle: Obstacle,
  was: Forecast,
  least: Int,
  most: Int,
) -> Bool {
  if holdup.rise_to(obstacle.gauge) is some(reading) {
    return reading > was.low and reading == lowest_for(boat, obstacle, most)
  }

  reading = holdup.fall_to(obstacle.gauge) else return false
  reading < was.high and highest_for(boat, obstacle, least) == reading
}

spec fn names_needs_of(
  named: [Holdup],
  boat: Boat,
  levels: Levels,
  obstacle: Obstacle,
  least: Int,
  most: Int,
) -> Bool {
  was = levels.get(obstacle.gauge)?.forecast else return true
  lowest = lowest_for(boat, obstacle, most)
  if was.low < lowest and not any each in named { each.rise_to(obstacle.gauge) == lowest } {
    return false
  }

  highest = highest_for(boat, obstacle, least) else return true
  was.high <= highest or any each in named { each.fall_to(obstacle.gauge) == highest }
}

proof fn level_suits_after_waiting(
  named: [Holdup],
  boat: Boat,
  levels: Levels,
  later: Levels,
  leg: Leg,
  obstacle: Obstacle,
  least: Int,
  most: Int,
) {
  require leg.obstacles.has(obstacle),
    has_room_to_spare(boat, leg),
    follows(named, leg, levels, later)
  require names_only_needs(named, boat, levels, leg, least, most)
  require names_needs_of(named, boat, levels, obstacle, least, most)
  require most <= least + 1

  claim later.get(obstacle.gauge) is some(now)
    and now.forecast.low >= lowest_for(boat, obstacle, most)
  claim if highest_for(boat, obstacle, least) is some(highest) {
    later.get(obstacle.gauge) is some(now) and now.forecast.high <= highest
  }
}
