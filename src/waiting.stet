// Explains why a boat can't sail a leg, and what it may wait for. Whether it can sail is decided in
// plan.stet.
part waiting_promise

import ./boat { Boat }
import ./cargo { can_sail }
import ./chart { Leg, Obstacle, depends_on, gauges_on }
import ./clearance {
  clears_bed, clears_leg, clears_underside, draught_allowed, draught_needed, fits, is_clear,
}
import ./levels { Forecast, Levels }
import ./loading { has_one_draught }
import ./units { Kilograms, Name }

pub type Outlook = hopeless(List<Barrier>) | wait(List<Holdup>)

pub fn outlook(boat: Boat, levels: Levels, leg: Leg, cargo: Kilograms) -> Outlook {
  require cargo <= boat.loading.capacity()

  claim (result is :hopeless(_)) == is_barred(boat, leg)

  // A skipper is only told to give up if no level and no load would get the boat through.
  claim if result is :hopeless(_) {
    every later: Levels {
      every weight: Int { not clears_leg(boat, later, leg, weight) }
    }
  } by {
    barred_for_good(boat, leg)
  }

  // A wait is never in vain, unless the room is exactly what the boat needs.
  claim if result is :wait(named) and has_room_to_spare(boat, leg) {
    is_worth_waiting(named, boat, levels, leg, cargo)
  }

  // Each line of a wait is true by itself, whatever the room and whichever gauges are known.
  claim if result is :wait(named) {
    every holdup in named { is_exact(holdup, boat, leg, cargo) }
  }

  claim if result is :wait(named) { lists_unknown_gauges(named, levels, leg) }

  // A boat that can't sail is never left to wait with no reason.
  claim if result is :wait(named) and named.is_empty() { can_sail(boat, levels, leg, cargo) }

  lasting = barriers(boat, leg)
  if lasting.is_empty() { :wait(holdups(boat, levels, leg, cargo)) } else { :hopeless(lasting) }
}

// ## What no level will cure

// From a bed up to an underside on the same gauge. Water that lifts the boat off the one brings it
// as much closer to the other, so the room is the same at every level.
pub data Gap { bed: Name, bridge: Name, room: Int }

pub type Barrier = too_large(place: Name) | too_little_room(gap: Gap, needed: Int)

// Returns none under open sky.
spec fn room_between(under: Obstacle, over: Obstacle) -> Int? {
  over.charted_level + (try over.headroom) - (under.charted_level - under.depth)
}

spec fn room_needed(boat: Boat) -> Int {
  boat.margins.below + boat.loading.rows[0].draught + boat.air_draught.lowered + boat.margins.above
}

// Whether a bed and an underside that share a gauge are less than this far apart.
spec fn has_gap_under(obstacles: [Obstacle], height: Int) -> Bool {
  any under in obstacles {
    any over in obstacles {
      under.gauge == over.gauge and room_between(under, over) is some(room) and room < height
    }
  }
}

pub spec fn is_barred(boat: Boat, leg: Leg) -> Bool {
  (any obstacle in leg.obstacles { not fits(boat, obstacle) })
    or has_gap_under(leg.obstacles, room_needed(boat))
}

proof fn barred_for_good(boat: Boat, leg: Leg) {
  require is_barred(boat, leg)

  claim every levels: Levels {
    every weight: Int { not clears_leg(boat, levels, leg, weight) }
  } by {
    has_one_draught(boat.loading, weight)
  }
}

pub fn is_hopeless(boat: Boat, leg: Leg) -> Bool {
  claim result == is_barred(boat, leg)

  not barriers(boat, leg).is_empty()
}

fn barriers(boat: Boat, leg: Leg) -> List<Barrier> {
  claim result.is_empty() == not is_barred(boat, leg)

  var found: List<Barrier> = leg.obstacles
    .filter(obstacle => not fits(boat, obstacle))
    .map(obstacle => :too_large(obstacle.name))
  needed = boat.margins.below + boat.height(:lowered) + boat.margins.above
  groups = leg.obstacles.group_by(obstacle => obstacle.gauge)
  for _, sharing in groups {
    invariant if not found.is_empty() { is_barred(boat, leg) }
    invariant if found.is_empty() {
      every gauge, group in groups { _rest.has(gauge) or not has_gap_under(group, needed) }
    }

    prove every each in sharing { leg.obstacles.has(each) and each.gauge == sharing[0].gauge }
    if tightest_gap(sharing) is some(gap) and gap.room < needed {
      found.push(:too_little_room(gap, needed))
    }
  }

  prove every each in leg.obstacles { groups.get(each.gauge) is some(group) and group.has(each) }
  found
}

// Returns none under open sky. A tie goes to the first place.
fn tightest_gap(obstacles: [Obstacle]) -> Gap? {
  claim if result is some(gap) {
    any under in obstacles {
      any over in obstacles { room_between(under, over) == gap.room }
    }
  }

  claim every under in obstacles {
    every over in obstacles {
      if room_between(under, over) is some(room) { result is some(gap) and gap.room <= room }
    }
  }

  (bed, bed_place) = try obstacles
    .map(each => (each.charted_level - each.depth, each.name))
    .max_by(((height, _)) => height)
  (underside, bridge) = try obstacles
    .filter_map(each => each.headroom.map(headroom => (each.charted_level + headroom, each.name)))
    .min_by(((height, _)) => height)
  Gap { bed: bed_place, bridge, room: underside - bed }
}

// ## What to wait for

// The reading that would clear one obstacle, with this ballast and the wheelhouse lowered.
pub data Need { place: Name, gauge: Name, reading: Int, ballast: Int }

pub type Holdup = no_level(gauge: Name) | higher_water(Need) | lower_water(Need)

// Returns every holdup on the leg, so that a skipper doesn't wait out one only to meet the next.
fn holdups(boat: Boat, levels: Levels, leg: Leg, cargo: Kilograms) -> List<Holdup> {
  require cargo <= boat.loading.capacity()

  claim if has_room_to_spare(boat, leg) { is_worth_waiting(result, boat, levels, leg, cargo) }
  claim every holdup in result { is_exact(holdup, boat, leg, cargo) }
  claim lists_unknown_gauges(result, levels, leg)
  claim if result.is_empty() and not is_barred(boat, leg) { can_sail(boat, levels, leg, cargo) }

  var found: List<Holdup> =
    gauges_on([leg]).filter(gauge => not levels.has(gauge)).map(gauge => :no_level(gauge))
  weight = deepest_sensible_weight(boat, levels, leg, cargo)
  (draws_at_least, draws_at_most) = boat.loading.draught_with(weight)
  for done, obstacle in leg.obstacles {
    invariant lists_unknown_gauges(found, levels, leg)
    invariant every holdup in found { is_exact(holdup, boat, leg, cargo) }
    invariant every holdup in found {
      if holdup.ballast() is some(ballast) { ballast == weight - cargo }
    }

    invariant names_only_needs(found, boat, levels, leg, draws_at_least, draws_at_most)
    invariant every i in 0..done {
      names_needs_of(found, boat, levels, leg.obstacles[i], draws_at_least, draws_at_most)
    }

    level = levels.get(obstacle.gauge)?.forecast else continue

    need = Need { place: obstacle.name, gauge: obstacle.gauge, reading: 0, ballast: weight - cargo }
    short_below = draws_at_most - draught_allowed(boat, obstacle, level)
    if short_below > 0 {
      found.push(:higher_water(Need { ..need, reading: level.low + short_below }))
      prove is_exact(found[found.size - 1], boat, leg, cargo)
    }

    short_above = draught_needed(boat, obstacle, level, :lowered) - draws_at_least
    if short_above > 0 {
      found.push(:lower_water(Need { ..need, reading: level.high - short_above }))
      prove is_exact(found[found.size - 1], boat, leg, cargo)
    }
  }

  prove if found.is_empty() and not is_barred(boat, leg) { can_sail(boat, levels, leg, cargo) } by {
    prove every obstacle in leg.obstacles { levels.has(obstacle.gauge) } by {
      prove not found.has(:no_level(obstacle.gauge))
    }

    prove clears_leg(boat, levels, leg, cargo + (weight - cargo))
  }

  prove every later: Levels {
    if has_room_to_spare(boat, leg) and follows(found, leg, levels, later) {
      clears_leg(boat, later, leg, weight) and can_sail(boat, later, leg, cargo)
    }
  } by {
    if has_room_to_spare(boat, leg) and follows(found, leg, levels, later) {
      prove every obstacle in leg.obstacles {
        is_clear(boat, later, obstacle, weight, :lowered)
      } by {
        level_suits_after_waiting(
          found, boat, levels, later, leg, obstacle, draws_at_least, draws_at_most,
        )
      }
    }
  }

  found
}

// The cargo, and as much ballast as the tanks, the loading table and the known depths allow.
fn deepest_sensible_weight(boat: Boat, levels: Levels, leg: Leg, cargo: Kilograms) -> Kilograms {
  claim cargo <= result <= cargo + boat.tanks

  var weight = min(cargo + boat.tanks, boat.loading.capacity())
  for obstacle in leg.obstacles {
    level = levels.get(obstacle.gauge)?.forecast else continue
    most = boat.loading.heaviest_within(draught_allowed(boat, obstacle, level)) else return cargo
    weight = min(weight, most)
  }

  max(weight, cargo)
}
