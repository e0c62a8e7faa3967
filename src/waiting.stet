// Explains what a boat is waiting for. Whether it has to wait is decided in plan.stet.
import ./boat { Boat }
import ./chart { Leg, gauges_on }
import ./clearance { draught_allowed, draught_needed, fits }
import ./levels { Levels }
import ./units { Kilograms, Name }

// The reading that would clear one obstacle, with this ballast and the wheelhouse lowered.
pub data Need { place: Name, gauge: Name, reading: Int, ballast: Int }

pub type Holdup =
  | no_level(gauge: Name)
  | too_large(place: Name)
  | higher_water(Need)
  | lower_water(Need)

// Returns every holdup on the leg, so that a skipper doesn't wait out one only to meet the next.
pub fn holdups(boat: Boat, levels: Levels, leg: Leg, cargo: Kilograms) -> List<Holdup> {
  require cargo <= boat.loading.capacity()

  var found: List<Holdup> =
    gauges_on([leg]).filter(gauge => not levels.has(gauge)).map(gauge => :no_level(gauge))
  weight = deepest_sensible_weight(boat, levels, leg, cargo)
  (draws_at_least, draws_at_most) = boat.loading.draught_with(weight)
  for obstacle in leg.obstacles {
    if not fits(boat, obstacle) { found.push(:too_large(obstacle.name)) }
    level = levels.get(obstacle.gauge)?.forecast else continue

    need = Need { place: obstacle.name, gauge: obstacle.gauge, reading: 0, ballast: weight - cargo }
    short_below = draws_at_most - draught_allowed(boat, obstacle, level)
    if short_below > 0 {
      found.push(:higher_water(Need { ..need, reading: level.low + short_below }))
    }

    short_above = draught_needed(boat, obstacle, level, :lowered) - draws_at_least
    if short_above > 0 {
      found.push(:lower_water(Need { ..need, reading: level.high - short_above }))
    }
  }

  found
}

// The cargo, and as much ballast as the tanks, the loading table and the known depths allow.
fn deepest_sensible_weight(boat: Boat, levels: Levels, leg: Leg, cargo: Kilograms) -> Kilograms {
  var weight = min(cargo + boat.tanks, boat.loading.capacity())
  for obstacle in leg.obstacles {
    level = levels.get(obstacle.gauge)?.forecast else continue
    most = boat.loading.heaviest_within(draught_allowed(boat, obstacle, level)) else return cargo
    weight = min(weight, most)
  }

  max(weight, cargo)
}
