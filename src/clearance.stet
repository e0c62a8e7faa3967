// What it means to clear an obstacle, and the weights with which a boat clears a whole leg.
import ./boat { Boat, Wheelhouse }
import ./chart { Leg, Obstacle }
import ./levels { Forecast, Levels }
import ./units { Kilograms, Name }

// ## The rule
// Every claim about safety comes down to this. It shares none of its arithmetic with the code.

pub spec fn is_clear(
  boat: Boat,
  levels: Levels,
  obstacle: Obstacle,
  weight: Int,
  wheelhouse: Wheelhouse,
) -> Bool {
  level = levels.get(obstacle.gauge)?.forecast else return false
  if obstacle.max_length is some(length) and boat.hull.length > length { return false }
  if obstacle.max_beam is some(beam) and boat.hull.beam > beam { return false }

  clears_bed(boat, obstacle, weight, level.low)
    and clears_underside(boat, obstacle, weight, level.high, wheelhouse)
}

pub spec fn clears_bed(boat: Boat, obstacle: Obstacle, weight: Int, reading: Int) -> Bool {
  bed = obstacle.charted_level - obstacle.depth
  boat.loading.draws_at_most(weight, reading - (bed + boat.margins.below))
}

pub spec fn clears_underside(
  boat: Boat,
  obstacle: Obstacle,
  weight: Int,
  reading: Int,
  wheelhouse: Wheelhouse,
) -> Bool {
  headroom = obstacle.headroom else return true
  underside = obstacle.charted_level + headroom
  air_draught = if wheelhouse is :raised {
    boat.air_draught.raised
  } else {
    boat.air_draught.lowered
  }

  top_when_empty = reading + air_draught
  sinking_needed = top_when_empty + boat.margins.above - underside
  boat.loading.draws_at_least(weight, boat.loading.rows[0].draught + sinking_needed)
}

pub spec fn clears_leg(boat: Boat, levels: Levels, leg: Leg, weight: Int) -> Bool {
  0 <= weight <= boat.loading.capacity()
    and every obstacle in leg.obstacles { is_clear(boat, levels, obstacle, weight, :lowered) }
}

// ## One obstacle

// Why no weight will do.
pub type Blockage =
  | no_level(gauge: Name)
  | too_large(place: Name)    // The hull is too long or too wide.
  | too_shallow(place: Name)  // Even the empty boat lies too deep.
  | too_low(place: Name)      // Even the fully loaded boat is too tall.
  // On one leg, a bridge needs more weight than a bed allows.
  | squeezed(least: Limit, most: Limit)
  | conflict(least: Limit, most: Limit)  // One leg needs more cargo than another allows.

pub type Cause = bed | headroom | full_load | empty_hold

pub data Limit { weight: Int, place: Name, cause: Cause }

pub fn fits(boat: Boat, obstacle: Obstacle) -> Bool {
  not (obstacle.max_length is some(length) and boat.hull.length > length)
    and not (obstacle.max_beam is some(beam) and boat.hull.beam > beam)
}

// The greatest draught that keeps the margin below.
pub fn draught_allowed(boat: Boat, obstacle: Obstacle, level: Forecast) -> Int {
  obstacle.depth + (level.low - obstacle.charted_level) - boat.margins.below
}

// The least draught that keeps the margin above. Under open sky, any will do.
pub fn draught_needed(
  boat: Boat,
  obstacle: Obstacle,
  level: Forecast,
  wheelhouse: Wheelhouse,
) -> Int {
  headroom = obstacle.headroom else return 0
  boat.height(wheelhouse) + boat.margins.above - (headroom - (level.high - obstacle.charted_level))
}

// Returns the least and the most weight that clear an obstacle. The first may be over the second.
pub fn weights_at(
  boat: Boat,
  levels: Levels,
  obstacle: Obstacle,
  wheelhouse: Wheelhouse,
) -> (Kilograms, Kilograms) {
  claim if succeeds { result.1 <= boat.loading.capacity() }
  claim every weight: Int {
    is_clear(boat, levels, obstacle, weight, wheelhouse)
      == (succeeds and result.0 <= weight <= result.1)
  }

  if not fits(boat, obstacle) { fail Blockage.too_large(obstacle.name) }
  level = levels.get(obstacle.gauge)?.forecast else fail Blockage.no_level(obstacle.gauge)
  most = boat.loading.heaviest_within(draught_allowed(boat, obstacle, level))
    else fail Blockage.too_shallow(obstacle.name)
  least = boat.loading.lightest_reaching(draught_needed(boat, obstacle, level, wheelhouse))
    else fail Blockage.too_low(obstacle.name)
  (least, most)
}

// ## A leg

pub data Window { least: Limit, most: Limit } where 0 <= least.weight <= most.weight

// Whether the place that a limit names is one where the boat can't have this weight on board.
pub spec fn rules_out(limit: Limit, boat: Boat, levels: Levels, leg: Leg, weight: Int) -> Bool {
  match limit.cause {
    :bed | :headroom => any obstacle in leg.obstacles {
      obstacle.name == limit.place and not is_clear(boat, levels, obstacle, weight, :lowered)
    }
    :full_load => limit.place == leg.from and weight > boat.loading.capacity()
    :empty_hold => limit.place == leg.from and weight < 0
  }
}

// Returns the weights, of cargo and ballast together, that clear a leg with the wheelhouse lowered.
pub fn weight_window(boat: Boat, levels: Levels, leg: Leg) -> Window {
  claim every weight: Int {
    clears_leg(boat, levels, leg, weight)
      == (succeeds and result.least.weight <= weight <= result.most.weight)
  }

  claim if succeeds {
    rules_out(result.least, boat, levels, leg, result.least.weight - 1)
      and rules_out(result.most, boat, levels, leg, result.most.weight + 1)
  }

  var least = Limit { weight: 0, place: leg.from, cause: :empty_hold }
  var most = Limit { weight: boat.loading.capacity(), place: leg.from, cause: :full_load }
  for done, obstacle in leg.obstacles {
    invariant every weight in 0..=boat.loading.capacity() {
      (least.weight <= weight <= most.weight)
        == every i in 0..done { is_clear(boat, levels, leg.obstacles[i], weight, :lowered) }
    }

    (lightest, heaviest) = weights_at(boat, levels, obstacle, :lowered)
    if lightest > least.weight {
      least = Limit { weight: lightest, place: obstacle.name, cause: :headroom }
    }

    if heaviest < most.weight {
      most = Limit { weight: heaviest, place: obstacle.name, cause: :bed }
    }
  }

  if least.weight > most.weight { fail Blockage.squeezed(least, most) }
  Window { least, most }
}
