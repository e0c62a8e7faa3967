// The range of cargo that a boat can set out with, allowing for ballast, a lowered wheelhouse and
// unloading along the way.
import ./boat { Boat }
import ./chart { Leg }
import ./clearance { Blockage, Limit, Window, clears_leg, rules_out, weight_window }
import ./levels { Levels }
import ./trip { Trip }
import ./units { Kilograms }

// Some amount of ballast gets this cargo past every obstacle on the leg.
pub spec fn can_sail(boat: Boat, levels: Levels, leg: Leg, cargo: Int) -> Bool {
  cargo >= 0 and any ballast in 0..=boat.tanks { clears_leg(boat, levels, leg, cargo + ballast) }
}

pub spec fn can_carry(trip: Trip, cargo: Int) -> Bool {
  every i in 0..trip.legs.size {
    can_sail(trip.boat, trip.levels, trip.legs[i], cargo - trip.unloaded(i + 1))
  }
}

// If the trip begins with unloading, its legs may allow more than the boat can have on board.
pub spec fn can_hold_and_carry(trip: Trip, cargo: Int) -> Bool {
  cargo <= trip.boat.loading.capacity() and can_carry(trip, cargo)
}

// With a kilogram less cargo, even full tanks don't get the boat past the place that's named. For
// an empty hold, there isn't enough cargo to unload there.
spec fn sets_least(limit: Limit, boat: Boat, levels: Levels, leg: Leg, unloaded: Int) -> Bool {
  ballast = if limit.cause is :empty_hold { 0 } else { boat.tanks }
  rules_out(limit, boat, levels, leg, limit.weight - 1 - unloaded + ballast)
}

// With a kilogram more, even empty tanks don't.
spec fn sets_most(limit: Limit, boat: Boat, levels: Levels, leg: Leg, unloaded: Int) -> Bool {
  rules_out(limit, boat, levels, leg, limit.weight + 1 - unloaded)
}

// The boat is full before the unloading that its trip begins with.
spec fn is_full_at_start(limit: Limit, trip: Trip) -> Bool {
  first = trip.legs.first() else return false
  trip.drop_before(first) > 0
    and limit
      == Limit { weight: trip.boat.loading.capacity(), place: first.from, cause: :full_load }
}

// Returns the cargo at the start of the trip that can sail one leg, after this much is unloaded.
fn leg_range(boat: Boat, levels: Levels, leg: Leg, unloaded: Int) -> Window {
  require unloaded >= 0

  claim every cargo: Int {
    can_sail(boat, levels, leg, cargo - unloaded)
      == (succeeds and result.least.weight <= cargo <= result.most.weight)
  }

  claim if succeeds { sets_least(result.least, boat, levels, leg, unloaded) }
  claim if succeeds { sets_most(result.most, boat, levels, leg, unloaded) }

  Window { least, most } = weight_window(boat, levels, leg)

  // Ballast makes up as much of the least weight as the tanks hold.
  prove every cargo in max(least.weight - boat.tanks, 0)..=most.weight {
    can_sail(boat, levels, leg, cargo)
  } by {
    prove clears_leg(boat, levels, leg, cargo + max(least.weight - cargo, 0))
  }

  Window {
    least: if least.weight > boat.tanks {
      Limit { ..least, weight: least.weight - boat.tanks + unloaded }
    } else {
      Limit { weight: unloaded, place: leg.from, cause: :empty_hold }
    },
    most: Limit { ..most, weight: most.weight + unloaded },
  }
}

pub fn cargo_range(trip: Trip) -> Window {
  require trip.legs.size >= 1

  // Every cargo in the range can be held and carried, and no other can.
  claim every cargo: Int {
    can_hold_and_carry(trip, cargo)
      == (succeeds and result.least.weight <= cargo <= result.most.weight)
  }

  // Each limit names a place that stops the boat just past that limit.
  claim if succeeds {
    any i in 0..trip.legs.size {
      sets_least(result.least, trip.boat, trip.levels, trip.legs[i], trip.unloaded(i + 1))
    }
  }

  claim if succeeds {
    is_full_at_start(result.most, trip) or any i in 0..trip.legs.size {
      sets_most(result.most, trip.boat, trip.levels, trip.legs[i], trip.unloaded(i + 1))
    }
  }

  var unloaded: Int = trip.drop_before(trip.legs[0])
  first = leg_range(trip.boat, trip.levels, trip.legs[0], unloaded)
  var least = first.least, most = first.most
  for done in 1..trip.legs.size {
    invariant unloaded == trip.unloaded(done) and unloaded >= 0 and least.weight >= 0
    invariant every cargo: Int {
      (least.weight <= cargo <= most.weight) == every i in 0..done {
        can_sail(trip.boat, trip.levels, trip.legs[i], cargo - trip.unloaded(i + 1))
      }
    }

    invariant any i in 0..done {
      sets_least(least, trip.boat, trip.levels, trip.legs[i], trip.unloaded(i + 1))
    }

    invariant any i in 0..done {
      sets_most(most, trip.boat, trip.levels, trip.legs[i], trip.unloaded(i + 1))
    }

    unloaded += trip.drop_before(trip.legs[done])
    range = leg_range(trip.boat, trip.levels, trip.legs[done], unloaded)
    if range.least.weight > least.weight { least = range.least }
    if range.most.weight < most.weight { most = range.most }
  }

  capacity = trip.boat.loading.capacity()
  if most.weight > capacity {
    most = Limit { weight: capacity, place: trip.legs[0].from, cause: :full_load }
  }

  if least.weight > most.weight { fail Blockage.conflict(least, most) }
  Window { least, most }
}

pub type Fit = fits | too_heavy(by: Int) | too_light(by: Int)

// Returns the trip's range, and how this cargo compares with it.
pub fn fit(trip: Trip, cargo: Kilograms) -> (Window, Fit) {
  require trip.legs.size >= 1

  claim (succeeds and result.1 is :fits) == can_hold_and_carry(trip, cargo)

  // Changing the cargo by the amount that's named is enough, and no smaller change is.
  claim if succeeds and result.1 is :too_heavy(excess) {
    can_hold_and_carry(trip, cargo - excess) and every other: Int {
      if other > cargo - excess { not can_hold_and_carry(trip, other) }
    }
  }

  claim if succeeds and result.1 is :too_light(lack) {
    can_hold_and_carry(trip, cargo + lack) and every other: Int {
      if other < cargo + lack { not can_hold_and_carry(trip, other) }
    }
  }

  claim if succeeds and result.1 is :too_heavy(amount) | :too_light(amount) { amount > 0 }

  range = cargo_range(trip)
  if cargo > range.most.weight { return (range, :too_heavy(cargo - range.most.weight)) }
  if cargo < range.least.weight { return (range, :too_light(range.least.weight - cargo)) }
  (range, :fits)
}
