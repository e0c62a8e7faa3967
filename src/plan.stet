// How to sail a trip with a given load: the ballast for each leg, and where to lower the
// wheelhouse.
import ./boat { Boat }
import ./cargo { can_carry, can_sail }
import ./chart { Leg, Obstacle }
import ./clearance { clears_leg, is_clear, weight_window, weights_at }
import ./levels { Levels }
import ./reply { Refusal }
import ./trip { Drops, Trip }
import ./units { Kilograms, Name, tonnes }

pub data Load { cargo: Kilograms, ballast: Kilograms }

pub spec fn makes_sense(boat: Boat, drops: Drops, load: Load) -> Bool {
  drops.values().sum(weight => Int(weight)) <= load.cargo <= boat.loading.capacity()
    and load.ballast <= boat.tanks
}

// Refuses a load that makes no sense at any water level. Too much cargo and ballast together isn't
// refused, since the ballast can be pumped out.
pub fn check_load(boat: Boat, drops: Drops, load: Load) {
  claim succeeds == makes_sense(boat, drops, load)

  capacity = boat.loading.capacity()
  if load.cargo > capacity {
    fail Refusal(:load, "the loading table ends at {tonnes(capacity)}")
  }

  if load.ballast > boat.tanks { fail Refusal(:load, "the tanks hold {tonnes(boat.tanks)}") }

  to_unload = drops.values().sum(weight => Int(weight))
  if to_unload > load.cargo {
    fail Refusal(:load, "{tonnes(to_unload)} to unload is more than {tonnes(load.cargo)} of cargo")
  }
}

// Any ballast in this range will do, if the wheelhouse is lowered at the places listed.
pub data Setting { least_ballast: Kilograms, most_ballast: Kilograms, lower_at: List<Name> }
  where least_ballast <= most_ballast

pub fn Setting.allows(self, ballast: Kilograms) -> Bool {
  @least_ballast <= ballast <= @most_ballast
}

pub spec fn keeps_margins(
  boat: Boat,
  levels: Levels,
  leg: Leg,
  weight: Int,
  lower_at: [Name],
) -> Bool {
  0 <= weight <= boat.loading.capacity() and every obstacle in leg.obstacles {
    is_clear(
      boat,
      levels,
      obstacle,
      weight,
      if lower_at.has(obstacle.name) { :lowered } else { :raised },
    )
  }
}

pub spec fn is_safe(setting: Setting, boat: Boat, levels: Levels, leg: Leg, cargo: Int) -> Bool {
  setting.most_ballast <= boat.tanks
    and every ballast in setting.least_ballast..=setting.most_ballast {
      keeps_margins(boat, levels, leg, cargo + ballast, setting.lower_at)
    }
}

fn clears_raised(boat: Boat, levels: Levels, obstacle: Obstacle, least: Int, most: Int) -> Bool {
  claim if result {
    every weight in least..=most { is_clear(boat, levels, obstacle, weight, :raised) }
  }

  (lightest, heaviest) = weights_at(boat, levels, obstacle, :raised) catch _ { return false }
  lightest <= least and most <= heaviest
}

// Returns none if no ballast gets this cargo through the leg.
pub fn setting_for(boat: Boat, levels: Levels, leg: Leg, cargo: Int) -> Setting? {
  claim (result is not none) == can_sail(boat, levels, leg, cargo)
  claim if result is some(setting) { is_safe(setting, boat, levels, leg, cargo) }

  // The range leaves out no ballast that would do.
  claim if result is some(setting) {
    every ballast in 0..=boat.tanks {
      if clears_leg(boat, levels, leg, cargo + ballast) {
        setting.least_ballast <= ballast <= setting.most_ballast
      }
    }
  }

  if cargo < 0 { return none }
  window = weight_window(boat, levels, leg) catch _ { return none }
  least = max(window.least.weight, cargo)
  most = min(window.most.weight, cargo + boat.tanks)
  if least > most { return none }
  prove clears_leg(boat, levels, leg, cargo + (least - cargo))

  var lower_at = List<Name>()
  for done, obstacle in leg.obstacles {
    invariant every i in 0..done {
      lower_at.has(leg.obstacles[i].name) or every weight in least..=most {
        is_clear(boat, levels, leg.obstacles[i], weight, :raised)
      }
    }

    if not clears_raised(boat, levels, obstacle, least, most) { lower_at.push(obstacle.name) }
  }

  Setting { least_ballast: least - cargo, most_ballast: most - cargo, lower_at }
}

pub data Step {
  cargo: Int,          // what's left after unloading at the start of the leg
  ballast: Kilograms,  // what the boat comes with, if it has pumped no more than it had to
  setting: Setting?,   // With none, the boat has to wait at the start of the leg.
}

spec fn Step.ballast_after(self) -> Int {
  range = @setting else return @ballast
  @ballast.clamp(range.least_ballast, range.most_ballast)
}

// Returns a step for each leg.
pub fn steps_for(trip: Trip, load: Load) -> List<Step> {
  claim result.size == trip.legs.size
  claim every i, step in result { is_right(step, trip, i, load.cargo - trip.unloaded(i + 1)) }
  claim every i, step in result {
    step.ballast == if i == 0 { load.ballast } else { result[i - 1].ballast_after() }
  }

  var steps = List<Step>(), cargo: Int = load.cargo, ballast = load.ballast
  for done, leg in trip.legs {
    invariant steps.size == done and cargo == load.cargo - trip.unloaded(done)
    invariant ballast == if done == 0 { load.ballast } else { steps[done - 1].ballast_after() }

    cargo -= trip.drop_before(leg)
    setting = setting_for(trip.boat, trip.levels, leg, cargo)
    steps.push(Step { cargo, ballast, setting })
    if setting is some(range) {
      ballast = ballast.clamp(range.least_ballast, range.most_ballast)
    }
  }

  steps
}

spec fn is_right(step: Step, trip: Trip, at: Int, cargo: Int) -> Bool {
  0 <= at < trip.legs.size and step.cargo == cargo and match step.setting {
    some(setting) => can_sail(trip.boat, trip.levels, trip.legs[at], cargo)
      and is_safe(setting, trip.boat, trip.levels, trip.legs[at], cargo)
      and setting.allows(step.ballast) == sails_with(trip, at, cargo, step.ballast)
    none => not can_sail(trip.boat, trip.levels, trip.legs[at], cargo)
  }
}

pub fn is_approved(trip: Trip, load: Load) -> Bool {
  claim result == can_carry(trip, load.cargo)

  // A gauge with no level is never taken to be favorable.
  claim if result {
    every leg in trip.legs {
      every obstacle in leg.obstacles { trip.levels.has(obstacle.gauge) }
    }
  }

  steps_for(trip, load).all(step => step.setting is not none)
}

pub type Verdict = safe_as_loaded | safe_if_adjusted(berths: List<Name>) | unsafe

pub fn verdict(trip: Trip, load: Load) -> Verdict {
  claim (result is :unsafe) == not can_carry(trip, load.cargo)

  // A load is called safe exactly when it clears every leg with the ballast that was given.
  claim (result is :safe_as_loaded) == every i in 0..trip.legs.size {
    sails_with(trip, i, load.cargo - trip.unloaded(i + 1), load.ballast)
  }

  var berths = List<Name>()
  steps = steps_for(trip, load)
  for done, step in steps {
    invariant every i in 0..done { steps[i].setting is not none }
    invariant berths.is_empty() == every i in 0..done {
      sails_with(trip, i, load.cargo - trip.unloaded(i + 1), load.ballast)
    }

    invariant if berths.is_empty() and done > 0 { steps[done - 1].ballast_after() == load.ballast }

    setting = step.setting else return :unsafe
    if not setting.allows(step.ballast) { berths.push(trip.legs[done].from) }
  }

  if berths.is_empty() { :safe_as_loaded } else { :safe_if_adjusted(berths) }
}

spec fn sails_with(trip: Trip, at: Int, cargo: Int, ballast: Int) -> Bool {
  0 <= at < trip.legs.size
    and cargo >= 0
    and 0 <= ballast <= trip.boat.tanks
    and clears_leg(trip.boat, trip.levels, trip.legs[at], cargo + ballast)
}
