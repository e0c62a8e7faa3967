// All that's known about the way ahead, apart from the load.
import ./boat { Boat }
import ./chart { Leg }
import ./levels { Levels }
import ./units { Kilograms, Name }

// The cargo that's to be unloaded at each berth.
pub type Drops = Map<Name, Kilograms>

// That berth now has this weight, or is no stop if that's 0, and every other berth is as it was.
pub spec fn is_drop_set(before: Drops, after: Drops, berth: Name, weight: Int) -> Bool {
  (if weight == 0 { not after.has(berth) } else { after.get(berth) == weight })
    and every other: Name { other == berth or after.get(other) == before.get(other) }
}

pub fn set_drop(edit drops: Drops, berth: Name, weight: Kilograms) {
  claim is_drop_set(old drops, drops, berth, weight)

  if weight == 0 { _ = drops.swap_remove(berth) } else { drops[berth] = weight }
}

pub type Trip {
  pub readonly boat: Boat,
  pub readonly levels: Levels,
  pub readonly legs: List<Leg>,
  pub readonly drops: Drops,
}
  // No delivery is left out.
  claim every berth, _ in @drops {
    any leg in @legs { leg.from == berth }
  }

// A route doesn't call at the berth where the boat is, or at one where it has to unload.
pub type MissedStop = start(berth: Name) | unloading(berth: Name)

pub fn Trip.new(
  take boat: Boat,
  take levels: Levels,
  take legs: List<Leg>,
  take drops: Drops,
) -> Trip {
  claim succeeds == every berth, _ in drops {
    any leg in legs { leg.from == berth }
  }

  claim if succeeds {
    identical(result.boat, boat) and identical(result.legs, legs)
  }

  claim if succeeds {
    identical(result.levels, levels) and identical(result.drops, drops)
  }

  for berth, _ in drops {
    if not legs.any(leg => leg.from == berth) { fail MissedStop.unloading(berth) }
  }

  Trip { boat, levels, legs, drops }
}

pub fn Trip.drop_before(self, leg: Leg) -> Kilograms { @drops.get(leg.from) else 0 }

// How much has been unloaded by the time the boat has begun this many legs.
pub spec fn Trip.unloaded(self, count: Int) -> Int {
  require 0 <= count <= @legs.size

  @legs[..count].sum(leg => @drops.get(leg.from) else 0)
}
