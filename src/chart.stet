// The waterways that the server knows. They're read from a file at startup, and never change.
import ./reply { Refusal }
import ./units { Millimetres, Name, Reading }

// A shallow, a bridge or a lock. Each has a depth, since a boat that's ballasted down to pass
// under a bridge can touch the bed there too.
pub data Obstacle {
  name: Name,
  gauge: Name,
  charted_level: Reading,  // The depth and the headroom were measured with the gauge at this.
  depth: Millimetres,
  headroom: Millimetres? = none,  // This is none under open sky.
  max_length: Millimetres? = none,
  max_beam: Millimetres? = none,
}

// The stretch from one berth to the next. A berth is where a boat can wait, unload or pump
// ballast, so its weight stays the same for a whole leg.
pub data Leg { from: Name, to: Name, obstacles: List<Obstacle> }

pub data Route { name: Name, legs: List<Leg> } where legs.size >= 1

// All of a voyage's routes begin at the same berth, and end at the same berth.
pub data Voyage { name: Name, routes: List<Route> }

// A voyage may be large, so every connection shares the one copy.
pub data Chart { voyages: Map<Name, Frozen<Voyage>> }

pub fn Chart.route(self, voyage_name: Name, name: Name) -> read Route? {
  (try @voyages.get(voyage_name)).routes.first_where(route => route.name == name)
}

pub fn Route.origin(self) -> Name { @legs[0].from }

pub fn Route.destination(self) -> Name { @legs[@legs.size - 1].to }

// How many legs come before this berth. It's none if the route doesn't call there.
pub spec fn Route.position_of(self, berth: Name) -> Int? {
  if @legs.find_where(leg => leg.from == berth) is some(position) { return position }
  if @legs[@legs.size - 1].to == berth { @legs.size } else { none }
}

pub fn Route.berths(self) -> List<Name> {
  claim every berth: Name { result.find(berth) == @position_of(berth) }

  @legs.map(leg => leg.from) + [@destination()]
}

pub fn Route.stops_on_the_way_at(self, berth: Name) -> Bool {
  @legs[1..].any(leg => leg.from == berth)
}

pub spec fn depends_on(legs: [Leg], gauge: Name) -> Bool {
  any leg in legs {
    any obstacle in leg.obstacles { obstacle.gauge == gauge }
  }
}

// Returns each gauge that these legs depend on, once.
pub fn gauges_on(legs: [Leg]) -> List<Name> {
  claim every gauge: Name { result.has(gauge) == depends_on(legs, gauge) }

  Set.of(legs.flat_map(leg => leg.obstacles.map(obstacle => obstacle.gauge))).keys()
}

pub spec fn Voyage.has_gauge(self, gauge: Name) -> Bool {
  any route in @routes { depends_on(route.legs, gauge) }
}

pub fn Voyage.gauges(self) -> List<Name> {
  claim every gauge: Name { result.has(gauge) == @has_gauge(gauge) }

  Set.of(@routes.flat_map(route => gauges_on(route.legs))).keys()
}

pub fn Voyage.check_gauge(self, gauge: Name) {
  claim succeeds == @has_gauge(gauge)

  if not @routes.any(route => gauges_on(route.legs).has(gauge)) {
    fail Refusal(:name, "{gauge} isn't a gauge on this voyage, and SHOW lists them")
  }
}

pub fn Voyage.route(self, name: Name) -> read Route {
  @routes.first_where(route => route.name == name)
    else fail Refusal(:name, "{name} isn't a route of this voyage")
}
