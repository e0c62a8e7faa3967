// Looks at the rest of a voyage by any of its routes, from the berth that was last reported.
import ./cargo { can_sail }
import ./chart { Chart, Route, Voyage }
import ./doubt { Doubts }
import ./lookahead
import ./plan { Load }
import ./reply { Refusal, Reply }
import ./underway { Underway }
import ./units { Name }
import ./wording

// The chart has the voyage and its destination, the boat isn't there yet, and no cargo, ballast or
// level is in doubt.
pub spec fn may_replan(sailing: Underway, doubts: Doubts, waterways: Chart) -> Bool {
  voyage = waterways.voyages.get(sailing.voyage_name) else return false
  (every figure, _ in doubts.causes { figure is :divert }) and every route in voyage.routes {
    end = route.legs[route.legs.size - 1].to
    end != sailing.berth and (sailing.destination is none or sailing.destination == end)
  }
}

fn lost_voyage() -> Refusal { Refusal(:name, "the chart no longer has this voyage") }

fn voyage_to_replan(sailing: Underway, doubts: Doubts, waterways: Chart) -> Frozen<Voyage> {
  claim succeeds == may_replan(sailing, doubts, waterways)
  claim if succeeds {
    identical(some(result), waterways.voyages.get(sailing.voyage_name))
  }

  voyage = waterways.voyages.get(sailing.voyage_name) else fail lost_voyage()
  if not voyage.routes.all(route => sailing.is_bound_for_end_of(route)) { fail lost_voyage() }
  if voyage.routes.any(route => route.destination() == sailing.berth) {
    fail Refusal(:mode, "the boat has arrived")
  }

  doubts.check_for_replanning()
  voyage
}

pub fn ranges(sailing: Underway, doubts: Doubts, waterways: Chart) -> Reply {
  claim succeeds == may_replan(sailing, doubts, waterways)

  voyage = voyage_to_replan(sailing, doubts, waterways)
  Reply {
    details: voyage.routes.map(route => range_line(sailing, route)),
    summary: wording.position(sailing),
  }
}

fn range_line(sailing: Underway, route: Route) -> Text {
  trip = sailing.trip_by(route) catch stop { return lookahead.line_for_missed(route.name, stop) }
  lookahead.range_line(route.name, trip, sailing.load.cargo)
}

pub fn preview(
  sailing: Underway,
  doubts: Doubts,
  waterways: Chart,
  name: Name,
  load: Load,
) -> Reply {
  claim if succeeds { may_replan(sailing, doubts, waterways) }

  voyage = voyage_to_replan(sailing, doubts, waterways)
  route = voyage.route(name)
  trip = sailing.trip_by(route) catch stop { fail lookahead.refusal_for_missed(name, stop) }
  lookahead.plan_reply(trip, load, wording.verdict_under_way)
}

// ## Changing route

// From the boat's berth, the route makes every planned unloading, and what's left of the cargo can
// keep both margins on each leg.
pub spec fn can_go_by(sailing: Underway, route: Route) -> Bool {
  position = route.position_of(sailing.berth) else return false
  legs = route.legs[position..]
  sailing.can_follow(route)
    and sailing.load.cargo <= sailing.boat.loading.capacity()
    and every i in 0..legs.size {
      unloaded = legs[..i + 1].sum(leg => sailing.drops.get(leg.from) else 0)
      can_sail(sailing.boat, sailing.levels, legs[i], sailing.load.cargo - unloaded)
    }
}

pub spec fn may_divert(sailing: Underway, doubts: Doubts, waterways: Chart, name: Name) -> Bool {
  route = waterways.route(sailing.voyage_name, name) else return false
  may_replan(sailing, doubts, waterways) and (name == sailing.route or can_go_by(sailing, route))
}

pub fn check_diversion(sailing: Underway, doubts: Doubts, waterways: Chart, name: Name) {
  claim succeeds == may_divert(sailing, doubts, waterways, name)

  voyage = voyage_to_replan(sailing, doubts, waterways)
  route = voyage.route(name)
  if name != sailing.route and not cargo_fits(sailing, route) {
    fail Refusal(:unsafe, range_line(sailing, route))
  }
}

fn cargo_fits(sailing: Underway, route: Route) -> Bool {
  require route.destination() != sailing.berth

  claim result == can_go_by(sailing, route)

  (_, fit) = cargo.fit(sailing.trip_by(route), sailing.load.cargo) catch _ { return false }
  fit is :fits
}
