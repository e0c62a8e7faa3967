// A voyage whose load has been confirmed, and the reports that keep it up to date. Nothing here
// changes unless the skipper reports it, since a boat that's lighter than we think can hit a
// bridge, and one that's heavier can run aground.
import server/store
import ./boat { Boat }
import ./cargo { can_carry }
import ./chart { Chart, Leg, Route, Voyage }
import ./doubt { Doubts }
import ./levels { Forecast, Levels, is_level_set, set_level }
import ./plan { Load, makes_sense }
import ./protocol { BoatEntry }
import ./replan
import ./reply { Refusal, Reply }
import ./trip { Drops, MissedStop, Trip, is_drop_set, set_drop }
import ./units { Kilograms, Millimetres, Name, metres, tonnes }
import ./wording

// The route is kept by its name, so that a correction to the chart reaches boats that have left.
pub type Underway {
  pub readonly voyage_name: Name,
  pub readonly route: Name,
  pub readonly berth: Name,  // where the boat is, or the last one that it left
  pub readonly boat: Boat,
  pub readonly load: Load,
  pub readonly levels: Levels,
  pub readonly drops: Drops,  // the unloading that's still to be done

  // A voyage that was saved before destinations were kept has none, and goes by the chart's.
  pub readonly destination: Name? = none,
}

// The field keeps the name that earlier builds saved it under.
pub Underway is store.Row { voyage_name as "voyage" }

pub spec fn Underway.agrees_with(self, trip: Trip) -> Bool {
  identical(@boat, trip.boat) and identical(@levels, trip.levels) and identical(@drops, trip.drops)
}

pub fn Underway.has_same_figures_as(self, other: Underway) -> Bool {
  @berth == other.berth
    and @load == other.load
    and @levels == other.levels
    and @drops == other.drops
}

// This is the only way to begin a voyage.
pub fn confirm(voyage_name: Name, route: Name, trip: Trip, load: Load) -> Underway? {
  require trip.legs.size >= 1

  claim (result is not none) == can_carry(trip, load.cargo)

  // The voyage begins at the first berth, with just what was approved.
  claim if result is some(begun) {
    begun.voyage_name == voyage_name and begun.route == route and begun.berth == trip.legs[0].from
  }

  claim if result is some(begun) { begun.destination == trip.legs.last()?.to }
  claim if result is some(begun) { begun.load == load and begun.agrees_with(trip) }

  if not plan.is_approved(trip, load) { return none }
  Underway {
    voyage_name,
    route,
    berth: trip.legs[0].from,
    boat: trip.boat,
    load,
    levels: trip.levels,
    drops: trip.drops,
    destination: trip.legs[trip.legs.size - 1].to,
  }
}

pub fn Underway.route_on(self, waterways: Chart) -> Route? {
  claim match result {
    some(found) => found.name == @route
      and waterways.voyages.get(@voyage_name) is some(voyage)
      and any route in voyage.routes { identical(route, found) }
    none => if waterways.voyages.get(@voyage_name) is some(voyage) {
      every route in voyage.routes { route.name != @route }
    }
  }

  waterways.route(@voyage_name, @route)
}

// The charted legs from the boat's berth to the end of its route.
pub spec fn Underway.legs_ahead(self, waterways: Chart) -> [Leg]? {
  route = try @route_on(waterways)
  route.legs[(try route.position_of(@berth))..]
}

// The chart has the route, with the boat's berth and its destination, and all the unloading is at
// berths still to leave.
pub spec fn Underway.is_on_chart(self, waterways: Chart) -> Bool {
  legs = @legs_ahead(waterways) else return false
  (@destination is none or @destination == @route_on(waterways)?.legs.last()?.to)
    and every berth, _ in @drops {
      any leg in legs { leg.from == berth }
    }
}

// Returns none if the chart has changed, and no longer has the route, its end or one of its stops.
pub fn Underway.ahead(self, waterways: Chart) -> Trip? {
  claim (result is not none) == @is_on_chart(waterways)

  // The trip is the rest of the route, with the boat, levels and unloading as last reported.
  claim if result is some(trip) {
    @agrees_with(trip) and @legs_ahead(waterways) is some(legs) and trip.legs == legs
  }

  claim if result?.legs.first() is some(leg) { leg.from == @berth }

  route = try @route_on(waterways)
  if not @is_bound_for_end_of(route) { return none }
  @trip_by(route) catch _ { return none }
}

pub fn Underway.is_bound_for_end_of(self, route: Route) -> Bool {
  @destination is none or @destination == route.destination()
}

// The route calls at the boat's berth, and then at each berth where it has to unload.
pub spec fn Underway.can_follow(self, route: Route) -> Bool {
  position = route.position_of(@berth) else return false
  every berth, _ in @drops {
    any leg in route.legs[position..] { leg.from == berth }
  }
}

// The trip is the rest of this route, with the boat, levels and unloading as last reported.
pub spec fn Underway.is_trip_by(self, trip: Trip, route: Route) -> Bool {
  position = route.position_of(@berth) else return false
  @agrees_with(trip) and trip.legs == route.legs[position..]
}

pub fn Underway.trip_by(self, route: Route) -> Trip {
  claim succeeds == @can_follow(route)
  claim if succeeds { @is_trip_by(result, route) }

  position = route.berths().find(@berth) else fail MissedStop.start(@berth)
  Trip(@boat, @levels, copy route.legs[position..], @drops)
}

pub fn Underway.show(self, waterways: Chart) -> Reply {
  entries: List<BoatEntry> = [
    :table(@boat.loading),
    :hull(@boat.hull),
    :height(@boat.air_draught),
    :tanks(@boat.tanks),
    :margins(@boat.margins),
  ]
  Reply {
    details: wording.figures(entries, waterways.voyages.get(@voyage_name), @route, @levels, @drops),
    summary: wording.position(self),
  }
}

// ## Reports

// Each report gives a whole value and not a difference, so it's safe to send one again.
pub type Report =
  | level(gauge: Name, forecast: Forecast?)
  | unload(berth: Name, weight: Kilograms)
  | at(Name)
  | cargo(Kilograms)
  | ballast(Kilograms)
  | draught(Millimetres)  // It stands for the cargo that the loading table gives.
  | divert(route: Name)

// The report names a place that it may, and leaves a load that the boat can hold and unload. A
// cargo also shows half of this berth's unloading gone.
spec fn Underway.can_take(self, report: Report, doubts: Doubts, waterways: Chart) -> Bool {
  voyage = waterways.voyages.get(@voyage_name) else return false
  route = @route_on(waterways)
  to_unload = @drops.values().sum(weight => Int(weight))
  match report {
    :level(gauge, _) => voyage.has_gauge(gauge)
    :unload(berth, weight) => to_unload - (@drops.get(berth) else 0) + weight <= @load.cargo
      and (@drops.has(berth) or (route is some(charted) and @has_yet_to_leave(charted, berth)))
    :at(berth) => route is some(charted) and @has_unloaded_before(charted, berth)
    :cargo(weight) => to_unload - (@drops.get(@berth) else 0) <= weight <= @boat.loading.capacity()
      and @shows_unloading(weight)
    :ballast(weight) => weight <= @boat.tanks
    :draught(draught) => not doubts.causes.has(:ballast)
      and @boat.loading.weight_at(draught) is some(weight)
      and to_unload - (@drops.get(@berth) else 0) <= weight - @load.ballast
      and @load.ballast <= weight
      and @shows_unloading(weight - @load.ballast)
    :divert(name) => replan.may_divert(self, doubts, waterways, name)
  }
}

spec fn Underway.shows_unloading(self, cargo: Int) -> Bool {
  if @drops.get(@berth) is some(planned) { 2 * (@load.cargo - cargo) >= planned }
}

spec fn Underway.has_yet_to_leave(self, route: Route, berth: Name) -> Bool {
  position = route.position_of(@berth) else return false
  any i in position..route.legs.size { route.legs[i].from == berth }
}

spec fn Underway.has_unloaded_before(self, route: Route, berth: Name) -> Bool {
  position = route.position_of(berth) else return false
  every i in 0..position { not @drops.has(route.legs[i].from) }
}

// The doubts are those of the connection that sent the report.
pub fn Underway.after(
  self,
  waterways: Chart,
  report: Report,
  doubts: Doubts,
  now: Moment,
) -> Underway {
  // A report changes just what it's about, to just what it says.
  claim if succeeds {
    result.voyage_name == @voyage_name and identical(result.boat, @boat)
  }

  claim if succeeds { result.destination == @destination }

  claim if succeeds {
    result.route == if report is :divert(route) { route } else { @route }
  }

  claim if succeeds {
    result.berth == if report is :at(berth) { berth } else { @berth }
  }

  claim if succeeds {
    match report {
      :cargo(weight) => result.load.cargo == weight
      :draught(draught) => @boat.loading.gives(draught, result.load.cargo + result.load.ballast)
      else => result.load.cargo == @load.cargo
    }
  }

  claim if succeeds {
    result.load.ballast == if report is :ballast(weight) { weight } else { @load.ballast }
  }

  claim if succeeds {
    match report {
      :level(gauge, forecast) => is_level_set(@levels, result.levels, gauge, forecast, now)
      else => identical(result.levels, @levels)
    }
  }

  claim if succeeds {
    match report {
      :unload(berth, weight) => is_drop_set(@drops, result.drops, berth, weight)
      :cargo(_) | :draught(_) => is_drop_set(@drops, result.drops, @berth, 0)
      else => identical(result.drops, @drops)
    }
  }

  // Planned unloading goes only by UNLOAD, or by a report that shows at least half of it gone.
  claim if succeeds {
    every berth, planned in @drops {
      result.drops.get(berth) == planned
        or (report is :unload(named, _) and named == berth)
        or (berth == @berth and 2 * (@load.cargo - result.load.cargo) >= planned)
    }
  }

  // A refusal leaves the advice resting on older news, so there's none without need.
  claim if makes_sense(@boat, @drops, @load) { succeeds == @can_take(report, doubts, waterways) }

  claim if succeeds { makes_sense(result.boat, result.drops, result.load) }

  // No report takes the boat off its route, or past cargo that's still to be unloaded.
  claim if succeeds and @is_on_chart(waterways) { result.is_on_chart(waterways) }

  // A boat is only put on a route that gets its cargo to its destination and each stop before it.
  claim if succeeds and result.route != @route {
    result.is_on_chart(waterways)
      and result.route_on(waterways) is some(route)
      and replan.can_go_by(result, route)
  }

  match report {
    :level(gauge, forecast) => @with_level(waterways, gauge, forecast, now)
    :unload(berth, weight) => @with_unloading(waterways, berth, weight)
    :at(berth) => @at_berth(waterways, berth)
    :cargo(weight) => @with_cargo(waterways, weight)
    :ballast(weight) => @with_ballast(waterways, weight)
    :draught(draught) => @with_cargo(waterways, @cargo_at(draught, doubts))
    :divert(route) => @by_route(waterways, route, doubts)
  }
}

// ## Each report's checks
// A report gets the first refusal that applies, so their order shows in the replies.

fn Underway.with_level(
  self,
  waterways: Chart,
  gauge: Name,
  forecast: Forecast?,
  now: Moment,
) -> Underway {
  @voyage_to_report_on(waterways).check_gauge(gauge)
  var next = self
  set_level(edit next.levels, gauge, forecast, now)
  next.check_load()
  next
}

// Unloading that's already planned can be changed even if the chart has lost the route.
fn Underway.with_unloading(self, waterways: Chart, berth: Name, weight: Kilograms) -> Underway {
  _ = @voyage_to_report_on(waterways)
  if not @drops.has(berth) {
    @check_can_unload_at(@route_on(waterways) else fail off_chart(), berth)
  }

  var next = self
  set_drop(edit next.drops, berth, weight)
  next.check_load()
  next
}

fn Underway.at_berth(self, waterways: Chart, berth: Name) -> Underway {
  @check_can_move_to(@route_on(waterways) else fail off_chart(), berth)
  @check_load()
  Underway { ..self, berth }
}

fn Underway.with_cargo(self, waterways: Chart, weight: Kilograms) -> Underway {
  _ = @voyage_to_report_on(waterways)
  var next = self
  next.load.cargo = weight
  set_drop(edit next.drops, @berth, 0)  // Whatever was to be unloaded here is now settled.
  next.check_load()
  @check_has_unloaded(weight)
  next
}

fn Underway.with_ballast(self, waterways: Chart, weight: Kilograms) -> Underway {
  _ = @voyage_to_report_on(waterways)
  var next = self
  next.load.ballast = weight
  next.check_load()
  next
}

// Returns the cargo that a draught stands for, which is then checked as any other is.
fn Underway.cargo_at(self, draught: Millimetres, doubts: Doubts) -> Kilograms {
  doubts.check_for_draught()
  loading = @boat.loading
  weight = loading.weight_at(draught) else {
    span = "from {metres(loading.empty_draught())} to {metres(loading.full_draught())}"
    fail Refusal(:load, "the loading table runs {span}")
  }

  ballast = @load.ballast
  if weight < ballast {
    fail Refusal(:load, "{tonnes(weight)} on board is less than {tonnes(ballast)} of ballast")
  }

  weight - ballast
}

fn Underway.by_route(self, waterways: Chart, route: Name, doubts: Doubts) -> Underway {
  replan.check_diversion(self, doubts, waterways, route)
  @check_load()
  Underway { ..self, route }
}

// ## The checks themselves

// A report is refused in these words whether the chart has lost just its route or its whole voyage.
// Only replanning, which can do without the route, says that it's the voyage.
fn off_chart() -> Refusal { Refusal(:name, "the chart no longer has this route") }

fn Underway.voyage_to_report_on(self, waterways: Chart) -> read Frozen<Voyage> {
  waterways.voyages.get(@voyage_name) else fail off_chart()
}

fn Underway.check_load(self) { plan.check_load(@boat, @drops, @load) }

// A cargo that was measured before unloading mustn't settle it.
fn Underway.check_has_unloaded(self, cargo: Kilograms) {
  planned = @drops.get(@berth) else return
  if 2 * (@load.cargo - cargo) < planned {
    left = "{tonnes(planned)} is still to be unloaded at {@berth}"
    fail Refusal(:load, "{left}, so unload it first, or change it with UNLOAD")
  }
}

fn Underway.check_can_unload_at(self, route: Route, berth: Name) {
  claim succeeds == @has_yet_to_leave(route, berth)

  stops = route.legs.map(leg => leg.from)
  if not (stops.find(@berth) is some(position) and stops[position..].has(berth)) {
    fail Refusal(:name, "{berth} isn't a berth that the boat has yet to leave")
  }
}

fn Underway.check_can_move_to(self, route: Route, berth: Name) {
  claim succeeds == @has_unloaded_before(route, berth)

  berths = route.berths()
  position = berths.find(berth) else fail Refusal(:name, "{berth} isn't a berth on this route")
  if berths[..position].first_where(passed => @drops.has(passed)) is some(passed) {
    fail Refusal(:missing, "the unloading at {passed} isn't reported: send AT {passed}, then CARGO")
  }
}

// ## A draught is a report of the cargo

type Outcome = taken(Underway) | refused(Refusal)

// Unless the ballast is in doubt, or a draught is outside the table or too light for the ballast,
// it leaves the same voyage as CARGO would, or gets the same refusal. Nothing calls this.
pub fn draught_goes_as_cargo(
  sailing: Underway,
  waterways: Chart,
  draught: Millimetres,
  doubts: Doubts,
  now: Moment,
) -> ProofOnly<Bool> fails nothing {
  claim result

  by_draught = Outcome.taken(sailing.after(waterways, :draught(draught), doubts, now)) catch e {
    :refused(e)
  }

  if doubts.causes.has(:ballast) { return proof_only(by_draught is :refused(_)) }
  weight = sailing.boat.loading.weight_at(draught) else return proof_only(by_draught is :refused(_))
  left =
    Kilograms.of(weight - sailing.load.ballast) else return proof_only(by_draught is :refused(_))
  by_cargo = Outcome.taken(sailing.after(waterways, :cargo(left), doubts, now)) catch e {
    :refused(e)
  }

  proof_only(identical(by_draught, by_cargo))
}
