// What a skipper has entered before confirming a load. It belongs to one connection.
import ./boat { AirDraught, Boat, Hull, Margins }
import ./cargo { can_carry }
import ./chart { Chart, Route, Voyage }
import ./doubt { Doubts }
import ./levels { Forecast, Levels, is_level_set, set_level }
import ./loading { LoadingTable }
import ./lookahead
import ./plan { Load, makes_sense }
import ./protocol { BoatEntry, Command, Verb }
import ./reply { Refusal, Reply }
import ./trip { Drops, Trip, set_drop }
import ./underway { Underway }
import ./units { Kilograms, Name }
import ./wording

// Nothing about the boat has a default, so the skipper has to give every part.
pub type Inquiry {
  loading: LoadingTable? = none,
  hull: Hull? = none,
  air_draught: AirDraught? = none,
  tanks: Kilograms? = none,
  margins: Margins? = none,
  pub readonly voyage: Frozen<Voyage>? = none,
  levels: Levels = Map(),
  drops: Drops = Map(),
}

pub fn Inquiry.new() -> Inquiry {
  claim result.levels.is_empty()

  Inquiry {}
}

fn missing(verb: Verb) -> Refusal { Refusal(:missing, verb.usage()) }

fn Inquiry.boat(self) -> Boat {
  Boat {
    loading: @loading else fail missing(:table),
    hull: @hull else fail missing(:hull),
    air_draught: @air_draught else fail missing(:height),
    tanks: @tanks else fail missing(:tanks),
    margins: @margins else fail missing(:margins),
  }
}

// Asks for the first thing that's still needed.
pub fn Inquiry.prompt(self) -> Text {
  _ = @boat() catch refusal { return "next: {refusal.message}" }
  voyage = @voyage else return "next: {Verb.voyage.usage()}"
  if voyage.gauges().first_where(gauge => not @levels.has(gauge)) is some(gauge) {
    return "next: LEVEL {gauge} <low> [<high>] - the water level to expect"
  }

  "next: RANGE, or first {Verb.unload.usage()}"
}

pub fn Inquiry.run(
  edit self,
  waterways: Chart,
  command: Command,
  doubts: Doubts,
  now: Moment,
) -> Reply {
  claim if fails { identical(self, old self) }

  // The only levels are those that the skipper gave, and hasn't replaced or withdrawn.
  claim if succeeds {
    match command {
      :report(:level(gauge, forecast)) => is_level_set(old @levels, @levels, gauge, forecast, now)
      else => identical(@levels, old @levels)
    }
  }

  // No load is worked out while a doubt counts.
  claim if succeeds and command is :range | :plan(_, _) { not (old self).is_held_up_by(doubts) }

  match command {
    :boat(entry) => @enter(entry)
    :voyage(name) => @select(waterways, name)
    :report(:level(gauge, forecast)) => @expect_level(gauge, forecast, now)
    :report(:unload(berth, weight)) => @plan_unloading(berth, weight)
    :range => @ranges(doubts)
    :plan(route, load) => @preview(route, load, doubts)
    :show => @show()
    else => fail Refusal(:mode, "that's for a voyage, so CONFIRM a load or RESUME one first")
  }
}

pub spec fn Inquiry.is_held_up_by(self, doubts: Doubts) -> Bool {
  @voyage is some(voyage) and doubts.hold_up_inquiry(voyage)
}

// Returns the selected voyage, unless a figure that counts on it is in doubt.
fn Inquiry.voyage_to_plan(self, doubts: Doubts) -> Frozen<Voyage> {
  claim succeeds == (@voyage is not none and not @is_held_up_by(doubts))
  claim if succeeds { identical(some(result), @voyage) }

  voyage = @voyage else fail missing(:voyage)
  doubts.check_for_inquiry(voyage)
  voyage
}

fn Inquiry.enter(edit self, entry: BoatEntry) -> Reply {
  match entry {
    :table(loading) => @loading = loading
    :hull(hull) => @hull = hull
    :height(air_draught) => @air_draught = air_draught
    :tanks(tanks) => @tanks = tanks
    :margins(margins) => @margins = margins
  }

  Reply { details: [wording.boat_entry(entry)], summary: @prompt() }
}

fn Inquiry.select(edit self, waterways: Chart, name: Name) -> Reply {
  voyage = waterways.voyages.get(name) else fail Refusal(:name, "VOYAGES doesn't list {name}")
  var details = wording.routes(voyage)
  if @voyage?.name != name and not @drops.is_empty() {
    @drops.clear()
    details.push("the unloading for the other voyage is canceled")
  }

  @voyage = voyage
  Reply { details, summary: @prompt() }
}

fn Inquiry.expect_level(edit self, gauge: Name, forecast: Forecast?, now: Moment) -> Reply {
  voyage = @voyage else fail missing(:voyage)
  voyage.check_gauge(gauge)
  set_level(edit @levels, gauge, forecast, now)
  Reply { details: [wording.level(@levels, gauge)], summary: @prompt() }
}

fn Inquiry.plan_unloading(edit self, berth: Name, weight: Kilograms) -> Reply {
  voyage = @voyage else fail missing(:voyage)
  if not voyage.routes.any(route => route.stops_on_the_way_at(berth)) {
    fail Refusal(:name, "{berth} isn't a berth between this voyage's ends")
  }

  set_drop(edit @drops, berth, weight)
  Reply { details: [wording.unloading(berth, weight)], summary: @prompt() }
}

fn Inquiry.ranges(self, doubts: Doubts) -> Reply {
  vessel = @boat()
  voyage = @voyage_to_plan(doubts)
  Reply {
    details: voyage.routes.map(route => @range_line(vessel, route)),
    summary: "next: {Verb.plan.usage()}",
  }
}

// The trip is made here, since RANGE is slower on long routes if a helper returns it.
fn Inquiry.range_line(self, vessel: Boat, route: Route) -> Text {
  trip = Trip(vessel, @levels, route.legs, @drops) catch stop {
    return lookahead.line_for_missed(route.name, stop)
  }

  lookahead.range_line(route.name, trip, none)
}

// Returns the selected voyage, and the trip by its route of this name.
fn Inquiry.choose_route(self, name: Name, doubts: Doubts) -> (Frozen<Voyage>, Trip) {
  claim if succeeds { @describes(result.1, name) and not @is_held_up_by(doubts) }
  claim if succeeds { identical(some(result.0), @voyage) }

  vessel = @boat()
  voyage = @voyage_to_plan(doubts)
  route = voyage.route(name)
  trip = Trip(vessel, @levels, route.legs, @drops) catch stop {
    fail lookahead.refusal_for_missed(name, stop)
  }

  (voyage, trip)
}

fn Inquiry.preview(self, route: Name, load: Load, doubts: Doubts) -> Reply {
  (_, trip) = @choose_route(route, doubts)
  lookahead.plan_reply(trip, load, wording.verdict)
}

// The trip is by the selected voyage's route of this name, with everything as it was entered.
spec fn Inquiry.describes(self, trip: Trip, name: Name) -> Bool {
  vessel = trip.boat
  voyage = @voyage else return false
  identical(@loading, some(vessel.loading))
    and @hull == vessel.hull
    and @air_draught == vessel.air_draught
    and @tanks == vessel.tanks
    and @margins == vessel.margins
    and identical(@levels, trip.levels)
    and identical(@drops, trip.drops)
    and any route in voyage.routes { route.name == name and identical(route.legs, trip.legs) }
}

pub fn Inquiry.confirm(self, route: Name, load: Load, doubts: Doubts) -> Underway {
  claim if succeeds {
    result.voyage_name == @voyage?.name and result.route == route
  }

  claim if succeeds { not @is_held_up_by(doubts) }

  claim if succeeds { makes_sense(result.boat, result.drops, result.load) }

  // What's approved is what the skipper entered, and the voyage begins with it.
  claim if succeeds {
    any trip: Trip {
      @describes(trip, route)
        and can_carry(trip, load.cargo)
        and result.agrees_with(trip)
        and result.load == load
        and trip.legs.first()?.from == result.berth
        and trip.legs.last()?.to == result.destination
    }
  }

  (voyage, trip) = @choose_route(route, doubts)
  plan.check_load(trip.boat, trip.drops, load)
  underway.confirm(voyage.name, route, trip, load)
    else fail Refusal(:unsafe, lookahead.range_line(route, trip, none))
}

fn Inquiry.show(self) -> Reply {
  var entries = List<BoatEntry>()
  if @loading is some(loading) { entries.push(:table(loading)) }
  if @hull is some(hull) { entries.push(:hull(hull)) }
  if @air_draught is some(air_draught) { entries.push(:height(air_draught)) }
  if @tanks is some(tanks) { entries.push(:tanks(tanks)) }
  if @margins is some(margins) { entries.push(:margins(margins)) }

  Reply { details: wording.figures(entries, @voyage, none, @levels, @drops), summary: @prompt() }
}
