// Puts entries and results into words. Its callers have already worked the results out.
import ./cargo { Fit }
import ./chart { Leg, Route, Voyage }
import ./clearance { Blockage, Limit, Window }
import ./levels { Levels }
import ./plan { Setting, Verdict }
import ./protocol { BoatEntry }
import ./trip { Drops, MissedStop }
import ./underway { Report, Underway }
import ./units { Kilograms, Name, metres, tonnes }
import ./waiting { Barrier, Holdup, Outlook }

pub fn boat_entry(entry: BoatEntry) -> Text {
  match entry {
    :table(loading) => {
      empty = metres(loading.empty_draught())
      "table: {loading.rows.size} rows, draws {empty} empty, carries {tonnes(loading.capacity())}"
    }
    :hull(hull) => "hull: {metres(hull.length)} long, {metres(hull.beam)} wide"
    :height(air) => {
      "height: {metres(air.raised)} above the water when empty, {metres(air.lowered)} lowered"
    }
    :tanks(tanks) => "tanks: {tonnes(tanks)}"
    :margins(margins) => "margins: {metres(margins.above)} above, {metres(margins.below)} below"
  }
}

pub fn level(levels: Levels, gauge: Name) -> Text {
  forecast = levels.get(gauge)?.forecast else return "level at {gauge}: unknown"
  if forecast.low == forecast.high { return "level at {gauge}: {metres(forecast.low)}" }
  "level at {gauge}: {metres(forecast.low)} to {metres(forecast.high)}"
}

pub fn unloading(berth: Name, weight: Kilograms) -> Text { "unload at {berth}: {tonnes(weight)}" }

fn route_line(voyage: Voyage, route: Route) -> Text {
  "{voyage.name}, route {route.name}: {route.berths().join(", ")}"
}

pub fn routes(voyage: Voyage) -> List<Text> {
  voyage.routes.map(route => route_line(voyage, route))
}

// Returns the lines of the reply to SHOW. They have each route of the voyage, unless one is chosen.
pub fn figures(
  entries: [BoatEntry],
  voyage: read Voyage?,
  chosen_route: Name?,
  levels: Levels,
  drops: Drops,
) -> List<Text> {
  var lines = entries.map(entry => boat_entry(entry))
  if voyage is some(charted) {
    for route in charted.routes {
      if chosen_route is none or chosen_route == route.name {
        lines.push(route_line(charted, route))
      }
    }

    for gauge in charted.gauges() { lines.push(level(levels, gauge)) }
  }

  for berth, weight in drops { lines.push(unloading(berth, weight)) }
  lines
}

pub fn position(sailing: Underway) -> Text {
  load = sailing.load
  "at {sailing.berth} with {tonnes(load.cargo)} of cargo and {tonnes(load.ballast)} of ballast"
}

// The lines that come before the advice, once a report has been saved in this voyage.
pub fn receipt(report: Report, sailing: Underway) -> List<Text> {
  match report {
    :draught(draught) => {
      weight = sailing.load.cargo + sailing.load.ballast
      ["a draught of {metres(draught)} is {tonnes(weight)} on board"]
    }
    :divert(route) => ["now on route {route}"]
    else => []
  }
}

// ## Cargo ranges

pub fn fit(judged: Fit) -> Text {
  match judged {
    :fits => "the cargo fits"
    :too_heavy(excess) => "lighten by {tonnes(excess)}"
    :too_light(lack) => "{tonnes(lack)} too light"
  }
}

pub fn missed(stop: MissedStop) -> Text {
  match stop {
    :start(berth) => "doesn't call at {berth}"
    :unloading(berth) => "doesn't call at {berth} to unload"
  }
}

pub fn limits(range: Window) -> Text { "from {limit(range.least)} to {limit(range.most)}" }

fn limit(bound: Limit) -> Text {
  cause = match bound.cause {
    :bed => "depth at"
    :headroom => "headroom at"
    :full_load => "full load leaving"
    :empty_hold => "empty hold leaving"
  }

  "{tonnes(bound.weight)} ({cause} {bound.place})"
}

pub fn blockage(reason: Blockage) -> Text {
  match reason {
    :no_level(gauge) => "the level at {gauge} is unknown"
    :too_large(place) => "the boat is too long or too wide for {place}"
    :too_shallow(place) => "{place} is too shallow even for the empty boat"
    :too_low(place) => "{place} is too low even for the fully loaded boat"
    :squeezed(least, most) => {
      "with no berth between, the weight on board has to be at least {limit(least)} and at most {limit(most)}"
    }
    :conflict(least, most) =>
      "the cargo has to be at least {limit(least)} and at most {limit(most)}"
  }
}

// ## Plans

pub fn leg_start(leg: Leg, drop: Kilograms, cargo_left: Int) -> Text {
  unload = if drop > 0 { "unload {tonnes(drop)}, " } else { "" }
  "{leg.from} to {leg.to}: {unload}cargo {tonnes(cargo_left)}"
}

pub fn blocked_leg(start: Str, leg: Leg, outlook: Outlook) -> List<Text> {
  match outlook {
    :hopeless(reasons) =>
      ["{start}, can't be sailed at any level"] + reasons.map(reason => "  {barrier(reason)}")
    :wait(reasons) => ["{start}, wait at {leg.from}"] + reasons.map(reason => "  {holdup(reason)}")
  }
}

pub fn verdict(judged: Verdict) -> Text {
  if judged is :unsafe { return "this load can't be confirmed" }
  "{verdict_under_way(judged)}, and CONFIRM takes the same arguments"
}

pub fn verdict_under_way(judged: Verdict) -> Text {
  match judged {
    :safe_as_loaded => "this load keeps your margins"
    :safe_if_adjusted(berths) =>
      "this cargo keeps your margins only if you adjust ballast at {berths.join(" and ")}"
    :unsafe => "this load can't go that way now"
  }
}

pub fn ballast(on_board: Kilograms, setting: Setting) -> Text {
  allowed = "between {tonnes(setting.least_ballast)} and {tonnes(setting.most_ballast)}"
  if on_board < setting.least_ballast { return "take in ballast to {allowed}" }
  if on_board > setting.most_ballast { return "pump out ballast to {allowed}" }
  "keep ballast {allowed}"
}

pub fn wheelhouse(setting: Setting) -> Text {
  if setting.lower_at.is_empty() { return "" }
  ", lower the wheelhouse for {setting.lower_at.join(" and ")}"
}

pub fn dead_end(leg: Leg) -> Text { "at {leg.from}: no level will open the leg to {leg.to}" }

fn barrier(reason: Barrier) -> Text {
  match reason {
    :too_large(place) => blockage(:too_large(place))
    :too_little_room(gap, needed) => {
      span = "from the bed at {gap.bed} to the underside of {gap.bridge}"
      "the boat needs {metres(needed)} {span}, and there is {metres(gap.room)}"
    }
  }
}

fn holdup(reason: Holdup) -> Text {
  match reason {
    :no_level(gauge) => blockage(:no_level(gauge))
    :higher_water(need) => reading_needed(need, "higher")
    :lower_water(need) => reading_needed(need, "lower")
  }
}

fn reading_needed(need: waiting.Need, direction: Str) -> Text {
  reading = "{need.gauge} at {metres(need.reading)} or {direction}"
  "{need.place} needs {reading}, with {tonnes(need.ballast)} of ballast"
}
