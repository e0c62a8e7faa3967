// What a skipper who is under way should do next.
import ./cargo { can_sail }
import ./chart { Chart, gauges_on }
import ./clearance { clears_leg }
import ./doubt { Doubts }
import ./lookahead
import ./plan { Load, Setting, Step, is_safe, keeps_margins }
import ./reply { Reply }
import ./trip { Trip }
import ./underway { Underway }
import ./units { Kilograms, Name, tonnes }
import ./waiting { is_barred }
import ./wording

type Move = unload(Kilograms) | wait | stop | adjust(Setting) | go(Setting)

fn next_move(trip: Trip, load: Load) -> Move {
  require trip.legs.size >= 1

  spec leg = trip.legs[0]
  spec weight = load.cargo + load.ballast
  spec is_ready =
    load.ballast <= trip.boat.tanks and clears_leg(trip.boat, trip.levels, leg, weight)

  // The boat is only sent on if it keeps its margins just as it is.
  claim if result is :go(setting) {
    keeps_margins(trip.boat, trip.levels, leg, weight, setting.lower_at)
  }

  claim if result is :adjust(setting) { is_safe(setting, trip.boat, trip.levels, leg, load.cargo) }

  claim if trip.drop_before(leg) > 0 { result == :unload(trip.drop_before(leg)) }

  // It's never held back without need.
  claim if trip.drop_before(leg) == 0 {
    (result is :go(_)) == is_ready
      and (result is :wait | :stop) == not can_sail(trip.boat, trip.levels, leg, load.cargo)
  }

  // It's never left to wait for a leg that no level will open, or stopped at any other.
  claim if result is :wait | :stop { (result is :stop) == is_barred(trip.boat, leg) }

  drop = trip.drop_before(trip.legs[0])
  if drop > 0 { return :unload(drop) }
  setting = plan.setting_for(trip.boat, trip.levels, trip.legs[0], load.cargo)
    else return if waiting.is_hopeless(trip.boat, trip.legs[0]) { :stop } else { :wait }
  if setting.allows(load.ballast) { :go(setting) } else { :adjust(setting) }
}

// The boat, as it was last reported, has nothing to unload and clears the leg from its berth.
spec fn may_go_on(sailing: Underway, waterways: Chart) -> Bool {
  leg = sailing.legs_ahead(waterways)?.first() else return false
  sailing.is_on_chart(waterways)
    and (sailing.drops.get(sailing.berth) else 0) == 0
    and sailing.load.ballast <= sailing.boat.tanks
    and clears_leg(sailing.boat, sailing.levels, leg, sailing.load.cargo + sailing.load.ballast)
}

// The words are spelled out here, so that a slip in wording.stet can't change the claim too.
spec fn says_go(summary: Str, berth: Name, lower_at: [Name]) -> Bool {
  if lower_at.is_empty() { return summary.starts_with("GO to {berth}") }
  summary.starts_with("GO to {berth}, lower the wheelhouse for {lower_at.join(" and ")}")
}

pub fn advise(sailing: Underway, doubts: Doubts, waterways: Chart, now: Moment) -> Reply {
  claim result.summary.starts_with("GO") == (doubts.is_empty() and may_go_on(sailing, waterways))
  claim if result.summary.starts_with("ADJUST") { doubts.is_empty() }

  // GO names that leg's end, and each place where the margin above needs the wheelhouse down.
  claim if result.summary.starts_with("GO") {
    sailing.legs_ahead(waterways)?.first() is some(leg) and any setting: Setting {
      keeps_margins(
        sailing.boat,
        sailing.levels,
        leg,
        sailing.load.cargo + sailing.load.ballast,
        setting.lower_at,
      ) and says_go(result.summary, leg.to, setting.lower_at)
    }
  }

  // A gauge with no level is never taken to be favorable.
  claim if result.summary.starts_with("GO") {
    sailing.legs_ahead(waterways)?.first() is some(leg)
      and every obstacle in leg.obstacles { sailing.levels.has(obstacle.gauge) }
  }

  // The boat has arrived only at the destination that was confirmed, if its voyage kept that.
  claim if result.summary.starts_with("ARRIVED") and sailing.destination is some(confirmed) {
    sailing.berth == confirmed and result.summary.starts_with("ARRIVED at {confirmed},")
  }

  load = sailing.load
  position = wording.position(sailing)
  trip = sailing.ahead(waterways) else return Reply {
    details: [position],
    summary: "WAIT: the chart has changed, and no longer has this route with these stops",
  }

  leg = trip.legs.first() else return Reply {
    details: [position],
    summary: "ARRIVED at {sailing.berth}, and FINISH ends the voyage",
  }

  steps = plan.steps_for(trip, load)
  details = [position] + lookahead.leg_lines(trip, steps) + oldest_level(trip, now)
  move = next_move(trip, load)
  if move is :go(_) | :adjust(_) and not doubts.is_empty() {
    return Reply { details, summary: "WAIT at {leg.from}: {doubts.request()}" }
  }

  action = match move {
    :unload(weight) => "UNLOAD {tonnes(weight)} at {leg.from}, and report CARGO"
    :wait => "WAIT at {leg.from}"
    :stop => "STOP {wording.dead_end(leg)}"
    :adjust(setting) => "ADJUST: {wording.ballast(load.ballast, setting)}, and report BALLAST"
    :go(setting) => "GO to {leg.to}{wording.wheelhouse(setting)}"
  }

  // After unloading, the first leg is still to come.
  later = stops_ahead(trip, steps, from: if move is :unload(_) { 0 } else { 1 })
  Reply {
    details,
    summary: if later.is_empty() { action } else { "{action}; then {later.join(", ")}" },
  }
}

fn stops_ahead(trip: Trip, steps: [Step], from: Size) -> List<Text> {
  var stops = List<Text>()
  for i in from..steps.size {
    leg = trip.legs[i]
    match steps[i].setting {
      none if waiting.is_hopeless(trip.boat, leg) => stops.push("stop {wording.dead_end(leg)}")
      none => stops.push("wait at {leg.from}")
      some(setting) => if not setting.allows(steps[i].ballast) {
        stops.push("adjust ballast at {leg.from}")
      }
    }
  }

  stops
}

// Levels don't expire, so the skipper is shown how stale they may be.
fn oldest_level(trip: Trip, now: Moment) -> List<Text> {
  known = gauges_on(trip.legs)
    .filter_map(gauge => trip.levels.get(gauge).map(level => (gauge, level.given_at)))
  (gauge, given_at) = known.min_by(((_, at)) => at) else return []
  minutes = max((now - given_at).seconds() / 60, 0)  // The machine's clock may have been set back.
  ["oldest level ahead: {gauge}, given {minutes / 60} h {minutes % 60} min ago"]
}
