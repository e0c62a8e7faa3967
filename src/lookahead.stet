// Works out the way ahead for RANGE, PLAN and the advice, and has wording.stet put it into words.
// An inquiry and a voyage differ only in how they find the trip.
import ./cargo
import ./plan { Load, Step, Verdict }
import ./reply { Refusal, Reply }
import ./trip { MissedStop, Trip }
import ./units { Kilograms, Name }
import ./waiting
import ./wording

// Returns a route's line in the reply to RANGE. Under way, it also judges the cargo on board.
pub fn range_line(
  route: Name,
  on_board: Kilograms?,
  find_trip: fn() -> Trip fails MissedStop,
) -> Text {
  trip = find_trip() catch stop { return "{route}: no range: it {wording.missed(stop)}" }
  "{route}: {range_on(trip, on_board)}"
}

pub fn range_on(trip: Trip, on_board: Kilograms?) -> Text {
  match on_board {
    some(weight) => {
      (range, fit) = cargo.fit(trip, weight)
      "{wording.limits(range)}; {wording.fit(fit)}"
    }
    none => wording.limits(cargo.cargo_range(trip))
  } catch reason {
    "no range: {wording.blockage(reason)}"
  }
}

// A load can't be tried on a route that misses a stop.
pub fn refusal_for(route: Name, stop: MissedStop) -> Refusal {
  Refusal(:load, "{route} {wording.missed(stop)}")
}

pub fn plan_reply(trip: Trip, load: Load, word_verdict: fn(Verdict) -> Text) -> Reply {
  plan.check_load(trip.boat, trip.drops, load)
  Reply {
    details: leg_lines(trip, plan.steps_for(trip, load)),
    summary: word_verdict(plan.verdict(trip, load)),
  }
}

// Returns a line for each leg, with the reasons under any that can't be sailed.
pub fn leg_lines(trip: Trip, steps: [Step]) -> List<Text> {
  var lines = List<Text>()
  for i, step in steps {
    leg = trip.legs[i]
    start = wording.leg_start(leg, trip.drop_before(leg), step.cargo)
    if step.setting is some(setting) {
      lines.push("{start}, {wording.ballast(step.ballast, setting)}{wording.wheelhouse(setting)}")
    } else {
      outlook = waiting.outlook(trip.boat, trip.levels, leg, step.cargo)
      lines.append(wording.blocked_leg(start, leg, outlook))
    }
  }

  lines
}
