// Works out the way ahead for RANGE, PLAN and the advice, and has wording.stet put it into words.
// An inquiry and a voyage differ only in how they find the trip.
import ./cargo
import ./plan { Load, Step, Verdict }
import ./reply { Refusal, Reply }
import ./trip { MissedStop, Trip }
import ./units { Kilograms, Name }
import ./waiting
import ./wording

// Returns a route's line in the reply to RANGE. Under way, it also judges the cargo on board.
pub fn range_line(route: Name, trip: Trip, on_board: Kilograms?) -> Text {
  match on_board {
    some(weight) => {
      (range, fit) = cargo.fit(trip, weight)
      "{route}: {wording.limits(range)}; {wording.fit(fit)}"
    }
    none => "{route}: {wording.limits(cargo.cargo_range(trip))}"
  } catch reason {
    "{route}: no range: {wording.blockage(reason)}"
  }
}

// A route that misses a stop has no trip. RANGE gives it this line, and a load on it is refused.
pub fn line_for_missed(route: Name, stop: MissedStop) -> Text {
  "{route}: no range: it {wording.missed(stop)}"
}

pub fn refusal_for_missed(route: Name, stop: MissedStop) -> Refusal {
  Refusal(:load, "{route} {wording.missed(stop)}")
}

pub fn plan_reply(trip: Trip, load: Load, word_verdict: fn(Verdict) -> Text) -> Reply {
  plan.check_load(trip.boat, trip.drops, load)
  Reply {
    details: leg_lines(trip, plan.steps_for(trip, load)),
    summary: word_verdict(plan.verdict(trip, load)),
  }
}

// Returns a line for each leg, with the reasons under any that can't be sailed.
pub fn leg_lines(trip: Trip, steps: [Step]) -> List<Text> {
  var lines = List<Text>()
  for i, step in steps {
    leg = trip.legs[i]
    start = wording.leg_start(leg, trip.drop_before(leg), step.cargo)
    if step.setting is some(setting) {
      lines.push("{start}, {wording.ballast(step.ballast, setting)}{wording.wheelhouse(setting)}")
    } else {
      outlook = waiting.outlook(trip.boat, trip.levels, leg, step.cargo)
      lines.append(wording.blocked_leg(start, leg, outlook))
    }
  }

  lines
}
