// Runs the commands of one connection, which is either making an inquiry or following a voyage.
import server/saved_state
import ./advice
import ./chart { Chart }
import ./doubt { Figure }
import ./inquiry { Inquiry }
import ./logbook
import ./protocol { Command }
import ./replan
import ./reply { Refusal, Reply }
import ./underway { Report, Underway }
import ./units { Kilograms, Name }
import ./wording

// Where a draught was read, and the ballast that was subtracted from its weight.
data Weighing { berth: Name, ballast: Kilograms }

// The voyage that a connection follows. Its name never changes, and is kept here too so that
// refusing a line needn't wait for the logbook.
type Followed {
  key: logbook.Key,
  voyage: Name,
  doubts: List<Figure> = [],   // oldest first
  weighing: Weighing? = none,  // if the last cargo that this connection reported was a draught
}

fn Followed.new(key: logbook.Key, sailing: Underway) -> Followed {
  Followed { key, voyage: sailing.voyage }
}

// Returns the figures that are in doubt if this line is refused.
fn Followed.figures_in(self, waterways: Chart, line: [u8]) -> List<Figure> {
  meant: List<Figure> = match protocol.figure_in(line) {
    some(named) => [named]
    none if protocol.is_unknown_with_digit(line) => [:ballast, :cargo, :level(none)]
    none => []
  }

  meant.filter_map(figure => match figure {
    :boat(_) => none  // It's fixed, so nothing could end that doubt.
    :level(_) => figure.on_voyage((try waterways.voyages.get(@voyage)).gauges())
    else => figure
  })
}

// Brings the doubts up to date with a report that was accepted, and left the voyage as `saved`.
fn Followed.accept(edit self, report: Report, saved: Underway) {
  @doubts.retain(figure => not figure.is_settled_by(:report(report)))
  match report {
    :cargo(_) => @weighing = none
    :draught(_) => @weighing = Weighing { berth: saved.berth, ballast: saved.load.ballast }
    :ballast(weight) => {
      if @weighing is some(last) and last.berth == saved.berth and last.ballast != weight {
        @doubts.push_unique(:cargo_by_draught)
      }
    }
    :level(_, _) | :unload(_, _) | :at(_) | :divert(_) => {}
  }
}

pub type Session { source: u64, inquiry: Inquiry, voyage: Followed? = none }

fn Session.doubts(self) -> [Figure] {
  if @voyage is some(followed) { followed.doubts } else { [] }
}

pub fn Session.new(source: u64) -> Session {
  claim result.voyage is none

  Session { source, inquiry: Inquiry() }
}

pub fn Session.greeting(self) -> Reply {
  Reply {
    details: ["Barge Load and Clearance, in metres and tonnes. HELP lists the commands."],
    summary: @inquiry.prompt(),
  }
}

// Every line comes through here, so a report is left in doubt whichever step refuses it.
pub fn Session.answer(edit self, waterways: Chart, line: [u8]) -> Reply {
  claim if fails and old @voyage is some(followed) {
    every figure in followed.figures_in(waterways, line) { @doubts().has(figure) }
  }

  claim if fails and old @voyage is none and (old @inquiry).figure_in(line) is some(figure) {
    @inquiry.doubts.has(figure)
  }

  // No refusal ends a doubt, forgets a draught, or changes which voyage the connection holds.
  claim if fails { @voyage?.weighing == (old @voyage)?.weighing }
  claim if fails { @inquiry.doubts.starts_with(old @inquiry.doubts) }
  claim if fails {
    @voyage?.key == (old @voyage)?.key and @doubts().starts_with((old self).doubts())
  }

  // A line that's accepted has just the answer and the effect of its command.
  claim if succeeds {
    any Session.run(left, _, _) returned given { identical(left, self) and given == result }
  }

  @run(waterways, protocol.parse(line)) catch e {
    if edit @voyage is some(followed) {
      for figure in followed.figures_in(waterways, line) { followed.doubts.push_unique(figure) }
    } else {
      @inquiry.note_refusal(line)
    }

    fail e
  }
}

fn Session.run(edit self, waterways: Chart, command: Command) -> Reply {
  spec held = (old @voyage)?.key

  claim if fails { identical(self, old self) }

  // A connection comes to hold a voyage only by sending its code, or by beginning it.
  claim if @voyage?.key != held and @voyage?.key is some(key) {
    match command {
      :resume(code) => key == logbook.key_for(code)
      :confirm(_, _) => any logbook.new_code() returned code { key == logbook.key_for(code) }
      else => false
    }
  }

  claim if succeeds and command is :resume(code) { @voyage?.key == logbook.key_for(code) }

  // It reads no other voyage, and changes that one only as the command says.
  claim before logbook.find(key) {
    if command is :resume(code) { key == logbook.key_for(code) } else { held == key }
  }

  claim before logbook.record(key, _, report, doubts) {
    held == key and command is :report(sent) and sent == report and doubts == (old self).doubts()
  }

  claim before logbook.finish(key) { held == key and command is :finish }
  claim before logbook.begin(key, sailing, _) {
    (any logbook.new_code() returned code { key == logbook.key_for(code) })
      and command is :confirm(route, load)
      and identical(sailing, (old @inquiry).confirm(route, load))
  }

  claim never uses saved_state.Store except [
    logbook.find,
    logbook.begin,
    logbook.record,
    logbook.finish,
  ]

  // A load or a report is answered only once it's saved, and advice is about what's saved.
  claim if succeeds and command is :confirm(_, _) { logbook.begin returned _ }
  claim if succeeds and command is :report(_) and held is not none { logbook.record returned _ }
  claim before advice.advise(sailing, _, _, _) {
    match command {
      :confirm(_, _) => any logbook.begin(_, saved, _) returned _ { identical(saved, sailing) }
      :report(_) => any logbook.record(_, _, _, _) returned saved { identical(saved, sailing) }
      else => any logbook.find(_) returned saved { identical(saved, sailing) }
    }
  }

  // RANGE and PLAN are about what's saved too, and know of this connection's doubts.
  claim before replan.ranges(sailing, doubts, _) {
    doubts == (old self).doubts()
      and any logbook.find(_) returned saved { identical(saved, sailing) }
  }

  claim before replan.preview(sailing, doubts, _, _, _) {
    doubts == (old self).doubts()
      and any logbook.find(_) returned saved { identical(saved, sailing) }
  }

  // Under way, the reply's last line is that of the advice.
  claim if succeeds and @voyage is not none {
    if command is :confirm(_, _) | :resume(_) | :report(_) | :advice {
      any advice.advise(_, doubts, _, _) returned answer {
        result.summary == answer.summary and doubts == @doubts()
      }
    }
  }

  // While the connection holds the same voyage, only a report of that figure ends a doubt. The only
  // accepted line that begins one is a BALLAST that the last draught didn't allow for.
  claim if succeeds {
    every figure: Figure {
      is_kept = @voyage?.key == held
        and (old self).doubts().has(figure)
        and not figure.is_settled_by(command)
      is_begun = figure is :cargo_by_draught
        and command is :report(:ballast(weight))
        and (old @voyage)?.weighing is some(last)
        and last.ballast != weight
        and any logbook.record(_, _, _, _) returned saved { saved.berth == last.berth }
      @doubts().has(figure) == (is_kept or is_begun)
    }
  }

  // A draught is remembered as it was saved, until the next report of the cargo or another voyage.
  claim if succeeds and @voyage is some(followed) {
    match command {
      :report(:draught(_)) => any logbook.record(_, _, _, _) returned saved {
        followed.weighing == Weighing { berth: saved.berth, ballast: saved.load.ballast }
      }
      :report(:cargo(_)) => followed.weighing is none
      else => followed.weighing == if followed.key == held { (old @voyage)?.weighing } else { none }
    }
  }

  // While an inquiry lasts, only that figure ends a doubt, and no voyage is begun while one counts.
  claim if succeeds and held is none and @voyage is none {
    every figure: Figure {
      @inquiry.doubts.has(figure)
        == ((old @inquiry).doubts.has(figure) and not figure.is_settled_by(command))
    }
  }

  claim before logbook.begin(_, _, _) { not (old @inquiry).is_in_doubt() }
  claim if succeeds and held is none and command is :range | :plan(_, _) {
    not (old @inquiry).is_in_doubt()
  }

  // Whatever the command, the boat is never sent on while a figure is in doubt.
  claim if succeeds and not @doubts().is_empty() { not result.summary.starts_with("GO") }

  match command {
    :voyages => Reply {
      details: waterways.voyages.values().flat_map(voyage => voyage.describe_routes()),
      summary: waterways.voyages.size.with_noun("voyage", "voyages"),
    }
    :help => Reply { details: protocol.help(), summary: "numbers take up to three decimals" }
    :quit => Reply { summary: "goodbye", is_last: true }
    :resume(code) => @resume(waterways, logbook.key_for(code))
    :confirm(route, load) if @voyage is none => @begin(waterways, @inquiry.confirm(route, load))
    else => match @voyage {
      some(followed) => @follow(waterways, followed.key, command)
      none => @inquiry.run(waterways, command, Clock.now())
    }
  }
}

fn Session.begin(edit self, waterways: Chart, sailing: Underway) -> Reply {
  code = logbook.new_code()
  key = logbook.key_for(code)
  logbook.begin(key, sailing, @source)
  @voyage = Followed(key, sailing)

  first = @advise(waterways, sailing)
  Reply { ..first, details: ["confirmed: to come back, send RESUME {code}"] + first.details }
}

fn Session.resume(edit self, waterways: Chart, key: logbook.Key) -> Reply {
  sailing = logbook.find(key)
  if @voyage?.key != key { @voyage = Followed(key, sailing) }
  @advise(waterways, sailing)
}

fn Session.follow(edit self, waterways: Chart, key: logbook.Key, command: Command) -> Reply {
  match command {
    :report(report) => {
      sailing = logbook.record(key, waterways, report, @doubts())
      if edit @voyage is some(followed) { followed.accept(report, sailing) }
      answer = @advise(waterways, sailing)
      Reply { ..answer, details: wording.receipt(report, sailing) + answer.details }
    }
    :advice => @advise(waterways, logbook.find(key))
    :range => replan.ranges(logbook.find(key), @doubts(), waterways)
    :plan(route, load) => replan.preview(logbook.find(key), @doubts(), waterways, route, load)
    :show => wording.voyage(logbook.find(key), waterways)
    :finish => {
      logbook.finish(key)
      self = Session(@source)  // The old inquiry's levels are out of date by now.
      Reply { details: ["the voyage has ended"], summary: @inquiry.prompt() }
    }
    else => fail Refusal(:mode, "that's for an inquiry, so FINISH this voyage or connect again")
  }
}

fn Session.advise(self, waterways: Chart, sailing: Underway) -> Reply {
  advice.advise(sailing, @doubts(), waterways, Clock.now())
}
