// Runs the commands of one connection, which is either making an inquiry or following a voyage.
import server/saved_state
import ./advice
import ./chart { Chart }
import ./doubt { Doubts, Figure, Weighing }
import ./inquiry { Inquiry }
import ./logbook
import ./protocol { Command }
import ./replan
import ./reply { Refusal, Reply }
import ./underway { Underway }
import ./units { Name }
import ./wording

// The voyage that a connection follows. Its name never changes, and is kept here too so that
// refusing a line needn't wait for the logbook.
type Followed { key: logbook.Key, voyage_name: Name }

pub type Session {
  source: u64,
  inquiry: Inquiry,
  followed: Followed? = none,
  doubts: Doubts = Doubts(),  // about the voyage that it follows, or else the inquiry
}

pub fn Session.new(source: u64) -> Session {
  claim result.followed is none

  Session { source, inquiry: Inquiry() }
}

pub fn Session.greeting(self) -> Reply {
  Reply {
    details: ["Barge Load and Clearance, in metres and tonnes. HELP lists the commands."],
    summary: @inquiry.prompt(),
  }
}

// Every line comes through here, so a report is left in doubt whichever step refuses it.
pub fn Session.answer(edit self, waterways: Chart, line: [u8]) -> Reply {
  // A refusal changes just the doubts that the line leaves, and those only to :refused.
  claim if fails {
    is_unknown = fails Refusal { reason: :unknown, .. }
    left = if old @followed is some(followed) {
      doubt.left_under_way(line, is_unknown, waterways.voyages.get(followed.voyage_name))
    } else {
      doubt.left_in_inquiry(line, (old @inquiry).voyage)
    }

    every figure: Figure {
      @doubts.causes.get(figure)
        == if left.has(figure) { :refused } else { (old @doubts).causes.get(figure) }
    }
  }

  // No refusal reorders the doubts, forgets a draught, or changes the inquiry or the voyage held.
  claim if fails {
    @doubts.causes.keys().starts_with((old @doubts).causes.keys())
  }

  claim if fails { @doubts.weighing == (old @doubts).weighing }
  claim if fails { identical(self, Session { ..old self, doubts: @doubts }) }

  // A line that's accepted has just the answer and the effect of its command.
  claim if succeeds {
    any Session.run(left, _, _) returned given { identical(left, self) and given == result }
  }

  @run(waterways, protocol.parse(line)) catch e {
    is_unknown = e is Refusal(refusal) and refusal.reason is :unknown
    @doubts.note_refused(@doubts_left_by(waterways, line, is_unknown))
    fail e
  }
}

fn Session.doubts_left_by(self, waterways: Chart, line: [u8], is_unknown: Bool) -> List<Figure> {
  match @followed {
    some(followed) =>
      doubt.left_under_way(line, is_unknown, waterways.voyages.get(followed.voyage_name))
    none => doubt.left_in_inquiry(line, @inquiry.voyage)
  }
}

fn Session.run(edit self, waterways: Chart, command: Command) -> Reply {
  spec held = (old @followed)?.key

  claim if fails { identical(self, old self) }

  // A connection comes to hold a voyage only by sending its code, or by beginning it.
  claim if @followed?.key != held and @followed?.key is some(key) {
    match command {
      :resume(code) => key == logbook.key_for(code)
      :confirm(_, _) => any logbook.new_code() returned code { key == logbook.key_for(code) }
      else => false
    }
  }

  claim if succeeds and command is :resume(code) { @followed?.key == logbook.key_for(code) }

  // It reads no other voyage, and changes that one only as the command says.
  claim before logbook.find(key) {
    if command is :resume(code) { key == logbook.key_for(code) } else { held == key }
  }

  claim before logbook.record(key, _, report, doubts) {
    held == key and command is :report(sent) and sent == report and identical(doubts, old @doubts)
  }

  claim before logbook.finish(key) { held == key and command is :finish }
  claim before logbook.begin(key, sailing, _) {
    (any logbook.new_code() returned code { key == logbook.key_for(code) })
      and command is :confirm(route, load)
      and identical(sailing, (old @inquiry).confirm(route, load, old @doubts))
  }

  claim never uses saved_state.Store except [
    logbook.find,
    logbook.begin,
    logbook.record,
    logbook.finish,
  ]

  // A load or a report is answered only once it's saved, and advice is about what's saved.
  claim if succeeds and command is :confirm(_, _) { logbook.begin returned _ }
  claim if succeeds and command is :report(_) and held is not none { logbook.record returned _ }
  claim before advice.advise(sailing, _, _, _) {
    match command {
      :confirm(_, _) => any logbook.begin(_, saved, _) returned _ { identical(saved, sailing) }
      :report(_) => any logbook.record(_, _, _, _) returned saved { identical(saved, sailing) }
      else => any logbook.find(_) returned saved { identical(saved, sailing) }
    }
  }

  // RANGE and PLAN are about what's saved too, and know of this connection's doubts.
  claim before replan.ranges(sailing, doubts, _) {
    identical(doubts, old @doubts)
      and any logbook.find(_) returned saved { identical(saved, sailing) }
  }

  claim before replan.preview(sailing, doubts, _, _, _) {
    identical(doubts, old @doubts)
      and any logbook.find(_) returned saved { identical(saved, sailing) }
  }

  // Under way, the reply's last line is that of the advice.
  claim if succeeds and @followed is not none {
    if command is :confirm(_, _) | :resume(_) | :report(_) | :advice {
      any advice.advise(_, doubts, _, _) returned answer {
        result.summary == answer.summary and identical(doubts, @doubts)
      }
    }
  }

  // While the inquiry lasts, or the connection holds the same voyage, only a report of that figure
  // ends a doubt. The only accepted line that begins one is a BALLAST that the last draught didn't
  // allow for.
  claim if succeeds {
    every figure: Figure {
      is_kept = @followed?.key == held
        and (old @doubts).causes.has(figure)
        and not figure.is_settled_by(command)
      is_begun = figure is :cargo
        and held is not none
        and command is :report(:ballast(weight))
        and (old @doubts).weighing is some(last)
        and last.ballast != weight
        and any logbook.record(_, _, _, _) returned saved { saved.berth == last.berth }
      match @doubts.causes.get(figure) {
        some(cause) if is_kept => (old @doubts).causes.get(figure) == cause
        some(cause) => is_begun and cause is :ballast_changed
        none => not is_kept and not is_begun
      }
    }
  }

  // A draught is remembered as it was saved, until the next report of the cargo or another voyage.
  claim if succeeds {
    match command {
      :report(:draught(_)) => any logbook.record(_, _, _, _) returned saved {
        @doubts.weighing == Weighing { berth: saved.berth, ballast: saved.load.ballast }
      }
      :report(:cargo(_)) => @doubts.weighing is none
      else => @doubts.weighing == if @followed?.key == held { (old @doubts).weighing } else { none }
    }
  }

  // In an inquiry, no voyage is begun and no load is worked out while a doubt counts.
  claim before logbook.begin(_, _, _) { not (old @inquiry).is_held_up_by(old @doubts) }
  claim if succeeds and held is none and command is :range | :plan(_, _) {
    not (old @inquiry).is_held_up_by(old @doubts)
  }

  // Whatever the command, the boat is never sent on while a figure is in doubt.
  claim if succeeds and @followed is not none and not @doubts.is_empty() {
    not result.summary.starts_with("GO")
  }

  match command {
    :voyages => Reply {
      details: waterways.voyages.values().flat_map(voyage => wording.routes(voyage)),
      summary: waterways.voyages.size.with_noun("voyage", "voyages"),
    }
    :help => Reply { details: protocol.help(), summary: "numbers take up to three decimals" }
    :quit => Reply { summary: "goodbye", is_last: true }
    :resume(code) => @resume(waterways, logbook.key_for(code))
    :confirm(route, load) if @followed is none =>
      @begin(waterways, @inquiry.confirm(route, load, @doubts))
    else => match @followed {
      some(followed) => @follow(waterways, followed.key, command)
      none => @inquire(waterways, command)
    }
  }
}

fn Session.inquire(edit self, waterways: Chart, command: Command) -> Reply {
  answer = @inquiry.run(waterways, command, @doubts, Clock.now())
  @doubts.settle(command)
  answer
}

fn Session.begin(edit self, waterways: Chart, sailing: Underway) -> Reply {
  code = logbook.new_code()
  key = logbook.key_for(code)
  logbook.begin(key, sailing, @source)
  @take_up(key, sailing)

  first = @advise(waterways, sailing)
  Reply { ..first, details: ["confirmed: to come back, send RESUME {code}"] + first.details }
}

fn Session.resume(edit self, waterways: Chart, key: logbook.Key) -> Reply {
  claim @followed?.key == if succeeds { key } else { (old @followed)?.key }

  sailing = logbook.find(key)
  if @followed?.key != key { @take_up(key, sailing) }
  @advise(waterways, sailing)
}

fn Session.take_up(edit self, key: logbook.Key, sailing: Underway) {
  @followed = Followed { key, voyage_name: sailing.voyage_name }
  @doubts = Doubts()
}

fn Session.follow(edit self, waterways: Chart, key: logbook.Key, command: Command) -> Reply {
  match command {
    :report(report) => {
      sailing = logbook.record(key, waterways, report, @doubts)
      @doubts.note_saved(report, sailing)
      answer = @advise(waterways, sailing)
      Reply { ..answer, details: wording.receipt(report, sailing) + answer.details }
    }
    :advice => @advise(waterways, logbook.find(key))
    :range => replan.ranges(logbook.find(key), @doubts, waterways)
    :plan(route, load) => replan.preview(logbook.find(key), @doubts, waterways, route, load)
    :show => logbook.find(key).show(waterways)
    :finish => {
      logbook.finish(key)
      self = Session(@source)  // The old inquiry's levels are out of date by now.
      Reply { details: ["the voyage has ended"], summary: @inquiry.prompt() }
    }
    else => fail Refusal(:mode, "that's for an inquiry, so FINISH this voyage or connect again")
  }
}

fn Session.advise(self, waterways: Chart, sailing: Underway) -> Reply {
  advice.advise(sailing, @doubts, waterways, Clock.now())
}
