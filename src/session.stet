// Runs the commands of one connection, which is either making an inquiry or following a voyage.
import server/saved_state
import ./advice
import ./chart { Chart }
import ./inquiry { Inquiry }
import ./logbook
import ./protocol { Command }
import ./reply { Refusal, Reply }
import ./underway { Underway }
import ./wording

pub type Session { source: u64, inquiry: Inquiry, voyage: logbook.Key? = none }

pub fn Session.new(source: u64) -> Session {
  claim result.voyage is none

  Session { source, inquiry: Inquiry() }
}

pub fn Session.greeting(self) -> Reply {
  Reply {
    details: ["Barge Load and Clearance, in metres and tonnes. HELP lists the commands."],
    summary: @inquiry.prompt(),
  }
}

pub fn Session.run(edit self, waterways: Chart, command: Command) -> Reply {
  spec held = old @voyage

  // A connection comes to hold a voyage only by sending its code, or by beginning it.
  claim if @voyage != held and @voyage is some(key) {
    match command {
      :resume(code) => key == logbook.key_for(code)
      :confirm(_, _) => any logbook.new_code() returned code { key == logbook.key_for(code) }
      else => false
    }
  }

  claim if succeeds and command is :resume(code) { @voyage == logbook.key_for(code) }

  // It reads no other voyage, and changes that one only as the command says.
  claim before logbook.find(key) {
    if command is :resume(code) { key == logbook.key_for(code) } else { held == key }
  }

  claim before logbook.record(key, _, report) {
    held == key and command is :report(sent) and sent == report
  }

  claim before logbook.finish(key) { held == key and command is :finish }
  claim before logbook.begin(key, sailing, _) {
    (any logbook.new_code() returned code { key == logbook.key_for(code) })
      and command is :confirm(route, load)
      and identical(sailing, (old @inquiry).confirm(route, load))
  }

  claim never uses saved_state.Store except [
    logbook.find,
    logbook.begin,
    logbook.record,
    logbook.finish,
  ]

  // A load or a report is answered only once it's saved, and advice is about what's saved.
  claim if succeeds and command is :confirm(_, _) { logbook.begin returned _ }
  claim if succeeds and command is :report(_) and held is not none { logbook.record returned _ }
  claim before advice.advise(sailing, _, _) {
    match command {
      :confirm(_, _) => any logbook.begin(_, saved, _) returned _ { identical(saved, sailing) }
      :report(_) => any logbook.record(_, _, _) returned saved { identical(saved, sailing) }
      else => any logbook.find(_) returned saved { identical(saved, sailing) }
    }
  }

  // Under way, the reply's last line is that of the advice.
  claim if succeeds and @voyage is not none {
    if command is :confirm(_, _) | :resume(_) | :report(_) | :advice {
      any advice.advise(_, _, _) returned answer { result.summary == answer.summary }
    }
  }

  match command {
    :voyages => Reply {
      details: waterways.voyages.values().flat_map(voyage => voyage.describe_routes()),
      summary: waterways.voyages.size.with_noun("voyage", "voyages"),
    }
    :help => Reply { details: protocol.help(), summary: "numbers take up to three decimals" }
    :quit => Reply { summary: "goodbye" }
    :resume(code) => @resume(waterways, logbook.key_for(code))
    :confirm(route, load) if @voyage is none => @begin(waterways, @inquiry.confirm(route, load))
    else => match @voyage {
      some(key) => @follow(waterways, key, command)
      none => @inquiry.run(waterways, command, Clock.now())
    }
  }
}

fn Session.begin(edit self, waterways: Chart, sailing: Underway) -> Reply {
  code = logbook.new_code()
  key = logbook.key_for(code)
  logbook.begin(key, sailing, @source)
  @voyage = key

  first = advice.advise(sailing, waterways, Clock.now())
  Reply { ..first, details: ["confirmed: to come back, send RESUME {code}"] + first.details }
}

fn Session.resume(edit self, waterways: Chart, key: logbook.Key) -> Reply {
  sailing = logbook.find(key)
  @voyage = key
  advice.advise(sailing, waterways, Clock.now())
}

fn Session.follow(edit self, waterways: Chart, key: logbook.Key, command: Command) -> Reply {
  match command {
    :report(report) => advice.advise(logbook.record(key, waterways, report), waterways, Clock.now())
    :advice => advice.advise(logbook.find(key), waterways, Clock.now())
    :show => wording.voyage(logbook.find(key), waterways)
    :finish => {
      logbook.finish(key)
      self = Session(@source)  // The old inquiry's levels are out of date by now.
      Reply { details: ["the voyage has ended"], summary: @inquiry.prompt() }
    }
    else => fail Refusal(:mode, "that's for an inquiry, so FINISH this voyage or connect again")
  }
}
