// Runs the commands of one connection, which is either making an inquiry or following a voyage.
import ./advice
import ./chart { Chart }
import ./inquiry { Inquiry }
import ./logbook
import ./protocol { Command }
import ./reply { Refusal, Reply }
import ./underway { Underway }
import ./wording

pub type Session { source: u64, inquiry: Inquiry, voyage: logbook.Key? = none }

pub fn Session.new(source: u64) -> Session { Session { source, inquiry: Inquiry() } }

pub fn Session.greeting(self) -> Reply {
  Reply {
    details: ["Barge Load and Clearance, in metres and tonnes. HELP lists the commands."],
    summary: @inquiry.prompt(),
  }
}

pub fn Session.run(edit self, waterways: Chart, command: Command) -> Reply {
  match command {
    :voyages => Reply {
      details: waterways.voyages.values().flat_map(voyage => voyage.describe_routes()),
      summary: waterways.voyages.size.with_noun("voyage", "voyages"),
    }
    :help => Reply { details: protocol.help(), summary: "numbers take up to three decimals" }
    :quit => Reply { summary: "goodbye" }
    :resume(code) => @resume(waterways, logbook.key_for(code))
    :confirm(route, load) if @voyage is none => @begin(waterways, @inquiry.confirm(route, load))
    else => match @voyage {
      some(key) => @follow(waterways, key, command)
      none => @inquiry.run(waterways, command, Clock.now())
    }
  }
}

fn Session.begin(edit self, waterways: Chart, sailing: Underway) -> Reply {
  code = logbook.new_code()
  key = logbook.key_for(code)
  logbook.begin(key, sailing, @source)
  @voyage = key

  first = advice.advise(sailing, waterways, Clock.now())
  Reply { ..first, details: ["confirmed: to come back, send RESUME {code}"] + first.details }
}

fn Session.resume(edit self, waterways: Chart, key: logbook.Key) -> Reply {
  sailing = logbook.find(key)
  @voyage = key
  advice.advise(sailing, waterways, Clock.now())
}

fn Session.follow(edit self, waterways: Chart, key: logbook.Key, command: Command) -> Reply {
  match command {
    :report(report) => advice.advise(logbook.record(key, waterways, report), waterways, Clock.now())
    :advice => advice.advise(logbook.find(key), waterways, Clock.now())
    :show => wording.voyage(logbook.find(key), waterways)
    :finish => {
      logbook.finish(key)
      self = Session(@source)  // The old inquiry's levels are out of date by now.
      Reply { details: ["the voyage has ended"], summary: @inquiry.prompt() }
    }
    else => fail Refusal(:mode, "that's for an inquiry, so FINISH this voyage or connect again")
  }
}
