// Runs the commands of one connection.
import ./chart { Chart }
import ./inquiry { Inquiry }
import ./protocol { Command }
import ./reply { Reply }

pub type Session { inquiry: Inquiry }

pub fn Session.new() -> Session { Session { inquiry: Inquiry() } }

pub fn Session.greeting(self) -> Reply {
  Reply {
    details: ["Barge Load and Clearance, in metres and tonnes. HELP lists the commands."],
    summary: @inquiry.prompt(),
  }
}

pub fn Session.run(edit self, waterways: Chart, command: Command) -> Reply {
  match command {
    :boat(entry) => @inquiry.enter(entry)
    :voyages => Reply {
      details: waterways.voyages.values().flat_map(voyage => voyage.describe_routes()),
      summary: waterways.voyages.size.with_noun("voyage", "voyages"),
    }
    :voyage(name) => @inquiry.select(waterways, name)
    :level(gauge, forecast) => @inquiry.expect_level(gauge, forecast, Clock.now())
    :unload(berth, weight) => @inquiry.plan_unloading(berth, weight)
    :range => @inquiry.ranges()
    :plan(route, load) => @inquiry.preview(route, load)
    :show => @inquiry.show()
    :help => Reply { details: protocol.help(), summary: "numbers take up to three decimals" }
    :quit => Reply { summary: "goodbye" }
  }
}
