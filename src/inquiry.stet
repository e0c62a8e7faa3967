// What a skipper has entered before confirming a load. It belongs to one connection.
import ./boat { AirDraught, Boat, Hull, Margins }
import ./loading { LoadingTable }
import ./protocol { BoatEntry, Verb }
import ./reply { Refusal, Reply }
import ./units { Kilograms }
import ./wording

// Nothing about the boat has a default, so the skipper has to give every part.
pub type Inquiry {
  loading: LoadingTable? = none,
  hull: Hull? = none,
  air_draught: AirDraught? = none,
  tanks: Kilograms? = none,
  margins: Margins? = none,
}

pub fn Inquiry.new() -> Inquiry { Inquiry {} }

data Missing { verb: Verb }

fn Inquiry.boat(self) -> Boat {
  Boat {
    loading: @loading else fail Missing { verb: :table },
    hull: @hull else fail Missing { verb: :hull },
    air_draught: @air_draught else fail Missing { verb: :height },
    tanks: @tanks else fail Missing { verb: :tanks },
    margins: @margins else fail Missing { verb: :margins },
  }
}

// Asks for the first thing that's still needed.
pub fn Inquiry.prompt(self) -> Text {
  _ = @boat() catch missing { return "next: {missing.verb.usage()}" }
  "next: {Verb.voyages.usage()}"
}

pub fn Inquiry.enter(edit self, entry: BoatEntry) -> Reply {
  match entry {
    :table(loading) => @loading = loading
    :hull(hull) => @hull = hull
    :height(air_draught) => @air_draught = air_draught
    :tanks(tanks) => @tanks = tanks
    :margins(margins) => @margins = margins
  }

  Reply { details: [wording.boat_entry(entry)], summary: @prompt() }
}

pub fn Inquiry.show(self) -> Reply {
  var entries = List<BoatEntry>()
  if @loading is some(loading) { entries.push(:table(loading)) }
  if @hull is some(hull) { entries.push(:hull(hull)) }
  if @air_draught is some(air_draught) { entries.push(:height(air_draught)) }
  if @tanks is some(tanks) { entries.push(:tanks(tanks)) }
  if @margins is some(margins) { entries.push(:margins(margins)) }

  Reply { details: entries.map(entry => wording.boat_entry(entry)), summary: @prompt() }
}
