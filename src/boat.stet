// A boat, and the margins that its skipper wants.
import ./loading { LoadingTable }
import ./units { Kilograms, Millimetres }

pub data Hull { length: Millimetres, beam: Millimetres } where length > 0 and beam > 0

pub type Wheelhouse = raised | lowered

// How far the highest point of the empty boat is above the water. The two are the same if the
// wheelhouse is fixed.
pub data AirDraught { raised: Millimetres, lowered: Millimetres } where 0 < lowered <= raised

pub data Margins { above: Millimetres, below: Millimetres }

pub data Boat {
  loading: LoadingTable,
  hull: Hull,
  air_draught: AirDraught,
  tanks: Kilograms,  // the most water ballast that it can take
  margins: Margins,
}

// From the keel to the highest point.
pub fn Boat.height(self, wheelhouse: Wheelhouse) -> Int {
  @loading.empty_draught() + match wheelhouse {
    :raised => @air_draught.raised
    :lowered => @air_draught.lowered
  }
}
