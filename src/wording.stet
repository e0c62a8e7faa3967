// Puts entries and results into words. It decides nothing.
import ./protocol { BoatEntry }
import ./units { metres, tonnes }

pub fn boat_entry(entry: BoatEntry) -> Text {
  match entry {
    :table(loading) => {
      empty = metres(loading.empty_draught())
      "table: {loading.rows.size} rows, draws {empty} empty, carries {tonnes(loading.capacity())}"
    }
    :hull(hull) => "hull: {metres(hull.length)} long, {metres(hull.beam)} wide"
    :height(air) => {
      "height: {metres(air.raised)} above the water when empty, {metres(air.lowered)} lowered"
    }
    :tanks(tanks) => "tanks: {tonnes(tanks)}"
    :margins(margins) => "margins: {metres(margins.above)} above, {metres(margins.below)} below"
  }
}
