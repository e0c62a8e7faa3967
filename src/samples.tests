// What the tests of several modules share.
import ./boat { AirDraught, Boat, Hull, Margins }
import ./chart { Chart, Leg, Obstacle }
import ./chart_file
import ./doubt { Doubts }
import ./levels { Forecast, Level, Levels, set_level }
import ./loading { LoadingTable, Row }
import ./plan { Load }
import ./trip { Trip }
import ./underway { Report, Underway }
import ./units { Kilograms, Millimetres, Name, Reading }

pub const chart_text: [u8] = embed "../sample.chart"

// That chart with a third route for its first voyage, which leaves the river for the canal.
pub fn linked_chart() -> Text {
  places = "zandhaven zandplaat spoorbrug molenkade oostsluis sluiskade kanaalbrug veendorp"
  "{chart_text.utf8_lossy()}route zandhaven-veendorp link {places}\n"
}

// It draws 0.60 m empty, and a centimetre more for every 5 t. From keel to top it's 7.10 m, or
// 5.10 m with the wheelhouse lowered.
pub fn barge() -> Boat {
  rows: List<Row> = [Row { draught: 600, weight: 0 }, Row { draught: 2_600, weight: 1_000_000 }]
  Boat {
    loading: LoadingTable.of(rows) else panic("that's a table"),
    hull: Hull { length: 67_000, beam: 8_200 },
    air_draught: AirDraught { raised: 6_500, lowered: 4_500 },
    tanks: 200_000,
    margins: Margins { above: 300, below: 200 },
  }
}

pub fn shallow(name: Name, depth: Millimetres) -> Obstacle {
  Obstacle { name, gauge: "g", charted_level: 0, depth }
}

pub fn bridge(name: Name, headroom: Millimetres) -> Obstacle {
  Obstacle { name, gauge: "g", charted_level: 0, depth: 9_000, headroom }
}

pub fn leg_of(from: Name, obstacles: List<Obstacle>, to: Name) -> Leg {
  Leg { from, to, obstacles }
}

// The level at the one gauge that those obstacles use.
pub fn water(low: Reading, high: Reading) -> Levels {
  var levels = Levels()
  levels["g"] = Level { forecast: Forecast { low, high }, given_at: Moment.epoch() }
  levels
}

// That barge's loading table.
pub const straight_table: Text = "TABLE 0.6=0 2.6=1000"

// The lines that enter that barge.
pub const boat_lines: List<Text> = [
  straight_table,
  "HULL 67 8.2",
  "HEIGHT 6.5 4.5",
  "TANKS 200",
  "MARGINS 0.3 0.2",
]

// The loading table in README.md, whose draughts mostly fall between two millimetres.
pub const curved_table: Text = "TABLE 0.6=0 1.6=480 2.6=1000"

// The lines that select the sample chart's first voyage, with each gauge at its charted level.
pub const voyage_lines: List<Text> = [
  "VOYAGE zandhaven-veendorp",
  "LEVEL bovenrijn 7",
  "LEVEL molenwaal 3",
  "LEVEL veenmeer -0.4",
  "LEVEL kanaal 1",
]

// The lines that enter the barge with this loading table, and then that voyage.
pub fn inquiry_lines(loading_table: Str) -> List<Text> {
  [Text(loading_table)] + boat_lines[1..] + voyage_lines
}

pub fn sample_chart() -> Chart {
  chart_file.parse(chart_text.utf8_lossy()) catch _ { panic("the sample chart has a mistake") }
}

// Tries to set out by the river, with 150 t to leave at graanwerf.
pub fn set_out(cargo: Kilograms) -> Underway? {
  var levels = Levels()
  for (gauge, reading) in [("bovenrijn", 7_000), ("molenwaal", 3_000), ("veenmeer", -400)] {
    set_level(edit levels, gauge, Forecast { low: reading, high: reading }, Moment.epoch())
  }

  voyage = try sample_chart().voyages.get("zandhaven-veendorp")
  trip = Trip(barge(), levels, voyage.routes[0].legs, Map.of_pairs([("graanwerf", 150_000)]))
  underway.confirm(voyage.name, "river", trip, Load { cargo, ballast: 0 })
}

// Returns the voyage of a boat that set out with 700 t.
pub fn after_reports(reports: [Report]) -> Underway {
  var sailing = set_out(700_000) else panic("that load is in the range")
  for report in reports {
    sailing = sailing.after(sample_chart(), report, Doubts(), Moment.epoch())
  }

  sailing
}
