// What the tests of several modules share.
import ./boat { AirDraught, Boat, Hull, Margins }
import ./chart { Leg, Obstacle }
import ./levels { Level, Levels }
import ./loading { LoadingTable, Row }
import ./units { Millimetres, Name, Reading }

pub const chart_text: [u8] = embed "../sample.chart"

// It draws 0.60 m empty, and a centimetre more for every 5 t. From keel to top it's 7.10 m, or
// 5.10 m with the wheelhouse lowered.
pub fn barge() -> Boat {
  rows: List<Row> = [Row { draught: 600, weight: 0 }, Row { draught: 2_600, weight: 1_000_000 }]
  Boat {
    loading: LoadingTable.of(rows) else panic("that's a table"),
    hull: Hull { length: 67_000, beam: 8_200 },
    air_draught: AirDraught { raised: 6_500, lowered: 4_500 },
    tanks: 200_000,
    margins: Margins { above: 300, below: 200 },
  }
}

pub fn shallow(name: Name, depth: Millimetres) -> Obstacle {
  Obstacle { name, gauge: "g", charted_level: 0, depth }
}

pub fn bridge(name: Name, headroom: Millimetres) -> Obstacle {
  Obstacle { name, gauge: "g", charted_level: 0, depth: 9_000, headroom }
}

pub fn leg_of(from: Name, obstacles: List<Obstacle>, to: Name) -> Leg {
  Leg { from, to, obstacles }
}

// The level at the one gauge that those obstacles use.
pub fn water(low: Reading, high: Reading) -> Levels {
  var levels = Levels()
  levels["g"] = Level { low, high, given_at: Moment.epoch() }
  levels
}
