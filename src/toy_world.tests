// Toy boats and routes, small enough that a model can try every kilogram and every millimetre.
// Nothing here calls the program.
import random

// Everything is in kilograms and millimetres. Both `bed` and `underside` are gauge readings.
pub data Spot { bed: Int, underside: Int?, gauge: Int, is_too_narrow: Bool = false }
pub data Stretch { drop: Int, spots: List<Spot> }

pub data World {
  rows: List<(Int, Int)>,  // draught and weight
  raised: Int,
  lowered: Int,
  tanks: Int,
  above: Int,
  below: Int,
  water: List<(Int, Int)?>,  // low and high, for each gauge
  stretches: List<Stretch>,
}

pub fn random_world(edit rng: random.Rng) -> World {
  var rows: List<(Int, Int)> = [(5 + rng.below(3), 0)]
  for i in 0..3 {
    rows.push((rows[i].0 + 1 + rng.below(7), rows[i].1 + 1 + rng.below(9)))
  }

  var water = List<(Int, Int)?>()
  for _ in 0..2 {
    low = rng.below(7) - 3
    water.push(if rng.below(12) == 0 { none } else { (low, low + rng.below(3)) })
  }

  var stretches = List<Stretch>()
  for i in 0..1 + rng.below(3) {
    var spots = List<Spot>()
    for _ in 0..rng.below(3) {
      underside: Int? = if rng.below(2) == 0 { none } else { 14 + rng.below(16) }
      spots.push(Spot { bed: -9 - rng.below(18), underside, gauge: rng.below(2) })
    }

    stretches.push(Stretch { drop: if i == 0 { 0 } else { rng.below(4) }, spots })
  }

  lowered = 18 + rng.below(4)
  World {
    rows,
    raised: lowered + rng.below(6),
    lowered,
    tanks: rng.below(6),
    above: rng.below(3),
    below: rng.below(3),
    water,
    stretches,
  }
}

// ## The model

pub fn World.capacity(self) -> Int { @rows[@rows.size - 1].1 }

// Returns the most kilograms that leave the boat no deeper than a draught within its table.
pub fn World.weight_at(self, draught: Int) -> Int? {
  var weights = List<Int>()
  for i in 1..@rows.size {
    (from_draught, from_weight) = @rows[i - 1]
    (to_draught, to_weight) = @rows[i]
    if not from_draught <= draught <= to_draught { continue }
    for weight in from_weight..=to_weight {
      scaled = from_draught * (to_weight - weight) + to_draught * (weight - from_weight)
      if scaled <= draught * (to_weight - from_weight) { weights.push(weight) }
    }
  }

  weights.max()
}

pub fn World.passes(self, stretch: Stretch, weight: Int) -> Bool {
  next = @rows[1..].find_where(row => weight <= row.1) else return false
  (from_draught, from_weight) = @rows[next]
  (to_draught, to_weight) = @rows[next + 1]

  // Heights are multiplied by `scale`, which makes the draught a whole number.
  scale = to_weight - from_weight
  draught = from_draught * (to_weight - weight) + to_draught * (weight - from_weight)
  for spot in stretch.spots {
    if spot.is_too_narrow { return false }
    (low, high) = @water[spot.gauge] else return false
    keel = low * scale - draught
    top = (high + @rows[0].0 + @lowered) * scale - draught
    if keel - spot.bed * scale < @below * scale { return false }
    if spot.underside is some(underside) and underside * scale - top < @above * scale {
      return false
    }
  }

  true
}

pub fn World.sails(self, stretch: Stretch, cargo: Int) -> Bool {
  List.filled_by(@tanks + 1, ballast => ballast).any(ballast => @passes(stretch, cargo + ballast))
}

pub fn World.carries(self, cargo: Int) -> Bool {
  var left = cargo
  for stretch in @stretches {
    left -= stretch.drop
    if left < 0 or not @sails(stretch, left) { return false }
  }

  true
}

// ## The same world, as text

pub fn decimal(thousandths: Int) -> Text { (F64(thousandths) / 1000.0).to_fixed(3) }

pub fn Spot.chart_line(self, name: Str) -> Text {
  var line = "shallow {name} gauge=g{@gauge} level=0.002 depth={decimal(2 - @bed)}"
  if @underside is some(underside) { line.add(" headroom={decimal(underside - 2)}") }
  if @is_too_narrow { line.add(" beam=0.999") }
  line + "\n"
}

pub fn World.chart_text(self) -> Text {
  var text = "berth b0 b1 b2 b3\n", route = "route v r b0"
  for i, stretch in @stretches {
    for j, spot in stretch.spots {
      text.add(spot.chart_line("s{i}-{j}"))
      route.add(" s{i}-{j}")
    }

    route.add(" b{i + 1}")
  }

  text + route
}

pub fn World.lines(self) -> List<Text> {
  var lines: List<Text> = [
    "TABLE {@rows.map(row => "{decimal(row.0)}={decimal(row.1)}").join(" ")}",
    "HULL 1 1",
    "HEIGHT {decimal(@raised)} {decimal(@lowered)}",
    "TANKS {decimal(@tanks)}",
    "MARGINS {decimal(@above)} {decimal(@below)}",
    "VOYAGE v",
  ]
  for gauge, level in @water {
    is_used = @stretches.any(stretch => stretch.spots.any(spot => spot.gauge == gauge))
    if is_used and level is some((low, high)) {
      lines.push("LEVEL g{gauge} {decimal(low)} {decimal(high)}")
    }
  }

  for i in 1..@stretches.size { lines.push("UNLOAD b{i} {decimal(@stretches[i].drop)}") }
  lines
}

pub fn shown(kilograms: Int) -> Text { "{F64(kilograms) / 1000.0} t" }

pub fn World.room_needed(self) -> Int { @below + @rows[0].0 + @lowered + @above }

// Tries every bed with every bridge on a gauge. Returns the least room, and those two spots.
pub fn Stretch.tightest(self, gauge: Int) -> (Int, Int, Int)? {
  var pairs = List<(Int, Int, Int)>()
  for i, under in @spots {
    for j, over in @spots {
      if under.gauge == gauge and over.gauge == gauge and over.underside is some(underside) {
        pairs.push((underside - under.bed, i, j))
      }
    }
  }

  pairs.sorted().first()
}

pub fn shown_length(millimetres: Int) -> Text { "{decimal(millimetres).trim_suffix("0")} m" }

// The lines that say why no level will do.
pub fn World.lasting_reasons(self, leg: Int) -> List<Text> {
  stretch = @stretches[leg]
  var lines = List<Text>()
  for i, spot in stretch.spots {
    if spot.is_too_narrow {
      lines.push("  the boat is too long or too wide for s{leg}-{i}")
    }
  }

  for gauge in Set.of(stretch.spots.map(spot => spot.gauge)) {
    if stretch.tightest(gauge) is some((room, bed, bridge)) and room < @room_needed() {
      span = "from the bed at s{leg}-{bed} to the underside of s{leg}-{bridge}"
      needs = shown_length(@room_needed())
      lines.push("  the boat needs {needs} {span}, and there is {shown_length(room)}")
    }
  }

  lines
}
