// Compares the dialogue with a slow model, from the chart's text to the words of the reply. The
// model tries every kilogram of cargo and ballast on toy boats, and calls nothing of the program's.
import random
import ./chart_file
import ./inquiry { Inquiry }
import ./protocol

// Everything is in kilograms and millimetres. Both `bed` and `underside` are gauge readings.
data Spot { bed: Int, underside: Int?, gauge: Int }
data Stretch { drop: Int, spots: List<Spot> }

data World {
  rows: List<(Int, Int)>,  // draught and weight
  raised: Int,
  lowered: Int,
  tanks: Int,
  above: Int,
  below: Int,
  water: List<(Int, Int)?>,  // low and high, for each gauge
  stretches: List<Stretch>,
}

fn random_world(edit rng: random.Rng) -> World {
  var rows: List<(Int, Int)> = [(5 + rng.below(3), 0)]
  for i in 0..3 {
    rows.push((rows[i].0 + 1 + rng.below(7), rows[i].1 + 1 + rng.below(9)))
  }

  var water = List<(Int, Int)?>()
  for _ in 0..2 {
    low = rng.below(7) - 3
    water.push(if rng.below(12) == 0 { none } else { (low, low + rng.below(3)) })
  }

  var stretches = List<Stretch>()
  for i in 0..1 + rng.below(3) {
    var spots = List<Spot>()
    for _ in 0..rng.below(3) {
      underside: Int? = if rng.below(2) == 0 { none } else { 14 + rng.below(16) }
      spots.push(Spot { bed: -9 - rng.below(18), underside, gauge: rng.below(2) })
    }

    stretches.push(Stretch { drop: if i == 0 { 0 } else { rng.below(4) }, spots })
  }

  lowered = 18 + rng.below(4)
  World {
    rows,
    raised: lowered + rng.below(6),
    lowered,
    tanks: rng.below(6),
    above: rng.below(3),
    below: rng.below(3),
    water,
    stretches,
  }
}

// ## The model

fn World.passes(self, stretch: Stretch, weight: Int) -> Bool {
  next = @rows[1..].find_where(row => weight <= row.1) else return false
  (from_draught, from_weight) = @rows[next]
  (to_draught, to_weight) = @rows[next + 1]

  // Heights are multiplied by `scale`, which makes the draught a whole number.
  scale = to_weight - from_weight
  draught = from_draught * (to_weight - weight) + to_draught * (weight - from_weight)
  for spot in stretch.spots {
    (low, high) = @water[spot.gauge] else return false
    keel = low * scale - draught
    top = (high + @rows[0].0 + @lowered) * scale - draught
    if keel - spot.bed * scale < @below * scale { return false }
    if spot.underside is some(underside) and underside * scale - top < @above * scale {
      return false
    }
  }

  true
}

fn World.carries(self, cargo: Int) -> Bool {
  var left = cargo
  for stretch in @stretches {
    left -= stretch.drop
    ballasts = List.filled_by(@tanks + 1, ballast => ballast)
    if left < 0 or not ballasts.any(ballast => @passes(stretch, left + ballast)) { return false }
  }

  true
}

// ## The same world, as text

fn decimal(thousandths: Int) -> Text { (F64(thousandths) / 1000.0).to_fixed(3) }

fn World.chart_text(self) -> Text {
  var text = "berth b0 b1 b2 b3\n", route = "route v r b0"
  for i, stretch in @stretches {
    for j, spot in stretch.spots {
      text.add("shallow s{i}-{j} gauge=g{spot.gauge} level=0.002 depth={decimal(2 - spot.bed)}")
      if spot.underside is some(underside) { text.add(" headroom={decimal(underside - 2)}") }
      text.add("\n")
      route.add(" s{i}-{j}")
    }

    route.add(" b{i + 1}")
  }

  text + route
}

fn World.lines(self) -> List<Text> {
  var lines: List<Text> = [
    "TABLE {@rows.map(row => "{decimal(row.0)}={decimal(row.1)}").join(" ")}",
    "HULL 1 1",
    "HEIGHT {decimal(@raised)} {decimal(@lowered)}",
    "TANKS {decimal(@tanks)}",
    "MARGINS {decimal(@above)} {decimal(@below)}",
    "VOYAGE v",
  ]
  for gauge, level in @water {
    is_used = @stretches.any(stretch => stretch.spots.any(spot => spot.gauge == gauge))
    if is_used and level is some((low, high)) {
      lines.push("LEVEL g{gauge} {decimal(low)} {decimal(high)}")
    }
  }

  for i in 1..@stretches.size { lines.push("UNLOAD b{i} {decimal(@stretches[i].drop)}") }
  lines
}

fn shown(kilograms: Int) -> Text { "{F64(kilograms) / 1000.0} t" }

// Returns whether any cargo could be carried.
fn compare(world: World) -> Bool {
  waterways = chart_file.parse(world.chart_text())
  var skipper = Inquiry()
  for line in world.lines() {
    _ = skipper.run(waterways, protocol.parse(line), Moment.epoch())
  }

  var workable = List<Int>()
  for cargo in 0..30 {
    :confirm(route, load) = protocol.parse("CONFIRM r {decimal(cargo)} 0") else panic("not parsed")
    is_confirmed = (skipper.confirm(route, load).load.cargo == cargo) catch _ { false }
    expect is_confirmed == world.carries(cargo)
    if is_confirmed { workable.push(cargo) }
  }

  range = skipper.run(waterways, :range, Moment.epoch()).details[0]
  if workable.is_empty() {
    expect range.starts_with("r: no range: ")
    return false
  }

  expect range.starts_with("r: from {shown(workable[0])} (")
  expect range.contains(") to {shown(workable[workable.size - 1])} (")
  true
}

test "RANGE and CONFIRM agree with trying every cargo and every ballast" {
  var rng = random.new(1), workable_count = 0
  for _ in 0..1_000 {
    if compare(random_world(edit rng)) { workable_count += 1 }
  }

  expect 300 < workable_count < 900  // Both outcomes have to be common, or this shows little.
}
