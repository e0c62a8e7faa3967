// Compares every word of the advice under way with a slow model, over runs of random reports. The
// model keeps its own account of the voyage, and tries every kilogram and every millimetre.
import random
import system { FakeDisk }
import tasks
import server/saved_state
import ./chart_file
import ./dialogue { expect_common, lines_of, say }
import ./doubt_model { ModelDoubts }
import ./logbook { database }
import ./session { Session }
import ./toy_world { Spot, Stretch, World, decimal, random_world, shown, shown_length }

with Fs, Disk, FileInfo, FileControl = FakeDisk.new()

// The world has the latest levels, and the unloading that's still to be done.
data Model {
  world: World,
  at: Int = 0,
  cargo: Int,
  ballast: Int,
  minutes_old: List<Int> = [0, 0],  // for each gauge's level
  doubts: ModelDoubts = ModelDoubts(),
}

// ## Reports

type Report =
  | level(gauge: Int, water: (Int, Int)?)
  | unload(berth: Int, weight: Int)
  | at(Int)
  | cargo(Int)
  | ballast(Int)
  | draught(Int)

fn Report.line(self) -> Text {
  match self {
    :level(gauge, some((low, high))) => "LEVEL g{gauge} {decimal(low)} {decimal(high)}"
    :level(gauge, none) => "LEVEL g{gauge} unknown"
    :unload(berth, weight) => "UNLOAD b{berth} {decimal(weight)}"
    :at(berth) => "AT b{berth}"
    :cargo(weight) => "CARGO {decimal(weight)}"
    :ballast(weight) => "BALLAST {decimal(weight)}"
    :draught(draught) => "DRAUGHT {decimal(draught)}"
  }
}

type Refused = name | missing | load | doubt

fn Model.after(self, report: Report) -> Model {
  stretches = @world.stretches
  var next = self
  match report {
    :level(gauge, water) => {
      if not gauges_met(stretches).has(gauge) { fail Refused.name }
      next.world.water[gauge] = water
      next.minutes_old[gauge] = 0
    }
    :unload(berth, weight) => {
      if not @at <= berth < stretches.size { fail Refused.name }
      next.world.stretches[berth].drop = weight
    }
    :at(berth) => {
      if berth > stretches.size { fail Refused.name }
      if stretches[..berth].any(stretch => stretch.drop > 0) { fail Refused.missing }
      next.at = berth
    }
    :cargo(weight) => next.set_cargo(weight)
    :ballast(weight) => next.ballast = weight
    :draught(draught) => {
      if @doubts.has("BALLAST") { fail Refused.doubt }
      weight = @world.weight_at(draught) else fail Refused.load
      if weight < @ballast { fail Refused.load }
      next.set_cargo(weight - @ballast)
    }
  }

  to_unload = next.world.stretches.sum(stretch => stretch.drop)
  if not (to_unload <= next.cargo <= @world.capacity() and next.ballast <= @world.tanks) {
    fail Refused.load
  }

  if @figure_in(report) is some(figure) {
    next.doubts.accept(report.line(), figure, berth: "b{next.at}", ballast: shown(next.ballast))
  }

  next
}

fn Model.set_cargo(edit self, weight: Int) {
  gone = replace(edit @cargo, weight) - weight
  edit stretch = @world.stretches.get(@at) else return
  if stretch.drop > 0 and gone < stretch.drop.ceil_div(2) { fail Refused.load }
  stretch.drop = 0
}

// Returns what's in doubt if this report is refused.
fn Model.figure_in(self, report: Report) -> Text? {
  gauges = gauges_met(@world.stretches)
  match report {
    :level(gauge, _) if gauges.has(gauge) => "LEVEL g{gauge}"
    :level(_, _) if not gauges.is_empty() => "LEVEL"
    :cargo(_) | :draught(_) => "CARGO"
    :ballast(_) => "BALLAST"
    else => none
  }
}

fn gauges_met(stretches: [Stretch]) -> List<Int> {
  var gauges = List<Int>()
  for stretch in stretches {
    for spot in stretch.spots { gauges.push_unique(spot.gauge) }
  }

  gauges
}

// ## Advice

// Sails the rest of the route, and pumps no more than it has to.
fn Model.advice(self) -> List<Text> {
  var lines: List<Text> = [
    "at b{@at} with {shown(@cargo)} of cargo and {shown(@ballast)} of ballast",
  ]
  var cargo = @cargo, ballast = @ballast, later = List<Text>()
  var move = "ARRIVED at b{@at}, and FINISH ends the voyage"
  for leg in @at..@world.stretches.size {
    stretch = @world.stretches[leg]
    cargo -= stretch.drop
    unload = if stretch.drop > 0 { "unload {shown(stretch.drop)}, " } else { "" }
    start = "b{leg} to b{leg + 1}: {unload}cargo {shown(cargo)}"
    is_next = leg == @at and stretch.drop == 0
    if leg == @at and not is_next {
      move = "UNLOAD {shown(stretch.drop)} at b{leg}, and report CARGO"
    }

    amounts = ballasts(@world).filter(amount => @world.passes(stretch, cargo + amount))
    if amounts.is_empty() {
      lines.append(blocked_leg(@world, leg, cargo, start))
      stop = "at b{leg}: no level will open the leg to b{leg + 1}"
      match (is_next, @world.lasting_reasons(leg).is_empty()) {
        (true, true) => move = "WAIT at b{leg}"
        (true, false) => move = "STOP {stop}"
        (false, true) => later.push("wait at b{leg}")
        (false, false) => later.push("stop {stop}")
      }

      continue
    }

    nearest = amounts.min_by(amount => (amount - ballast).abs()) else panic("there's an amount")
    verb = if nearest > ballast {
      "take in ballast to"
    } else if nearest < ballast {
      "pump out ballast to"
    } else {
      "keep ballast"
    }

    pumping = "{verb} between {shown(amounts[0])} and {shown(amounts[amounts.size - 1])}"
    lowering = wheelhouse(@world, leg, amounts.map(amount => cargo + amount))
    lines.push("{start}, {pumping}{lowering}")
    match (is_next, nearest == ballast) {
      (true, true) => move = "GO to b{leg + 1}{lowering}"
      (true, false) => move = "ADJUST: {pumping}, and report BALLAST"
      (false, true) => {}
      (false, false) => later.push("adjust ballast at b{leg}")
    }

    ballast = nearest
  }

  known = gauges_met(@world.stretches[@at..]).filter(gauge => @world.water[gauge] is not none)
  if known.max_by(gauge => @minutes_old[gauge]) is some(gauge) {
    minutes = @minutes_old[gauge]
    lines.push("oldest level ahead: g{gauge}, given {minutes / 60} h {minutes % 60} min ago")
  }

  if @doubts.words() is some(words) and (move.starts_with("GO") or move.starts_with("ADJUST")) {
    return lines + ["OK WAIT at b{@at}: {words}"]
  }

  lines + [if later.is_empty() { "OK {move}" } else { "OK {move}; then {later.join(", ")}" }]
}

fn ballasts(world: World) -> List<Int> { List.filled_by(world.tanks + 1, amount => amount) }

fn passes_spot(world: World, spot: Spot, weight: Int) -> Bool {
  world.passes(Stretch { drop: 0, spots: [spot] }, weight)
}

// Names each place that one of these weights wouldn't pass with the wheelhouse up.
fn wheelhouse(world: World, leg: Int, weights: [Int]) -> Text {
  tall = World { ..world, lowered: world.raised }
  var places = List<Text>()
  for i, spot in world.stretches[leg].spots {
    if not weights.all(weight => passes_spot(tall, spot, weight)) { places.push("s{leg}-{i}") }
  }

  if places.is_empty() { "" } else { ", lower the wheelhouse for {places.join(" and ")}" }
}

fn blocked_leg(world: World, leg: Int, cargo: Int, start: Str) -> List<Text> {
  lasting = world.lasting_reasons(leg)
  if not lasting.is_empty() { return ["{start}, can't be sailed at any level"] + lasting }

  stretch = world.stretches[leg]
  var lines: List<Text> = ["{start}, wait at b{leg}"]
  for gauge in gauges_met([stretch]) {
    if world.water[gauge] is none { lines.push("  the level at g{gauge} is unknown") }
  }

  // A wait counts on the most ballast that the beds allow at today's levels.
  known = stretch.spots.filter(spot => world.water[spot.gauge] is not none)
  beds = Stretch { drop: 0, spots: known.map(spot => bed_of(spot)) }
  ballast = ballasts(world).filter(amount => world.passes(beds, cargo + amount)).max() else 0
  weight = cargo + ballast
  for i, spot in stretch.spots {
    if world.water[spot.gauge] is none { continue }
    for (part, direction) in [(bed_of(spot), "higher"), (underside_of(spot), "lower")] {
      if passes_spot(world, part, weight) { continue }
      levels = levels_that_pass(world, part, weight)
      level = if direction == "higher" { levels[0] } else { levels[levels.size - 1] }
      needs = "needs g{spot.gauge} at {shown_length(level)} or {direction}"
      lines.push("  s{leg}-{i} {needs}, with {shown(ballast)} of ballast")
    }
  }

  lines
}

fn bed_of(spot: Spot) -> Spot { Spot { ..spot, underside: none } }

fn underside_of(spot: Spot) -> Spot { Spot { ..spot, bed: -1_000 } }

fn levels_that_pass(world: World, spot: Spot, weight: Int) -> List<Int> {
  List.filled_by(61, i => i - 30).filter(level => {
    passes_spot(World { ..world, water: [(level, level), (level, level)] }, spot, weight)
  })
}

// ## A voyage

// Some of these name a place that isn't on the route, or a figure that's just out of range.
fn random_report(model: Model, edit rng: random.Rng) -> Report {
  world = model.world
  low = rng.below(15) - 7
  match rng.below(14) {
    0 => :level(rng.below(3), none)
    1..=4 => :level(rng.below(2), (low, low + rng.below(4)))
    5 => :unload(rng.below(world.stretches.size + 1), rng.below(5))
    6 | 7 => :at(rng.below(world.stretches.size + 2))
    8 => :cargo(rng.below(world.capacity() + 2))
    9 => :cargo(max(model.cargo - (world.stretches.get(model.at)?.drop else 0), 0))
    10 | 11 => {
      (empty, full) = (world.rows[0].0, world.rows[world.rows.size - 1].0)
      :draught(empty - 1 + rng.below(full - empty + 3))
    }
    else => :ballast(rng.below(world.tanks + 2))
  }
}

// The operator corrects the chart, at one place on each leg.
fn resurvey(edit world: World, edit rng: random.Rng) {
  for edit stretch in world.stretches {
    edit spot = stretch.spots.first() else continue
    spot.bed = -9 - rng.below(12)
    spot.underside = 14 + rng.below(12)
    spot.is_too_narrow = rng.below(8) == 0
  }
}

fn ask(edit skipper: Session, world: World, line: Str) -> List<Text> {
  lines_of(say(edit skipper, chart_file.parse(world.chart_text()), line))
}

// A doubt hides the move, so that's compared on another connection.
fn expect_no_doubt_elsewhere(model: Model, code: Str) {
  if model.doubts.words() is none { return }
  var mate = Session(0)
  expect ask(edit mate, model.world, "RESUME {code}")
    == Model { ..model, doubts: ModelDoubts() }.advice()
}

// No two levels are given in the same minute, so one of them is always the oldest.
fn Model.pass_time(edit self, minutes: Int) {
  _ = tasks.sleep(1m * minutes)
  for edit age in @minutes_old { age += minutes }
}

// Returns each line that the skipper was sent under way, with just the reason for a refusal.
fn sail(edit rng: random.Rng) -> List<Text> {
  world = random_world(edit rng)
  workable =
    List.filled_by(world.capacity() + 1, cargo => cargo).filter(cargo => world.carries(cargo))
  cargo = rng.choice(workable) else return []
  var model = Model { world, cargo, ballast: rng.below(world.tanks + 1) }
  var skipper = Session(0)
  for line in world.lines() {
    model.pass_time(1)
    _ = ask(edit skipper, world, line)
    for gauge in 0..2 {
      if line.starts_with("LEVEL g{gauge}") { model.minutes_old[gauge] = 0 }
    }
  }

  var seen = ask(edit skipper, world, "CONFIRM r {decimal(cargo)} {decimal(model.ballast)}")
  expect seen[1..] == model.advice()
  code = Text(seen[0].last_bytes(32))
  for _ in 0..25 {
    model.pass_time(1 + rng.below(40))
    if rng.below(20) == 0 { resurvey(edit model.world, edit rng) }
    report = random_report(model, edit rng)
    answer = ask(edit skipper, model.world, report.line())
    model = model.after(report) catch reason {
      expect answer is [refusal] and refusal.starts_with("ERR {reason.name}: ")
      seen.push("refused: {reason.name}")
      if model.figure_in(report) is some(figure) { model.doubts.refuse(figure) }
      expect ask(edit skipper, model.world, "ADVICE") == model.advice()
      expect_no_doubt_elsewhere(model, code)
      continue
    }

    seen.extend(answer)
    var weighed = List<Text>()
    if report is :draught(draught) and world.weight_at(draught) is some(weight) {
      weighed.push("a draught of {shown_length(draught)} is {shown(weight)} on board")
    }

    expect answer == weighed + model.advice()
    expect_no_doubt_elsewhere(model, code)
  }

  _ = ask(edit skipper, model.world, "FINISH")
  seen
}

test "the advice after each report agrees with sailing the rest of the route" {
  var rng = random.new(4), seen = List<Text>()
  with saved_state.Store = database.open_in("data") {
    for _ in 0..600 { seen.append(sail(edit rng)) }
  }

  moves = ["GO to", "WAIT at", "ADJUST: take in", "ADJUST: pump out", "UNLOAD ", "ARRIVED at"]
  stops = ["CARGO; then", "then wait at", "then adjust", ", wait at b2", ", adjust ballast at b2"]
  details = ["wheelhouse", " and s", "unknown", "or higher", "or lower", "boat needs", "too wide"]
  refusals = ["refused: name", "refused: missing", "refused: load", "refused: doubt"]
  doubts = ["was refused", "the ballast changed"]
  dead_ends = ["STOP at", "then stop at", ", stop at b2", "the leg to b1; then"]
  kinds = moves[..] + stops + dead_ends + details + refusals + doubts + ["a draught of"]
  expect_common(kinds, seen, more_than: 20)
}
