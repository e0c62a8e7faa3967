// Compares an inquiry with a slow model, from the chart's text to the words of the reply. The
// model tries every kilogram of cargo and ballast on toy boats, and calls nothing of the program's.
import random
import ./chart { Chart }
import ./chart_file
import ./dialogue { expect_common }
import ./doubt { Doubts }
import ./inquiry { Inquiry }
import ./protocol
import ./toy_world { Spot, Stretch, World, decimal, random_world, shown }

// Returns the chart, and a skipper who has entered everything else.
fn World.entered(self) -> (Chart, Inquiry) {
  waterways = chart_file.parse(@chart_text())
  var skipper = Inquiry()
  for line in @lines() {
    _ = skipper.run(waterways, protocol.parse(line), Doubts(), Moment.epoch())
  }

  (waterways, skipper)
}

// Returns whether any cargo could be carried.
fn compare(world: World) -> Bool {
  var (waterways, skipper) = world.entered()
  var workable = List<Int>()
  for cargo in 0..30 {
    :confirm(route, load) = protocol.parse("CONFIRM r {decimal(cargo)} 0") else panic("not parsed")
    is_confirmed = (skipper.confirm(route, load, Doubts()).load.cargo == cargo) catch _ { false }
    expect is_confirmed == world.carries(cargo)
    if is_confirmed { workable.push(cargo) }
  }

  range = skipper.run(waterways, :range, Doubts(), Moment.epoch()).details[0]
  if workable.is_empty() {
    expect range.starts_with("r: no range: ")
    return false
  }

  expect range.starts_with("r: from {shown(workable[0])} (")
  expect range.contains(") to {shown(workable[workable.size - 1])} (")
  true
}

test "RANGE and CONFIRM agree with trying every cargo and every ballast" {
  var rng = random.new(1), workable_count = 0
  for _ in 0..1_000 {
    if compare(random_world(edit rng)) { workable_count += 1 }
  }

  expect 300 < workable_count < 900  // Both outcomes have to be common, or this shows little.
}

// ## A plan's last line

// Sails the route, and pumps only where the boat wouldn't pass, and no more than it has to.
fn World.verdict(self, cargo: Int, ballast: Int) -> Text {
  var left = cargo, on_board = ballast, berths = List<Text>()
  for i, stretch in @stretches {
    left -= stretch.drop
    nearest = List
        .filled_by(@tanks + 1, amount => amount)
        .filter(amount => @passes(stretch, left + amount))
        .min_by(amount => (amount - on_board).abs())
      else return "this load can't be confirmed"
    if nearest != on_board { berths.push("b{i}") }
    on_board = nearest
  }

  if berths.is_empty() {
    return "this load keeps your margins, and CONFIRM takes the same arguments"
  }

  "this cargo keeps your margins only if you adjust ballast at {berths.join(" and ")}, and CONFIRM takes the same arguments"
}

test "a plan's verdict agrees with sailing the route, for every cargo and ballast" {
  var rng = random.new(3), verdicts = List<Text>()
  for _ in 0..300 {
    world = random_world(edit rng)
    var (waterways, skipper) = world.entered()
    for cargo in world.stretches.sum(stretch => stretch.drop)..=world.capacity() {
      for ballast in 0..=world.tanks {
        command = protocol.parse("PLAN r {decimal(cargo)} {decimal(ballast)}")
        verdict = skipper.run(waterways, command, Doubts(), Moment.epoch()).summary
        expect verdict == world.verdict(cargo, ballast)
        verdicts.push(verdict)
      }
    }
  }

  expect_common(["load keeps", "can't", "at b0,", "at b1,", " and b"], verdicts, more_than: 20)
}

// ## Waiting

// A world of one stretch, whose beds and bridges leave about as much room as the boat needs.
fn cramped_world(edit rng: random.Rng) -> World {
  var spots = List<Spot>()
  for _ in 0..1 + rng.below(5) {
    underside: Int? = if rng.below(3) == 0 { none } else { 14 + rng.below(8) }
    is_too_narrow = rng.below(25) == 0
    spots.push(Spot { bed: -9 - rng.below(8), underside, gauge: rng.below(2), is_too_narrow })
  }

  World { ..random_world(edit rng), stretches: [Stretch { drop: 0, spots }] }
}

// Tries every weight with every level. Each gauge may rise and fall by itself.
fn World.some_level_would_do(self, stretch: Stretch) -> Bool {
  levels = List.filled_by(61, i => i - 30)
  List.filled_by(@capacity() + 1, weight => weight).any(weight => [0, 1].all(gauge => {
    part = Stretch { drop: 0, spots: stretch.spots.filter(spot => spot.gauge == gauge) }
    levels.any(
      level => World { ..self, water: [(level, level), (level, level)] }.passes(part, weight)
    )
  }))
}

// Sets each gauge to the strictest level that these lines name for it. A wide forecast can be both
// too low and too high, and then the skipper may go by either of the two.
fn World.after_waiting(self, lines: [Text], prefers_higher: Bool) -> World {
  var later = self
  for gauge in 0..2 {
    higher = levels_named(lines, gauge, "higher").max()
    lower = levels_named(lines, gauge, "lower").min()
    strictest = if prefers_higher { higher else lower } else { lower else higher }
    if strictest is some(level) { later.water[gauge] = (level, level) }
  }

  later
}

fn levels_named(lines: [Text], gauge: Int, direction: Str) -> List<Int> {
  lines.filter(line => line.contains(" m or {direction}, ")).filter_map(line => {
    number = (try line.cut_text(" needs g{gauge} at ").1).cut(' ').0
    number.to_float().map(level => (level * 1000.0).round().to_int() else panic("not a level"))
  })
}

type Outcome = sailed | hopeless | gauge_unknown | waited | waited_with_no_room_to_spare

// Does as a plan says for this cargo, and expects that not to be in vain.
fn follow_plan(world: World, cargo: Int) -> Outcome {
  stretch = world.stretches[0]
  var (waterways, skipper) = world.entered()
  lines = skipper.run(
    waterways,
    protocol.parse("PLAN r {decimal(cargo)} 0"),
    Doubts(),
    Moment.epoch(),
  ).details
  is_hopeless = lines[0].ends_with(", can't be sailed at any level")
  is_wait = lines[0].ends_with(", wait at b0")
  expect (is_hopeless or is_wait) == not world.sails(stretch, cargo)
  expect is_hopeless == not world.some_level_would_do(stretch)
  if is_hopeless {
    expect not lines[1..].is_empty() and lines[1..] == world.lasting_reasons(0)
    return :hopeless
  }

  if not is_wait { return :sailed }
  if stretch.spots.any(spot => world.water[spot.gauge] is none) { return :gauge_unknown }

  // With no room to spare, the level may miss, but by no more than a millimetre.
  is_exact = [0, 1].any(gauge => stretch.tightest(gauge)?.0 == world.room_needed())
  miss = if is_exact { 1 } else { 0 }
  for prefers_higher in [true, false] {
    later = world.after_waiting(lines[1..], prefers_higher)
    expect World { ..later, above: later.above - miss, below: later.below - miss }.sails(
      stretch, cargo,
    )
  }

  if is_exact { :waited_with_no_room_to_spare } else { :waited }
}

test "the levels that a wait names get the boat through, and no level will do only if none would" {
  var rng = random.new(2), outcomes = List<Outcome>()
  for _ in 0..3_000 {
    world = cramped_world(edit rng)
    outcomes.push(follow_plan(world, rng.below(world.capacity() + 1)))
  }

  // Each outcome has to be common, or this shows little.
  for outcome in Outcome.all { expect outcomes.count(seen => seen == outcome) > 100 }
}
