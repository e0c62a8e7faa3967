// Compares RANGE, PLAN and DIVERT under way with a slow model, over runs of random reports on a
// voyage of several routes. The model keeps its own account, and tries every kilogram.
import random
import system { FakeDisk }
import server/saved_state
import ./chart_file
import ./dialogue { expect_common, lines_of, say }
import ./doubt_model { ModelDoubts }
import ./logbook { database }
import ./session { Session }
import ./toy_world { Spot, Stretch, World, decimal, random_world, shown }

with Fs, Disk, FileInfo, FileControl = FakeDisk.new()

// Every way goes from b0 to b3, and may call at b1 and b2 in either order.
data Way { name: Text, berths: List<Int>, legs: List<List<Spot>> }

const destination = 3

fn random_way(name: Text, edit rng: random.Rng) -> Way {
  var stops: List<Int> = [1, 2]
  rng.shuffle(edit stops)
  legs = random_world(edit rng).stretches.map(stretch => stretch.spots)
  Way { name, berths: [0] + stops[..legs.size - 1] + [destination], legs }
}

data Model {
  world: World,  // the boat and the latest levels, with no stretches
  ways: List<Way>,
  route: Text = "r0",
  at: Int = 0,
  cargo: Int = 0,
  ballast: Int = 0,
  drops: List<Int> = [0, 0, 0, 0],  // for each berth
  doubts: ModelDoubts = ModelDoubts(),
}

fn Model.chart_text(self) -> Text {
  var text = "berth b0 b1 b2 b3\n"
  for way in @ways {
    var route = "route v {way.name} b0"
    for i, spots in way.legs {
      for j, spot in spots {
        text.add(spot.chart_line("{way.name}-{i}-{j}"))
        route.add(" {way.name}-{i}-{j}")
      }

      route.add(" b{way.berths[i + 1]}")
    }

    text.add("{route}\n")
  }

  text
}

fn Model.way(self, name: Str) -> Way? { @ways.first_where(way => way.name == name) }

fn Model.has_gauge(self, gauge: Int) -> Bool {
  @ways.any(way => way.legs.any(spots => spots.any(spot => spot.gauge == gauge)))
}

// Returns none if the way misses the boat's berth, or some unloading.
fn Model.rest_of(self, way: Way) -> World? {
  var stretches = List<Stretch>()
  for i in (try way.berths.find(@at))..way.legs.size {
    stretches.push(Stretch { drop: @drops[way.berths[i]], spots: way.legs[i] })
  }

  if stretches.sum(stretch => stretch.drop) != @drops.sum() { return none }
  World { ..@world, stretches }
}

// Returns each cargo that could be on board now, and go that way.
fn Model.workable(self, way: Way) -> List<Int> {
  rest = @rest_of(way) else return []
  List.filled_by(@world.capacity() + 1, cargo => cargo).filter(cargo => rest.carries(cargo))
}

fn Model.ask(self, edit skipper: Session, line: Str) -> List<Text> {
  lines_of(say(edit skipper, chart_file.parse(@chart_text()), line))
}

// ## The three commands

fn Model.first_refusal(self) -> Text? {
  if @at == destination { return "ERR mode: the boat has arrived" }
  @doubts.without("DIVERT").words().map(words => "ERR doubt: {words}")
}

fn Model.expect_range(self, way: Way, line: Str) {
  workable = @workable(way)
  if not way.berths.has(@at) {
    expect line == "{way.name}: no range: it doesn't call at b{@at}"
  } else if workable.min() is some(least) and workable.max() is some(most) {
    expect line.starts_with("{way.name}: from {shown(least)} (")
    expect line.contains(") to {shown(most)} (")
    expect line.cut_text("); ").1
      == if workable.has(@cargo) {
        "the cargo fits"
      } else if @cargo > most {
        "lighten by {shown(@cargo - most)}"
      } else {
        "{shown(least - @cargo)} too light"
      }
  } else {
    expect line.starts_with("{way.name}: no range: ") and not line.contains(";")
    expect line.ends_with(" to unload") == (@rest_of(way) is none)
  }
}

fn Model.try_range(self, edit skipper: Session) -> List<Text> {
  answer = @ask(edit skipper, "RANGE")
  if @first_refusal() is some(refusal) {
    expect answer == [refusal]
    return answer
  }

  for i, way in @ways { @expect_range(way, answer[i]) }
  expect answer[@ways.size..]
    == ["OK at b{@at} with {shown(@cargo)} of cargo and {shown(@ballast)} of ballast"]
  answer
}

// Returns how the last line of a plan begins.
fn Model.verdict(self, name: Str, cargo: Int, ballast: Int) -> Text {
  if @first_refusal() is some(refusal) { return refusal }
  way = @way(name) else return "ERR name: {name} isn't a route of this voyage"
  rest = @rest_of(way) else return "ERR load: {name} doesn't call at "
  if not @drops.sum() <= cargo <= @world.capacity() { return "ERR load: " }
  if not rest.carries(cargo) { return "OK this load can't go that way now" }

  var left = cargo
  for stretch in rest.stretches {
    left -= stretch.drop
    if not rest.passes(stretch, left + ballast) { return "OK this cargo keeps your margins only" }
  }

  "OK this load keeps your margins"
}

fn Model.try_plan(self, edit skipper: Session, name: Str, cargo: Int, ballast: Int) -> List<Text> {
  answer = @ask(edit skipper, "PLAN {name} {decimal(cargo)} {decimal(ballast)}")
  expect answer[answer.size - 1].starts_with(@verdict(name, cargo, ballast))
  answer
}

fn Model.try_divert(edit self, edit skipper: Session, name: Str) -> List<Text> {
  answer = @ask(edit skipper, "DIVERT {name}")
  if @first_refusal() is some(refusal) {
    expect answer == [refusal]
  } else if @way(name) is some(way) {
    if name == @route or @workable(way).has(@cargo) {
      expect answer == ["now on route {name}"] + @ask(edit skipper, "ADVICE")
      was_changed = replace(edit @route, name) != name
      @doubts.settle("DIVERT")
      return [if was_changed { "diverted" } else { "stayed" }]
    }

    expect answer[0].starts_with("ERR unsafe: ")
    @expect_range(way, answer[0].trim_prefix("ERR unsafe: "))
  } else {
    expect answer == ["ERR name: {name} isn't a route of this voyage"]
  }

  @doubts.refuse("DIVERT")
  answer
}

// ## Other reports

// Sends a report, which has to be accepted just if the model allows it.
fn Model.report(
  edit self,
  edit skipper: Session,
  line: Str,
  figure: Text?,
  is_allowed: Bool,
) -> Bool {
  expect @ask(edit skipper, line)[0].starts_with("ERR") != is_allowed
  if figure is some(named) {
    if is_allowed { @doubts.settle(named) } else { @doubts.refuse(named) }
  }

  is_allowed
}

fn Model.try_level(edit self, edit skipper: Session, gauge: Int, level: Int) {
  figure: Text? = if @has_gauge(gauge) {
    "LEVEL g{gauge}"
  } else if @has_gauge(1 - gauge) {
    "LEVEL"
  } else {
    none
  }

  if @report(edit skipper, "LEVEL g{gauge} {decimal(level)}", figure, @has_gauge(gauge)) {
    @world.water[gauge] = (level, level)
  }
}

fn Model.try_cargo(edit self, edit skipper: Session, cargo: Int) {
  is_unloaded = @drops[@at] == 0 or @cargo - cargo >= @drops[@at].ceil_div(2)
  is_allowed = is_unloaded and @drops.sum() - @drops[@at] <= cargo <= @world.capacity()
  if @report(edit skipper, "CARGO {decimal(cargo)}", "CARGO", is_allowed) {
    @cargo = cargo
    @drops[@at] = 0
  }
}

fn Model.try_unload(edit self, edit skipper: Session, berth: Int, weight: Int) {
  is_ahead = @way(@route) is some(way)
    and way.berths.find(@at) is some(position)
    and way.berths[position..].has(berth)
  is_allowed = (@drops[berth] > 0 or is_ahead) and @drops.sum() - @drops[berth] + weight <= @cargo
  if @report(edit skipper, "UNLOAD b{berth} {decimal(weight)}", none, is_allowed) {
    @drops[berth] = weight
  }
}

fn Model.try_at(edit self, edit skipper: Session, berth: Int) {
  is_allowed = @way(@route) is some(way)
    and way.berths.find(berth) is some(position)
    and way.berths[..position].all(passed => @drops[passed] == 0)
  if @report(edit skipper, "AT b{berth}", none, is_allowed) { @at = berth }
}

// Returns the berth that the advice should send the boat to.
fn Model.next_berth(self) -> Text? {
  way = try @way(@route)
  rest = try @rest_of(way)
  stretch = try rest.stretches.first()
  is_ready =
    @doubts.words() is none and stretch.drop == 0 and rest.passes(stretch, @cargo + @ballast)
  if is_ready { "b{way.berths[way.berths.size - rest.stretches.size]}" } else { none }
}

// ## A voyage

// Returns what the three commands answered.
fn sail(edit rng: random.Rng) -> List<Text> {
  world = World { ..random_world(edit rng), stretches: [] }
  var ways = List<Way>()
  for i in 0..3 { ways.push(random_way("r{i}", edit rng)) }
  var model = Model { world, ways, ballast: rng.below(world.tanks + 1) }
  model.cargo = rng.choice(model.workable(ways[0])) else return []

  var skipper = Session(0), seen = List<Text>()
  for line in world.lines() { _ = model.ask(edit skipper, line) }
  for gauge, water in world.water {
    if model.has_gauge(gauge) and water is some((low, high)) {
      _ = model.ask(edit skipper, "LEVEL g{gauge} {decimal(low)} {decimal(high)}")
    }
  }

  confirm = "CONFIRM r0 {decimal(model.cargo)} {decimal(model.ballast)}"
  expect model.ask(edit skipper, confirm)[0].starts_with("confirmed")
  for _ in 0..30 {
    name = "r{rng.below(3)}"
    cargo = rng.below(world.capacity() + 2)
    match rng.below(16) {
      0..=2 => model.try_level(edit skipper, rng.below(2), rng.below(15) - 7)
      3 => model.try_cargo(edit skipper, cargo)
      4 => if model.way(name) is some(way) and model.workable(way).max() is some(most) {
        // Lighten by just enough for that way, or by a kilogram less.
        model.try_cargo(edit skipper, most - model.drops[model.at] + rng.below(2))
      }
      5 | 6 => model.try_unload(edit skipper, rng.below(destination), rng.below(4))
      7..=9 => model.try_at(edit skipper, rng.below(destination + 1))
      10 | 11 => seen.append(model.try_plan(edit skipper, name, cargo, rng.below(world.tanks + 1)))
      12 if rng.below(3) == 0 and model.ways.size == 3 => model.ways.retain(way => way.name != name)
      else => seen.append(model.try_divert(edit skipper, name))
    }

    seen.append(model.try_range(edit skipper))
    move = model.ask(edit skipper, "ADVICE").last() else panic("there's no advice")
    expect move.strip_prefix("OK GO to ")?.first_bytes(2) == model.next_berth()
  }

  _ = model.ask(edit skipper, "FINISH")
  seen
}

test "RANGE, PLAN and DIVERT agree with trying every cargo on the rest of each route" {
  var rng = random.new(5), seen = List<Text>()
  with saved_state.Store = database.open_in("data") {
    for _ in 0..300 { seen.append(sail(edit rng)) }
  }

  ranges = ["fits", "lighten by 0.001 t", "too light", "it doesn't call at b1", "to unload"]
  verdicts = ["load keeps", "cargo keeps", "can't go"]
  refusals = ["ERR name", "ERR mode", "ERR doubt", "ERR load", "ERR unsafe"]
  expect_common(ranges[..] + verdicts + refusals + ["diverted", "stayed"], seen, more_than: 20)
}
