// Reads a chart file, whose format README.md describes. Any word that isn't understood is a
// mistake, since a misspelled `headroom` that was skipped would take a bridge off the chart.
import ./chart { Chart, Leg, Obstacle, Route, Voyage }
import ./units { Millimetres, Name, parse_metres, parse_reading }

// A message is printed in quotes unless it says otherwise, since it may repeat any word of the
// file.
pub data Mistake { line_number: Int, message: Text, is_quoted: Bool = true }

data Problem { message: Text }

fn Problem.new(take message: Text) -> Problem { Problem { message } }

type Place = berth | obstacle(Obstacle, line_number: Int)

type Draft { places: Map<Name, Place> = Map(), voyages: Map<Name, Frozen<Voyage>> = Map() }

pub fn parse(text: Str) -> Chart fails Mistake {
  var draft = Draft {}
  lines = text.lines()
  for index, line in lines {
    content = line.cut('#').0.lower_ascii()
    draft.add_line(content.words().list(), index + 1) catch problem {
      fail Mistake { line_number: index + 1, message: problem.message }
    }
  }

  if draft.voyages.is_empty() {
    fail Mistake { line_number: lines.size + 1, message: "the chart has no route" }
  }

  draft.check_obstacles_are_listed()
  Chart { voyages: draft.voyages }
}

// An obstacle that's on no route was probably left out of one, where a boat would then hit it.
fn Draft.check_obstacles_are_listed(self) {
  var listed = Set<Name>()
  for _, voyage in @voyages {
    for route in voyage.routes {
      for leg in route.legs {
        for obstacle in leg.obstacles { listed.add(obstacle.name) }
      }
    }
  }

  for name, place in @places {
    if place is :obstacle(_, line_number) and not listed.has(name) {
      fail Mistake { line_number, message: "{name} is on no route", is_quoted: false }
    }
  }
}

fn Draft.add_line(edit self, words: [Str], line_number: Int) {
  match words {
    [] => {}
    ["berth", _, ..] => for word in words[1..] { @add_place(parse_name(word), :berth) }
    ["shallow" | "bridge" | "lock", name, ..] => {
      obstacle = parse_obstacle(words[0], parse_name(name), words[2..])
      @add_place(obstacle.name, :obstacle(obstacle, line_number))
    }
    ["route", voyage_name, name, origin, ..] => {
      @add_route(
        parse_name(voyage_name),
        @parse_route(parse_name(name), parse_name(origin), words[4..]),
      )
    }
    else => fail Problem("expected a berth, shallow, bridge, lock or route, with its names")
  }
}

fn parse_name(word: Str) -> Name {
  Name.of(word) else fail Problem("a name has up to 64 letters, digits and hyphens, unlike {word}")
}

fn Draft.add_place(edit self, name: Name, take place: Place) {
  if @places.has(name) { fail Problem("there's already a place called {name}") }
  @places[name] = place
}

// ## Obstacles

const field_names = ["gauge", "level", "depth", "headroom", "length", "beam"]

fn parse_obstacle(kind: Str, name: Name, words: [Str]) -> Obstacle {
  var fields = Map<Text, Text>()
  for word in words {
    (field, some(value)) = word.cut('=') else fail Problem("expected FIELD=VALUE, not {word}")
    if not field_names.has(field) { fail Problem("there's no field called {field}") }
    if fields.has(field) { fail Problem("{field} is given twice") }
    fields[field] = value
  }

  obstacle = Obstacle {
    name,
    gauge: parse_name(fields.get("gauge") else fail Problem("gauge is missing")),
    charted_level: parse_reading(fields.get("level") else fail Problem("level is missing"))
      else fail Problem("level has to be from -1000 to 1000 metres"),
    depth: parse_size(fields, "depth") else fail Problem("depth is missing"),
    headroom: parse_size(fields, "headroom"),
    max_length: parse_size(fields, "length"),
    max_beam: parse_size(fields, "beam"),
  }

  if kind == "bridge" and obstacle.headroom is none { fail Problem("a bridge needs a headroom") }
  if kind == "lock" and (obstacle.max_length is none or obstacle.max_beam is none) {
    fail Problem("a lock needs a length and a beam")
  }

  obstacle
}

// Returns none only if the field was left out.
fn parse_size(fields: Map<Text, Text>, field: Str) -> Millimetres? {
  size =
    parse_metres(try fields.get(field)) else fail Problem("{field} has to be from 0 to 1000 metres")
  size
}

// ## Routes

fn Draft.parse_route(self, name: Name, origin: Name, words: [Str]) -> Route {
  if @places.get(origin) is not some(:berth) { fail Problem("a route has to begin at a berth") }

  var legs = List<Leg>(), obstacles = List<Obstacle>(), from = origin, visited = Set.of([origin])
  for word in words {
    place = parse_name(word)
    match @places.get(place) else fail Problem("{place} isn't declared above this line") {
      :obstacle(obstacle, _) => obstacles.push(obstacle)
      :berth => {
        // A skipper gives their position by naming a berth.
        if not visited.add(place) { fail Problem("the route comes to {place} twice") }
        legs.push(Leg { from, to: place, obstacles })
        from = place
        obstacles = []
      }
    }
  }

  if legs.is_empty() or not obstacles.is_empty() { fail Problem("a route has to end at a berth") }
  Route { name, legs }
}

fn Draft.add_route(edit self, name: Name, take route: Route) {
  edit voyage = @voyages.get_or_insert(name, Frozen.of(Voyage { name, routes: [] }))
  for other in voyage.routes {
    if other.name == route.name { fail Problem("{name} already has a route {route.name}") }
    if other.origin() != route.origin() or other.destination() != route.destination() {
      fail Problem("{name} goes from {other.origin()} to {other.destination()}")
    }
  }

  voyage.edit_value(it => it.routes.push(route))
}
