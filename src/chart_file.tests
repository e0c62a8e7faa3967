import ./samples

const places = """
  berth a b c  # A comment
  Shallow s gauge=g level=-0.5 depth=2
  lock k gauge=h level=1 depth=3 length=70 beam=8.5 headroom=6
  """

// Returns the mistake in a chart that has these lines after `places`.
fn mistake_in(lines: Str) -> Text {
  _ = parse("{places}\n{lines}") catch mistake { return "{mistake.line_number}: {mistake.message}" }
  "none"
}

test "a route is split into legs at its berths" {
  shallow = Obstacle { name: "s", gauge: "g", charted_level: -500, depth: 2_000 }
  lock = Obstacle {
    name: "k",
    gauge: "h",
    charted_level: 1_000,
    depth: 3_000,
    headroom: 6_000,
    max_length: 70_000,
    max_beam: 8_500,
  }

  expect parse("{places}\nroute v r a s k b c").voyages.get("v") is some(voyage)
    and voyage.routes[0].legs == [
      Leg { from: "a", to: "b", obstacles: [shallow, lock] },
      Leg { from: "b", to: "c", obstacles: [] },
    ]
}

test "an obstacle with a missing, misspelled or repeated field is a mistake" {
  expect mistake_in("bridge x gauge=g level=0 depth=3") == "4: a bridge needs a headroom"
  expect mistake_in("bridge x gauge=g level=0 headroom=3") == "4: depth is missing"
  expect mistake_in("shallow x gauge=g depth=3") == "4: level is missing"
  expect mistake_in("shallow x level=0 depth=3") == "4: gauge is missing"
  expect mistake_in("lock x gauge=g level=0 depth=3 beam=5")
    == "4: a lock needs a length and a beam"
  expect mistake_in("bridge x gauge=g level=0,5 depth=3 headroom=4")
    == "4: level has to be from -1000 to 1000 metres"
  expect mistake_in("brigde x gauge=g level=0 depth=3 headroom=4")
    .starts_with("4: expected a berth")
  expect mistake_in("lock x hedroom=3") == "4: there's no field called hedroom"
  expect mistake_in("lock x depth=3 depth=4") == "4: depth is given twice"
  expect mistake_in("lock x depth 3") == "4: expected FIELD=VALUE, not depth"
  expect mistake_in("shallow x gauge=g level=0 depth=3 headroom=4,5")
    == "4: headroom has to be from 0 to 1000 metres"
  expect mistake_in("shallow a gauge=g level=0 depth=3") == "4: there's already a place called a"
}

test "a route that doesn't lead from berth to berth through known places is a mistake" {
  expect mistake_in("route v r a x b") == "4: x isn't declared above this line"
  expect mistake_in("route v r s b") == "4: a route has to begin at a berth"
  expect mistake_in("route v r a b s") == "4: a route has to end at a berth"
  expect mistake_in("route v r a") == "4: a route has to end at a berth"
  expect mistake_in("route v r a b a") == "4: the route comes to a twice"
  expect mistake_in("route v r a b\nroute v r a s b") == "5: v already has a route r"
  expect mistake_in("route v r a b\nroute v q a c") == "5: v goes from a to b"
  expect mistake_in("# nothing") == "5: the chart has no route"
}

test "an obstacle that's on no route is a mistake, and a berth that's on none isn't" {
  sample = samples.chart_text.utf8_lossy()
  left_out = each("graanwerf veengat", "graanwerf")
  expect parse(sample.replace("graanwerf kerkbrug veengat", left_out)) fails Mistake {
    line_number: 8,
    message: "kerkbrug is on no route",
    is_quoted: false,
  }

  expect parse("{sample}berth werkhaven\n") == parse(sample)
}

table Kind | fields: Str {
  shallow  | ""
  bridge   | "headroom=5"
  lock     | "length=70 beam=9"
}

// Two routes of one voyage, and one of another.
type Way = river | canal | town

data Declared { kind: Kind, listed_on: Way?, also_on: Way?, is_after_a_berth: Bool }

test "a chart is read exactly when it has no other mistake, and each obstacle is on a route" (
  obstacles: List<Declared>,
  has_other_mistake: Bool,
) {
  var lines: List<Text> = ["berth a b c"], unlisted = List<Mistake>()
  for i, obstacle in obstacles {
    name = "o{obstacles.size - i}"  // so that the first in the file isn't the first by name
    if obstacle.is_after_a_berth { lines.extend(["", "berth spare-{i}  # {name}"]) }
    lines.push("{obstacle.kind.name} {name} gauge=g level=0 depth=3 {obstacle.kind.fields}")
    if obstacle.listed_on is none and obstacle.also_on is none {
      unlisted.push(Mistake {
        line_number: lines.size,
        message: "{name} is on no route",
        is_quoted: false,
      })
    }
  }

  for way in Way.all {
    var first = "", second = ""
    for i, obstacle in obstacles {
      if obstacle.listed_on == way { first.add(" o{obstacles.size - i}") }
      if obstacle.also_on == way { second.add(" O{obstacles.size - i}") }
    }

    lines.push("route {if way is :town { "w" } else { "v" }} {way.name} a{first} b{second} c")
  }

  if has_other_mistake {
    lines.push("berth a")
    expect parse(lines.join("\n")) fails Mistake {
      line_number: lines.size,
      message: "there's already a place called a",
      ..,
    }
  } else {
    expect (parse(lines.join("\n")).voyages.size == 2 and unlisted.is_empty()) catch mistake {
      mistake == unlisted.first()
    }
  }
}
