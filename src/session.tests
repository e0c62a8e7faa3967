// Skippers who make mistakes. These tests say what such a skipper must never be told.
import random
import system { FakeDisk }
import ./chart_file
import ./dialogue { expect_common, last_line, say }
import ./doubt_model { ModelDoubts }
import ./logbook { database }
import ./samples { boat_lines, voyage_lines }
import ./toy_world { decimal }

with Fs, Disk, FileInfo, FileControl = FakeDisk.new()

// The sample chart, and a voyage with no gauges.
const chart_text: Text = "{samples.chart_text.utf8_lossy()}route open river zandhaven oudestad"

fn Session.last_line_for(edit self, line: Str) -> Text {
  last_line(say(edit self, chart_file.parse(chart_text), line))
}

fn Session.say_all(edit self, lines: [Text]) {
  for line in lines { expect @last_line_for(line).starts_with("OK ") }
}

fn after_inquiry(lines: [Text]) -> Session {
  var skipper = Session(0)
  skipper.say_all(boat_lines + voyage_lines + lines)
  skipper
}

fn is_told_to_move(advice: Str) -> Bool {
  advice.starts_with("OK GO") or advice.starts_with("OK ADJUST")
}

// ## Reports in any order

type Kind = ballast | draught | cargo

// The skipper changes the load, and then sends true reports of it, some with a typing mistake.
fn stay_at(berth: Str, edit skipper: Session, edit rng: random.Rng) {
  cargo = 300 + rng.below(200)
  ballast = 100 * rng.below(3)
  draught = decimal(600 + 2 * (cargo + ballast))
  real = "OK at {berth} with {cargo} t of cargo and {ballast} t of ballast"
  var has_sent_ballast = false, has_sent_cargo = false
  for _ in 0..rng.below(7) {
    kind = Kind.all[rng.below(Kind.all.size)]
    figure = match kind {
      :ballast => "{ballast}"
      :draught => draught
      :cargo => "{cargo}"
    }

    _ = skipper.last_line_for("{kind.name} {figure}{if rng.below(4) == 0 { "t" } else { "" }}")
    if kind is :ballast { has_sent_ballast = true } else { has_sent_cargo = true }
    if has_sent_ballast and has_sent_cargo and skipper.last_line_for("SHOW") != real {
      expect not is_told_to_move(skipper.last_line_for("ADVICE"))
      expect skipper.last_line_for("RANGE").starts_with("ERR doubt: ")
    }
  }

  // The two in the right order always set the boat free.
  skipper.say_all(["BALLAST {ballast}", "DRAUGHT {draught}"])
  expect skipper.last_line_for("RANGE") == real and is_told_to_move(skipper.last_line_for("ADVICE"))
}

test "once its ballast and cargo are sent, in any order, a boat is only moved on its real load" {
  with saved_state.Store = database.open_in("data") {
    var skipper = after_inquiry(["CONFIRM river 500 100"]), rng = random.new(6)
    for _ in 0..500 {
      berth = ["zandhaven", "molenkade", "graanwerf"][rng.below(3)]
      skipper.say_all(["AT {berth}"])
      stay_at(berth, edit skipper, edit rng)
    }
  }
}

// ## Corrections in an inquiry

const gauges_by_voyage = Map<Text, List<Text>>.of_pairs([
  ("zandhaven-veendorp", ["bovenrijn", "molenwaal", "veenmeer", "kanaal"]),
  ("zandhaven-oudestad", ["bovenrijn", "stad"]),
  ("open", []),
])

const entries: List<Text> = boat_lines + voyage_lines + [
  "VOYAGE zandhaven-oudestad",
  "VOYAGE open",
  "LEVEL stad 0.5",
  "LEVEL molenwaal unknown",
  "LEVEL",
  "LEVEL bovenrjin 7",
  "UNLOAD graanwerf 5",
  "CARGO 5",
  "BALLAST 5",
  "DRAUGHT 2",
  "DIVERT river",
  "MARGNS 0.5 0.5",
]

const requests: List<Text> = [
  "RANGE",
  "PLAN river 500 0",
  "PLAN sea 500 0",
  "PLAN river",
  "CONFIRM river 500 0",
  "CONFIRM town 500 0",
  "CONFIRM river 999 0",
  "CONFIRM river 2000 0",
]

// Returns the figure that a line is about, where the selected voyage has these gauges.
fn figure_entered(line: Str, gauges: [Text]) -> Text? {
  match line.words().list() {
    ["LEVEL", gauge, ..] if gauges.has(gauge) => "LEVEL {gauge}"
    ["LEVEL", ..] if not gauges.is_empty() => "LEVEL"
    [verb, ..] if boat_lines.any(entry => entry.starts_with("{verb} ")) => verb
    else => none
  }
}

// Returns the reply that a connection would get, and leaves it as it was.
fn Session.trial(self, line: Str) -> Text {
  var twin = copy self
  answer = twin.last_line_for(line)
  _ = twin.last_line_for("FINISH")
  answer
}

// The mate only sends the lines that were accepted. Returns the skipper's answers to the requests.
fn inquire(edit rng: random.Rng) -> List<Text> {
  var skipper = Session(0), mate = Session(0), doubts = ModelDoubts()
  var gauges = List<Text>(), seen = List<Text>()
  var lines = if rng.below(4) == 0 { List<Text>() } else { boat_lines + voyage_lines }
  for _ in 0..20 {
    lines.push("{entries[rng.below(entries.size)]}{if rng.below(8) == 0 { ",5" } else { "" }}")
  }

  for line in lines {
    figure = figure_entered(line, gauges)
    if skipper.last_line_for(line).starts_with("OK ") {
      mate.say_all([line])
      if figure is some(accepted) { doubts.settle(accepted) }
      if line.strip_prefix("VOYAGE ") is some(name) { gauges = gauges_by_voyage[name] }
    } else if figure is some(refused) {
      doubts.refuse(refused)
    }

    request = requests[rng.below(requests.size)]
    var expected = mate.trial(request)
    if doubts.counting_with(gauges).words() is some(words) {
      is_first = expected.starts_with("ERR usage") or expected.starts_with("ERR missing")
      if not is_first { expected = "ERR doubt: {words}" }
    }

    expect skipper.trial(request) == expected
    seen.push(expected)
  }

  seen
}

test "an inquiry is answered exactly when no figure that counts was refused since it was accepted" {
  var rng = random.new(7), seen = List<Text>()
  with saved_state.Store = database.open_in("data") {
    for _ in 0..200 { seen.append(inquire(edit rng)) }
  }

  parts = ["send TABLE", "send HULL", "send HEIGHT", "send TANKS", "send MARGINS"]
  levels = ["send LEVEL again", "send LEVEL molenwaal"]
  others = ["OK GO", "OK next", "ERR usage", "ERR missing", "ERR name", "ERR load", "ERR unsafe"]
  expect_common(parts[..] + levels + others, seen, more_than: 10)
}

// ## Typing mistakes

// Returns the line with each character left out, doubled, replaced, or swapped with the next.
fn slips_of(line: Str) -> List<Text> {
  var slips = List<Text>()
  for i in 0..line.size {
    (before, typed, after) = (line[..i], line[i..i + 1], line[i + 1..])
    for instead in ["", typed.repeat(2), " ", ",", "x", "0", "\u{e9}"] {
      slips.push("{before}{instead}{after}")
    }

    if not after.is_empty() { slips.push("{before}{after[..1]}{typed}{after[1..]}") }
  }

  slips
}

test "whichever slip gets a report refused, the boat is held until that figure is reported" {
  figures: List<Text> = ["BALLAST 20", "CARGO 600", "LEVEL molenwaal 2.9"]
  (report, figure) = each((figures[0], 0), (figures[1], 1), ("DRAUGHT 1.84", 1), (figures[2], 2))
  with saved_state.Store = database.open_in("data") {
    under_way = after_inquiry(["CONFIRM river 600 20"])
    for slip in slips_of(report) {
      var skipper = copy under_way
      skipper.say_all(figures)
      if skipper.last_line_for(slip).starts_with("OK ") { continue }

      skipper.say_all(figures[..figure] + figures[figure + 1..])
      expect skipper.last_line_for("ADVICE")
        .starts_with("OK WAIT at zandhaven: a report was refused")
      expect skipper.last_line_for(report) == "OK GO to molenkade"
    }
  }
}
