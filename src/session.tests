// Skippers who make mistakes. These tests say what such a skipper must never be told.
import random
import system { FakeDisk }
import ./logbook { database }
import ./samples { boat_lines, sample_chart, voyage_lines }
import ./toy_world { decimal }

with Fs, Disk, FileInfo, FileControl = FakeDisk.new()

// Returns the reply's last line.
fn Session.say(edit self, line: Str) -> Text {
  answer = @answer(sample_chart(), line) catch Refusal(refusal) {
    return refusal.wire_text().trim_end()
  }

  "OK {answer.summary}"
}

fn Session.say_all(edit self, lines: [Text]) {
  for line in lines { expect @say(line).starts_with("OK ") }
}

fn after_inquiry(lines: [Text]) -> Session {
  var skipper = Session(0)
  skipper.say_all(boat_lines + voyage_lines + lines)
  skipper
}

fn is_told_to_move(advice: Str) -> Bool {
  advice.starts_with("OK GO") or advice.starts_with("OK ADJUST")
}

// ## Reports in any order

type Kind = ballast | draught | cargo

// The skipper changes the load, and then sends true reports of it, some with a typing mistake.
fn stay_at(berth: Str, edit skipper: Session, edit rng: random.Rng) {
  cargo = 300 + rng.below(200)
  ballast = 100 * rng.below(3)
  draught = decimal(600 + 2 * (cargo + ballast))
  real = "OK at {berth} with {cargo} t of cargo and {ballast} t of ballast"
  var has_sent_ballast = false, has_sent_cargo = false
  for _ in 0..rng.below(7) {
    kind = Kind.all[rng.below(Kind.all.size)]
    figure = match kind {
      :ballast => "{ballast}"
      :draught => draught
      :cargo => "{cargo}"
    }

    _ = skipper.say("{kind.name} {figure}{if rng.below(4) == 0 { "t" } else { "" }}")
    if kind is :ballast { has_sent_ballast = true } else { has_sent_cargo = true }
    if has_sent_ballast and has_sent_cargo and skipper.say("SHOW") != real {
      expect not is_told_to_move(skipper.say("ADVICE"))
      expect skipper.say("RANGE").starts_with("ERR doubt: ")
    }
  }

  // The two in the right order always set the boat free.
  skipper.say_all(["BALLAST {ballast}", "DRAUGHT {draught}"])
  expect skipper.say("RANGE") == real and is_told_to_move(skipper.say("ADVICE"))
}

test "once its ballast and cargo are sent, in any order, a boat is only moved on its real load" {
  with saved_state.Store = database.open_in("data") {
    var skipper = after_inquiry(["CONFIRM river 500 100"]), rng = random.new(6)
    for _ in 0..500 {
      berth = ["zandhaven", "molenkade", "graanwerf"][rng.below(3)]
      skipper.say_all(["AT {berth}"])
      stay_at(berth, edit skipper, edit rng)
    }
  }
}
