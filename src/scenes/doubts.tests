// What a refused line leaves in doubt. A draught's doubts are in draughts.tests.
import random
import server/scenarios { close, set_disk_fault, start, write_file }
import ../dialogue { expect_common, first_line, last_line }
import ../doubt_model { ModelDoubts }
import ../samples { curved_table, straight_table }
import ./scene {
  enter_inquiry, expect_dialogue, refusal_for_doubt, send, set_out, timeless_lines,
  wait_for_resending, with_linked_server, with_server,
}

with scenarios

// ## In an inquiry

test "a refused correction holds up RANGE, PLAN and CONFIRM until it's accepted" {
  with_server(() => {
    enter_inquiry("ann", curved_table)
    for line in ["MARGINS 0,5 0,5", "LEVEL bovenrijn 5,5"] {
      expect send("ann", line).starts_with("ERR usage: ")
    }

    for line in ["RANGE", "PLAN river 790 0", "CONFIRM river 790 0"] {
      expect send("ann", line) == refusal_for_doubt("MARGINS and LEVEL bovenrijn")
    }

    _ = send("ann", "MARGINS 0.5 0.5\nLEVEL bovenrijn 7")
    expect_dialogue("ann", [
      (
        "CONFIRM river 790 0",
        "ERR unsafe: river: from 136 t (headroom at kerkbrug) to 636 t (depth at veengat)",
      ),
      ("CONFIRM river 600 0", "OK GO to molenkade"),
    ])
  })
}

test "a refused level counts only while the selected voyage has its gauge" {
  with_server(() => {
    enter_inquiry("ann", straight_table)
    expect send("ann", "LEVEL molenwaal 2,2").starts_with("ERR usage: ")
    _ = send("ann", "VOYAGE zandhaven-oudestad\nLEVEL stad 0.5")
    expect first_line(send("ann", "RANGE")).starts_with("town: from ")

    _ = send("ann", "VOYAGE zandhaven-veendorp")
    expect send("ann", "RANGE") == refusal_for_doubt("LEVEL molenwaal")
  })
}

test "a refused part of the boat counts on any voyage, and so does a level that named no gauge" {
  with_server(() => {
    enter_inquiry("ann", curved_table)
    for line in ["TANKS 1OO", "LEVEL bovenrjin 5"] { expect send("ann", line).starts_with("ERR ") }
    expect send("ann", "SHOW").contains("\n  tanks: 200 t\n")

    _ = send("ann", "VOYAGE zandhaven-oudestad")
    expect send("ann", "RANGE") == refusal_for_doubt("TANKS and LEVEL")
    _ = send("ann", "LEVEL stad 0.5")
    expect send("ann", "RANGE") == refusal_for_doubt("TANKS")
    _ = send("ann", "TANKS 100")
    expect first_line(send("ann", "RANGE"))
      == "town: from 284 t (headroom at stadsbrug) to 740 t (depth at stadsplaat)"
  })
}

test "an inquiry's doubts end with it, and a refused boat leaves none under way" {
  with_server(() => {
    code = set_out("mate", straight_table)
    enter_inquiry("ann", straight_table)
    _ = send("ann", "TANKS 2OO\nLEVEL kanaal 0,5")
    expect_dialogue("ann", [
      ("RESUME {code}", "OK GO to molenkade"),
      ("MARGINS 0.5 0.5\nHULL 67\nADVICE", "OK GO to molenkade"),
    ])

    _ = send("ann", "FINISH")
    enter_inquiry("ann", straight_table)
    _ = send("ann", "LEVEL kanaal 0,5\nVOYAGE zandhaven-oudestad\nLEVEL stad 0.5")
    expect last_line(send("ann", "CONFIRM town 500 0")).starts_with("OK GO to oudestad")
  })
}

// ## Under way

test "after a refused CARGO the boat waits, and only a CARGO that's accepted sends it on" {
  with_server(() => {
    code = set_out("ann", curved_table)
    before = send("ann", "ADVICE")
    expect send("ann", "CARGO 1100") == "ERR load: the loading table ends at 1000 t"

    held = wait_for_resending("zandhaven", "CARGO")
    expect send("ann", "ADVICE") == before.replace("OK GO to molenkade", held)
    for line in ["LEVEL molenwaal 3", "BALLAST 0", "RESUME {code}"] {
      expect last_line(send("ann", line)) == held
    }

    expect last_line(send("ann", "CARGO 700")) == "OK GO to molenkade"
  })
}

test "each figure in doubt is asked for once, oldest first" {
  with_server(() => {
    _ = set_out("ann", curved_table)
    for line in ["LEVEL bovenrijn 5,4", "BALLAST 250", "LEVEL bovenrijn"] {
      expect send("ann", line).starts_with("ERR ")
    }

    expect_dialogue("ann", [
      ("LEVEL molenwaal 3", wait_for_resending("zandhaven", "LEVEL bovenrijn and BALLAST")),
      ("LEVEL bovenrijn 5.4", "OK WAIT at zandhaven"),
      ("LEVEL bovenrijn 7", wait_for_resending("zandhaven", "BALLAST")),
      ("BALLAST 0", "OK GO to molenkade"),
    ])
  })
}

test "a misspelled gauge holds back ADJUST, on that connection alone, until any level is given" {
  with_server(() => {
    code = set_out("ann", curved_table, "CONFIRM river 100 0")
    adjust = "OK ADJUST: take in ballast to between 140 t and 200 t, and report BALLAST"
    expect last_line(send("ann", "AT graanwerf")) == adjust
    expect send("ann", "AT nowhere").starts_with("ERR name: ")
    expect last_line(send("ann", "ADVICE")) == adjust

    expect send("ann", "LEVEL venmeer 0").starts_with("ERR name: ")
    expect last_line(send("ann", "ADVICE")) == wait_for_resending("graanwerf", "LEVEL")
    expect last_line(send("mate", "RESUME {code}")) == adjust
    expect last_line(send("ann", "LEVEL veenmeer -0.4")) == adjust
  })
}

test "a level that can't be saved is in doubt" {
  with_server(() => {
    _ = set_out("ann", curved_table)
    set_disk_fault(:full)
    expect send("ann", "LEVEL bovenrijn 6.9").starts_with("ERR down: ")
    expect last_line(send("ann", "ADVICE")) == wait_for_resending("zandhaven", "LEVEL bovenrijn")
  })
}

test "a refused level leaves no doubt on a voyage with no gauges, where none could end it" {
  with_server(() => {
    write_file("chart.txt", "berth a b\nroute open water a b")
    start([])
    _ = send("ann", (samples.boat_lines + ["VOYAGE open", "CONFIRM water 700 0"]).join("\n"))
    expect send("ann", each("LEVEL g 0", "LEVEL")).starts_with("ERR ")
    expect_dialogue("ann", [
      ("ADVICE", "OK GO to b"),
      ("LEVL g 0\nADVICE", wait_for_resending("a", "BALLAST and CARGO")),
    ])
  })
}

const unknown_command = "ERR unknown: HELP lists the commands"

test "an unknown line with a digit in it could be any figure, and one without leaves no doubt" {
  with_server(() => {
    _ = set_out("ann", curved_table, "CONFIRM river 600 0\nAT molenkade\nLEVEL molenwaal 2.2")
    expect_dialogue("ann", [
      ("ADVCE", unknown_command),
      ("ADVICE", "OK GO to graanwerf"),
      (each("DRAFT 2.1", "DRAUGHT2.1", "CARGO740", "LEVELmolenwaal 2"), unknown_command),
      ("ADVICE", wait_for_resending("molenkade", "BALLAST and CARGO and LEVEL")),
      ("BALLAST 0\nLEVEL molenwaal 2.2", wait_for_resending("molenkade", "CARGO")),
      ("DRAUGHT 2.1", "OK WAIT at molenkade"),
      ("CARGO 600", "OK GO to graanwerf"),
    ])
  })
}

test "a refused DIVERT holds the boat back until one is accepted" {
  with_linked_server(() => {
    _ = set_out("ann", curved_table, "CONFIRM river 700 0\nAT molenkade")
    expect send("ann", "LEVEL kanaal 0,5").starts_with("ERR usage: ")
    for line in ["RANGE", "DIVERT link", "RANGE"] {
      expect send("ann", line) == refusal_for_doubt("LEVEL kanaal")
    }

    expect_dialogue("ann", [
      ("ADVICE", wait_for_resending("molenkade", "LEVEL kanaal and DIVERT")),
      ("LEVEL kanaal 0.5", wait_for_resending("molenkade", "DIVERT")),
      (
        "DIVERT link",
        "ERR unsafe: link: from 0 t (empty hold leaving molenkade) to 636 t (depth at oostsluis); lighten by 64 t",
      ),
      ("DIVERT river", "OK GO to graanwerf"),
    ])
  })
}

test "any line that begins with DIVERT leaves a doubt if it's refused, even by the disk" {
  with_linked_server(() => {
    _ = set_out("ann", straight_table)
    set_disk_fault(:full, optional: true)
    line = each("DIVERT link", "DIVERT", " divert the link", "DIVERTlink", "DIVERTlink2")
    expect send("ann", line).starts_with("ERR ")
    set_disk_fault(:ok)
    expect last_line(send("ann", "ADVICE")) == wait_for_resending("zandhaven", "DIVERT")
  })
}

// ## Random lines against a model

const openings: List<Text> = [
  "CARGO",
  "ballast",
  "LEVEL bovenrijn",
  " Level\tVEENMEER",
  "LEVEL kanaal",
  "LEVEL stad",
  "LEVEL \u{e9}",
  "LEVEL",
  "AT",
  "UNLOAD graanwerf",
  "TANKS",
  "CAGRO",
  "Divert",
  "Draught",
]

const endings: List<Text> = ["", "5,4", "2000", "1 2 3", "unknown", "molenkade"]

const sound_reports: List<Text> = [
  "CARGO 700",
  "BALLAST 0",
  "BALLAST 200",
  "LEVEL bovenrijn 7",
  "LEVEL veenmeer -0.4",
  "LEVEL molenwaal 3",
  "LEVEL kanaal 1",
  "AT zandhaven",
  "AT graanwerf",
  "AT veendorp",
  "DIVERT river",
  "DRAUGHT 2",
]

fn random_line(edit rng: random.Rng) -> Text {
  if rng.below(4) > 0 { return sound_reports[rng.below(sound_reports.size)] }
  "{openings[rng.below(openings.size)]} {endings[rng.below(endings.size)]}"
}

// Returns the figure that a line on the sample voyage is about, as the advice names it.
fn figure_in(line: Str) -> Text? {
  gauges = ["bovenrijn", "molenwaal", "veenmeer", "kanaal"]
  match line.lower_ascii().words().list() {
    ["cargo", ..] | ["draught", ..] => "CARGO"
    ["ballast", ..] => "BALLAST"
    ["divert", ..] => "DIVERT"
    ["level", gauge, ..] if gauges.has(gauge) => "LEVEL {gauge}"
    ["level", ..] => "LEVEL"
    else => none
  }
}

// Nothing of the mate's is ever refused, so the mate gets the advice as it is with no doubt.
// Returns the skipper's last line.
fn compare_with_mate(code: Str, doubts: ModelDoubts) -> Text {
  var expected = timeless_lines(send("mate", "RESUME {code}"))
  move = expected.pop() else panic("there's no advice")
  is_moved = move.starts_with("OK GO") or move.starts_with("OK ADJUST")
  berth = expected[0].words().list()[1]
  summary = if is_moved and doubts.words() is some(words) {
    "OK WAIT at {berth}: {words}"
  } else {
    move
  }

  expect timeless_lines(send("ann", "ADVICE")) == expected + [summary]
  summary
}

test "whatever is refused, and why, the boat is held back just while a figure is in doubt" {
  with_server(() => {
    var rng = random.new(1), doubts = ModelDoubts(), seen = List<Text>()
    var other = set_out("mate", straight_table), code = set_out("ann", straight_table)
    for _ in 0..900 {
      match rng.below(40) {
        0 => _ = send("ann", "RESUME {code}")
        1 => {
          swap(edit code, edit other)
          _ = send("ann", "RESUME {code}")
          doubts = ModelDoubts()
        }
        2 => {
          close("ann")
          _ = send("ann", "RESUME {code}")
          doubts = ModelDoubts()
        }
        3 => {
          _ = send("ann", "FINISH")
          expect send("ann", "CARGO 5\nLEVEL bovenrijn").lines().all(it => it.starts_with("ERR "))
          code = set_out("ann", straight_table)
          doubts = ModelDoubts()
        }
        choice => {
          line = random_line(edit rng)
          if choice < 7 { set_disk_fault(:full, optional: true) }
          answer = send("ann", line)
          if choice < 7 { set_disk_fault(:ok) }
          seen.push(last_line(answer))
          if line.starts_with("CAGRO") and line.bytes.any(byte => byte.is_digit()) {
            for figure in ["BALLAST", "CARGO", "LEVEL"] { doubts.refuse(figure) }
          } else if figure_in(line) is some(figure) {
            if answer.starts_with("ERR ") {
              doubts.refuse(figure)
            } else {
              position =
                answer.cut_text("  at ").1?.words().list() else panic("there's no position")
              doubts.accept(line, figure, berth: position[0], ballast: position[7])
            }
          }
        }
      }

      seen.push(compare_with_mate(code, doubts))
    }

    refusals = ["ERR unknown", "ERR usage", "ERR name", "ERR load", "ERR down"]
    figures = [
      "send CARGO",
      "send BALLAST",
      "send DIVERT",
      "send LEVEL again",
      "send LEVEL veenmeer",
      " and LEVEL",
      "the ballast changed",
    ]
    expect_common(refusals[..] + figures + ["OK GO", "OK ADJUST", "OK ARRIVED"], seen, more_than: 3)
  })
}
