import system { FakeDisk }
import server/saved_state
import ./chart_file
import ./logbook { database }
import ./protocol { Verb }
import ./samples

// Each of its 30 voyages passes the same 1,000 bridges.
fn large_chart() -> Chart {
  bridges = List.filled_by(1_000, i => "bridge-{i}")
  var text = "berth a b c\n"
  for name in bridges {
    text.add("bridge {name} gauge=g level=0 depth=3 headroom=9\n")
  }

  for i in 0..30 { text.add("route v{i} r a b {bridges.join(" ")} c\n") }
  chart_file.parse(text)
}

// What a command may use while it runs. That's room for one route, and not for the whole chart.
const working_memory = 1 << 20

test "after any command, a connection holds no more memory than the listener counts on"
    with Fs, Disk, FileInfo, FileControl = FakeDisk.new() {
  waterways = large_chart()
  asking: List<Text> = ["VOYAGE v0", "LEVEL g 0", "UNLOAD b 5"]
  anytime: List<Text> = ["VOYAGES", "SHOW", "HELP", "RANGE", "PLAN r 500 0"]
  sailing: List<Text> = [
    "CONFIRM r 500 0", "AT b", "CARGO 495", "BALLAST 5", "DRAUGHT 1.6", "DIVERT r", "ADVICE",
    "RESUME",
  ]
  lines = samples.boat_lines + asking + anytime + sailing + anytime + ["FINISH", "QUIT"]
  expect Verb.all.all(verb => lines.any(line => line.cut(' ').0 == verb.name.upper_ascii()))

  connections = 40
  limits = tasks.Limits { memory: connections * options.memory_per_connection + working_memory }
  with saved_state.Store = database.open_in("data") {
    tasks.isolated(limits: limits, count_frozen: false, () => {
      var dialogues = List.filled_by(connections, _ => (Session(0), Text()))
      for line in lines {
        for edit dialogue in dialogues {
          sent = if line == "RESUME" { "RESUME {dialogue.1}" } else { line }
          answer = dialogue.0.answer(waterways, sent)
          if line.starts_with("CONFIRM") { dialogue.1 = answer.details[0].last_bytes(32) }
        }
      }
    })
  }
}
