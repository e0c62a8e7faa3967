// Helpers for scenes, which run the real main on a simulated network, disk and clock.
import server/scenarios { write_bytes }
import ../dialogue { last_line }
import ../main
import ../samples { inquiry_lines }

const settings = ["--listen", "127.0.0.1:8090", "--chart", "chart.txt"]

fn with_chart(chart: [u8], scenario: fn()) {
  scenarios.run(main.main, settings: settings, files: [("chart.txt", chart)], scenario)
}

pub fn with_server(scenario: fn()) { with_chart(samples.chart_text, scenario) }

pub fn with_linked_server(scenario: fn()) { with_chart(samples.linked_chart(), scenario) }

// ## Talking

// Sends a line on the named connection, which stays open. Returns the reply without any greeting.
pub fn send(connection: Str, line: Str) -> Text {
  reply = write_bytes(connection, "{line}\n", 10s).bytes().utf8_lossy()
  if not reply.starts_with("  Barge") { return reply.trim_end() }
  reply.lines()[2..].join("\n")
}

// Sends each line in turn, and checks the last line of its reply. A refusal has to be all of it.
pub fn expect_dialogue(connection: Str, turns: [(Text, Text)]) {
  for (line, ending) in turns {
    answer = send(connection, line)
    expect (line, if ending.starts_with("ERR") { answer } else { last_line(answer) })
      == (line, ending)
  }
}

// A minute may end between two replies, so this leaves out the age of the levels.
pub fn timeless_lines(answer: Str) -> List<Text> {
  answer.lines().filter(line => not line.starts_with("  oldest level")).map(line => Text(line))
}

// ## Setting out

pub fn enter_inquiry(connection: Str, loading_table: Str) {
  expect not send(connection, inquiry_lines(loading_table).join("\n")).contains("ERR")
}

pub fn code_in(answer: Str) -> Text? { (try answer.cut_text("send RESUME ").1).cut('\n').0 }

// Enters the inquiry, and then these lines, which have to confirm a load. Returns the voyage's
// code.
pub fn set_out(connection: Str, loading_table: Str, lines: Str = "CONFIRM river 700 0") -> Text {
  enter_inquiry(connection, loading_table)
  code_in(send(connection, lines)) else panic("the load wasn't confirmed")
}

// ## Replies that scenes of several kinds expect

pub const chart_has_changed =
  "OK WAIT: the chart has changed, and no longer has this route with these stops"

pub const no_such_code = "ERR code: no voyage has that code, or it has ended"

pub const outside_table = "ERR load: the loading table runs from 0.60 m to 2.60 m"

pub fn wait_for_resending(berth: Str, figures: Str) -> Text {
  "OK WAIT at {berth}: a report was refused, so send {figures} again"
}

pub fn refusal_for_doubt(figures: Str) -> Text {
  "ERR doubt: a report was refused, so send {figures} again"
}
