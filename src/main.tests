// These tests run the real main on a simulated network, disk and clock.
import server/scenarios { checkpoint, send_sigterm, write_bytes }
import ./samples

with scenarios

const settings = ["--listen", "127.0.0.1:8090", "--chart", "chart.txt"]

fn with_server(scenario: fn()) {
  scenarios.run(main, settings: settings, files: [("chart.txt", samples.chart_text)], scenario)
}

// Sends a line on the named connection, which stays open. Returns the reply without any greeting.
fn send(connection: Str, line: Str) -> Text {
  reply = write_bytes(connection, "{line}\n", 10s).bytes().utf8_lossy()
  if not reply.starts_with("  Barge") { return reply.trim_end() }
  reply.lines()[2..].join("\n")
}

test "the server greets a skipper, and takes a loading table" {
  with_server(() => {
    expect write_bytes("ann", "", 1s).bytes().starts_with("  Barge Load and Clearance")
    expect send("ann", "\r\nTable 0.6=0 2.6=1000\r") == """
        table: 2 rows, draws 0.60 m empty, carries 1000 t
      OK next: HULL <length> <beam> - the boat's size
      """
    expect send("ann", "TABLE 0.6=0").starts_with("ERR usage: TABLE <draught>=<tonnes>")
    expect write_bytes("ann", "QUIT\n", 1s).is_closed()
  })
}

test "the chart's voyages are listed with their berths" {
  with_server(() => {
    expect send("ann", "VOYAGES") == """
        zandhaven-veendorp, route river: zandhaven, molenkade, graanwerf, veendorp
        zandhaven-veendorp, route canal: zandhaven, sluiskade, veendorp
        zandhaven-oudestad, route town: zandhaven, oudestad
      OK 2 voyages
      """
  })
}

test "a first line that isn't a command closes the connection, and a later one doesn't" {
  with_server(() => {
    reply = write_bytes("stranger", "EHLO\nHELP\n", 1s)
    expect reply.bytes().ends_with("ERR unknown: HELP lists the commands\n") and reply.is_closed()

    expect send("ann", "HELP").contains("  QUIT - close the connection\n")
    expect send("ann", "HLEP") == "ERR unknown: HELP lists the commands"
    expect send("ann", "QUIT") == "OK goodbye"
  })
}

test "a line that's too long closes the connection" {
  with_server(() => {
    reply = write_bytes("ann", "TABLE {"0".repeat(9_000)}\n", 1s)
    expect reply.bytes().ends_with("ERR long: a line may have 8192 bytes\n") and reply.is_closed()
  })
}

test "a shutdown doesn't wait for an idle skipper" {
  with_server(() => {
    _ = send("ann", "HELP")
    since = checkpoint()
    send_sigterm()
    expect since.exit_codes() == [0]
    expect checkpoint().at - since.at < 1000
  })
}
