// Scenes of a connection and of a plain voyage. The other topics each have a file in scenes/.
import server/scenarios { checkpoint, close, power_loss, send_sigterm, start, write_bytes }
import ./dialogue { last_line }
import ./samples { curved_table, straight_table }
import ./scenes/scene { code_in, enter_inquiry, expect_dialogue, send, set_out, with_server }

with scenarios

test "the server greets a skipper, and takes a loading table" {
  with_server(() => {
    expect write_bytes("ann", "", 1s).bytes().starts_with("  Barge Load and Clearance")
    expect send("ann", "\r\nTable 0.6=0 2.6=1000\r") == """
        table: 2 rows, draws 0.60 m empty, carries 1000 t
      OK next: HULL <length> <beam> - the boat's size
      """
    expect send("ann", "TABLE 0.6=0").starts_with("ERR usage: TABLE <draught>=<tonnes>")
    expect write_bytes("ann", "QUIT\n", 1s).is_closed()
  })
}

test "the chart's voyages are listed with their berths" {
  with_server(() => {
    expect send("ann", "VOYAGES") == """
        zandhaven-veendorp, route river: zandhaven, molenkade, graanwerf, veendorp
        zandhaven-veendorp, route canal: zandhaven, sluiskade, veendorp
        zandhaven-oudestad, route town: zandhaven, oudestad
      OK 2 voyages
      """
  })
}

test "a first line that isn't a command closes the connection, and a later one doesn't" {
  with_server(() => {
    reply = write_bytes("stranger", "EHLO\nHELP\n", 1s)
    expect reply.bytes().ends_with("ERR unknown: HELP lists the commands\n") and reply.is_closed()

    expect send("ann", "HELP").contains("  QUIT - close the connection\n")
    expect send("ann", "HLEP") == "ERR unknown: HELP lists the commands"
    expect send("ann", "QUIT") == "OK goodbye"
  })
}

test "a line that's too long closes the connection" {
  with_server(() => {
    reply = write_bytes("ann", "TABLE {"0".repeat(9_000)}\n", 1s)
    expect reply.bytes().ends_with("ERR long: a line may have 8192 bytes\n") and reply.is_closed()
  })
}

test "a shutdown doesn't wait for an idle skipper" {
  with_server(() => {
    _ = send("ann", "HELP")
    since = checkpoint()
    send_sigterm()
    expect since.exit_codes() == [0]
    expect checkpoint().at - since.at < 1000
  })
}

// ## Voyages

test "a load is confirmed only inside its range, and with every level known" {
  with_server(() => {
    enter_inquiry("ann", straight_table)
    expect send("ann", "CONFIRM river 800.001 0")
      == "ERR unsafe: river: from 50 t (headroom at kerkbrug) to 800 t (depth at veengat)"
    expect send("ann", "ADVICE").starts_with("ERR mode: ")

    _ = send("ann", "LEVEL veenmeer unknown")
    expect_dialogue("ann", [
      ("CONFIRM river 500 0", "ERR unsafe: river: no range: the level at veenmeer is unknown"),
      ("CONFIRM canal 500 0", "OK GO to sluiskade"),
    ])
  })
}

test "a load whose ballast has to be adjusted is confirmed, and the boat isn't sent on yet" {
  with_server(() => {
    enter_inquiry("ann", curved_table)
    _ = send("ann", "LEVEL bovenrijn 5.4")
    expect last_line(send("ann", "CONFIRM river 100 200"))
      == "OK ADJUST: pump out ballast to between 0 t and 92 t, and report BALLAST; then adjust ballast at graanwerf"
  })
}

test "SHOW lists the same figures in an inquiry and under way, but for the other routes" {
  with_server(() => {
    enter_inquiry("ann", curved_table)
    _ = send("ann", "UNLOAD graanwerf 150\nLEVEL bovenrijn 6.8 7.1")
    shown = send("ann", "SHOW")
    expect shown == """
        table: 3 rows, draws 0.60 m empty, carries 1000 t
        hull: 67.00 m long, 8.20 m wide
        height: 6.50 m above the water when empty, 4.50 m lowered
        tanks: 200 t
        margins: 0.30 m above, 0.20 m below
        zandhaven-veendorp, route river: zandhaven, molenkade, graanwerf, veendorp
        zandhaven-veendorp, route canal: zandhaven, sluiskade, veendorp
        level at bovenrijn: 6.80 m to 7.10 m
        level at molenwaal: 3.00 m
        level at veenmeer: -0.40 m
        level at kanaal: 1.00 m
        unload at graanwerf: 150 t
      OK next: RANGE, or first UNLOAD <berth> <tonnes> - cargo to leave on the way, or 0
      """

    _ = send("ann", "CONFIRM river 700 20")
    expect send("ann", "SHOW").lines()
      == shown.lines()[..6]
        + shown.lines()[7..12]
        + ["OK at zandhaven with 700 t of cargo and 20 t of ballast"]
  })
}

test "a voyage takes reports, keeps its boat and margins fixed, and ends" {
  with_server(() => {
    code = set_out("ann", straight_table)
    for line in ["MARGINS 0 0", "CONFIRM river 100 0", "VOYAGE zandhaven-oudestad"] {
      expect send("ann", line).starts_with("ERR mode: ")
    }

    expect_dialogue("ann", [
      ("LEVEL bovenrijn 6", "OK WAIT at zandhaven"),
      ("BALLAST 201", "ERR load: the tanks hold 200 t"),
    ])
    expect send("ann", "SHOW").contains("  level at bovenrijn: 6.00 m\n")
    expect last_line(send("ann", "AT veendorp")).starts_with("OK ARRIVED at veendorp")
    expect last_line(send("ann", "FINISH")).starts_with("OK next: TABLE")
    expect send("ann", "RESUME {code}").starts_with("ERR code: ")
  })
}

test "the voyage in README.md goes as it says, though the power fails after every report" {
  with_server(() => {
    enter_inquiry("ann", curved_table)
    _ = send("ann", "LEVEL bovenrijn 6.8 7.1\nUNLOAD graanwerf 150")
    expect send("ann", "RANGE")
      .contains("190 t (headroom at kerkbrug) to 896 t (depth at zandplaat)")
    code = code_in(send("ann", "CONFIRM river 700 0")) else panic("the load wasn't confirmed")
    expect send("ann", "SHOW").contains("\n  unload at graanwerf: 150 t\n")

    adjust = "; then adjust ballast at graanwerf"
    for (report, advice) in [
      ("LEVEL molenwaal 2.2", "OK GO to molenkade; then wait at molenkade"),
      ("AT molenkade", "OK WAIT at molenkade"),
      ("LEVEL molenwaal 2.4", "OK GO to graanwerf"),
      ("LEVEL veenmeer 0.5", "OK GO to graanwerf{adjust}"),
      ("AT graanwerf", "OK UNLOAD 150 t at graanwerf, and report CARGO{adjust}"),
      ("CARGO 550", "OK ADJUST: take in ballast to between 138 t and 200 t, and report BALLAST"),
      ("BALLAST 150", "OK GO to veendorp, lower the wheelhouse for kerkbrug"),
      ("AT veendorp", "OK ARRIVED at veendorp, and FINISH ends the voyage"),
    ] {
      expect last_line(send("ann", report)) == advice
      power_loss()
      start([])
      close("ann")

      // The report was kept, and is safe to send again.
      expect last_line(send("ann", "RESUME {code}")) == advice
      expect last_line(send("ann", report)) == advice
    }
  })
}

test "under way, a level may be given for any route of the voyage, and for no other" {
  with_server(() => {
    _ = set_out("ann", straight_table)
    expect send("ann", "SHOW").contains("\n  level at kanaal: 1.00 m\n")
    expect last_line(send("ann", "LEVEL kanaal unknown")) == "OK GO to molenkade"
    expect send("ann", "SHOW").contains("\n  level at kanaal: unknown\n")
    expect send("ann", "LEVEL stad 0.5")
      == "ERR name: stad isn't a gauge on this voyage, and SHOW lists them"
  })
}
