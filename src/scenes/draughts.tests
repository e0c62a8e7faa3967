// Reporting the cargo by a draught, and the doubts that come with that.
import tasks
import server/scenarios { power_loss, set_disk_fault, start, stored_rows, write_file }
import ../dialogue { first_line, last_line }
import ../samples { curved_table, straight_table }
import ./scene {
  chart_has_changed, enter_inquiry, expect_dialogue, outside_table, refusal_for_doubt, send,
  set_out, timeless_lines, wait_for_resending, with_server,
}

with scenarios

// ## The cargo that a draught gives

test "a draught gives the cargo, and a millimetre can decide whether the boat goes on" {
  with_server(() => {
    _ = set_out("ann", curved_table, "CONFIRM river 700 0\nAT molenkade\nLEVEL molenwaal 2.2")
    expect last_line(send("ann", "DRAUGHT 1.901")) == "OK WAIT at molenkade"
    expect first_line(send("ann", "RANGE")).ends_with("; lighten by 0.52 t")

    answer = send("ann", "DRAUGHT 1.9")
    expect answer.lines()[..2] == [
      "  a draught of 1.90 m is 636 t on board",
      "  at molenkade with 636 t of cargo and 0 t of ballast",
    ]
    expect last_line(answer) == "OK GO to graanwerf"
    expect timeless_lines(answer)[1..] == timeless_lines(send("ann", "CARGO 636"))
  })
}

test "the ballast is taken off a draught's weight once, and that cargo is kept" {
  with_server(() => {
    code = set_out("ann", curved_table, "CONFIRM river 500 100")
    for _ in 0..2 {
      answer = send("ann", "DRAUGHT 2")
      expect first_line(answer) == "a draught of 2.00 m is 688 t on board"
      expect last_line(answer) == "OK GO to molenkade"
    }

    power_loss()
    start([])
    expect last_line(send("later", "RESUME {code}\nSHOW"))
      == "OK at zandhaven with 588 t of cargo and 100 t of ballast"
  })
}

test "a draught's weight is rounded down, and the table's first and last rows are inside it" {
  with_server(() => {
    _ = set_out("ann", "TABLE 0.6=0 1.3=400 2.6=1000", "CONFIRM river 500 0")
    for (line, weighed, later) in [
      ("DRAUGHT 0.9", "0.90 m is 171.428 t", "adjust ballast"),
      ("DRAUGHT 0.6", "0.60 m is 0 t", "wait"),
      ("DRAUGHT 2.6", "2.60 m is 1000 t", "wait"),
    ] {
      answer = send("ann", line)
      expect first_line(answer) == "a draught of {weighed} on board"
      expect last_line(answer) == "OK GO to molenkade; then {later} at graanwerf"
    }
  })
}

test "a draught that races with BALLAST goes by the ballast that was saved before it" {
  with_server(() => {
    _ = send("mate", "RESUME {set_out("ann", curved_table, "CONFIRM river 500 0")}")
    (weighed, pumped) = simulate(only: [], () => {
      tasks.all(() => send("ann", "DRAUGHT 2"), () => send("mate", "BALLAST 100"))
    })

    was_pumped_first = first_line(pumped).contains("500 t of cargo")
    (cargo, ballast) = if was_pumped_first { (588, 100) } else { (688, 0) }
    expect weighed.lines()[..2] == [
      "  a draught of 2.00 m is 688 t on board",
      "  at zandhaven with {cargo} t of cargo and {ballast} t of ballast",
    ]
    expect last_line(send("ann", "SHOW"))
      == "OK at zandhaven with {cargo} t of cargo and 100 t of ballast"
  })
}

test "whatever fails, a draught that was answered is kept" {
  with_server(() => {
    code = set_out("ann", curved_table, "CONFIRM river 500 100")
    answer = simulate(() => last_line(send("ann", "DRAUGHT 2")))
    power_loss()
    start([])

    shown = last_line(send("later", "RESUME {code}\nSHOW"))
    was_dropped = shown == "OK at zandhaven with 500 t of cargo and 100 t of ballast"
      and not answer.starts_with("OK")
    expect shown == "OK at zandhaven with 588 t of cargo and 100 t of ballast" or was_dropped
  })
}

// ## Refused draughts

test "a draught is refused if it's malformed, outside the table or too light for the ballast" {
  with_server(() => {
    _ = set_out("ann", curved_table, "CONFIRM river 500 200")
    saved = stored_rows()
    for draught in ["0.599", "2.601", "190", "0", "1000"] {
      expect send("ann", "DRAUGHT {draught}") == outside_table
    }

    expect send("ann", "DRAUGHT 1") == "ERR load: 192 t on board is less than 200 t of ballast"
    for draught in ["1,9", "", "1.9 2", "1.9001", "-1.9", "1000.001"] {
      expect send("ann", "DRAUGHT {draught}").starts_with("ERR usage: DRAUGHT <metres> - ")
    }

    expect last_line(send("ann", "SHOW"))
      == "OK at zandhaven with 500 t of cargo and 200 t of ballast"
    expect stored_rows() == saved
  })
}

test "a draught is for a voyage, and has to cover the unloading ahead" {
  with_server(() => {
    expect send("ann", "HELP").contains("\n  DRAUGHT <metres> - ")
    enter_inquiry("ann", straight_table)
    expect send("ann", "DRAUGHT 2")
      == "ERR mode: that's for a voyage, so CONFIRM a load or RESUME one first"

    _ = set_out("ann", curved_table, "UNLOAD graanwerf 150\nCONFIRM river 700 0")
    expect send("ann", "DRAUGHT 0.8") == "ERR load: 150 t to unload is more than 96 t of cargo"
  })
}

test "a draught is taken with the route lost, and its own refusals come before a lost voyage's" {
  with_server(() => {
    code = set_out("ann", curved_table, "CONFIRM river 500 200")
    write_file("chart.txt", samples.chart_text.replace(" river ", " other "))
    start([])
    expect_dialogue("later", [
      ("RESUME {code}\nDRAUGHT 2", chart_has_changed),
      ("SHOW", "OK at zandhaven with 488 t of cargo and 200 t of ballast"),
    ])

    write_file("chart.txt", samples.chart_text.replace("zandhaven-veendorp", "other"))
    start([])
    _ = send("at-last", "RESUME {code}")
    expect_dialogue("at-last", [
      ("DRAUGHT 3", outside_table),
      ("DRAUGHT 1", "ERR load: 192 t on board is less than 200 t of ballast"),
      ("DRAUGHT 2", "ERR name: the chart no longer has this route"),
    ])
  })
}

test "a refused DRAUGHT leaves the cargo in doubt, and either report of it ends that doubt" {
  with_server(() => {
    _ = set_out("ann", curved_table, "UNLOAD graanwerf 150\nCONFIRM river 500 100")
    refused = each("DRAUGHT 1,9", "DRAUGHT 190", "DRAUGHT 0.7", "DRAUGHT 1", "CARGO 1100")
    expect send("ann", refused).starts_with("ERR ")
    expect_dialogue("ann", [
      ("BALLAST 100", wait_for_resending("zandhaven", "CARGO")),
      ("RANGE", refusal_for_doubt("CARGO")),
    ])
    expect last_line(send("ann", each("DRAUGHT 2", "CARGO 588"))) == "OK GO to molenkade"
  })
}

test "a draught that can't be saved leaves the cargo in doubt" {
  with_server(() => {
    _ = set_out("ann", curved_table)
    set_disk_fault(:full)
    expect send("ann", "DRAUGHT 2").starts_with("ERR down: ")
    expect last_line(send("ann", "ADVICE")) == wait_for_resending("zandhaven", "CARGO")
  })
}

const ballast_changed = "the ballast changed after your draught, so send DRAUGHT or CARGO"

test "a draught is refused while the ballast is in doubt, and is then asked for as CARGO" {
  with_server(() => {
    _ = set_out("ann", curved_table, "CONFIRM river 100 0\nAT graanwerf")
    expect send("ann", "BALLAST 1OO").starts_with("ERR usage: ")
    expect_dialogue("ann", [
      ("DRAUGHT 1", refusal_for_doubt("BALLAST")),
      ("BALLAST 100", wait_for_resending("graanwerf", "CARGO")),
      ("DRAUGHT 1", "OK ADJUST: take in ballast to between 148 t and 200 t, and report BALLAST"),
      ("BALLAST 150", "OK WAIT at graanwerf: {ballast_changed}"),
      ("DRAUGHT 1.105", "OK GO to veendorp, lower the wheelhouse for kerkbrug"),
    ])
  })
}

test "while the ballast is in doubt, any draught asks for just that, and changes nothing" {
  with_server(() => {
    _ = set_out("ann", curved_table, "CONFIRM river 500 0\nLEVEL kanaal 0,5\nBALLAST 1OO")
    saved = stored_rows()
    for line in ["DRAUGHT 2", "DRAUGHT 190", "DRAUGHT 2"] {
      expect send("ann", line) == refusal_for_doubt("BALLAST")
    }

    expect send("ann", "DRAUGHT 1,9").starts_with("ERR usage: ") and stored_rows() == saved
    expect last_line(send("ann", "BALLAST 100"))
      == wait_for_resending("zandhaven", "LEVEL kanaal and CARGO")
    expect send("ann", "DRAUGHT 2").lines()[1]
      == "  at zandhaven with 588 t of cargo and 100 t of ballast"
  })
}

test "a ballast that can't be saved holds up a draught too" {
  with_server(() => {
    _ = set_out("ann", curved_table, "CONFIRM river 500 0")
    set_disk_fault(:full)
    expect send("ann", "BALLAST 100").starts_with("ERR down: ")
    expect send("ann", "DRAUGHT 2") == refusal_for_doubt("BALLAST")
  })
}

// ## Ballast that's reported after a draught

test "a BALLAST that a draught didn't allow for holds the boat until its cargo is reported again" {
  with_server(() => {
    _ = set_out(
      "ann",
      curved_table,
      "CONFIRM river 700 100\nAT molenkade\nLEVEL molenwaal 2.2\nDRAUGHT 2.024",
    )
    expect_dialogue("ann", [
      ("BALLAST 0", "OK WAIT at molenkade: {ballast_changed}"),
      ("BALLAST 0", "OK WAIT at molenkade: {ballast_changed}"),
      ("SHOW", "OK at molenkade with 600.48 t of cargo and 0 t of ballast"),
      ("RANGE", "ERR doubt: {ballast_changed}"),
      ("DRAUGHT 2.024", "OK WAIT at molenkade"),
      ("DRAUGHT 1.9", "OK GO to graanwerf"),
    ])
  })
}

test "BALLAST leaves no doubt if it's the same, at another berth, or after a CARGO" {
  with_server(() => {
    _ = set_out("ann", curved_table, "CONFIRM river 500 100\nDRAUGHT 2")
    expect_dialogue("ann", [
      ("BALLAST 100", "OK GO to molenkade"),
      ("AT molenkade\nBALLAST 0", "OK GO to graanwerf"),
      ("DRAUGHT 1.8\nCARGO 584\nBALLAST 50", "OK GO to graanwerf"),
    ])
  })
}

test "beside a refusal, a changed ballast is asked for as CARGO, and only a cargo ends its doubt" {
  with_server(() => {
    code = set_out("ann", curved_table, "CONFIRM river 500 100\nDRAUGHT 2\nBALLAST 0")
    expect_dialogue("ann", [
      ("BALLAST 1OO\nADVICE", wait_for_resending("zandhaven", "CARGO and BALLAST")),
      ("BALLAST 100", "OK WAIT at zandhaven: {ballast_changed}"),
      ("AT molenkade\nRESUME {code}", "OK WAIT at molenkade: {ballast_changed}"),
      ("PLAN river 500 0", "ERR doubt: {ballast_changed}"),
      ("DIVERT river", "ERR doubt: {ballast_changed}"),
      ("ADVICE", wait_for_resending("molenkade", "CARGO and DIVERT")),
      ("RANGE", "ERR doubt: {ballast_changed}"),
      ("CARGO 5OO\nADVICE", wait_for_resending("molenkade", "CARGO and DIVERT")),
      ("RANGE", refusal_for_doubt("CARGO")),
      ("CARGO 500\nDIVERT river", "OK GO to graanwerf"),
    ])
  })
}

test "a cargo that's refused after the ballast changed keeps its place, and is asked for once" {
  with_server(() => {
    _ = set_out("ann", curved_table, "CONFIRM river 500 100\nDRAUGHT 2\nBALLAST 0")
    for line in ["LEVEL kanaal 0,5", "CARGO 5OO"] { expect send("ann", line).starts_with("ERR ") }
    expect_dialogue("ann", [
      ("ADVICE", wait_for_resending("zandhaven", "CARGO and LEVEL kanaal")),
      ("LEVEL kanaal 1", wait_for_resending("zandhaven", "CARGO")),
      ("CARGO 588", "OK GO to molenkade"),
    ])
  })
}

test "a draught is remembered when its own voyage is resumed, and forgotten when another is" {
  with_server(() => {
    own = set_out("ann", curved_table, "CONFIRM river 500 100")
    other = set_out("bo", curved_table, "CONFIRM river 500 100")
    expect_dialogue("ann", [
      ("DRAUGHT 2\nRESUME {own}\nBALLAST 0", "OK WAIT at zandhaven: {ballast_changed}"),
      ("BALLAST 100\nDRAUGHT 2\nRESUME {other}\nRESUME {own}\nBALLAST 0", "OK GO to molenkade"),
    ])
  })
}

test "a draught's berth and ballast are the saved ones, whichever connection reported them" {
  with_server(() => {
    _ = send("mate", "RESUME {set_out("ann", curved_table, "CONFIRM river 500 0")}\nBALLAST 100")
    expect last_line(send("ann", "DRAUGHT 2\nBALLAST 100")) == "OK GO to molenkade"
    expect last_line(send("mate", "BALLAST 0\nAT molenkade")) == "OK GO to graanwerf"
    expect last_line(send("ann", "BALLAST 50")) == "OK GO to graanwerf"

    _ = send("mate", "AT zandhaven")
    expect last_line(send("ann", "BALLAST 50")) == "OK WAIT at zandhaven: {ballast_changed}"
  })
}
