// Voyages that are under way when the server restarts with another chart.
import server/scenarios { start, write_file }
import ../dialogue { last_line }
import ../samples { curved_table, linked_chart, straight_table }
import ./scene {
  chart_has_changed, expect_dialogue, refusal_for_doubt, send, set_out, with_linked_server,
  with_server,
}

with scenarios

// ## A lost route or voyage

test "a boat whose route has left the chart can't move, and its voyage is kept for when it's back" {
  with_server(() => {
    code = set_out("ann", straight_table)
    write_file("chart.txt", samples.chart_text.replace(" river ", " other "))
    start([])
    expect last_line(send("later", "RESUME {code}")).starts_with("OK WAIT: the chart has changed")
    expect send("later", "AT molenkade") == "ERR name: the chart no longer has this route"

    write_file("chart.txt", samples.chart_text)
    start([])
    expect last_line(send("at-last", "RESUME {code}")) == "OK GO to molenkade"
  })
}

test "with its route lost, a voyage still takes levels, its load and changes to planned unloading" {
  with_server(() => {
    code = set_out("ann", curved_table, "UNLOAD graanwerf 150\nCONFIRM river 700 0")
    write_file("chart.txt", samples.chart_text.replace(" river ", " other "))
    start([])
    _ = send("later", "RESUME {code}")
    for line in ["LEVEL kanaal 1.1", "CARGO 600", "BALLAST 20", "UNLOAD graanwerf 100"] {
      expect last_line(send("later", line)) == chart_has_changed
    }

    expect send("later", "UNLOAD molenkade 5") == "ERR name: the chart no longer has this route"
    expect send("later", "SHOW").lines()[8..] == [
      "  level at kanaal: 1.10 m",
      "  unload at graanwerf: 100 t",
      "OK at zandhaven with 600 t of cargo and 20 t of ballast",
    ]
  })
}

test "a boat whose route has left the chart can give up its unloading, and go another way" {
  with_linked_server(() => {
    code = set_out("ann", curved_table, "UNLOAD graanwerf 150\nCONFIRM river 700 0\nAT molenkade")
    gone = ["molenbocht", "kerkbrug", "veengat"]
    lines = linked_chart().lines().filter(line => not gone.any(name => line.contains(name)))
    write_file("chart.txt", lines.join("\n"))
    start([])

    _ = send("later", "RESUME {code}")
    expect_dialogue("later", [
      ("DIVERT link", "ERR unsafe: link: no range: it doesn't call at graanwerf to unload"),
      ("DIVERT river", "ERR name: river isn't a route of this voyage"),
    ])
    for line in ["UNLOAD graanwerf 0", "LEVEL kanaal 1.1"] {
      expect last_line(send("later", line)) == chart_has_changed
    }

    expect_dialogue("later", [
      ("PLAN link 700 0", "OK this load keeps your margins"),
      ("DIVERT link", "OK GO to sluiskade"),
    ])
  })
}

test "a boat whose route is cut short at its berth isn't told that it has arrived" {
  with_server(() => {
    code = set_out("ann", curved_table, "CONFIRM river 700 0\nAT graanwerf")
    gone = ["kerkbrug", "veengat", "oostsluis", "kanaalbrug"]
    lines = samples.chart_text.utf8_lossy()
      .replace(" kerkbrug veengat veendorp", "")
      .lines()
      .filter(line => not gone.any(name => line.contains(name)))
    write_file("chart.txt", lines.join("\n"))
    start([])

    expect_dialogue("later", [
      ("RESUME {code}", chart_has_changed),
      ("AT molenkade", chart_has_changed),
    ])

    write_file("chart.txt", samples.chart_text)
    start([])
    expect_dialogue("at-last", [
      ("RESUME {code}", "OK GO to graanwerf"),
      ("AT veendorp", "OK ARRIVED at veendorp, and FINISH ends the voyage"),
    ])
  })
}

test "a voyage that has left the chart takes no reports" {
  with_server(() => {
    code = set_out("ann", straight_table)
    write_file("chart.txt", samples.chart_text.replace("zandhaven-veendorp", "other"))
    start([])
    expect last_line(send("later", "RESUME {code}")) == chart_has_changed
    for line in [
      "LEVEL kanaal 1", "CARGO 600", "BALLAST 20", "UNLOAD graanwerf 9", "AT molenkade",
    ] {
      expect send("later", line) == "ERR name: the chart no longer has this route"
    }
  })
}

test "with its voyage lost, each report is refused in its own words, and may leave a doubt" {
  with_server(() => {
    code = set_out("ann", curved_table, "CONFIRM river 500 200")
    write_file("chart.txt", samples.chart_text.replace("zandhaven-veendorp", "other"))
    start([])
    _ = send("later", "RESUME {code}")
    expect_dialogue("later", [
      ("DIVERT canal", "ERR name: the chart no longer has this voyage"),
      ("BALLAST 0", "ERR name: the chart no longer has this route"),
      ("DRAUGHT 3", refusal_for_doubt("BALLAST")),
      ("DIVERT canal", "ERR name: the chart no longer has this voyage"),
    ])
  })
}

// ## Corrected places and gauges

test "a boat under way is told when a corrected chart leaves it no level to wait for" {
  with_server(() => {
    code = set_out("ann", curved_table)
    write_file("chart.txt", samples.chart_text.replace("headroom=4.30", "headroom=3.10"))
    start([])

    answer = send("later", "RESUME {code}")
    expect answer.lines()[3..5] == [
      "  graanwerf to veendorp: cargo 700 t, can't be sailed at any level",
      "    the boat needs 5.60 m from the bed at veengat to the underside of kerkbrug, and there is 5.50 m",
    ]
    expect answer.lines()[5].starts_with("  oldest level ahead: ")

    stop = "at graanwerf: no level will open the leg to veendorp"
    expect last_line(answer) == "OK GO to molenkade; then stop {stop}"
    expect_dialogue("later", [
      ("LEVEL molenwaal 2.2", "OK GO to molenkade; then wait at molenkade, stop {stop}"),
      ("AT graanwerf", "OK STOP {stop}"),
    ])
  })
}

test "a boat unloads before a leg that no level will open, and is told that it stops there" {
  with_server(() => {
    code = set_out("ann", curved_table, "UNLOAD graanwerf 150\nCONFIRM river 700 0")
    write_file("chart.txt", samples.chart_text.replace("headroom=4.30", "headroom=3.10"))
    start([])
    expect last_line(send("later", "RESUME {code}\nAT graanwerf"))
      == "OK UNLOAD 150 t at graanwerf, and report CARGO; then stop at graanwerf: no level will open the leg to veendorp"
  })
}

test "a gauge that's renamed when its zero moves has no level, so the boat waits for a new one" {
  with_server(() => {
    code = set_out("ann", curved_table)
    expect last_line(send("ann", "LEVEL bovenrijn 5.5")) == "OK WAIT at zandhaven"
    write_file(
      "chart.txt",
      samples.chart_text.replace("gauge=bovenrijn level=7.00", "gauge=bovenrijn-2 level=5.00"),
    )
    start([])

    answer = send("later", "RESUME {code}")
    expect answer.contains("\n    the level at bovenrijn-2 is unknown\n")
    expect last_line(answer) == "OK WAIT at zandhaven"
    expect last_line(send("later", "LEVEL bovenrijn-2 5")) == "OK GO to molenkade"
  })
}
