// RANGE, PLAN and DIVERT under way.
import tasks
import server/scenarios { move_clock, power_loss, start, stored_rows, write_file }
import ../dialogue { first_line, last_line }
import ../samples { curved_table, linked_chart, straight_table }
import ./scene {
  expect_dialogue, refusal_for_doubt, send, set_out, timeless_lines, with_linked_server,
}

with scenarios

// ## Lightening

test "RANGE looks from the boat's berth, and lightening by what it says is just enough" {
  with_linked_server(() => {
    _ = set_out("ann", curved_table, "CONFIRM river 700 0\nAT molenkade")
    _ = send("ann", "LEVEL bovenrijn unknown\nLEVEL molenwaal 2.2")
    expect send("ann", "RANGE") == """
        river: from 40 t (headroom at kerkbrug) to 636 t (depth at molenbocht); lighten by 64 t
        canal: no range: it doesn't call at molenkade
        link: from 0 t (empty hold leaving molenkade) to 896 t (depth at oostsluis); the cargo fits
      OK at molenkade with 700 t of cargo and 0 t of ballast
      """
    expect last_line(send("ann", "CARGO 636.001")) == "OK WAIT at molenkade"
    expect first_line(send("ann", "RANGE")).ends_with("; lighten by 0.001 t")
    expect last_line(send("ann", "CARGO 636")) == "OK GO to graanwerf"
  })
}

test "lightening is on top of the unloading that's planned at this berth" {
  with_linked_server(() => {
    _ = set_out("ann", curved_table, "UNLOAD graanwerf 150\nCONFIRM river 800 0\nAT graanwerf")
    _ = send("ann", "LEVEL veenmeer -0.8")
    expect first_line(send("ann", "RANGE"))
      == "river: from 150 t (empty hold leaving graanwerf) to 734 t (depth at veengat); lighten by 66 t"
    expect last_line(send("ann", "CARGO 584"))
      == "OK GO to veendorp, lower the wheelhouse for kerkbrug"
  })
}

test "a boat may be too light, and its range never goes past its loading table" {
  with_linked_server(() => {
    _ = set_out("ann", curved_table, "CONFIRM river 100 0\nAT graanwerf\nLEVEL veenmeer 0.5")
    expect first_line(send("ann", "RANGE"))
      == "river: from 488 t (headroom at kerkbrug) to 1000 t (full load leaving graanwerf); 388 t too light"

    _ = send("ann", "UNLOAD graanwerf 50")
    expect first_line(send("ann", "RANGE"))
      == "river: from 538 t (headroom at kerkbrug) to 1000 t (full load leaving graanwerf); 438 t too light"
  })
}

test "a route that misses the boat's berth has no range for that reason, before any other" {
  with_linked_server(() => {
    _ = set_out("ann", curved_table, "UNLOAD graanwerf 150\nCONFIRM river 700 0\nAT molenkade")
    _ = send("ann", "LEVEL kanaal unknown")
    expect send("ann", "RANGE").lines()[1..3] == [
      "  canal: no range: it doesn't call at molenkade",
      "  link: no range: it doesn't call at graanwerf to unload",
    ]
  })
}

test "PLAN tries a load on the rest of any route, and the advice stays as it was" {
  with_linked_server(() => {
    _ = set_out("ann", curved_table, "CONFIRM river 700 0\nAT molenkade\nLEVEL molenwaal 2.2")
    expect send("ann", "PLAN river 600 100") == """
        molenkade to graanwerf: cargo 600 t, pump out ballast to between 0 t and 36 t
        graanwerf to veendorp: cargo 600 t, keep ballast between 0 t and 192 t, lower the wheelhouse for kerkbrug
      OK this cargo keeps your margins only if you adjust ballast at molenkade
      """
    expect_dialogue("ann", [
      ("PLAN river 700 0", "OK this load can't go that way now"),
      ("PLAN link 700 0", "OK this load keeps your margins"),
      ("PLAN canal 700 0", "ERR load: canal doesn't call at molenkade"),
      ("ADVICE", "OK WAIT at molenkade"),
    ])
  })
}

test "PLAN under way refuses what it does in an inquiry, and leaves no doubt" {
  with_linked_server(() => {
    _ = set_out("ann", curved_table, "UNLOAD graanwerf 150\nCONFIRM river 700 0\nAT molenkade")
    expect_dialogue("ann", [
      ("PLAN town 700 0", "ERR name: town isn't a route of this voyage"),
      ("PLAN canal 2000 0", "ERR load: canal doesn't call at molenkade"),
      ("PLAN link 2000 0", "ERR load: link doesn't call at graanwerf to unload"),
      ("PLAN river 1000.001 0", "ERR load: the loading table ends at 1000 t"),
      ("PLAN river 700 201", "ERR load: the tanks hold 200 t"),
      ("PLAN river 149 0", "ERR load: 150 t to unload is more than 149 t of cargo"),
    ])

    expect last_line(send("ann", "ADVICE")) == "OK GO to graanwerf"
  })
}

test "replanning is refused for a lost voyage, then for a boat that has arrived, then for a doubt" {
  with_linked_server(() => {
    line = each("RANGE", "PLAN link 600 100", "DIVERT link", "DIVERT river", "DIVERT sea")
    code =
      set_out("ann", curved_table, "CONFIRM river 700 0\nLEVEL kanaal 0,5\nCARGO\nLEVEL stad 0")
    expect send("ann", line) == refusal_for_doubt("LEVEL kanaal and CARGO and LEVEL")

    _ = send("ann", "AT veendorp")
    expect send("ann", line) == "ERR mode: the boat has arrived"

    write_file(
      "chart.txt",
      each(
        linked_chart().replace("zandhaven-veendorp", "other"),
        linked_chart().replace(" veendorp\n", " veendorp oudestad\n"),
      ),
    )
    start([])
    _ = send("later", "RESUME {code}\nCARGO")
    expect send("later", line) == "ERR name: the chart no longer has this voyage"
    expect send("later", "{line} 1").starts_with("ERR usage: ")
  })
}

test "RANGE and PLAN are a use of the voyage, and change nothing else" {
  with_linked_server(() => {
    line = each("RANGE", "PLAN link 600 100")
    _ = set_out("ann", straight_table)
    saved = stored_rows()
    shown = send("ann", "SHOW")
    expect last_line(send("ann", line)).starts_with("OK ") and stored_rows() == saved

    move_clock(25h)
    expect last_line(send("ann", line)).starts_with("OK ") and stored_rows() != saved
    expect send("ann", "SHOW") == shown
  })
}

// ## Changing route

test "DIVERT moves the voyage for every connection, and is kept" {
  with_linked_server(() => {
    code = set_out("ann", curved_table, "CONFIRM river 700 200\nAT molenkade\nLEVEL bovenrijn 6.2")
    _ = send("mate", "RESUME {code}")
    answer = send("ann", "DIVERT link")
    expect timeless_lines(answer)
      == ["  now on route link"] + timeless_lines(send("mate", "ADVICE"))
    expect last_line(answer)
      == "OK ADJUST: pump out ballast to between 0 t and 196 t, and report BALLAST"
    expect_dialogue("mate", [
      ("BALLAST 0", "OK GO to sluiskade"),
      ("AT graanwerf", "ERR name: graanwerf isn't a berth on this route"),
    ])

    power_loss()
    start([])
    expect last_line(send("later", "RESUME {code}")) == "OK GO to sluiskade"
    for line in ["LEVEL kanaal 0.5", "DIVERT link"] {
      expect last_line(send("later", line)) == "OK WAIT at molenkade"
    }

    expect last_line(send("later", "AT veendorp\nRANGE")) == "ERR mode: the boat has arrived"
  })
}

test "DIVERT needs a route of the voyage, with every level ahead on it known" {
  with_linked_server(() => {
    expect send("ann", "HELP").contains("\n  DIVERT <route> - ")
    expect send("ann", "DIVERT link") == send("ann", "AT molenkade")

    _ = set_out("ann", curved_table, "CONFIRM river 700 0\nAT molenkade")
    expect send("ann", "SHOW").contains("\n  level at kanaal: 1.00 m\n")
    expect last_line(send("ann", "LEVEL kanaal unknown")) == "OK GO to graanwerf"
    expect_dialogue("ann", [
      ("DIVERT link", "ERR unsafe: link: no range: the level at kanaal is unknown"),
      ("DIVERT canal", "ERR unsafe: canal: no range: it doesn't call at molenkade"),
      ("DIVERT sea", "ERR name: sea isn't a route of this voyage"),
      ("LEVEL stad 0.5", "ERR name: stad isn't a gauge on this voyage, and SHOW lists them"),
    ])
  })
}

test "a DIVERT that races with another report is judged by whichever was saved first" {
  with_linked_server(() => {
    code = set_out("ann", curved_table, "CONFIRM river 700 0\nAT molenkade")
    _ = send("mate", "RESUME {code}")
    line = each("AT graanwerf", "UNLOAD graanwerf 5")
    (diverted, reported) = simulate(only: [], () => {
      tasks.all(() => last_line(send("ann", "DIVERT link")), () => last_line(send("mate", line)))
    })

    // Each of the two rules out the other.
    expect diverted.starts_with("OK") != reported.starts_with("OK")
    expect last_line(send("later", "RESUME {code}"))
      == if diverted.starts_with("OK") { diverted } else { reported }
  })
}

test "whatever fails, a DIVERT that was answered is kept" {
  with_linked_server(() => {
    code = set_out("ann", curved_table, "CONFIRM river 700 0\nAT molenkade")
    answer = simulate(() => last_line(send("ann", "DIVERT link")))
    power_loss()
    start([])

    resumed = last_line(send("later", "RESUME {code}"))
    was_dropped = resumed == "OK GO to graanwerf" and not answer.starts_with("OK")
    expect resumed == "OK GO to sluiskade" or was_dropped
  })
}
