// Which reports settle the unloading that's planned at a berth.
import tasks
import server/scenarios
import ../dialogue { first_line, last_line }
import ../samples { curved_table }
import ./scene { expect_dialogue, outside_table, send, set_out, wait_for_resending, with_server }

with scenarios

test "a draught settles the unloading at this berth" {
  with_server(() => {
    _ = set_out("ann", curved_table, "UNLOAD graanwerf 150\nCONFIRM river 700 0\nAT graanwerf")
    answer = send("ann", "DRAUGHT 1.735")
    expect first_line(answer) == "a draught of 1.735 m is 550.2 t on board"
    expect last_line(answer) == "OK GO to veendorp, lower the wheelhouse for kerkbrug"
    expect not send("ann", "SHOW").contains("unload")
  })
}

const still_to_unload = "ERR load: 150 t is still to be unloaded at graanwerf, so unload it first, or change it with UNLOAD"

test "a report that doesn't show half of the unloading gone is refused, and the unloading stays" {
  with_server(() => {
    _ = set_out("ann", curved_table, "UNLOAD graanwerf 150\nCONFIRM river 250 0\nAT graanwerf")
    for line in ["DRAUGHT 1.121", "CARGO 250", "CARGO 175.001"] {
      expect send("ann", line) == still_to_unload
    }

    expect send("ann", "SHOW").contains("\n  unload at graanwerf: 150 t\n")
    if each(true, false) {
      adjust = "OK ADJUST: take in ballast to between 65 t and 200 t, and report BALLAST"
      expect_dialogue("ann", [("CARGO 175", adjust), ("CARGO 175", adjust)])
    } else {
      expect last_line(send("ann", "UNLOAD graanwerf 0\nCARGO 250"))
        == "OK GO to veendorp, lower the wheelhouse for kerkbrug"
    }
  })
}

test "unloading that isn't done is a cargo's last refusal, and leaves the cargo in doubt" {
  with_server(() => {
    _ = set_out("ann", curved_table, "UNLOAD graanwerf 150\nCONFIRM river 250 0\nAT graanwerf")
    expect_dialogue("ann", [
      ("CARGO 1001", "ERR load: the loading table ends at 1000 t"),
      ("DRAUGHT 2.7", outside_table),
    ])

    _ = set_out("bo", curved_table, "UNLOAD graanwerf 150\nCONFIRM river 250 0\nAT graanwerf")
    expect_dialogue("bo", [
      ("CARGO 251", still_to_unload),
      ("UNLOAD graanwerf 0", wait_for_resending("graanwerf", "CARGO")),
    ])
  })
}

test "unloading that a draught has settled by mistake comes back only by UNLOAD" {
  with_server(() => {
    _ = set_out("ann", curved_table, "UNLOAD graanwerf 150\nCONFIRM river 250 100\nAT graanwerf")
    _ = send("ann", "DRAUGHT 1.121\nBALLAST 0")
    expect_dialogue("ann", [
      ("DRAUGHT 1.121", "OK GO to veendorp, lower the wheelhouse for kerkbrug"),
      (
        "UNLOAD graanwerf 150",
        "OK UNLOAD 150 t at graanwerf, and report CARGO; then adjust ballast at graanwerf",
      ),
      (
        "DRAUGHT 0.809",
        "OK ADJUST: take in ballast to between 139.68 t and 200 t, and report BALLAST",
      ),
    ])
  })
}

test "two connections that report the unloading at once are both answered" {
  with_server(() => {
    code = set_out("ann", curved_table, "UNLOAD graanwerf 150\nCONFIRM river 700 0\nAT graanwerf")
    _ = send("mate", "RESUME {code}")
    (first, second) = simulate(only: [], () => {
      tasks.all(
        () => last_line(send("ann", "CARGO 550")),
        () => last_line(send("mate", "CARGO 550")),
      )
    })

    expect first == "OK GO to veendorp, lower the wheelhouse for kerkbrug" and second == first
  })
}
