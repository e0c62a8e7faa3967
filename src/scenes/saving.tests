// What's saved of a voyage, through races, crashes and a bad disk.
import tasks
import server/scenarios {
  close, move_clock, power_loss, set_disk_fault, start, stored_rows, write_bytes,
}
import ../dialogue { last_line }
import ../samples { straight_table }
import ./scene { code_in, enter_inquiry, no_such_code, send, set_out, with_server }

with scenarios

// ## Reports

test "a line that's cut off by a lost connection isn't run" {
  with_server(() => {
    code = set_out("ann", straight_table)
    _ = write_bytes("ann", "LEVEL bovenrijn 6", 1s)  // It was going to be 6.9.
    close("ann")
    expect last_line(send("later", "RESUME {code}")) == "OK GO to molenkade"
  })
}

test "reports that two connections send at once are both kept" {
  with_server(() => {
    _ = send("mate", "RESUME {set_out("ann", straight_table)}")
    simulate(only: [], () => {
      _ = tasks.all(() => send("ann", "BALLAST 20"), () => send("mate", "AT molenkade"))
    })

    expect last_line(send("ann", "SHOW"))
      == "OK at molenkade with 700 t of cargo and 20 t of ballast"
  })
}

test "a report that races with FINISH doesn't bring the voyage back" {
  with_server(() => {
    code = set_out("ann", straight_table)
    _ = send("mate", "RESUME {code}")
    simulate(only: [], () => {
      _ = tasks.all(() => send("ann", "FINISH"), () => send("mate", "BALLAST 20"))
    })

    expect send("later", "RESUME {code}").starts_with("ERR code: ")
  })
}

test "a report that can't be saved says so, and gives no advice" {
  with_server(() => {
    _ = set_out("ann", straight_table)
    set_disk_fault(:full)
    expect send("ann", "LEVEL bovenrijn 6").starts_with("ERR down: ")
    set_disk_fault(:ok)
    expect last_line(send("ann", "LEVEL bovenrijn 6")) == "OK WAIT at zandhaven"
  })
}

test "whatever fails, a report that was answered is kept" {
  with_server(() => {
    code = set_out("ann", straight_table)
    answer = simulate(() => last_line(send("ann", "LEVEL bovenrijn 6")))
    power_loss()
    start([])

    resumed = last_line(send("later", "RESUME {code}"))
    was_dropped = resumed == "OK GO to molenkade" and not answer.starts_with("OK")
    expect resumed == "OK WAIT at zandhaven" or was_dropped
  })
}

test "whatever fails, a code that was given out still works" {
  with_server(() => {
    enter_inquiry("ann", straight_table)
    code = code_in(simulate(() => send("ann", "CONFIRM river 700 0"))) else return
    power_loss()
    start([])
    expect last_line(send("later", "RESUME {code}")) == "OK GO to molenkade"
  })
}

// ## What counts as a use

test "asking for advice is noted once a day, and needs no room on the disk" {
  with_server(() => {
    code = set_out("ann", straight_table)
    saved = stored_rows()
    move_clock(23h)
    _ = send("ann", "ADVICE")
    expect stored_rows() == saved

    move_clock(2h)
    set_disk_fault(:full)
    expect last_line(send("ann", "ADVICE")) == "OK GO to molenkade"
    set_disk_fault(:ok)
    expect stored_rows() == saved

    expect send("mate", "RESUME {code}").contains("given 25 h 0 min ago")
    expect stored_rows() != saved
  })
}

test "a look that has to be noted waits for a stalled disk, and no other look does" {
  with_server(() => {
    _ = set_out("ann", straight_table)
    move_clock(25h)
    _ = set_out("bo", straight_table)
    set_disk_fault(:slow(1m))
    expect send("ann", "ADVICE") == ""
    expect last_line(send("bo", "ADVICE")) == "OK GO to molenkade"

    set_disk_fault(:ok)
    expect write_bytes("ann", "", 2m).bytes().ends_with("OK GO to molenkade\n")
  })
}

test "a look that's being noted doesn't undo a report, or bring back a finished voyage" {
  with_server(() => {
    code = set_out("ann", straight_table)
    _ = send("mate", "RESUME {code}")
    move_clock(25h)
    line = each("BALLAST 20", "FINISH")
    simulate(only: [], () => {
      _ = tasks.all(() => send("mate", "ADVICE"), () => send("ann", line))
    })

    expect last_line(send("later", "RESUME {code}\nSHOW"))
      == if line == "FINISH" {
        no_such_code
      } else {
        "OK at zandhaven with 700 t of cargo and 20 t of ballast"
      }
  })
}

test "a malformed report is refused at once, and isn't a use of the voyage" {
  with_server(() => {
    _ = set_out("ann", straight_table)
    saved = stored_rows()
    move_clock(25h)
    expect send("ann", "LEVEL bovenrijn 5,4").starts_with("ERR usage: ")
    expect stored_rows() == saved
  })
}
