// Handles one connection: it reads each line, runs it, and sends the reply.
import error
import net
import tasks
import server/account
import server/listener
import ./chart { Chart }
import ./reply { Refusal }
import ./session { Session }

// This has room for a loading table with a row for every centimetre.
const max_line_size = 8_192

pub const options: listener.Options = listener.Options {
  idle_timeout: 30m,
  request_read_timeout: 5m,
  shutdown_timeout: 4s,
  files_per_connection: 0,
  memory_per_connection: 64 << 10,
  limits: tasks.Limits { cpu: :per_slice(10s), memory: 16 << 20 },
}

pub fn handle_connection(edit connection: listener.Connection, waterways: Chart) {
  // The source is saved with a voyage, so it can't be connection.source(), which a restart changes.
  address = connection.address() else return  // The client has already gone.
  var dialogue = Session(account.source_of(address))
  connection.send(dialogue.greeting().wire_text())
  var has_sent_line = false
  loop {
    connection.mark_idle()  // A shutdown doesn't wait for a connection that is between requests.
    line = connection.read_line(max_line_size)
    if line.trim().is_empty() { continue }

    is_first = not replace(edit has_sent_line, true)
    answer = dialogue.answer(waterways, line) catch e {
      refusal = match e {
        Refusal(refusal) => refusal
        error.Error(failure) => not_saved(failure)
      }

      connection.send(refusal.wire_text())
      if refusal.reason is :code { return }

      // A client that begins this way may be speaking another protocol. Later on it's a typing
      // mistake, which shouldn't cost a skipper all that they've entered.
      if refusal.reason is :unknown and is_first { return }
      continue
    }

    connection.send(answer.wire_text())
    if answer.is_last { return }
  }
}

fn not_saved(failure: error.Error) -> Refusal {
  Log.line("can't save a change: {failure}")
  outcome = if failure.had_no_effect() { "wasn't saved" } else { "may not have been saved" }
  Refusal(:down, "that {outcome}, so send it again before you rely on any advice")
}

// The listener calls this whenever a connection ends, unless handle_connection returned normally.
pub fn send_goodbye(socket: net.Conn, reason: listener.EndReason) {
  match reason {
    :full => _ = Net.write(socket, "ERR busy: try again later\n")
    :too_long => _ = Net.write(socket, "ERR long: a line may have {max_line_size} bytes\n")
    :draining | :idle | :stopped(_) | :closed | :aborted => {}
  }
}
