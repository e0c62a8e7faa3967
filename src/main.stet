// barge --listen HOST:PORT --chart FILE [--data DIR]
//
// Tells a skipper how much a barge can carry past shallows and under bridges. README.md describes
// the dialogue.

import cli
import io
import net
import system
import tasks
import server/config
import server/listener
import server/saved_state
import ./chart { Chart }
import ./chart_file
import ./logbook { database }
import ./session
import ./talk

data Options is cli.Cli {
  listen: net.Address,  // where skippers connect
  chart: cli.File,      // the voyages, with their routes and obstacles
  data: cli.File?,      // the folder for confirmed voyages (data by default)
}

fn read_chart(file: cli.File) -> Chart {
  chart_file.parse(io.read_text(file.path())) catch chart_file.Mistake(mistake) {
    message: LogLine = if mistake.is_quoted {
      "{mistake.message}"
    } else {
      system.unquoted_line(mistake.message)
    }

    fail config.exit_error(2, "{file}, line {mistake.line_number}: {message}")
  }
}

fn serve(address: net.Address, waterways: Chart) {
  // The claims of Session.run say which voyage a connection may reach, so nothing may go round it.
  claim never uses saved_state.Store except [session.Session.run]

  has_listened = listener.serve(
    address.host,
    address.port,
    talk.options,
    port => Console.line("listening on {address.line_with_port(port)}"),
    connection => talk.handle_connection(edit connection, waterways),
    talk.send_goodbye,
  )
  if not has_listened { tasks.quit(1) }
}

// The exit code is 2 for a bad option or a mistake in the chart, 3 if the data is in use, 4 if
// it's damaged, and 1 for any other failure.
fn main() {
  system.private_file_modes()  // so that this machine's other users can't read what it saves
  options = cli.read<Options>("barge")
  waterways = read_chart(options.chart)
  data: Path = options.data?.path() else "data"
  with saved_state.Store = database.open_in(data) {
    database.upkeep().run(() => serve(options.listen, waterways))
  }
}
