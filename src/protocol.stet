// Parses a line into a command. Upper and lower case mean the same.
import ./loading { LoadingTable, Row }
import ./reply { Refusal }
import ./units { parse_metres, parse_tonnes }

pub table Verb | arguments: Str           | purpose: Str {
  table        | "<draught>=<tonnes> ..." | "the loading table, rising from 0 t to the full load"
  voyages      | ""                       | "list the voyages and their routes"
  help         | ""                       | "list the commands"
  quit         | ""                       | "close the connection"
}

pub fn Verb.usage(self) -> Text {
  "{"{@name.upper_ascii()} {@arguments}".trim_end()} - {@purpose}"
}

pub type Command = table(LoadingTable) | voyages | help | quit

pub fn parse(line: [u8]) -> Command {
  text = line.utf8_lossy().lower_ascii()
  words = text.words().list()
  verb =
    Verb.from_name(words.first() else "") else fail Refusal(:unknown, "HELP lists the commands")
  parse_arguments(verb, words[1..]) else fail Refusal(:usage, verb.usage())
}

fn parse_arguments(verb: Verb, arguments: [Str]) -> Command? {
  match (verb, arguments) {
    (:table, _) => :table(try parse_table(arguments))
    (:voyages, []) => :voyages
    (:help, []) => :help
    (:quit, []) => :quit
    else => none
  }
}

fn parse_table(words: [Str]) -> LoadingTable? {
  var rows = List<Row>()
  for word in words {
    (draught, weight) = word.cut('=')
    rows.push(Row { draught: try parse_metres(draught), weight: try parse_tonnes(try weight) })
  }

  LoadingTable.of(rows)
}

pub fn help() -> List<Text> { Verb.all.map(verb => verb.usage()) }
