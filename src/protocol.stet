// Parses a line into a command. Upper and lower case mean the same.
import ./boat { AirDraught, Hull, Margins }
import ./levels { Forecast }
import ./loading { LoadingTable, Row }
import ./plan { Load }
import ./reply { Refusal }
import ./underway { Report }
import ./units { Kilograms, Name, parse_metres, parse_reading, parse_tonnes }

pub table Verb | arguments: Str              | purpose: Str {
  table        | "<draught>=<tonnes> ..."    | "the loading table, rising from 0 t to the full load"
  hull         | "<length> <beam>"           | "the boat's size"
  height       | "<raised> [<lowered>]"      | "the empty boat's air draught, wheelhouse up and down"
  tanks        | "<tonnes>"                  | "the most ballast that it can take, or 0"
  margins      | "<above> <below>"           | "the room to keep at every obstacle"
  voyages      | ""                          | "list the voyages and their routes"
  voyage       | "<name>"                    | "select one that VOYAGES lists"
  level        | "<gauge> <low> [<high>]"    | "the water level to expect, or `unknown`"
  unload       | "<berth> <tonnes>"          | "cargo to leave on the way, or 0"
  range        | ""                          | "the cargo that each route allows"
  plan         | "<route> <cargo> <ballast>" | "how to sail with this on board"
  confirm      | "<route> <cargo> <ballast>" | "begin the voyage, and get its code"
  resume       | "<code>"                    | "come back to a voyage"
  at           | "<berth>"                   | "under way: where the boat is now"
  cargo        | "<tonnes>"                  | "under way: the cargo now on board"
  ballast      | "<tonnes>"                  | "under way: the ballast now on board"
  draught      | "<metres>"                  | "under way: the draught on the marks, for the cargo"
  divert       | "<route>"                   | "under way: go on by another route"
  advice       | ""                          | "under way: where to wait or adjust ballast"
  finish       | ""                          | "under way: end the voyage"
  show         | ""                          | "what you've entered"
  help         | ""                          | "list the commands"
  quit         | ""                          | "close the connection"
}

pub fn Verb.usage(self) -> Text {
  "{"{@name.upper_ascii()} {@arguments}".trim_end()} - {@purpose}"
}

pub type BoatEntry =
  | table(LoadingTable)
  | hull(Hull)
  | height(AirDraught)
  | tanks(Kilograms)
  | margins(Margins)

pub type Command =
  | boat(BoatEntry)
  | voyages
  | voyage(Name)
  | range
  | plan(route: Name, load: Load)
  | confirm(route: Name, load: Load)
  | resume(code: Text)
  | report(Report)
  | advice
  | finish
  | show
  | help
  | quit

pub fn parse(line: [u8]) -> Command {
  text = line.utf8_lossy().lower_ascii()
  words = text.words().list()
  verb =
    Verb.from_name(words.first() else "") else fail Refusal(:unknown, "HELP lists the commands")
  parse_arguments(verb, words[1..]) else fail Refusal(:usage, verb.usage())
}

fn parse_arguments(verb: Verb, arguments: [Str]) -> Command? {
  match (verb, arguments) {
    (:table, _) => :boat(:table(try parse_table(arguments)))
    (:hull, [length, beam]) => :boat(:hull(try parse_hull(length, beam)))
    (:height, [fixed]) => :boat(:height(try parse_air_draught(fixed, fixed)))
    (:height, [raised, lowered]) => :boat(:height(try parse_air_draught(raised, lowered)))
    (:tanks, [weight]) => :boat(:tanks(try parse_tonnes(weight)))
    (:margins, [above, below]) => {
      :boat(:margins(Margins { above: try parse_metres(above), below: try parse_metres(below) }))
    }
    (:voyages, []) => :voyages
    (:voyage, [name]) => :voyage(try Name.of(name))
    (:level, [gauge, "unknown"]) => :report(:level(try Name.of(gauge), none))
    (:level, [gauge, exact]) =>
      :report(:level(try Name.of(gauge), try parse_forecast(exact, exact)))
    (:level, [gauge, low, high]) =>
      :report(:level(try Name.of(gauge), try parse_forecast(low, high)))
    (:unload, [berth, weight]) => :report(:unload(try Name.of(berth), try parse_tonnes(weight)))
    (:range, []) => :range
    (:plan, [route, cargo, ballast]) => :plan(try Name.of(route), try parse_load(cargo, ballast))
    (:confirm, [route, cargo, ballast]) =>
      :confirm(try Name.of(route), try parse_load(cargo, ballast))
    (:resume, [code]) => :resume(code)
    (:at, [berth]) => :report(:at(try Name.of(berth)))
    (:cargo, [weight]) => :report(:cargo(try parse_tonnes(weight)))
    (:ballast, [weight]) => :report(:ballast(try parse_tonnes(weight)))
    (:draught, [draught]) => :report(:draught(try parse_metres(draught)))
    (:divert, [route]) => :report(:divert(try Name.of(route)))
    (:advice, []) => :advice
    (:finish, []) => :finish
    (:show, []) => :show
    (:help, []) => :help
    (:quit, []) => :quit
    else => none
  }
}

fn parse_table(words: [Str]) -> LoadingTable? {
  var rows = List<Row>()
  for word in words {
    (draught, weight) = word.cut('=')
    rows.push(Row { draught: try parse_metres(draught), weight: try parse_tonnes(try weight) })
  }

  LoadingTable.of(rows)
}

fn parse_hull(length_word: Str, beam_word: Str) -> Hull? {
  length = try parse_metres(length_word)
  beam = try parse_metres(beam_word)
  if length > 0 and beam > 0 { Hull { length, beam } } else { none }
}

fn parse_air_draught(raised_word: Str, lowered_word: Str) -> AirDraught? {
  raised = try parse_metres(raised_word)
  lowered = try parse_metres(lowered_word)
  if 0 < lowered <= raised { AirDraught { raised, lowered } } else { none }
}

fn parse_forecast(low_word: Str, high_word: Str) -> Forecast? {
  low = try parse_reading(low_word)
  high = try parse_reading(high_word)
  if low <= high { Forecast { low, high } } else { none }
}

fn parse_load(cargo: Str, ballast: Str) -> Load? {
  Load { cargo: try parse_tonnes(cargo), ballast: try parse_tonnes(ballast) }
}

pub fn help() -> List<Text> { Verb.all.map(verb => verb.usage()) }
