import ./samples { boat_lines, say }
import ./session { Session }

test "the dialogue asks for each part of the boat in turn" {
  var skipper = Session()
  expect say(edit skipper, "SHOW").starts_with("OK next: TABLE ")
  for (line, next) in [
    ("TABLE 0.6=0 2.6=1000", "HULL"),
    ("MARGINS 0.3 0.2", "HULL"),
    ("HULL 67 8.2", "HEIGHT"),
    ("HEIGHT 6.5", "TANKS"),
    ("TANKS 0", "VOYAGE"),
  ] {
    expect say(edit skipper, line).contains("\nOK next: {next}")
  }
}

test "a later entry replaces an earlier one, and a refused one doesn't" {
  var skipper = Session()
  for line in boat_lines { _ = say(edit skipper, line) }
  _ = say(edit skipper, "TANKS 150.5")

  bad = each("HULL 0 8", "HULL 67", "HEIGHT 4 5", "HEIGHT 0", "TANKS -1", "MARGINS 0.3 -0.1")
  expect say(edit skipper, bad).starts_with("ERR usage: {bad.cut(' ').0} <")
  expect say(edit skipper, "SHOW").lines()[..5] == [
    "  table: 2 rows, draws 0.60 m empty, carries 1000 t",
    "  hull: 67.00 m long, 8.20 m wide",
    "  height: 6.50 m above the water when empty, 4.50 m lowered",
    "  tanks: 150.5 t",
    "  margins: 0.30 m above, 0.20 m below",
  ]
}
