import ./dialogue { say }
import ./samples { boat_lines, curved_table, sample_chart, voyage_lines }
import ./session { Session }

test "the dialogue asks for each part of the boat in turn" {
  var skipper = Session(0)
  expect say(edit skipper, sample_chart(), "SHOW").starts_with("OK next: TABLE ")
  for (line, next) in [
    ("TABLE 0.6=0 2.6=1000", "HULL"),
    ("MARGINS 0.3 0.2", "HULL"),
    ("HULL 67 8.2", "HEIGHT"),
    ("HEIGHT 6.5", "TANKS"),
    ("TANKS 0", "VOYAGE"),
    ("VOYAGE zandhaven-oudestad", "LEVEL bovenrijn"),
    ("LEVEL bovenrijn 7", "LEVEL stad"),
    ("LEVEL stad 0.4 0.6", "RANGE"),
  ] {
    expect say(edit skipper, sample_chart(), line).contains("\nOK next: {next}")
  }
}

test "a later entry replaces an earlier one, and a refused one doesn't" {
  var skipper = Session(0)
  for line in boat_lines { _ = say(edit skipper, sample_chart(), line) }
  _ = say(edit skipper, sample_chart(), "TANKS 150.5")

  bad = each("HULL 0 8", "HULL 67", "HEIGHT 4 5", "HEIGHT 0", "TANKS -1", "MARGINS 0.3 -0.1")
  expect say(edit skipper, sample_chart(), bad).starts_with("ERR usage: {bad.cut(' ').0} <")
  expect say(edit skipper, sample_chart(), "SHOW").lines()[..5] == [
    "  table: 2 rows, draws 0.60 m empty, carries 1000 t",
    "  hull: 67.00 m long, 8.20 m wide",
    "  height: 6.50 m above the water when empty, 4.50 m lowered",
    "  tanks: 150.5 t",
    "  margins: 0.30 m above, 0.20 m below",
  ]
}

// Returns the reply to a request, after the sample boat and voyage and these further lines.
fn answer_after(lines: [Text], request: Str) -> Text {
  var skipper = Session(0)
  for line in boat_lines + voyage_lines + lines {
    expect not say(edit skipper, sample_chart(), line).starts_with("ERR")
  }

  say(edit skipper, sample_chart(), request)
}

// Returns the range for the river, and for the canal.
fn ranges_after(lines: [Text]) -> (Text, Text) {
  answer = answer_after(lines, "RANGE")
  (answer.lines()[0].trim_prefix("  river: "), answer.lines()[1].trim_prefix("  canal: "))
}

test "each route has its own range, whose limits name their places" {
  (river, canal) = ranges_after([])
  expect river == "from 50 t (headroom at kerkbrug) to 800 t (depth at veengat)"
  expect canal == "from 0 t (empty hold leaving zandhaven) to 900 t (depth at oostsluis)"
}

test "a fixed wheelhouse, smaller tanks and unloading each change the range" {
  expect ranges_after(["HEIGHT 6.5"]).1.starts_with("from 450 t (headroom at kanaalbrug)")
  expect ranges_after(["TANKS 0"]).0.starts_with("from 250 t (headroom at kerkbrug)")

  (river, canal) = ranges_after(["UNLOAD graanwerf 150", "LEVEL bovenrijn 6.8 7.1"])
  expect river == "from 200 t (headroom at kerkbrug) to 900 t (depth at zandplaat)"
  expect canal == "no range: it doesn't call at graanwerf to unload"
  expect ranges_after(["UNLOAD graanwerf 150", "UNLOAD graanwerf 0"]) == ranges_after([])
}

test "limits that fall between two kilograms are rounded inward" {
  // The exact limits are 50.333… t and 801.066… t.
  expect ranges_after(["TABLE 0.6=0 2.1=751 2.6=1001.333"]).0
    == "from 50.334 t (headroom at kerkbrug) to 801.066 t (depth at veengat)"
}

test "a route with an unknown level has no range, and the others still do" {
  (river, canal) = ranges_after(["LEVEL molenwaal unknown"])
  expect river == "no range: the level at molenwaal is unknown"
  expect canal.starts_with("from 0 t")
}

test "a route that no cargo can take says which places are at odds" {
  expect ranges_after(["LEVEL bovenrijn 5.05"]).0
    == "no range: the cargo has to be at least 50 t (headroom at kerkbrug) and at most 25 t (depth at zandplaat)"
  expect ranges_after(["LEVEL veenmeer -1 0.2"]).0.ends_with(
    "on board has to be at least 550 t (headroom at kerkbrug) and at most 500 t (depth at veengat)"
  )
  expect ranges_after(["HULL 71 8"]).1 == "no range: the boat is too long or too wide for oostsluis"
}

test "an entry that's out of turn, or names something that isn't on the voyage, is refused" {
  var skipper = Session(0)
  expect say(edit skipper, sample_chart(), "RANGE").starts_with("ERR missing: TABLE")
  expect say(edit skipper, sample_chart(), "LEVEL kanaal 1").starts_with("ERR missing: VOYAGE")

  for line in boat_lines + voyage_lines { _ = say(edit skipper, sample_chart(), line) }
  for line in [
    "VOYAGE x", "LEVEL stad 1", "UNLOAD zandhaven 1", "UNLOAD veendorp 1", "UNLOAD kerkbrug 1",
  ] {
    expect say(edit skipper, sample_chart(), line).starts_with("ERR name: ")
  }

  expect say(edit skipper, sample_chart(), "LEVEL kanaal 2 1").starts_with("ERR usage: LEVEL")
}

test "selecting another voyage cancels the unloading, and selecting the same one doesn't" {
  var skipper = Session(0)
  for line in voyage_lines + ["UNLOAD molenkade 5", voyage_lines[0]] {
    _ = say(edit skipper, sample_chart(), line)
  }

  expect say(edit skipper, sample_chart(), "SHOW").contains("unload at molenkade: 5 t")
  expect say(edit skipper, sample_chart(), "VOYAGE zandhaven-oudestad").contains("canceled")
  expect not say(edit skipper, sample_chart(), "SHOW").contains("unload at")
}

test "a plan gives each leg's unloading, ballast and wheelhouse" {
  expect answer_after(["UNLOAD graanwerf 150"], "PLAN river 250 0") == """
      zandhaven to molenkade: cargo 250 t, keep ballast between 0 t and 200 t
      molenkade to graanwerf: cargo 250 t, keep ballast between 0 t and 200 t
      graanwerf to veendorp: unload 150 t, cargo 100 t, take in ballast to between 150 t and 200 t, lower the wheelhouse for kerkbrug
    OK this cargo keeps your margins only if you adjust ballast at graanwerf, and CONFIRM takes the same arguments
    """
  expect answer_after([], "PLAN river 750 100").contains("pump out ballast to between 0 t and 50 t")
}

test "a load that would ground until its ballast is pumped out isn't said to keep the margins" {
  expect answer_after([curved_table, "LEVEL bovenrijn 5.4"], "PLAN river 100 200") == """
      zandhaven to molenkade: cargo 100 t, pump out ballast to between 0 t and 92 t
      molenkade to graanwerf: cargo 100 t, keep ballast between 0 t and 200 t
      graanwerf to veendorp: cargo 100 t, take in ballast to between 140 t and 200 t, lower the wheelhouse for kerkbrug
    OK this cargo keeps your margins only if you adjust ballast at zandhaven and graanwerf, and CONFIRM takes the same arguments
    """
}

const adjust_at_graanwerf = "\nOK this cargo keeps your margins only if you adjust ballast at graanwerf, and CONFIRM takes the same arguments"

test "a kilogram too much ballast on one leg changes the verdict" {
  expect answer_after([curved_table], "PLAN river 700 92")
    .ends_with("\nOK this load keeps your margins, and CONFIRM takes the same arguments")
  expect answer_after([curved_table], "PLAN river 700 92.001").ends_with(adjust_at_graanwerf)
}

test "a kilogram outside the range can't be confirmed" {
  expect answer_after([], "PLAN river 50 0").ends_with(adjust_at_graanwerf)
  expect answer_after([], "PLAN river 800 0").contains("OK this load keeps")

  for cargo in ["49.999", "800.001"] {
    answer = answer_after([], "PLAN river {cargo} 0")
    expect answer.contains("wait at graanwerf") and answer.ends_with("can't be confirmed")
  }
}

test "a plan says what level to wait for" {
  expect answer_after(["LEVEL bovenrijn 6"], "PLAN river 600 0").lines()[..2] == [
    "  zandhaven to molenkade: cargo 600 t, wait at zandhaven",
    "    zandplaat needs bovenrijn at 6.20 m or higher, with 0 t of ballast",
  ]
}

test "no level is named where the boat can't fit between a bed and a bridge" {
  level = each("-0.4", "-0.5", "-1", "unknown")
  lines: List<Text> = [curved_table, "HEIGHT 6.5 5.7", "TANKS 400", "LEVEL veenmeer {level}"]
  expect answer_after(lines, "PLAN river 500 0") == """
      zandhaven to molenkade: cargo 500 t, keep ballast between 0 t and 400 t
      molenkade to graanwerf: cargo 500 t, keep ballast between 0 t and 400 t
      graanwerf to veendorp: cargo 500 t, can't be sailed at any level
        the boat needs 6.80 m from the bed at veengat to the underside of kerkbrug, and there is 6.70 m
    OK this load can't be confirmed
    """
}

test "no level helps a boat that's too long, or too tall for one bridge and its own bed" {
  expect answer_after([curved_table, "HULL 80 8.2", "HEIGHT 9 8"], "PLAN canal 500 0") == """
      zandhaven to sluiskade: cargo 500 t, can't be sailed at any level
        the boat is too long or too wide for oostsluis
      sluiskade to veendorp: cargo 500 t, can't be sailed at any level
        the boat needs 9.10 m from the bed at kanaalbrug to the underside of kanaalbrug, and there is 8.50 m
    OK this load can't be confirmed
    """
}

test "a boat with room to spare waits for a level that lets it through" {
  lines: List<Text> = [curved_table, "HEIGHT 6.5 5.5"]
  expect answer_after(lines, "PLAN river 500 0").lines()[2..4] == [
    "  graanwerf to veendorp: cargo 500 t, wait at graanwerf",
    "    kerkbrug needs veenmeer at -0.477 m or lower, with 200 t of ballast",
  ]

  answer = answer_after(lines + ["LEVEL veenmeer -0.477"], "PLAN river 500 0")
  expect answer.contains("veendorp: cargo 500 t, take in ballast to between 199.96 t and 200 t")
  expect answer.ends_with(adjust_at_graanwerf)
}

test "a shallow and a bridge on different gauges can always be waited for" {
  lines: List<Text> = [
    curved_table,
    "HEIGHT 6.5 5.7",
    "VOYAGE zandhaven-oudestad",
    "LEVEL stad 0.5",
  ]
  expect answer_after(lines, "PLAN town 500 0") == """
      zandhaven to oudestad: cargo 500 t, wait at zandhaven
        stadsbrug needs stad at -0.077 m or lower, with 200 t of ballast
    OK this load can't be confirmed
    """
}

test "a load that makes no sense is refused" {
  expect answer_after([], "PLAN sea 1 0") == "ERR name: sea isn't a route of this voyage"
  expect answer_after([], "PLAN river 1001 0") == "ERR load: the loading table ends at 1000 t"
  expect answer_after([], "PLAN river 500 201") == "ERR load: the tanks hold 200 t"
  expect answer_after(["UNLOAD molenkade 9"], "PLAN river 8 0")
    == "ERR load: 9 t to unload is more than 8 t of cargo"
  expect answer_after(["UNLOAD molenkade 9"], "PLAN canal 500 0")
    == "ERR load: canal doesn't call at molenkade to unload"
}
