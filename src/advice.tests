import ./chart_file
import ./levels { Forecast }
import ./samples { after_reports, sample_chart }
import ./underway { Report }
import ./units { Name, Reading }

fn summary_after(reports: [Report]) -> Text {
  advise(after_reports(reports), Doubts(), sample_chart(), Moment.epoch()).summary
}

fn level(gauge: Name, reading: Reading) -> Report {
  :level(gauge, Forecast { low: reading, high: reading })
}

test "advice shows the way ahead, and how old its levels are" {
  expect advise(
    after_reports([:at("molenkade")]),
    Doubts(),
    sample_chart(),
    Moment.epoch() + 26h + 5m,
  ).wire_text() == """
      at molenkade with 700 t of cargo and 0 t of ballast
      molenkade to graanwerf: cargo 700 t, keep ballast between 0 t and 200 t
      graanwerf to veendorp: unload 150 t, cargo 550 t, keep ballast between 0 t and 200 t, lower the wheelhouse for kerkbrug
      oldest level ahead: molenwaal, given 26 h 5 min ago
    OK GO to graanwerf

    """
}

test "the boat waits at the last berth before water that's too low, or unknown" {
  news = each(level("molenwaal", 2_299), :level("molenwaal", none))
  expect summary_after([news]) == "GO to molenkade; then wait at molenkade"
  expect summary_after([news, :at("molenkade")]) == "WAIT at molenkade"
  expect summary_after([news, :at("molenkade"), level("molenwaal", 2_300)]) == "GO to graanwerf"

  // A place that's behind the boat doesn't matter any more.
  expect summary_after([news, :at("graanwerf")]) == "UNLOAD 150 t at graanwerf, and report CARGO"
}

test "rising water calls for ballast, and the boat isn't sent on until that's reported" {
  var reports: List<Report> = [level("veenmeer", 400)]
  expect summary_after(reports) == "GO to molenkade; then adjust ballast at graanwerf"

  reports.push(:at("graanwerf"))
  expect summary_after(reports)
    == "UNLOAD 150 t at graanwerf, and report CARGO; then adjust ballast at graanwerf"

  reports.extend([:cargo(550_000), :ballast(99_999)])
  expect summary_after(reports)
    == "ADJUST: take in ballast to between 100 t and 200 t, and report BALLAST"

  reports.push(:ballast(100_000))
  expect summary_after(reports) == "GO to veendorp, lower the wheelhouse for kerkbrug"

  reports.push(:at("veendorp"))
  expect summary_after(reports).starts_with("ARRIVED at veendorp")
}

test "falling water calls for pumping out, and then for lightering" {
  expect summary_after([:ballast(200_000), level("bovenrijn", 6_500)])
    == "ADJUST: pump out ballast to between 0 t and 50 t, and report BALLAST"
  expect summary_after([level("bovenrijn", 6_200)]) == "WAIT at zandhaven"
  expect summary_after([level("bovenrijn", 6_200), :cargo(600_000)]) == "GO to molenkade"
}

// Returns the advice after the operator has replaced a word in the chart.
fn summary_if_chart_has(word: Str, in_place_of: Str) -> Text {
  changed = chart_file.parse(samples.chart_text.utf8_lossy().replace(in_place_of, word))
  advise(after_reports([]), Doubts(), changed, Moment.epoch()).summary
}

test "a correction to the chart reaches a boat that has already set out" {
  expect summary_if_chart_has("depth=2.00", in_place_of: "depth=2.80") == "WAIT at zandhaven"
  expect summary_if_chart_has("other", in_place_of: each("river", "zandhaven", "graanwerf"))
    .starts_with("WAIT: the chart has changed")
}

type Berth = molenkade | graanwerf | veendorp | oudestad

test "however its route is redrawn, a boat is only advised toward the berth it set out for" (
  first: Berth,
  others: List<Berth>,
) {
  berths: List<Name> = ["zandhaven"] + Set.of([first] + others).map(berth => Name(berth.name))
  listed = berths.join(" ")
  redrawn = chart_file.parse("berth {listed}\nroute zandhaven-veendorp river {listed}")
  var sailing = after_reports([:unload("graanwerf", 0)])
  for i, berth in berths {
    sailing = sailing.after(redrawn, :at(berth), Doubts(), Moment.epoch())
    expect advise(sailing, Doubts(), redrawn, Moment.epoch()).summary
      == if berths.last() != "veendorp" {
        "WAIT: the chart has changed, and no longer has this route with these stops"
      } else if berth == "veendorp" {
        "ARRIVED at veendorp, and FINISH ends the voyage"
      } else {
        "GO to {berths[i + 1]}"
      }
  }
}
