import ./chart_file
import ./samples { after_reports, sample_chart, set_out }

expect set_out(950_000)?.berth == "zandhaven" and set_out(950_001) is none

test "only the legs from the boat's berth are ahead, and it may go back" {
  expect after_reports([:at("molenkade")]).ahead(sample_chart())?.legs.size == 2
  expect after_reports([:at("molenkade"), :at("zandhaven")]).ahead(sample_chart())?.legs.size == 3
  expect after_reports([:at("sluiskade")]) fails Refusal { reason: :name, .. }
}

test "the boat can't pass a stop until its cargo there is reported" {
  expect after_reports([:at("veendorp")]) fails Refusal { reason: :missing, .. }
  expect after_reports([:at("graanwerf")]).load.cargo == 700_000

  arrived = after_reports([:at("graanwerf"), :cargo(560_000), :cargo(560_000), :at("veendorp")])
  expect arrived.load.cargo == 560_000 and arrived.drops.is_empty()
}

test "unloading can be changed ahead of the boat, and not behind it" {
  expect after_reports([:unload("graanwerf", 0)]).drops.is_empty()
  expect after_reports([:at("molenkade"), :unload("molenkade", 5)]).drops.size == 2
  expect after_reports([:at("molenkade"), :unload("zandhaven", 5)]) fails Refusal {
    reason: :name,
    ..,
  }

  expect after_reports([:unload("veendorp", 5)]) fails Refusal { reason: :name, .. }
}

test "a report that the boat couldn't hold is refused" {
  report =
    each(Report.ballast(200_001), :cargo(1_000_001), :cargo(149_999), :unload("molenkade", 550_001))
  expect after_reports([report]) fails Refusal { reason: :load, .. }
}

test "a voyage that was saved with no destination goes by the chart's, even after a report" {
  shortened = chart_file.parse(
    "berth zandhaven molenkade\nroute zandhaven-veendorp river zandhaven molenkade"
  )
  saved = Underway { ..after_reports([:unload("graanwerf", 0)]), destination: none }
  sailing = saved.after(sample_chart(), :at("molenkade"), Doubts(), Moment.epoch())
  expect sailing.ahead(shortened)?.legs.size == 0
  expect sailing.ahead(sample_chart())?.legs.size == 2
}

test "a voyage that was saved with no destination can divert, and goes by the chart's" {
  linked = chart_file.parse(samples.linked_chart())
  level = Report.level("kanaal", Forecast { low: 1_000, high: 1_000 })
  sailing = after_reports([:unload("graanwerf", 0), :at("molenkade"), level])
  saved = Underway { ..sailing, destination: none }
  diverted = saved.after(linked, :divert("link"), Doubts(), Moment.epoch())
  expect diverted == Underway { ..saved, route: "link" }

  arrived = diverted.after(linked, :at("veendorp"), Doubts(), Moment.epoch())
  expect arrived.after(linked, :divert("river"), Doubts(), Moment.epoch()) fails Refusal {
    reason: :mode,
    ..,
  }
}
