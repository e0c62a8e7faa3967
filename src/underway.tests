import ./samples { barge, sample_chart }

// Tries to set out by the river, with 150 t to leave at graanwerf.
fn set_out(cargo: Kilograms) -> Underway? {
  var levels = Levels()
  for (gauge, reading) in [("bovenrijn", 7_000), ("molenwaal", 3_000), ("veenmeer", -400)] {
    set_level(edit levels, gauge, Forecast { low: reading, high: reading }, Moment.epoch())
  }

  voyage = try sample_chart().voyages.get("zandhaven-veendorp")
  trip = Trip(barge(), levels, voyage.routes[0].legs, Map.of_pairs([("graanwerf", 150_000)]))
  confirm(voyage.name, "river", trip, Load { cargo, ballast: 0 })
}

fn after_reports(reports: [Report]) -> Underway {
  var sailing = set_out(700_000) else panic("that load is in the range")
  for report in reports {
    sailing = sailing.after(sample_chart(), report, Moment.epoch())
  }

  sailing
}

expect set_out(950_000)?.berth == "zandhaven" and set_out(950_001) is none

test "only the legs from the boat's berth are ahead, and it may go back" {
  expect after_reports([:at("molenkade")]).ahead(sample_chart())?.legs.size == 2
  expect after_reports([:at("molenkade"), :at("zandhaven")]).ahead(sample_chart())?.legs.size == 3
  expect after_reports([:at("sluiskade")]) fails Refusal { reason: :name, .. }
}

test "the boat can't pass a stop until its cargo there is reported" {
  expect after_reports([:at("veendorp")]) fails Refusal { reason: :missing, .. }
  expect after_reports([:at("graanwerf")]).load.cargo == 700_000

  arrived = after_reports([:at("graanwerf"), :cargo(560_000), :cargo(560_000), :at("veendorp")])
  expect arrived.load.cargo == 560_000 and arrived.drops.is_empty()
}

test "unloading can be changed ahead of the boat, and not behind it" {
  expect after_reports([:unload("graanwerf", 0)]).drops.is_empty()
  expect after_reports([:at("molenkade"), :unload("molenkade", 5)]).drops.size == 2
  expect after_reports([:at("molenkade"), :unload("zandhaven", 5)]) fails Refusal {
    reason: :name,
    ..,
  }

  expect after_reports([:unload("veendorp", 5)]) fails Refusal { reason: :name, .. }
}

test "a report that the boat couldn't hold is refused" {
  report =
    each(Report.ballast(200_001), :cargo(1_000_001), :cargo(149_999), :unload("molenkade", 550_001))
  expect after_reports([report]) fails Refusal { reason: :load, .. }
}
