// The water levels that a skipper expects.
import ./units { Name, Reading }

// A forecast may be a range. Then the bed is judged by its low end, and a bridge by its high end.
pub data Forecast { low: Reading, high: Reading } where low <= high

pub data Level { forecast: Forecast, given_at: Moment }

// A gauge that isn't here has no known level.
pub type Levels = Map<Name, Level>

// That gauge now has this forecast, or no level at all, and every other gauge is as it was.
pub spec fn is_level_set(
  before: Levels,
  after: Levels,
  gauge: Name,
  forecast: Forecast?,
  now: Moment,
) -> Bool {
  after.get(gauge)?.forecast == forecast
    and (if after.get(gauge) is some(level) { level.given_at == now })
    and every other: Name { other == gauge or after.get(other) == before.get(other) }
}

// With no forecast, the earlier one is withdrawn.
pub fn set_level(edit levels: Levels, gauge: Name, forecast: Forecast?, now: Moment) {
  claim is_level_set(old levels, levels, gauge, forecast, now)

  match forecast {
    some(given) => levels[gauge] = Level { forecast: given, given_at: now }
    none => _ = levels.swap_remove(gauge)
  }
}
