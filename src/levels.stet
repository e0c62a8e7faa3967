// The water levels that a skipper expects.
import ./units { Name, Reading }

// A forecast may be a range. Then the bed is judged by its low end, and a bridge by its high end.
pub data Forecast { low: Reading, high: Reading } where low <= high

pub data Level { forecast: Forecast, given_at: Moment }

// A gauge that isn't here has no known level.
pub type Levels = Map<Name, Level>

// With no forecast, the earlier one is withdrawn.
pub fn set_level(edit levels: Levels, gauge: Name, forecast: Forecast?, now: Moment) {
  match forecast {
    some(given) => levels[gauge] = Level { forecast: given, given_at: now }
    none => _ = levels.swap_remove(gauge)
  }
}
