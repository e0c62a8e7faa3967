// The water levels that a skipper expects.
import ./units { Name, Reading }

// A forecast may be a range. Then the bed is judged by its low end, and a bridge by its high end.
pub data Level { low: Reading, high: Reading, given_at: Moment } where low <= high

// A gauge that isn't here has no known level.
pub type Levels = Map<Name, Level>
