// A figure is in doubt from when a report of it is refused until one is accepted. The saved figure
// may then be out of date, and the skipper may have missed the refusal. A cargo that was worked out
// from a draught is in doubt too, once the ballast that was subtracted turns out to be another.
import ./protocol { Command }
import ./units { Name }

pub type BoatPart = table | hull | height | tanks | margins

pub type Figure =
  | boat(BoatPart)
  | cargo
  | cargo_by_draught  // No report was refused, but the ballast has changed since the draught.
  | ballast
  | level(gauge: Name?)  // It has no gauge if it isn't known which one was meant.
  | divert

// Returns the figure that's in doubt after a refused report of this one, on a voyage with these
// gauges. Only a gauge that the skipper can report is asked for, or the boat would wait for good.
pub fn Figure.on_voyage(self, gauges: [Name]) -> Figure? {
  claim (result is none) == (self is :level(_) and gauges.is_empty())
  claim if result is some(:level(some(gauge))) { gauges.has(gauge) }

  :level(named) = self else return self
  if gauges.is_empty() { return none }
  if named is some(gauge) and gauges.has(gauge) { self } else { :level(none) }
}

pub table Figure.is_settled_by(self, command: Command) -> Bool {
  :boat(:table)       | :boat(:table(_))          => true
  :boat(:hull)        | :boat(:hull(_))           => true
  :boat(:height)      | :boat(:height(_))         => true
  :boat(:tanks)       | :boat(:tanks(_))          => true
  :boat(:margins)     | :boat(:margins(_))        => true
  :cargo              | :report(:cargo(_))        => true
  :cargo              | :report(:draught(_))      => true
  :cargo_by_draught   | :report(:cargo(_))        => true
  :cargo_by_draught   | :report(:draught(_))      => true
  :ballast            | :report(:ballast(_))      => true
  :level(none)        | :report(:level(_, _))     => true
  :level(some(gauge)) | :report(:level(given, _)) => gauge == given
  :divert             | :report(:divert(_))       => true
  _                   | _                         => false
}
