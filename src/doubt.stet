// When a doubt begins, when it counts and when it ends.
//
// A figure is in doubt when the one that the server has may be out of date, and the skipper may not
// know that. Doubts aren't saved. A connection starts with none, and again whenever it takes up
// another voyage or finishes its own.
import ./chart { Voyage }
import ./protocol { Command, Verb }
import ./reply { Refusal }
import ./underway { Report, Underway }
import ./units { Kilograms, Name }

pub type BoatPart = table | hull | height | tanks | margins

pub type Figure =
  | boat(BoatPart)
  | cargo
  | ballast
  | level(gauge: Name?)  // It has no gauge if it isn't known which one was meant.
  | divert

pub type Cause =
  | refused          // A report of the figure was refused, whatever else has happened.
  | ballast_changed  // The cargo came from a draught, and the ballast turned out to be another.

// Where a draught was read, and the ballast that was subtracted from its weight.
pub data Weighing { berth: Name, ballast: Kilograms }

pub type Doubts {
  pub readonly causes: Map<Figure, Cause> = Map(),  // oldest first
  pub readonly weighing: Weighing? = none,          // if the last cargo reported was a draught
}

pub fn Doubts.new() -> Doubts { Doubts {} }

pub fn Doubts.is_empty(self) -> Bool { @causes.is_empty() }

// ## When a doubt begins

// Returns the figures that a refused line leaves in doubt in an inquiry.
pub fn left_in_inquiry(line: [u8], selected: read Voyage?) -> List<Figure> {
  named = figure_in(line) else return []
  if named is not :boat(_) | :level(_) { return [] }
  as_asked_for([named], selected)
}

// The same under way. A line that's no command, but has a number in it, may be any report misspelt.
pub fn left_under_way(line: [u8], is_unknown: Bool, charted: read Voyage?) -> List<Figure> {
  meant: List<Figure> = match figure_in(line) {
    some(:boat(_)) => []  // It's fixed, so nothing could end that doubt.
    some(named) => [named]
    none if is_unknown and line.any(byte => byte.is_digit()) => [:ballast, :cargo, :level(none)]
    none => []
  }

  as_asked_for(meant, charted)
}

// Returns the figure that a line is about, even if the rest of it can't be parsed.
fn figure_in(line: [u8]) -> Figure? {
  text = line.utf8_lossy().lower_ascii()
  words = text.words().list()
  first = try words.first()
  if first.starts_with("divert") { return :divert }  // even with the space left out
  match try Verb.from_name(first) {
    :table => :boat(:table)
    :hull => :boat(:hull)
    :height => :boat(:height)
    :tanks => :boat(:tanks)
    :margins => :boat(:margins)
    :cargo | :draught => :cargo
    :ballast => :ballast
    :level => :level(Name.of(words.get(1) else ""))
    else => none
  }
}

// With no voyage, there's no level to ask for.
fn as_asked_for(figures: [Figure], voyage: read Voyage?) -> List<Figure> {
  figures.filter_map(figure => match figure {
    :level(_) => figure.on_voyage((try voyage).gauges())
    else => figure
  })
}

// Returns the figure that's in doubt after a refused report of this one, on a voyage with these
// gauges. Only a gauge that the skipper can report is asked for, or the boat would wait for good.
fn Figure.on_voyage(self, gauges: [Name]) -> Figure? {
  claim (result is none) == (self is :level(_) and gauges.is_empty())
  claim if result is some(:level(some(gauge))) { gauges.has(gauge) }

  :level(named) = self else return self
  if gauges.is_empty() { return none }
  if named is some(gauge) and gauges.has(gauge) { self } else { :level(none) }
}

// A figure that's already in doubt keeps its place.
pub fn Doubts.note_refused(edit self, figures: [Figure]) {
  claim every figure: Figure {
    @causes.get(figure) == if figures.has(figure) { :refused } else { (old @causes).get(figure) }
  }

  claim @causes.keys().starts_with((old @causes).keys())

  for figure in figures { @causes[figure] = :refused }
}

// Follows a report that was accepted under way, and left the voyage as `saved`.
pub fn Doubts.note_saved(edit self, report: Report, saved: Underway) {
  spec is_reweighed = report is :ballast(weight)
    and old @weighing is some(last)
    and last.berth == saved.berth
    and last.ballast != weight

  // These spare the proofs of Session.run from looking inside.
  claim every figure: Figure {
    @causes.get(figure)
      == if (old @causes).has(figure) and not figure.is_settled_by(:report(report)) {
        (old @causes).get(figure)
      } else if figure is :cargo and is_reweighed {
        :ballast_changed
      } else {
        none
      }
  }

  claim @weighing == match report {
    :cargo(_) => none
    :draught(_) => Weighing { berth: saved.berth, ballast: saved.load.ballast }
    else => old @weighing
  }

  @settle(:report(report))
  match report {
    :cargo(_) => @weighing = none
    :draught(_) => @weighing = Weighing { berth: saved.berth, ballast: saved.load.ballast }
    :ballast(weight) => {
      if @weighing is some(last) and last.berth == saved.berth and last.ballast != weight {
        if not @causes.has(:cargo) { @causes[:cargo] = :ballast_changed }
      }
    }
    :level(_, _) | :unload(_, _) | :at(_) | :divert(_) => {}
  }
}

// ## When a doubt counts
// Every doubt holds back the advice's GO and ADJUST. Only some hold up each of the commands below.

// For RANGE, PLAN and CONFIRM in an inquiry, a level counts only if the selected voyage has its
// gauge, or has any gauge if it named none.
pub spec fn Doubts.hold_up_inquiry(self, voyage: Voyage) -> Bool {
  any figure, _ in @causes {
    match figure {
      :level(some(gauge)) => voyage.has_gauge(gauge)
      :level(none) => any gauge: Name { voyage.has_gauge(gauge) }
      else => true
    }
  }
}

pub fn Doubts.check_for_inquiry(self, voyage: Voyage) {
  claim fails == @hold_up_inquiry(voyage)

  if @is_empty() { return }  // Finding the gauges reads every route.
  gauges = voyage.gauges()
  @refuse_for(figure => figure.on_voyage(gauges) == figure)
}

// For RANGE, PLAN and DIVERT under way, a refused DIVERT doesn't count, or nothing could end it.
pub fn Doubts.check_for_replanning(self) { @refuse_for(figure => figure is not :divert) }

// A draught's cargo is worked out from the ballast, and from no other figure that may change.
pub fn Doubts.check_for_draught(self) { @refuse_for(figure => figure is :ballast) }

fn Doubts.refuse_for(self, counts: fn(Figure) -> Bool) {
  counted = Doubts { causes: @causes.filter((figure, _) => counts(figure)) }
  if not counted.is_empty() { fail Refusal(:doubt, counted.request()) }
}

// Returns the words that ask for the figures again.
pub fn Doubts.request(self) -> Text {
  if @causes.all((_, cause) => cause is :ballast_changed) {
    return "the ballast changed after your draught, so send DRAUGHT or CARGO"
  }

  "a report was refused, so send {@causes.map((figure, _) => figure.words()).join(" and ")} again"
}

// Returns the words that begin a report of it.
fn Figure.words(self) -> Text {
  match self {
    :boat(part) => part.name.upper_ascii()
    :cargo => "CARGO"
    :ballast => "BALLAST"
    :level(some(gauge)) => "LEVEL {gauge}"
    :level(none) => "LEVEL"
    :divert => "DIVERT"
  }
}

// ## When a doubt ends

// Follows a command that was accepted.
pub fn Doubts.settle(edit self, command: Command) {
  @causes.retain((figure, _) => not figure.is_settled_by(command))
}

pub table Figure.is_settled_by(self, command: Command) -> Bool {
  :boat(:table)       | :boat(:table(_))          => true
  :boat(:hull)        | :boat(:hull(_))           => true
  :boat(:height)      | :boat(:height(_))         => true
  :boat(:tanks)       | :boat(:tanks(_))          => true
  :boat(:margins)     | :boat(:margins(_))        => true
  :cargo              | :report(:cargo(_))        => true
  :cargo              | :report(:draught(_))      => true
  :ballast            | :report(:ballast(_))      => true
  :level(none)        | :report(:level(_, _))     => true
  :level(some(gauge)) | :report(:level(given, _)) => gauge == given
  :divert             | :report(:divert(_))       => true
  _                   | _                         => false
}
