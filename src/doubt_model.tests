// A plain account of what's in doubt on one connection. Nothing here calls the program.

pub type ModelDoubts {
  figures: List<Text> = [],  // as the advice names them, oldest first
  refused: Set<Text> = Set(),
  draught: (Text, Text)? = none,  // its berth and ballast, if it was the last report of the cargo
}

pub fn ModelDoubts.new() -> ModelDoubts { ModelDoubts {} }

pub fn ModelDoubts.has(self, figure: Str) -> Bool { @figures.has(figure) }

pub fn ModelDoubts.refuse(edit self, figure: Text) {
  @figures.push_unique(figure)
  @refused.add(figure)
}

// Any level settles a doubt about LEVEL with no gauge.
pub fn ModelDoubts.settle(edit self, figure: Str) {
  @figures.retain(doubt => doubt != figure and not figure.starts_with("{doubt} "))
  @refused.retain(doubt => @figures.has(doubt))
}

// The berth and the ballast are those that the accepted line left.
pub fn ModelDoubts.accept(edit self, line: Str, figure: Str, berth: Str, ballast: Str) {
  @settle(figure)
  if figure == "CARGO" {
    @draught = if line.upper_ascii().starts_with("DRAUGHT") { (berth, ballast) } else { none }
  }

  if figure == "BALLAST" and @draught is some((at, subtracted)) {
    if at == berth and subtracted != ballast { @figures.push_unique("CARGO") }
  }
}

// In an inquiry whose selected voyage has these gauges, returns the doubts that count.
pub fn ModelDoubts.counting_with(self, gauges: [Text]) -> ModelDoubts {
  figures = @figures.filter(figure => match figure.cut(' ') {
    ("LEVEL", some(gauge)) => gauges.has(gauge)
    ("LEVEL", none) => not gauges.is_empty()
    else => true
  })

  ModelDoubts { ..self, figures }
}

pub fn ModelDoubts.without(self, figure: Str) -> ModelDoubts {
  var rest = self
  rest.settle(figure)
  rest
}

// Returns the words that ask for the figures.
pub fn ModelDoubts.words(self) -> Text? {
  if @figures.is_empty() { return none }
  if @refused.is_empty() {
    return "the ballast changed after your draught, so send DRAUGHT or CARGO"
  }

  "a report was refused, so send {@figures.join(" and ")} again"
}
