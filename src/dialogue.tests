// Helpers for tests that send lines and read the replies.
import ./chart { Chart }
import ./reply { Refusal }
import ./session { Session }

// Returns the reply as a connection would send it, without its last newline. A refusal leaves its
// doubts, as it does there. A line that reaches the logbook needs the test to provide a store.
pub fn say(edit skipper: Session, waterways: Chart, line: Str) -> Text {
  answer = skipper.answer(waterways, line).wire_text() catch Refusal(refusal) {
    refusal.wire_text()
  }

  answer.trim_suffix("\n")
}

// Returns a reply's lines, without the indent that each but the last has.
pub fn lines_of(answer: Str) -> List<Text> {
  answer.lines().map(line => Text(line.trim_prefix("  ")))
}

pub fn first_line(answer: Str) -> Text { answer.cut('\n').0.trim() }

pub fn last_line(answer: Str) -> Text { answer.lines().last() else "" }

// A random run shows little unless each kind of answer is common in it. A kind is some of its
// words.
pub fn expect_common(kinds: [Str], seen: [Text], more_than: Int) {
  expect kinds.filter(words => seen.count(line => line.contains(words)) <= more_than) == []
}
