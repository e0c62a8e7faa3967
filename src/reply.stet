// What the server says. A reply is any number of indented lines, and then one that begins with OK
// or ERR.

// The connection is closed after its last reply.
pub data Reply { details: List<Text> = [], summary: Text, is_last: Bool = false }

pub type Reason =
  | unknown  // There's no such command.
  | usage    // The command's arguments are malformed or out of range.
  | name     // It names something that isn't on the chart, or isn't on this voyage.
  | missing  // Something else has to be entered first.
  | load     // The boat can't hold that, or it doesn't agree with the unloading.
  | unsafe   // The load wouldn't keep the margins.
  | mode     // It's only for an inquiry, or only for a voyage, or the boat has arrived.
  | doubt    // It would rest on a figure that's in doubt.
  | code     // No voyage has that code.
  | full     // There are too many open voyages, in all or from this address.
  | down     // The change couldn't be saved, or it's not known whether it was.

// A refused command changes no inquiry or voyage, unless its reason is `down`.
pub data Refusal { reason: Reason, message: Text }

pub fn Refusal.new(reason: Reason, take message: Text) -> Refusal { Refusal { reason, message } }

pub fn Reply.wire_text(self) -> Text {
  "{@details.map(line => "  {line}\n").join("")}OK {@summary}\n"
}

pub fn Refusal.wire_text(self) -> Text { "ERR {@reason.name}: {@message}\n" }
