// The saved voyages. A voyage lasts for days and a connection doesn't, so each has a code that
// takes it up again.
import codec
import sha256
import server/rules
import server/saved_state
import server/store
import ./chart { Chart }
import ./reply { Refusal }
import ./underway { Report, Underway }

// A voyage is found by the hash of its code, so the saved files give no code away.
pub data Key { hash: Text }

pub fn new_code() -> Text { codec.hex(Random.bytes(16)) }

pub fn key_for(code: Str) -> Key { Key { hash: codec.hex(sha256.sha256(code)) } }

data Entry { sailing: Underway }

pub type State { voyages: store.Table<Text, Entry> = store.Table() }

pub State is store.Tables

pub State is saved_state.Stored {
  fn rules(_before: State, _after: State, edit _tx: saved_state.Tx) {}
}

pub const database = saved_state.Database<State>.new()

fn no_such_voyage() -> Refusal { Refusal(:code, "no voyage has that code, or it has ended") }

fn State.voyage(self, key: Key) -> Underway {
  @voyages.get(key.hash)?.sailing else fail no_such_voyage()
}

pub fn find(key: Key) -> Underway { database.state().voyage(key) }

// Each of these returns once its change is on disk.

pub fn begin(key: Key, sailing: Underway) {
  database.change(rules.no_caller(), (state, _) => state.voyages.insert(key.hash, Entry {
    sailing,
  }))
}

// The voyage is read inside the change, since another connection may be reporting on it too.
pub fn record(key: Key, waterways: Chart, report: Report) -> Underway {
  database.change(rules.no_caller(), (state, tx) => {
    sailing = state.voyage(key).after(waterways, report, tx.now)
    state.voyages.put(key.hash, Entry { sailing })
    sailing
  })
}

pub fn finish(key: Key) {
  database.change(rules.no_caller(), (state, _) => {
    if not state.voyages.has(key.hash) { fail no_such_voyage() }
    state.voyages.remove(key.hash)
  })
}
