// The saved voyages. A voyage lasts for days and a connection doesn't, so each has a code that
// takes it up again.
import codec
import sha256
import server/rules
import server/saved_state
import server/store
import ./chart { Chart }
import ./reply { Refusal }
import ./underway { Report, Underway }

// A voyage is found by the hash of its code, so the saved files give no code away.
pub data Key { hash: Text }

pub fn new_code() -> Text { codec.hex(Random.bytes(16)) }

pub fn key_for(code: Str) -> Key { Key { hash: codec.hex(sha256.sha256(code)) } }

data Quota { in_all: Size, per_address: Size }

const quota = Quota { in_all: 10_000, per_address: 500 }

// A voyage with no report for this long may be removed, but only when its room is needed.
const abandoned_after: Duration = 24h * 90

// `source` stands for the address that the voyage was confirmed from.
data Entry { sailing: Underway, source: u64, reported_at: Moment }

data EntryIndexes { source: store.Index<u64>, reported_at: store.Index<Moment> }

EntryIndexes is store.Indexes<Text, Entry> {
  fn add_keys(edit self, _hash: Text, entry: Entry) {
    @source.add(entry.source)
    @reported_at.add(entry.reported_at)
  }
}

pub type State { voyages: store.Table<Text, Entry, store.InMemory, EntryIndexes> = store.Table() }

pub State is store.Tables

pub State is saved_state.Stored {
  fn rules(_before: State, _after: State, edit _tx: saved_state.Tx) {}
}

pub const database = saved_state.Database<State>.new()

fn no_such_voyage() -> Refusal { Refusal(:code, "no voyage has that code, or it has ended") }

fn State.voyage(self, key: Key) -> Underway {
  @voyages.get(key.hash)?.sailing else fail no_such_voyage()
}

fn State.has_room_for(self, source: u64, limits: Quota) -> Bool {
  @voyages.size() < limits.in_all
    and @voyages.count_by(it => it.source, source) < limits.per_address
}

fn State.add(edit self, key: Key, take entry: Entry, limits: Quota) {
  if not @has_room_for(entry.source, limits) {
    cutoff = entry.reported_at - abandoned_after
    for hash in @voyages.all_by(it => it.reported_at).before(cutoff).keys() {
      @voyages.remove(hash)
    }
  }

  if not @has_room_for(entry.source, limits) {
    fail Refusal(:full, "too many voyages are open, and FINISH ends one")
  }

  @voyages.insert(key.hash, entry)
}

fn State.replace(edit self, key: Key, sailing: Underway, now: Moment) {
  was_there = @voyages.update(key.hash, entry => {
    entry.sailing = sailing
    entry.reported_at = now
  })

  if not was_there { fail no_such_voyage() }
}

pub fn find(key: Key) -> Underway { database.state().voyage(key) }

// Each of these returns once its change is on disk.

pub fn begin(key: Key, sailing: Underway, source: u64) {
  database.change(rules.no_caller(), (state, tx) => {
    state.add(key, Entry { sailing, source, reported_at: tx.now }, quota)
  })
}

// The voyage is read inside the change, since another connection may be reporting on it too.
pub fn record(key: Key, waterways: Chart, report: Report) -> Underway {
  database.change(rules.no_caller(), (state, tx) => {
    sailing = state.voyage(key).after(waterways, report, tx.now)
    state.replace(key, sailing, tx.now)
    sailing
  })
}

pub fn finish(key: Key) {
  database.change(rules.no_caller(), (state, _) => {
    if not state.voyages.has(key.hash) { fail no_such_voyage() }
    state.voyages.remove(key.hash)
  })
}
