// The saved voyages. A voyage lasts for days and a connection doesn't, so each has a code that
// takes it up again.
part logbook_privacy

import codec
import sha256
import server/rules
import server/saved_state
import server/store
import ./chart { Chart }
import ./doubt { Doubts }
import ./reply { Refusal }
import ./underway { Report, Underway }

// A voyage is found by the hash of its code, so the saved files give no code away. The hash is
// private, so other modules can get a key only by having the code.
pub type Key { hash: Text }

pub Key is Equal

pub fn new_code() -> Text {
  claim any Random.bytes(size) returned drawn { size == 16 and result == codec.hex(drawn) }

  codec.hex(Random.bytes(16))
}

pub fn key_for(code: Str) -> Key { Key { hash: codec.hex(sha256.sha256(code)) } }

data Quota { in_all: Size, per_address: Size }

const quota = Quota { in_all: 10_000, per_address: 500 }

// A voyage that's unused for this long may be removed, but only when its room is needed.
const abandoned_after: Duration = 24h * 90

// Looking at a voyage is a use too. It's noted this often at most, so that a look seldom writes.
const look_noted_after: Duration = 24h

// `source` stands for the address that the voyage was confirmed from, and `reported_at` is the time
// of its last report or noted look.
data Entry { sailing: Underway, source: u64, reported_at: Moment }

// The 90 days are spelled out, so that a slip in `abandoned_after` can't change the claims too.
spec fn Entry.is_abandoned(self, now: Moment) -> Bool { now - @reported_at > 24h * 90 }

data EntryIndexes { source: store.Index<u64>, reported_at: store.Index<Moment> }

EntryIndexes is store.Indexes<Text, Entry> {
  fn add_keys(edit self, _hash: Text, entry: Entry) {
    @source.add(entry.source)
    @reported_at.add(entry.reported_at)
  }
}

pub type State { voyages: store.Table<Text, Entry, store.InMemory, EntryIndexes> = store.Table() }

pub State is store.Tables

pub State is saved_state.Stored {
  fn rules(before: State, after: State, edit tx: saved_state.Tx) {
    is_fixed = after.voyages.all_changes(before.voyages, (_, was, now) => match (was, now) {
      (some(earlier), some(later)) => earlier.sailing.voyage_name == later.sailing.voyage_name
        and earlier.sailing.destination == later.sailing.destination
        and earlier.sailing.boat == later.sailing.boat
        and (earlier.sailing.route == later.sailing.route
          or earlier.sailing.has_same_figures_as(later.sailing))
      else => true
    })

    kept_fixed = tx.keeps_rule(
      "a voyage keeps its boat, margins and destination, and a new route changes nothing else",
      is_fixed,
    )
    proved require kept_fixed
  }
}

pub const database = saved_state.Database<State>.new()

fn no_such_voyage() -> Refusal { Refusal(:code, "no voyage has that code, or it has ended") }

fn no_room() -> Refusal {
  Refusal(:full, "too many voyages are open, and FINISH ends one")
}

spec fn State.has_voyage(self, key: Key, sailing: Underway) -> Bool {
  @voyages.row(key.hash) is some(entry) and identical(entry.sailing, sailing)
}

fn State.sailing(self, key: Key) -> Underway {
  claim succeeds == (@voyages.row(key.hash) is not none)
  claim if succeeds { @has_voyage(key, result) }

  @voyages.get(key.hash)?.sailing else fail no_such_voyage()
}

fn State.has_room_for(self, source: u64, limits: Quota) -> Bool {
  @voyages.size() < limits.in_all
    and @voyages.count_by(it => it.source, source) < limits.per_address
}

// Of the voyages whose room this address could use, returns the one that's been unused longest.
fn State.longest_unused(self, source: u64, limits: Quota) -> (Text, Moment)? {
  hashes = if @voyages.count_by(it => it.source, source) >= limits.per_address {
    @voyages.all_with_key(it => it.source, source).keys()
  } else {
    @voyages.all_by(it => it.reported_at).limit(1).keys()
  }

  hashes
    .map(hash => (hash, @voyages.get(hash)?.reported_at else panic("an index has only saved rows")))
    .min_by(((_, unused_since)) => unused_since)
}

// Each earlier voyage is just as it was, unless it was abandoned and has been removed.
spec fn State.keeps_voyages_of(self, before: State, now: Moment) -> Bool {
  every hash: Text {
    if before.voyages.row(hash) is some(was) {
      match @voyages.row(hash) {
        some(kept) => identical(kept, was)
        none => was.is_abandoned(now)
      }
    }
  }
}

fn State.add(edit self, key: Key, take entry: Entry, limits: Quota) {
  require not @voyages.has(key.hash)  // Its code is 16 new random bytes.

  claim if succeeds { @has_voyage(key, entry.sailing) }
  claim @keeps_voyages_of(old self, entry.reported_at)

  // It takes the place of one other at most, and of a stranger's only if the server is full.
  claim if succeeds { @voyages.size() >= old @voyages.size() }
  claim every hash: Text {
    if (old @voyages).row(hash) is some(was) and @voyages.row(hash) is none {
      was.source == entry.source or old @voyages.size() >= limits.in_all
    }
  }

  if not @has_room_for(entry.source, limits) {
    (hash, unused_since) = @longest_unused(entry.source, limits) else fail no_room()
    if entry.reported_at - unused_since <= abandoned_after { fail no_room() }
    @voyages.remove(hash)
  }

  @voyages.insert(key.hash, entry)
}

fn State.replace(edit self, key: Key, sailing: Underway, now: Moment) {
  was_there = @voyages.update(key.hash, entry => {
    entry.sailing = sailing
    entry.reported_at = now
  })

  if not was_there { fail no_such_voyage() }
}

fn State.record(
  edit self,
  key: Key,
  waterways: Chart,
  report: Report,
  doubts: Doubts,
  now: Moment,
) -> Underway {
  claim @voyages.differs_only_at(old @voyages, key.hash)

  // The report is applied to the voyage as it was last saved, and what's returned is what's kept.
  claim if succeeds {
    (old @voyages).row(key.hash) is some(was)
      and identical(result, was.sailing.after(waterways, report, doubts, now))
  }

  claim if succeeds {
    @has_voyage(key, result) and @voyages.row(key.hash)?.reported_at == now
  }

  sailing = @sailing(key).after(waterways, report, doubts, now)
  @replace(key, sailing, now)
  sailing
}

fn State.is_look_worth_noting(self, key: Key, now: Moment) -> Bool {
  @voyages.get(key.hash) is some(entry) and now - entry.reported_at > look_noted_after
}

fn State.note_look(edit self, key: Key, now: Moment) {
  claim @voyages.differs_only_at(old @voyages, key.hash)
  claim if (old @voyages).row(key.hash) is some(was) { @has_voyage(key, was.sailing) }

  _ = @voyages.update(key.hash, entry => entry.reported_at = now)
}

fn State.finish(edit self, key: Key) {
  claim @voyages.differs_only_at(old @voyages, key.hash) and @voyages.row(key.hash) is none

  if not @voyages.has(key.hash) { fail no_such_voyage() }
  @voyages.remove(key.hash)
}

// ## The only ways to reach a saved voyage
// Each change has a claim of its own, which covers any line that's added to it later.

pub fn find(key: Key) -> Underway {
  claim if succeeds {
    any State.sailing(_, asked) returned found { asked == key and identical(found, result) }
  }

  claim before State.note_look(_, asked, _) { asked == key }

  if database.state().is_look_worth_noting(key, Clock.now()) {
    // A skipper still needs advice when the disk is full, and the next look tries again.
    database.change(rules.no_caller(), (state, tx) => {
      claim state.voyages.differs_only_at(old state.voyages, key.hash)

      state.note_look(key, tx.now)
    }) catch e {
      Log.line("can't note that a voyage is in use: {e}")
    }
  }

  database.state().sailing(key)
}

// Each of these returns once its change is on disk.

pub fn begin(key: Key, sailing: Underway, source: u64) {
  claim before State.add(_, asked, entry, _) { asked == key and identical(entry.sailing, sailing) }
  claim if succeeds {
    saved_state.Database.change returned _ and State.add returned _
  }

  database.change(rules.no_caller(), (state, tx) => {
    claim state.keeps_voyages_of(old state, tx.now)

    // allow(slow-guard): it looks up one key.
    state.add(key, Entry { sailing, source, reported_at: tx.now }, quota)
  })
}

// The voyage is read inside the change, since another connection may be reporting on it too.
pub fn record(key: Key, waterways: Chart, report: Report, doubts: Doubts) -> Underway {
  claim before State.record(_, asked, _, given, doubted, _) {
    asked == key and given == report and identical(doubted, doubts)
  }

  claim if succeeds {
    saved_state.Database.change returned _
      and any State.record(_, _, _, _, _, _) returned saved { identical(saved, result) }
  }

  database.change(rules.no_caller(), (state, tx) => {
    claim state.voyages.differs_only_at(old state.voyages, key.hash)

    state.record(key, waterways, report, doubts, tx.now)
  })
}

pub fn finish(key: Key) {
  claim before State.finish(_, asked) { asked == key }

  database.change(rules.no_caller(), (state, _) => {
    claim state.voyages.differs_only_at(old state.voyages, key.hash)

    state.finish(key)
  })
}
