// Proves that a voyage can't be seen with another's code. Nothing calls this.
part of logbook

// All that can be asked of a saved voyage.
pub type Request = find | record(Report, doubts: Doubts) | finish

type Outcome = shown(Underway) | finished | refused(Refusal)

fn outcome_of(
  edit state: State,
  key: Key,
  request: Request,
  waterways: Chart,
  now: Moment,
) -> Outcome {
  match request {
    :find => :shown(state.sailing(key))
    :record(report, doubts) => :shown(state.record(key, waterways, report, doubts, now))
    :finish => {
      state.finish(key)
      :finished
    }
  } catch refusal {
    :refused(refusal)
  }
}

// Whatever is saved under another key, or if nothing is, a request gets the same answer or the same
// refusal.
pub fn other_voyage_changes_no_answer(
  edit state: State,
  key: Key,
  request: Request,
  waterways: Chart,
  now: Moment,
  other: Key,
  replacement: (Underway, u64, Moment)?,
) -> ProofOnly<Bool> fails nothing {
  claim result

  if other == key { return proof_only(true) }
  var original = copy state
  match replacement {
    some((sailing, source, reported_at)) =>
      state.voyages.put(other.hash, Entry { sailing, source, reported_at })
    none => state.voyages.remove(other.hash)
  }

  // allow(lost-edit): only the answer matters, and nothing here is saved.
  before = outcome_of(edit original, key, request, waterways, now)
  after = outcome_of(edit state, key, request, waterways, now)
  proof_only(identical(before, after))
}
