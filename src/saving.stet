// Saves a change to disk, and keeps the last of the memory for tests' failures.
import error
import serving
import tasks
import server/rules
import server/saved_state
import ./changes { Change }
import ./state { database }
import ./team { User }
import ./words { Fingerprint }

// Makes a change, and returns the reply. It fails with a Refusal if the change isn't allowed.
pub fn save(user: User, change: Change) -> Text {
  // Rule 14: "ok" means that the store has the change on disk.
  claim if succeeds and result.starts_with("ok") { saved_state.Database.change returned _ }
  claim before commit(by, made) { by == user and made == change }

  saved = (if change is :release(_, _) {
    commit_isolated(user, change)
  } else {
    commit(user, change)
  }) catch error.Error(failure) {
    Log.line("can't save a change: {failure}")
    return if failure.had_no_effect() { "error not_saved\n" } else { "error maybe_saved\n" }
  }

  if saved is some(fingerprint) { "ok {fingerprint}\n" } else { "ok\n" }
}

fn commit(user: User, change: Change) -> Fingerprint? {
  // None of these may use the reserve that's kept for failures. The store would let the first two,
  // since they remove a row, but each adds to a history.
  lacks_room = change is :unlink(_, _) | :remove(_, _) | :release(_, _) and is_memory_full()

  database.change(rules.no_caller(), (state, tx) => {
    claim before changes.apply(_, by, _, made) { by == user and made == change }
    claim if succeeds { changes.apply returned _ }

    // If a failure were turned away, its risks would go on showing as covered.
    if change is :record_run(_, :failed, _) { tx.allow_when_full() }
    fingerprint = changes.apply(edit state, user, tx.now, change)

    // This comes last, as the store's own test does, so that any other refusal is heard first.
    if lacks_room {
      fail not_saved("the memory that's left is kept for failures")
    }

    fingerprint
  })
}

// A release can take tens of MB, and a server that's nearly full stops a task that asks for so
// much. In a task of its own, that doesn't end the connection, so the reviewer still gets a reply.
fn commit_isolated(user: User, change: Change) -> Fingerprint? {
  tasks.isolated(() => commit(user, change)) catch tasks.StopReport(stop) {
    why: error.Sentence = "it was stopped: {stop.reason}"
    fail if stop.had_side_effect { maybe_saved(why) } else { not_saved(why) }
  }
}

// These two fail as the store does, so that `save` has only one kind of failure to tell apart.
fn not_saved(take why: error.Sentence) -> error.Error {
  claim result.had_no_effect()

  error.failed(why, cause: :app, source: :app)
}

fn maybe_saved(take why: error.Sentence) -> error.Error {
  claim not result.had_no_effect()

  error.outcome_unknown(why, cause: :app, source: :app)
}

// The store refuses new items once this much of the memory limit is in use.
const full_percent = 75

// What's in use goes up and down by a few hundred KB with the connections and the changes under
// way. This megabyte keeps an unlink from slipping through just after an item was refused.
const margin_pages = 256

fn is_memory_full() -> Bool { serving.lasts_past(full_percent, margin_pages) }
