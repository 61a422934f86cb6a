// Writes an order's record after each of its photos has been saved. That's a job of its own, so a
// record that can't be written doesn't have its photo written again, or hold up any other.
import error
import server/jobs { Queue }
import server/store
import ./state { database, Recordings }
import ./transfer { TransferId }
import ./writers { RecordWriters }

pub const max_at_once = 4

// An order's jobs take turns, and each reads the filed photos in its turn. Otherwise a record that
// was read earlier could be written later, and leave out a photo that's finished.
const options = jobs.Options {
  ..writers.job_options,
  max_concurrent: max_at_once,
  max_concurrent_per_owner: 1,
}

// Returns once it's canceled.
pub fn run() {
  // allow(mass-assignment): a job's value is an id that this server saved.
  Recordings {}.run(
    database,
    :exact,
    job => update_record(job.value),
    (edit state, _, id, _) => state.finish_recorded(id),
    options,
  )
}

fn update_record(id: TransferId) fails error.Error {
  // It succeeds only once a writer has saved the record that it has just read for this transfer.
  claim before writers.hand_over(_, work) {
    work is :record(handed) and any state.State.record_for(_, asked) returned found {
      asked == id and identical(found, handed)
    }
  }

  claim if succeeds { writers.hand_over returned _ }

  latest = store.read_state(database.state(), saved => saved.record_for(id))
  _ = writers.hand_over(RecordWriters, :record(latest))  // Only a photo can be damaged.
}
