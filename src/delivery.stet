// Writes each complete upload to the folder of photos. That's a job, so a crash or a full disk only
// delays it, and the phone isn't told that its photo is finished until it's done.
import error
import server/jobs { Queue }
import server/store
import ./state { database, Deliveries, Outcome }
import ./transfer { TransferId }
import ./writers { PhotoWriters }

// Each holds its photo in memory, and the replies wait while its pieces are removed.
pub const max_at_once = 4

// This leaves a place for the others, whatever one courier's backlog is.
const max_per_courier = 3

// A job's owner is its courier.
const options = jobs.Options {
  ..writers.job_options,
  max_concurrent: max_at_once,
  max_concurrent_per_owner: max_per_courier,
}

// Returns once it's canceled.
pub fn run() {
  // allow(mass-assignment): a job's value is an id that this server saved.
  Deliveries {}.run(
    database,
    :exact,
    job => deliver(job.value),
    (edit state, edit tx, id, outcome) => state.settle(edit tx, id, outcome),
    options,
  )
}

// A second try writes the same photo under the same name, so it's safe to repeat.
fn deliver(id: TransferId) -> Outcome fails error.Error {
  // It hands over what was assembled for this transfer, and reports how that went.
  claim before writers.hand_over(_, work) {
    work is :photo(handed_id, handed)
      and handed_id == id
      and any state.State.assemble(_, asked) returned assembled {
        asked == id and identical(assembled, handed.value)
      }
  }

  claim if succeeds {
    last writers.hand_over returned outcome and outcome == result
  }

  upload = store.read_state(database.state(), saved => saved.assemble(id))
  writers.hand_over(PhotoWriters, :photo(id, Frozen.of(upload)))
}
