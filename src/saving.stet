// Saves a batch of requests as one change to the store, so that they share one sync of the disk,
// and answers them only after that.
import error
import net
import tasks
import server/rules
import server/saved_state
import ./couriers { Couriers }
import ./judging
import ./logging
import ./sending
import ./state { Arrival, database, State }
import ./transfer { TransferId }
import ./wire { Reply }

type Failure =
  | store_error(error.Error)   // Any change would have failed, as on a full disk.
  | stopped(tasks.StopReport)  // One of its requests ended it, as by a row that can't be read.

// A change that's stopped is tried again in halves, until the request that stops it is by itself.
// The others keep their order, and still share most of their syncs. Returns the store's last error,
// if there was one.
pub fn save_or_split(
  socket: net.Socket,
  fleet: Couriers,
  take batch: List<Arrival>,
) -> error.Error? {
  var parts: List<List<Arrival>> = [batch], last_error: error.Error? = none
  while not tasks.is_canceled() and parts.pop() is some(part) {
    match take commit_then_answer(socket, fleet, part) {
      none => {}
      some((failed, :store_error(e))) => {
        // Those that needed the change get no reply, so their phones will send them again.
        judging.answer_from_store(socket, fleet, judging.judge_batch(failed))
        last_error = e
      }
      some((failed, :stopped(report))) if failed.size == 1 => logging.stopped(failed[0], report)
      some((failed, :stopped(_))) => {
        var first = failed
        parts.push(first.split_off(first.size / 2))
        parts.push(first)
      }
    }
  }

  last_error
}

// If the change fails, it sends nothing, and returns the batch.
fn commit_then_answer(
  socket: net.Socket,
  fleet: Couriers,
  take batch: List<Arrival>,
) -> (List<Arrival>, Failure)? {
  // Nothing is sent until the change is on disk.
  claim before Udp.reply { commit returned _ and saved_state.Database.change returned _ }

  // The store stops the task that needs a row which can't be read, so each change has its own.
  replies = tasks.isolated(() => commit(batch)) catch e {
    failure: Failure = match e {
      error.Error(store_error) => :store_error(store_error)
      tasks.StopReport(report) => :stopped(report)
    }

    return (batch, failure)
  }

  var accepted = Set<TransferId>()
  for at, arrival in batch {
    if replies[at] is none | some(:challenge(_)) { accepted.add(arrival.request.header.id) }
  }

  sending.answer_batch(socket, fleet, batch, replies, accepted)
  none
}

fn commit(batch: [Arrival]) -> List<Reply?> {
  claim if succeeds { saved_state.Database.change returned _ }

  database.change(rules.no_caller(), (state, tx) => {
    spec before = state
    batch.map(arrival => {
      invariant state.follows_by_requests(before)

      apply_request(edit state, edit tx, arrival)
    })
  })
}

fn apply_request(edit state: State, edit tx: saved_state.Tx, arrival: Arrival) -> Reply? {
  // Each request has a random token of its own. If a batch shared one, a forger could learn
  // another address's by sending from their own at the same time.
  claim before State.receive(_, _, _, token) {
    last Random.bytes returned bytes and bytes.be64(0) == token and not State.receive called
  }

  state.receive(edit tx, arrival, Random.bytes(8).be64(0) else panic("a token has eight bytes"))
}
