// Receives requests, and handles them in batches. Those that save nothing are answered from what's
// stored, so no trouble with saving holds them up. The others wait their turn. Each batch of them
// is one change to the store, so it shares one sync of the disk, and its replies are sent only
// after that.
import error
import net
import queue
import tasks
import server/rules
import server/saved_state
import ./copies { Copies }
import ./couriers { Couriers }
import ./judging { Judged }
import ./logging
import ./sending
import ./state { Arrival, database, State }
import ./transfer { TransferId }
import ./wire { Reply }

const max_batch_size = 1024
const max_waiting = 4 * max_batch_size

shared port Inbox = queue.Queue<Arrival> { handle }

fn inbox(take request: queue.Request<Arrival>) -> queue.Response<Arrival> { Inbox.handle(request) }

// The requests that are waiting for a change.
shared port Unsaved = queue.Queue<Arrival> { handle }

fn unsaved(take request: queue.Request<Arrival>) -> queue.Response<Arrival> {
  Unsaved.handle(request)
}

// Returns once it's canceled, or the socket has failed.
pub fn serve(socket: net.Socket, fleet: Couriers) {
  with Inbox = queue.Queue<Arrival>.new(max_waiting),
      Unsaved = queue.Queue<Arrival>.new(max_waiting) {
    tasks.cancel_when(
      () => receive_requests(socket, fleet),
      () => tasks.cancel_when(
        () => sort_requests(socket, fleet),
        () => save_requests(socket, fleet),
      ),
    )
  }
}

// This goes on while a batch is being synced. Otherwise a stranger's junk would fill the socket's
// buffer in that time, and crowd out the couriers.
fn receive_requests(socket: net.Socket, fleet: Couriers) {
  // Nothing is passed on but the datagram that has just come, signed by the courier that it names.
  claim before queue.put<Arrival>(_, arrival) {
    last Udp.receive(_, datagram, _) returned :ok(_, sender)
      and arrival.sender == sender
      and arrival.request.is_authentic(datagram, fleet)
  }

  claim before queue.put<Arrival>(_, arrival) {
    last Clock.monotonic returned now and arrival.at == now
  }

  // Each datagram is parsed once, so it makes one request at most.
  claim before wire.parse { wire.parse.calls.size + 1 == Udp.receive.calls.size }

  var datagram = List<u8>()
  while Udp.receive(socket, edit datagram, wire.max_datagram_size) is :ok(_, sender) {
    if arrival_of(sender, datagram, fleet) is some(arrival) {
      if not queue.put(inbox, arrival) { return }
    }

    datagram.clear()
  }
}

fn arrival_of(sender: net.Peer, datagram: [u8], fleet: Couriers) -> Arrival? {
  Arrival { sender, request: try wire.parse(datagram, fleet), at: Clock.monotonic() }
}

// ## Requests that save nothing

fn sort_requests(socket: net.Socket, fleet: Couriers) {
  var copies = Copies()
  while queue.pop_many(inbox, max_batch_size) is :ok(arrived) {
    var batch = arrived
    copies.begin_batch()
    batch.retain(arrival => copies.admits(arrival.request))

    var ready = List<Judged>(), waiting = List<Arrival>()
    for judged in take judging.judge_batch(batch) {
      if judged.waits_its_turn() { waiting.push(judged.into_arrival()) } else { ready.push(judged) }
    }

    judging.answer_from_store(socket, fleet, ready)

    // If too many are waiting, the rest are dropped, and their phones send them again.
    for arrival in take waiting { _ = queue.try_put(unsaved, arrival) }
  }
}

// ## Requests that need a change

fn save_requests(socket: net.Socket, fleet: Couriers) {
  var store_errors = logging.StoreErrors()
  while queue.pop_many(unsaved, max_batch_size) is :ok(batch) {
    if handle_in_parts(socket, fleet, batch) is some(e) { store_errors.log(e) }
  }
}

// Why a change has failed. The store refuses any change alike, as on a full disk. But a change is
// stopped by one of its own requests, such as one that needs a row which can't be read.
type Failure = refused(error.Error) | stopped(tasks.StopReport)

// A change that's stopped is tried again in halves, until the request that stops it is by itself.
// The others keep their order, and still share most of their syncs. Returns the store's last
// refusal, if there was one.
fn handle_in_parts(socket: net.Socket, fleet: Couriers, take batch: List<Arrival>) -> error.Error? {
  var parts: List<List<Arrival>> = [batch], refusal: error.Error? = none
  while not tasks.is_canceled() and parts.pop() is some(part) {
    match take handle_batch(socket, fleet, part) {
      none => {}
      some((failed, :refused(e))) => {
        // Those that needed the change get no reply, so their phones will send them again.
        judging.answer_from_store(socket, fleet, judging.judge_batch(failed))
        refusal = e
      }
      some((failed, :stopped(report))) if failed.size == 1 => logging.stopped(failed[0], report)
      some((failed, :stopped(_))) => {
        var first = failed
        parts.push(first.split_off(first.size / 2))
        parts.push(first)
      }
    }
  }

  refusal
}

// If the change fails, it sends nothing, and returns the batch.
fn handle_batch(
  socket: net.Socket,
  fleet: Couriers,
  take batch: List<Arrival>,
) -> (List<Arrival>, Failure)? {
  // Nothing is sent until the change is on disk.
  claim before Udp.reply { save_apart returned _ }
  claim before Udp.reply { saved_state.Database.change returned _ }

  replies = save_apart(batch) catch e {
    return (
      batch,
      match e {
        error.Error(refusal) => Failure.refused(refusal)
        tasks.StopReport(report) => Failure.stopped(report)
      },
    )
  }

  var accepted = Set<TransferId>()
  for at, arrival in batch {
    if replies[at] is none | some(:challenge(_)) { accepted.add(arrival.request.header.id) }
  }

  sending.answer_batch(socket, fleet, batch, replies, accepted)
  none
}

// The store stops the task that needs a row which can't be read, so each change has its own.
fn save_apart(batch: [Arrival]) -> List<Reply?> { tasks.isolated(() => save_batch(batch)) }

fn save_batch(batch: [Arrival]) -> List<Reply?> {
  claim if succeeds { saved_state.Database.change returned _ }

  database.change(rules.no_caller(), (state, tx) => {
    spec before = state
    batch.map(arrival => {
      invariant state.follows_by_requests(before)

      apply_request(edit state, edit tx, arrival)
    })
  })
}

fn apply_request(edit state: State, edit tx: saved_state.Tx, arrival: Arrival) -> Reply? {
  // Each request has a random token of its own. If a batch shared one, a forger could learn
  // another address's by sending from their own at the same time.
  claim before State.receive(_, _, _, token) {
    last Random.bytes returned bytes and bytes.be64(0) == token and not State.receive called
  }

  state.receive(edit tx, arrival, Random.bytes(8).be64(0) else panic("a token has eight bytes"))
}
