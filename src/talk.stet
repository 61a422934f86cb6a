// Receives requests, and sorts them in batches. Those that save nothing are answered at once, so no
// trouble with saving holds them up. The others wait their turn to be saved.
import net
import queue
import tasks
import ./copies { Copies }
import ./couriers { Couriers }
import ./judging { Judged }
import ./logging
import ./saving
import ./state { Arrival }
import ./wire

const max_batch_size = 1024
const max_waiting = 4 * max_batch_size

shared port Inbox = queue.Queue<Arrival> { handle }

fn inbox(take request: queue.Request<Arrival>) -> queue.Response<Arrival> { Inbox.handle(request) }

// The requests that are waiting for a change.
shared port SaveQueue = queue.Queue<Arrival> { handle }

fn save_queue(take request: queue.Request<Arrival>) -> queue.Response<Arrival> {
  SaveQueue.handle(request)
}

// Returns once it's canceled, or the socket has failed.
pub fn serve(socket: net.Socket, fleet: Couriers) {
  with Inbox = queue.Queue<Arrival>.new(max_waiting),
      SaveQueue = queue.Queue<Arrival>.new(max_waiting) {
    tasks.cancel_when(
      () => receive_requests(socket, fleet),
      () => tasks.cancel_when(
        () => sort_requests(socket, fleet),
        () => drain_save_queue(socket, fleet),
      ),
    )
  }
}

// This goes on while a batch is being synced. Otherwise a stranger's junk would fill the socket's
// buffer in that time, and crowd out the couriers.
fn receive_requests(socket: net.Socket, fleet: Couriers) {
  // Nothing is passed on but the datagram that has just come, signed by the courier that it names.
  claim before queue.put<Arrival>(_, arrival) {
    last Udp.receive(_, datagram, _) returned :ok(_, sender)
      and arrival.sender == sender
      and arrival.request.is_authentic(datagram, fleet)
  }

  claim before queue.put<Arrival>(_, arrival) {
    last Clock.monotonic returned now and arrival.at == now
  }

  // Each datagram is parsed once, so it makes one request at most.
  claim before wire.parse { wire.parse.calls.size + 1 == Udp.receive.calls.size }

  var datagram = List<u8>()
  while Udp.receive(socket, edit datagram, wire.max_datagram_size) is :ok(_, sender) {
    if arrival_of(sender, datagram, fleet) is some(arrival) {
      if not queue.put(inbox, arrival) { return }
    }

    datagram.clear()
  }
}

fn arrival_of(sender: net.Peer, datagram: [u8], fleet: Couriers) -> Arrival? {
  Arrival { sender, request: try wire.parse(datagram, fleet), at: Clock.monotonic() }
}

fn sort_requests(socket: net.Socket, fleet: Couriers) {
  var copies = Copies()
  while queue.pop_many(inbox, max_batch_size) is :ok(arrived) {
    var batch = arrived
    copies.begin_batch()
    batch.retain(arrival => copies.admits(arrival.request))

    var ready = List<Judged>(), waiting = List<Arrival>()
    for judged in take judging.judge_batch(batch) {
      if judged.waits_its_turn() { waiting.push(judged.into_arrival()) } else { ready.push(judged) }
    }

    judging.answer_from_store(socket, fleet, ready)

    // If too many are waiting, the rest are dropped, and their phones send them again.
    for arrival in take waiting { _ = queue.try_put(save_queue, arrival) }
  }
}

fn drain_save_queue(socket: net.Socket, fleet: Couriers) {
  var store_errors = logging.StoreErrors()
  while queue.pop_many(save_queue, max_batch_size) is :ok(batch) {
    if saving.save_or_split(socket, fleet, batch) is some(e) { store_errors.log(e) }
  }
}
