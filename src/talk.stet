// Receives datagrams in batches. Each batch is one change to the store, so it shares one sync of
// the disk, and its replies are sent only after that.
import net
import tasks
import server/rules
import ./couriers { Couriers }
import ./state { database }
import ./transfer { TransferId }
import ./wire { Request }

const max_batch_size = 512
const pause_after_failure = 1s

data Arrival { sender: net.Peer, request: Request }

// Returns once it's canceled, or the socket has failed.
pub fn serve(socket: net.Socket, fleet: Couriers) {
  while receive_batch(socket, fleet) is some(batch) {
    if batch.is_empty() { continue }
    handle_batch(socket, fleet, batch) catch e {
      // Nothing was acknowledged, so the phones will send it all again.
      Log.line("can't save what has arrived: {e}")
      _ = tasks.sleep(pause_after_failure)
    }
  }
}

// Waits for one datagram, and takes those behind it too. Keeps only the couriers' requests.
fn receive_batch(socket: net.Socket, fleet: Couriers) -> List<Arrival>? {
  var batch = List<Arrival>(), datagram = List<u8>()
  :ok(_, first) = Udp.receive(socket, edit datagram, wire.max_datagram_size) else return none
  if arrival_of(first, datagram, fleet) is some(arrival) { batch.push(arrival) }
  for _ in 1..max_batch_size {
    datagram.clear()
    :ok(_, sender) = Udp.receive_now(socket, edit datagram, wire.max_datagram_size) else break
    if arrival_of(sender, datagram, fleet) is some(arrival) { batch.push(arrival) }
  }

  batch
}

fn arrival_of(sender: net.Peer, datagram: [u8], fleet: Couriers) -> Arrival? {
  Arrival { sender, request: try wire.parse(datagram, fleet) }
}

fn handle_batch(socket: net.Socket, fleet: Couriers, batch: [Arrival]) {
  refusals = database.change(
    rules.no_caller(),
    (state, _) => batch.map(arrival => state.receive(arrival.request)),
  )

  // Each transfer gets one acknowledgment for the whole batch.
  var latest = Map<TransferId, Arrival>()
  for at, arrival in batch {
    header = arrival.request.header
    if refusals[at] is some(refusal) {
      _ = Udp.reply(socket, arrival.sender, wire.encode(header, :refused(refusal), fleet))
    } else {
      latest[header.id] = arrival
    }
  }

  // It's read from the saved state, so it never names a piece that a crash could lose.
  for id, arrival in latest {
    received = database.state().progress_of(id) else continue
    bytes = wire.encode(arrival.request.header, :progress(received), fleet)
    _ = Udp.reply(socket, arrival.sender, bytes)
  }
}
