// All that the server sends, and how much of it an address may get.
import net
import server/saved_state
import ./couriers { Couriers }
import ./state { Arrival, database, State }
import ./transfer { TransferId }
import ./wire { Header, Reply }

// An address that may be forged is sent at most this many bytes for each that it has sent.
const max_amplification = 3

// Sends each request its reply, if it has one, and then each accepted transfer one acknowledgment.
pub fn answer_batch(
  socket: net.Socket,
  fleet: Couriers,
  take batch: List<Arrival>,
  replies: [Reply?],
  accepted: Set<TransferId>,
) {
  // It goes by the state that's on disk, so it never names a piece that a crash could lose.
  claim before answer_senders(_, _, saved, _, _) {
    last saved_state.Database<State>.state returned synced and identical(synced.value, saved)
  }

  claim before acknowledge(_, _, saved, _) {
    last saved_state.Database<State>.state returned synced and identical(synced.value, saved)
  }

  answer_senders(socket, fleet, database.state(), batch, replies)
  for id in accepted { acknowledge(socket, fleet, database.state(), id) }
}

// The most that a request's sender may be sent for it. `reply_to_sender` also claims that a list's
// address is still confirmed.
spec fn allowance(saved: State, arrival: Arrival) -> Int {
  has_answered = saved.has_answered_for(arrival.request.header.id.courier, arrival.sender)
  if arrival.request.message is :list(_) and has_answered {
    1200
  } else {
    3 * arrival.request.datagram_size
  }
}

spec fn allowance_of(peer: net.Peer, saved: State, arrivals: [Arrival]) -> Int {
  arrivals.sum(arrival => if arrival.sender == peer { allowance(saved, arrival) } else { 0 })
}

spec fn bytes_to(peer: net.Peer, sent: [CallOf<Udp.reply>]) -> Int {
  sent.sum(call => if call.args.to == peer { call.args.bytes.size } else { 0 })
}

// These addresses may be forged. This takes the batch, so that nothing can answer it again.
fn answer_senders(
  socket: net.Socket,
  fleet: Couriers,
  saved: State,
  take batch: List<Arrival>,
  replies: [Reply?],
) {
  require replies.size == batch.size

  // All that an address is sent comes to at most three times what it sent itself, apart from
  // its lists if it has answered a challenge.
  claim before Udp.reply(_, to, bytes) {
    bytes_to(to, Udp.reply.calls) + bytes.size <= allowance_of(to, saved, old batch)
  }

  // Nothing is sent but by the call that's counted above, under the claims of its caller.
  claim never uses Udp except [Udp.reply]
  claim never uses Udp except [reply_to_sender]

  // Each reply is sent once.
  claim Udp.reply.calls.size == replies.count(reply => reply is not none)

  for at, arrival in batch {
    invariant every peer: net.Peer {
      bytes_to(peer, Udp.reply.calls) <= allowance_of(peer, saved, batch[..at])
    }

    invariant Udp.reply.calls.size == replies[..at].count(reply => reply is not none)

    if replies[at] is some(reply) { reply_to_sender(socket, fleet, saved, arrival, reply) }
  }
}

// A reply that can't be sent is like one that's lost on the way, here and below.
fn reply_to_sender(
  socket: net.Socket,
  fleet: Couriers,
  saved: State,
  arrival: Arrival,
  reply: Reply,
) {
  claim Udp.reply.calls.size <= 1
  claim before Udp.reply(_, to, _) { to == arrival.sender }

  // Only a list may get more than three times its bytes, and only at an address that's confirmed.
  claim before Udp.reply(_, to, bytes) {
    bytes.size <= 3 * arrival.request.datagram_size
      or (arrival.request.message is :list(_)
        and last Clock.monotonic returned now
        and saved.trusts_for(arrival.request.header.id.courier, to, now))
  }

  claim before Udp.reply(_, _, bytes) { bytes.size <= allowance(saved, arrival) }

  // It's cut no more than that calls for.
  claim before Udp.reply(_, to, bytes) {
    header = arrival.request.header
    if arrival.request.message is :list(_)
        and last Clock.monotonic returned now
        and saved.trusts_for(header.id.courier, to, now) {
      wire.is_reply(bytes, header, reply.cut_to(1200), fleet)
    } else {
      wire.is_reply(bytes, header, reply.cut_to(3 * arrival.request.datagram_size), fleet)
    }
  }

  // Only a list can be too large. Its address is judged now, since a slow read for another request
  // in its batch may have held it up.
  header = arrival.request.header
  may_be_whole = arrival.request.message is :list(_)
    and saved.is_confirmed(header.id.courier, arrival.sender, Clock.monotonic())
  max_size = if may_be_whole {
    wire.max_datagram_size
  } else {
    max_amplification * arrival.request.datagram_size
  }

  _ = Udp.reply(socket, arrival.sender, wire.encode(header, reply.cut_to(max_size), fleet))
}

fn acknowledge(socket: net.Socket, fleet: Couriers, saved: State, id: TransferId) {
  // Nothing is sent but by the call that the other claims are about.
  claim never uses Udp except [Udp.reply]

  claim before Udp.reply(_, to, _) {
    saved.routes.row(id) is some(way) and way.current?.address == to and way.answered.has(to)
  }

  claim before Udp.reply {
    saved.routes.row(id)?.current is some(path)
      and last Clock.monotonic returned now
      and now - path.heard_at < 30s
  }

  claim before Udp.reply(_, _, bytes) {
    saved.uploads.row(id) is some(upload)
      and wire.is_reply(
        bytes,
        Header { id, packet: upload.newest_packet },
        :progress(upload.received),
        fleet,
      )
  }

  // The phone is told of every piece that's stored, and of no other.
  claim before Udp.reply(_, _, bytes) {
    if saved.is_valid() {
      every index: Int { wire.names_piece(bytes, index) == saved.stores(id, index) }
    }
  }

  upload = saved.uploads.get(id) else return
  way = saved.routes.get(id) else return
  to = way.reply_address(Clock.monotonic()) else return
  header = Header { id, packet: upload.newest_packet }
  _ = Udp.reply(socket, to, wire.encode(header, :progress(upload.received), fleet))
}
