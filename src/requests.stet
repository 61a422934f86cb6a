// What each request does to the stored data.
part of state

// Returns what to tell the sender, whose address may not be confirmed. Acknowledgments are
// separate, since they go by the transfer's route.
pub fn State.receive(edit self, edit tx: Tx, arrival: Arrival, new_token: Token) -> Reply? {
  spec header = arrival.request.header
  spec dropped = (old self).dropped_by(header.id, arrival.request.message)

  claim if (old self).is_valid() { @is_valid() }
  claim @follows_by_requests(old self)

  // An ask or a list is answered, and any other request is accepted unless there's a reason not to.
  claim if (old self).would_accept(header.id, arrival.request.message) {
    is_accepted(result) and @uploads.row(header.id) is not none
  } else {
    result is some(reply) and (old self).may_reply(header.id, arrival.request.message, reply)
  }

  // A request touches only the transfer that it names and a take that it ends, which are its own
  // courier's. An ask or a list changes nothing, nor does a request that's refused or whose
  // transfer has ended.
  claim every other: TransferId {
    if other != header.id and dropped != other { @agrees_with(old self, other) }
  }

  claim if not is_accepted(result) { identical(self, old self) }

  // An upload is dropped just when it's incomplete, and its courier's higher take is accepted.
  claim if (old self).is_valid() {
    every other: TransferId {
      if (old @uploads).row(other) is some(upload) {
        (@uploads.row(other) is none)
          == (upload.received.first_missing * 1024 < upload.photo.size
            and other.courier == header.id.courier
            and is_accepted(result)
            and upload.label is some(earlier)
            and arrival.request.message is :open(_, _, some(later))
            and later.subject == earlier.subject
            and later.take_number > earlier.take_number)
      }
    }
  }

  // A new transfer is what its open said, and its take is higher than any that was accepted before.
  claim if arrival.request.message is :open(_, _, label) and is_accepted(result) {
    @label_of(header.id) == label
  }

  claim if (old self).is_valid() and (old @uploads).row(header.id) is none {
    every other: TransferId {
      if @uploads.row(header.id)?.label is some(later)
          and other.courier == header.id.courier
          and (old self).label_of(other) is some(earlier)
          and earlier.subject == later.subject {
        earlier.take_number < later.take_number
      }
    }
  }

  // No packet, from any address, discards a piece or changes one. Only a retake takes back its
  // acknowledgment.
  claim every key: (TransferId, Int) {
    if (old @pieces).row(key) is some(piece) { @pieces.row(key) == piece }
  }

  claim every other: TransferId, index: Int {
    if (old self).acknowledges(other, index) and dropped != other { @acknowledges(other, index) }
  }

  // A piece is acknowledged only when its bytes are stored, with the address that they came from.
  claim every other: TransferId, index: Int {
    if @acknowledges(other, index) and not (old self).acknowledges(other, index) {
      other == header.id
        and arrival.request.message is :piece(sent_index, bytes)
        and sent_index == index
        and @pieces.row((other, index)) is some(piece)
        and piece.bytes == bytes
        and piece.source == arrival.sender.endpoint()
    }
  }

  // A good piece is accepted, whether or not its address is confirmed.
  claim if arrival.request.message is :piece(index, bytes)
      and (old @uploads).row(header.id) is some(upload)
      and 0 < bytes.size == min(1024, upload.photo.size - index * 1024)
      and index < upload.received.first_missing + 256 {
    @acknowledges(header.id, index)
  }

  // A late packet from an old address leaves the route as it was. So does another transfer's,
  // unless it's a retake of this one.
  claim every other: TransferId {
    if (old @routes).row(other) is some(was)
        and dropped != other
        and (other != header.id
          or (header.packet <= was.newest and was.newest_sender != arrival.sender)) {
      @routes.row(other) is some(way) and identical(way, was)
    }
  }

  // A packet is late for good, since the highest number that's been accepted is saved.
  claim if (old self).is_valid() and is_accepted(result) {
    @uploads.row(header.id)?.newest_packet
      == max(header.packet, (old @uploads).row(header.id)?.newest_packet else 0)
  }

  // After a restart there's no route. A late packet then isn't challenged, and starts one that
  // knows no address at all.
  claim if (old @routes).row(header.id) is none
      and (old @uploads).row(header.id) is some(upload)
      and header.packet <= upload.newest_packet {
    result is not some(:challenge(_))
      and if @routes.row(header.id) is some(way) {
        way.current is none
          and way.previous is none
          and way.trial is none
          and way.newest_sender is none
      }
  }

  // Restart or not, replies move only to the sender of the highest number so far.
  claim if (old self).is_valid() and @path_of(header.id) != (old self).path_of(header.id) {
    @path_of(header.id) == arrival.sender
      and (old @uploads).row(header.id) is some(upload)
      and (header.packet > upload.newest_packet
        or (old @routes).row(header.id)?.newest_sender == arrival.sender)
  }

  // The phone is followed. A new packet is challenged unless the replies now go to its sender, and
  // they go there once it has answered.
  claim if (old self).is_valid()
      and is_accepted(result)
      and header.packet > ((old @uploads).row(header.id)?.newest_packet else 0) {
    @routes.row(header.id)?.newest_sender == arrival.sender
      and (result is not none or @path_of(header.id) == arrival.sender)
  }

  claim if (old self).is_valid() and (old self).is_answered_by(arrival) {
    @path_of(header.id) == arrival.sender
  }

  // No request but a retake ends a transfer, and none begins one again that has ended.
  claim if dropped is some(earlier) { @receipts.row(earlier)?.ending == :superseded }
  claim every other: TransferId {
    (dropped == other or @receipts.row(other) == (old @receipts).row(other))
      and if @receipts.row(other) is not none and (old @uploads).row(other) is none {
        @uploads.row(other) is none
      }
  }

  // A token is shown only to the address that it tests.
  claim if result is some(:challenge(token)) {
    @routes.row(header.id)?.trial is some(trial)
      and trial.address == arrival.sender
      and trial.token == token
      and (token == new_token or (old @routes).row(header.id)?.trial == trial)
  }

  // An address is confirmed only by a datagram of its own, with the token that it was sent.
  claim every other: TransferId, peer: net.Peer {
    if @has_answered(other, peer) and not (old self).has_answered(other, peer) {
      other == header.id and peer == arrival.sender and (old self).is_answered_by(arrival)
    }
  }

  // It stays confirmed for 30 s after that, or after a new packet that it sends in that time.
  claim every peer: net.Peer, later: MonotonicTime {
    if @trusts(header.id, peer, later) and not (old self).trusts(header.id, peer, later) {
      peer == arrival.sender
        and later - arrival.at < 30s
        and ((old self).is_answered_by(arrival)
          or ((old self).trusts(header.id, peer, arrival.at)
            and (old @routes).row(header.id) is some(was)
            and header.packet > was.newest))
    }
  }

  // A challenge's 10 s begin with the packet that caused it.
  claim if @routes.row(header.id)?.trial is some(trial) {
    (old @routes).row(header.id)?.trial == trial or trial.began_at == arrival.at
  }

  id = arrival.request.header.id
  message = arrival.request.message
  if @reply_without_change(id, message) is some(reply) { return reply }
  if message is :open(size, digest, label) and not @uploads.has(id) {
    @open(edit tx, id, Photo { size, digest }, label)
  } else if message is :piece(index, bytes) {
    was_last = @add_piece(id, index, Piece { bytes, source: endpoint_of(arrival.sender) })
    if was_last { Deliveries {}.add(edit tx, "{id.courier}", id) }
  }

  prove if (old self).is_valid() { @is_valid() }
  :challenge(try @follow(arrival, new_token, tx.now))
}

// Returns none for a request that's to be accepted.
pub fn State.reply_without_change(self, id: TransferId, message: Message) -> Reply? {
  claim if result is some(reply) {
    @may_reply(id, message, reply)
  } else {
    @would_accept(id, message)
  }

  // Nothing that's answered here is challenged or acknowledged.
  claim result is not some(:challenge(_) | :progress(_))

  if message is :open(_, _, _) | :piece(_, _) | :answer(_)
      and not @uploads.has(id)
      and @receipts.get(id) is some(receipt) {
    return receipt.reply_to(message)
  }

  match message {
    :bad_label => :refused(:bad_label)
    :ask(subject) => :status(@status_of(id.courier, subject))
    :list(lowest) => :listing(@listing_of(id.courier, lowest))
    :open(size, digest, label) => :refused(try @refusal_of_open(id, size, digest, label))
    :piece(index, bytes) => :refused(try @refusal_of_piece(id, index, bytes.size))
    :answer(_) => if @uploads.has(id) { none } else { :refused(:unknown) }
  }
}

// Returns why an open is refused, or none if it repeats an unfinished upload's or may begin a new
// one. The transfer mustn't have ended.
fn State.refusal_of_open(
  self,
  id: TransferId,
  size: u32,
  digest: Digest,
  label: Label?,
) -> Refusal? {
  photo = Photo { size: PhotoSize.of(size) else return :bad_size, digest }
  if @uploads.get(id) is some(upload) {
    return if upload.photo == photo and upload.label == label { none } else { :conflict }
  }

  if label is some(wanted) {
    if not @is_higher(id.courier, wanted) { return :superseded }
    if @superseded_by(id.courier, wanted) is not none { return none }
  }

  is_full = @uploads.count_by(it => it.courier, id.courier) >= max_uploads_per_courier
  if is_full { :too_many } else { none }
}

fn State.refusal_of_piece(self, id: TransferId, number: u16, size: Size) -> Refusal? {
  upload = @uploads.get(id) else return :unknown
  index = PieceIndex.of(number) else return :bad_piece
  if upload.photo.fits(index, size) and upload.received.has_room_for(index) {
    none
  } else {
    :bad_piece
  }
}

// Whether accepting it would leave nothing to save, since it's late and brings no new piece or
// answer.
pub fn State.is_repeat(self, arrival: Arrival) -> Bool {
  claim if result {
    @uploads.row(arrival.request.header.id) is some(upload)
      and arrival.request.header.packet <= upload.newest_packet
      and not @is_answered_by(arrival)
      and if arrival.request.message is :piece(index, _) { upload.received.has(index) }
  }

  Header { id, packet } = arrival.request.header
  upload = @uploads.get(id) else return false
  packet <= upload.newest_packet and match arrival.request.message {
    :piece(index, _) => upload.received.has(index)
    else => not (@routes.get(id) is some(way) and way.is_answered_by(packet_of(arrival)))
  }
}

fn State.open(edit self, edit tx: Tx, id: TransferId, photo: Photo, label: Label?) {
  proved require @uploads.row(id) is none and @receipts.row(id) is none
  proved require if label is some(wanted) {
    wanted.take_number > (@highest_take(id.courier, wanted.subject)?.number else 0)
  }

  claim if (old self).is_valid() { @is_valid() }
  claim @follows_by_requests(old self)

  if label is some(accepted) {
    if @superseded_by(id.courier, accepted) is some(earlier) { @supersede(edit tx, earlier) }
    @remember_take(id, accepted)
  }

  @uploads.insert(id, Upload { photo, heard_at: tx.now, label })
  prove @has_opened(old self, id, label)
  proof takes_stay_valid(old self, self, id, label)
}

// The first copy of a piece is the one that's kept. Returns true if this was the last one missing.
fn State.add_piece(edit self, id: TransferId, index: PieceIndex, take piece: Piece) -> Bool {
  var upload = @uploads.get(id) else panic("a piece of an unknown transfer has been refused")
  if upload.received.has(index) { return false }

  @pieces.insert((id, index), piece)
  upload.received.add(index)
  @uploads.put(id, upload)
  upload.is_complete()
}

// Tells the transfer's route of a packet. Returns a challenge for its sender, if there is one.
fn State.follow(edit self, arrival: Arrival, new_token: Token, now: Moment) -> Token? {
  spec named = arrival.request.header.id

  claim if (old self).is_valid() { @is_valid() }
  claim identical(self, State { ..old self, uploads: @uploads, routes: @routes, events: @events })
  claim every other: TransferId {
    if other != named { @agrees_with(old self, other) }
  }

  claim (old @uploads).row(named) is some(was)
    and @uploads.row(named) is some(later)
    and later.photo == was.photo
    and later.label == was.label
    and identical(later.received, was.received)

  Header { id, packet: number } = arrival.request.header
  var upload = @uploads.get(id) else panic("a packet for an unknown transfer has been refused")
  var way = @routes.get(id) else Route.new<net.Peer>(upload.newest_packet)
  decision = way.hear(packet_of(arrival), new_token)
  for (turn, peer) in decision.turns {
    if @should_keep_event(id, upload.event_count, turn) {
      @events.insert((id, upload.event_count), Event { at: now, turn, address: endpoint_of(peer) })
    }

    upload.event_count += 1
  }

  is_new = number > upload.newest_packet
  if is_new {
    upload.newest_packet = number
    upload.heard_at = now
  }

  // Even an unchanged row would be written and synced, and anyone can send a copy of a packet.
  if is_new or not decision.turns.is_empty() { @uploads.put(id, upload) }
  @routes.put(id, way)
  decision.challenge
}

// Once a history's list of events is full, it still needs to know which paths were confirmed.
fn State.should_keep_event(self, id: TransferId, number: Int, turn: Turn) -> Bool {
  number < history.max_events
    or (turn is :confirmed
      and @events.count_under(id) < history.max_events + max_late_confirmations)
}

fn packet_of(arrival: Arrival) -> Packet<net.Peer> {
  answer = if arrival.request.message is :answer(token) { some(token) } else { none }
  Packet { sender: arrival.sender, number: arrival.request.header.packet, answer, at: arrival.at }
}

fn endpoint_of(peer: net.Peer) -> Endpoint {
  peer.endpoint() else panic("a UDP sender has an address")
}
