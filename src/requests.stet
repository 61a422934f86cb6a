// What each request does to the stored data.
part of state

// Returns what to tell the sender, whose address may not be confirmed. Acknowledgments are
// separate, since they go by the transfer's route.
pub fn State.receive(edit self, edit tx: Tx, arrival: Arrival, new_token: Token) -> Reply? {
  spec named = arrival.request.header.id
  spec sent = arrival.request.message

  // An ask or a list is answered, and any other request is accepted unless there's a reason not to.
  // Only one that's accepted changes anything.
  claim if (old self).would_accept(named, sent) {
    is_accepted(result) and @uploads.row(named) is not none
  } else {
    result is some(reply) and (old self).may_reply(named, sent, reply)
  }

  claim if not is_accepted(result) { identical(self, old self) }

  // The transfers.
  claim if (old self).is_valid() { @is_valid() }
  claim @follows_by_requests(old self)
  claim @leaves_others_alone(old self, named, sent)
  claim @drops_just_the_retaken(old self, named, sent, result)
  claim @opens_as_asked(old self, named, sent, result)
  claim @keeps_endings(old self, named, sent)

  // The pieces.
  claim @keeps_pieces(old self, named, sent)
  claim @stores_what_it_acknowledges(old self, arrival)
  claim @accepts_good_piece(old self, named, sent)

  // The paths.
  claim @ignores_late_sender(old self, arrival)
  claim @keeps_packets_late(old self, arrival, result)
  claim @moves_only_to_newest(old self, arrival)
  claim @follows_the_phone(old self, arrival, result)
  claim @tests_only_the_sender(old self, arrival, result, new_token)
  claim @confirms_only_by_answer(old self, arrival)
  claim @limits_trust(old self, arrival)

  id = arrival.request.header.id
  message = arrival.request.message
  if @reply_without_change(id, message) is some(reply) { return reply }
  if message is :open(size, digest, label) and not @uploads.has(id) {
    @open(edit tx, id, Photo { size, digest }, label)
  } else if message is :piece(index, bytes) {
    was_last = @add_piece(id, index, Piece { bytes, source: endpoint_of(arrival.sender) })
    if was_last { Deliveries {}.add(edit tx, "{id.courier}", id) }
  }

  prove if (old self).is_valid() { @is_valid() }
  :challenge(try @follow(arrival, new_token, tx.now))
}

// Returns none for a request that's to be accepted.
pub fn State.reply_without_change(self, id: TransferId, message: Message) -> Reply? {
  claim if result is some(reply) {
    @may_reply(id, message, reply)
  } else {
    @would_accept(id, message)
  }

  // Nothing that's answered here is challenged or acknowledged.
  claim result is not some(:challenge(_) | :progress(_))

  if message is :open(_, _, _) | :piece(_, _) | :answer(_)
      and not @uploads.has(id)
      and @receipts.get(id) is some(receipt) {
    return receipt.reply_to(message)
  }

  match message {
    :bad_label => :refused(:bad_label)
    :ask(subject) => :status(@status_of(id.courier, subject))
    :list(lowest) => :listing(@listing_of(id.courier, lowest))
    :open(size, digest, label) => :refused(try @refusal_of_open(id, size, digest, label))
    :piece(index, bytes) => :refused(try @refusal_of_piece(id, index, bytes.size))
    :answer(_) => if @uploads.has(id) { none } else { :refused(:unknown) }
  }
}

// Returns why an open is refused, or none if it repeats an unfinished upload's or may begin a new
// one. The transfer mustn't have ended.
fn State.refusal_of_open(
  self,
  id: TransferId,
  size: u32,
  digest: Digest,
  label: Label?,
) -> Refusal? {
  photo = Photo { size: PhotoSize.of(size) else return :bad_size, digest }
  if @uploads.get(id) is some(upload) {
    return if upload.photo == photo and upload.label == label { none } else { :conflict }
  }

  if label is some(wanted) {
    if not @is_higher(id.courier, wanted) { return :superseded }
    if @superseded_by(id.courier, wanted) is not none { return none }
  }

  is_full = @uploads.count_by(it => it.courier, id.courier) >= max_uploads_per_courier
  if is_full { :too_many } else { none }
}

fn State.refusal_of_piece(self, id: TransferId, number: u16, size: Size) -> Refusal? {
  upload = @uploads.get(id) else return :unknown
  index = PieceIndex.of(number) else return :bad_piece
  if upload.photo.fits(index, size) and upload.received.has_room_for(index) {
    none
  } else {
    :bad_piece
  }
}

// Whether accepting it would leave nothing to save, since it's late and brings no new piece or
// answer.
pub fn State.is_repeat(self, arrival: Arrival) -> Bool {
  claim if result {
    @uploads.row(arrival.request.header.id) is some(upload)
      and arrival.request.header.packet <= upload.newest_packet
      and not @is_answered_by(arrival)
      and if arrival.request.message is :piece(index, _) { upload.received.has(index) }
  }

  Header { id, packet } = arrival.request.header
  upload = @uploads.get(id) else return false
  packet <= upload.newest_packet and match arrival.request.message {
    :piece(index, _) => upload.received.has(index)
    else => not (@routes.get(id) is some(way) and way.is_answered_by(packet_of(arrival)))
  }
}

fn State.open(edit self, edit tx: Tx, id: TransferId, photo: Photo, label: Label?) {
  proved require @uploads.row(id) is none and @receipts.row(id) is none
  proved require if label is some(wanted) {
    wanted.take_number > (@highest_take(id.courier, wanted.subject)?.number else 0)
  }

  claim if (old self).is_valid() { @is_valid() }
  claim @follows_by_requests(old self)

  if label is some(accepted) {
    if @superseded_by(id.courier, accepted) is some(earlier) { @supersede(edit tx, earlier) }
    @remember_take(id, accepted)
  }

  @uploads.insert(id, Upload { photo, heard_at: tx.now, label })
  prove @has_opened(old self, id, label)
  proof takes_stay_valid(old self, self, id, label)
}

// The first copy of a piece is the one that's kept. Returns true if this was the last one missing.
fn State.add_piece(edit self, id: TransferId, index: PieceIndex, take piece: Piece) -> Bool {
  var upload = @uploads.get(id) else panic("a piece of an unknown transfer has been refused")
  if upload.received.has(index) { return false }

  @pieces.insert((id, index), piece)
  upload.received.add(index)
  @uploads.put(id, upload)
  upload.is_complete()
}

// Tells the transfer's route of a packet. Returns a challenge for its sender, if there is one.
fn State.follow(edit self, arrival: Arrival, new_token: Token, now: Moment) -> Token? {
  spec named = arrival.request.header.id

  claim if (old self).is_valid() { @is_valid() }
  claim identical(self, State { ..old self, uploads: @uploads, routes: @routes, events: @events })
  claim every other: TransferId {
    if other != named { @agrees_with(old self, other) }
  }

  claim (old @uploads).row(named) is some(was)
    and @uploads.row(named) is some(later)
    and later.photo == was.photo
    and later.label == was.label
    and identical(later.received, was.received)

  Header { id, packet: number } = arrival.request.header
  var upload = @uploads.get(id) else panic("a packet for an unknown transfer has been refused")
  var way = @routes.get(id) else Route.new<net.Peer>(upload.newest_packet)
  decision = way.hear(packet_of(arrival), new_token)
  for (turn, peer) in decision.turns {
    if @should_keep_event(id, upload.event_count, turn) {
      @events.insert((id, upload.event_count), Event { at: now, turn, address: endpoint_of(peer) })
    }

    upload.event_count += 1
  }

  is_new = number > upload.newest_packet
  if is_new {
    upload.newest_packet = number
    upload.heard_at = now
  }

  // Even an unchanged row would be written and synced, and anyone can send a copy of a packet.
  if is_new or not decision.turns.is_empty() { @uploads.put(id, upload) }
  @routes.put(id, way)
  decision.challenge
}

// Once a history's list of events is full, it still needs to know which paths were confirmed.
fn State.should_keep_event(self, id: TransferId, number: Int, turn: Turn) -> Bool {
  number < history.max_events
    or (turn is :confirmed
      and @events.count_under(id) < history.max_events + max_late_confirmations)
}

fn packet_of(arrival: Arrival) -> Packet<net.Peer> {
  answer = if arrival.request.message is :answer(token) { some(token) } else { none }
  Packet { sender: arrival.sender, number: arrival.request.header.packet, answer, at: arrival.at }
}

fn endpoint_of(peer: net.Peer) -> Endpoint {
  peer.endpoint() else panic("a UDP sender has an address")
}
