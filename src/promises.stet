// What a request may do to the stored data, and what it may be told. The claims in requests.stet
// hold the code to these, and none of them ever runs.
part of state

// Whether an acknowledgment would name this piece.
spec fn State.acknowledges(self, id: TransferId, index: Int) -> Bool {
  @uploads.row(id) is some(upload) and upload.received.has(index)
}

// Whether the address has answered a challenge at some time. It may no longer be confirmed.
spec fn State.has_answered(self, id: TransferId, peer: net.Peer) -> Bool {
  @routes.row(id) is some(way) and way.answered.has(peer)
}

// Whether the address is still confirmed.
spec fn State.trusts(self, id: TransferId, peer: net.Peer, at: MonotonicTime) -> Bool {
  @routes.row(id) is some(way) and way.trusts(peer, at)
}

// Where the transfer's acknowledgments go.
spec fn State.path_of(self, id: TransferId) -> net.Peer? { @routes.row(id)?.current?.address }

// Whether it brings back the token that its address was sent, in time.
spec fn State.is_answered_by(self, arrival: Arrival) -> Bool {
  @routes.row(arrival.request.header.id)?.trial is some(trial)
    and trial.address == arrival.sender
    and arrival.request.message == :answer(trial.token)
    and arrival.at - trial.began_at < 10s
}

// ## What a request is told

spec fn is_accepted(reply: Reply?) -> Bool { reply is none | some(:challenge(_)) }

// What a request is told if it isn't accepted. Neither its address nor any route comes into it.
spec fn State.rejection_of(self, id: TransferId, message: Message) -> Reply? {
  if message is :bad_label { return :refused(:bad_label) }
  if @uploads.row(id) is none and @receipts.row(id) is some(receipt) {
    return receipt.reply_to(message)
  }

  match (message, @uploads.row(id)) {
    (:open(size, _, _), _) if not 1 <= size <= 16 << 20 => :refused(:bad_size)
    (:open(size, digest, label), some(upload))
      if size != upload.photo.size or digest != upload.photo.digest or label != upload.label =>
        :refused(:conflict)
    (:open(_, _, some(label)), none)
      if label.take_number <= (@highest_take(id.courier, label.subject)?.number else 0) =>
        :refused(:superseded)
    (:open(_, _, label), none)
      if @uploads.rows_with(it => it.courier, id.courier).size() >= 100
        and @incomplete_take(id.courier, label) is none => :refused(:too_many)
    (:piece(_, _) | :answer(_), none) => :refused(:unknown)
    (:piece(index, bytes), some(upload))
      if not (0 < bytes.size == min(1024, upload.photo.size - index * 1024)
        and index < upload.received.first_missing + 256) => :refused(:bad_piece)
    else => none
  }
}

pub spec fn State.would_accept(self, id: TransferId, message: Message) -> Bool {
  message is not :ask(_) | :list(_) and @rejection_of(id, message) is none
}

// Whether the transfer's receipt says that it's finished, and is for the photo that's meant.
spec fn State.has_finished(self, id: TransferId, message: Message, digest: Digest) -> Bool {
  @receipts.row(id) is some(receipt)
    and receipt.ending is :finished
    and receipt.photo.digest == digest
    and if message is :open(size, promised, label) {
      size == receipt.photo.size and promised == digest and label == receipt.label
    }
}

// Whether this is the right reply to an ask, a list, or a request that isn't accepted.
pub spec fn State.may_reply(self, id: TransferId, message: Message, reply: Reply) -> Bool {
  match message {
    :ask(subject) => reply is :status(status)
      and if @is_valid() { @has_status(id.courier, subject, status) }
    :list(lowest) => reply is :listing(listing) and @has_listing(id.courier, lowest, listing)
    else => @rejection_of(id, message) == reply
      and if reply is :finished(digest) { @has_finished(id, message, digest) }
  }
}

// ## What requests change

// The upload that this request ends, if it's a retake that's accepted.
spec fn State.dropped_by(self, id: TransferId, message: Message) -> TransferId? {
  :open(_, _, label) = message else return none
  if @uploads.row(id) is not none or @rejection_of(id, message) is not none { return none }
  @incomplete_take(id.courier, label)
}

// Whether the two states agree on all that they hold for this transfer.
spec fn State.agrees_with(self, other: State, id: TransferId) -> Bool {
  identical(@uploads.row(id), other.uploads.row(id))
    and identical(@routes.row(id), other.routes.row(id))
    and identical(@receipts.row(id), other.receipts.row(id))
    and every at: Int {
      identical(@pieces.row((id, at)), other.pieces.row((id, at)))
        and identical(@events.row((id, at)), other.events.row((id, at)))
    }
}

// What any number of requests may do to the takes and the endings. The store's rules see only the
// start and the end of a batch, in which one transfer may be opened, added to and superseded.
pub spec fn State.follows_by_requests(self, before: State) -> Bool {
  every key: TakesKey {
    identical(@highest_takes.row(key), before.highest_takes.row(key))
      or (@highest_takes.row(key) is some(later)
        and later.number > (before.highest_takes.row(key)?.number else 0))
  }
    and every id: TransferId {
      identical(@receipts.row(id), before.receipts.row(id))
        or (before.receipts.row(id) is none
          and @receipts.row(id)?.ending == :superseded
          and @uploads.row(id) is none)
    }
    and every id: TransferId {
      if before.uploads.row(id) is some(earlier) {
        if @uploads.row(id) is some(later) {
          later.photo == earlier.photo
            and later.label == earlier.label
            and later.received.first_missing >= earlier.received.first_missing
        } else {
          before.is_incomplete(id)
            and @receipts.row(id) is some(receipt)
            and receipt.photo == earlier.photo
            and receipt.label == earlier.label
        }
      }
    }
}

// ## What one request does to the transfers
// Here and below, `self` is the state after the request.

// A request touches only the transfer that it names and a take that it ends, which are its own
// courier's.
spec fn State.leaves_others_alone(self, before: State, id: TransferId, message: Message) -> Bool {
  dropped = before.dropped_by(id, message)
  every other: TransferId {
    if other != id and dropped != other { @agrees_with(before, other) }
  }
}

// An upload is dropped just when it's incomplete, and its courier's higher take is accepted.
spec fn State.drops_just_the_retaken(
  self,
  before: State,
  id: TransferId,
  message: Message,
  reply: Reply?,
) -> Bool {
  if before.is_valid() {
    every other: TransferId {
      if before.uploads.row(other) is some(upload) {
        (@uploads.row(other) is none)
          == (upload.received.first_missing * 1024 < upload.photo.size
            and other.courier == id.courier
            and is_accepted(reply)
            and upload.label is some(earlier)
            and message is :open(_, _, some(later))
            and later.subject == earlier.subject
            and later.take_number > earlier.take_number)
      }
    }
  }
}

// A new transfer is what its open said, and its take is higher than any that was accepted before.
spec fn State.opens_as_asked(
  self,
  before: State,
  id: TransferId,
  message: Message,
  reply: Reply?,
) -> Bool {
  has_its_label = if message is :open(_, _, label) and is_accepted(reply) { @label_of(id) == label }

  is_highest = if before.is_valid() and before.uploads.row(id) is none {
    every other: TransferId {
      if @uploads.row(id)?.label is some(later)
          and other.courier == id.courier
          and before.label_of(other) is some(earlier)
          and earlier.subject == later.subject {
        earlier.take_number < later.take_number
      }
    }
  }

  has_its_label and is_highest
}

// No request but a retake ends a transfer, and none begins one again that has ended.
spec fn State.keeps_endings(self, before: State, id: TransferId, message: Message) -> Bool {
  dropped = before.dropped_by(id, message)
  ends_retaken = if dropped is some(earlier) { @receipts.row(earlier)?.ending == :superseded }

  keeps_the_rest = every other: TransferId {
    (dropped == other or @receipts.row(other) == before.receipts.row(other))
      and if @receipts.row(other) is not none and before.uploads.row(other) is none {
        @uploads.row(other) is none
      }
  }

  ends_retaken and keeps_the_rest
}

// ## What one request does to the pieces

// No packet, from any address, discards a piece or changes one. Only a retake takes back its
// acknowledgment.
spec fn State.keeps_pieces(self, before: State, id: TransferId, message: Message) -> Bool {
  dropped = before.dropped_by(id, message)
  keeps_bytes = every key: (TransferId, Int) {
    if before.pieces.row(key) is some(piece) { @pieces.row(key) == piece }
  }

  keeps_acknowledgments = every other: TransferId, index: Int {
    if before.acknowledges(other, index) and dropped != other { @acknowledges(other, index) }
  }

  keeps_bytes and keeps_acknowledgments
}

// A piece is acknowledged only when its bytes are stored, with the address that they came from.
spec fn State.stores_what_it_acknowledges(self, before: State, arrival: Arrival) -> Bool {
  id = arrival.request.header.id
  every other: TransferId, index: Int {
    if @acknowledges(other, index) and not before.acknowledges(other, index) {
      other == id
        and arrival.request.message is :piece(sent_index, bytes)
        and sent_index == index
        and @pieces.row((other, index)) is some(piece)
        and piece.bytes == bytes
        and piece.source == arrival.sender.endpoint()
    }
  }
}

// A good piece is accepted, whether or not its address is confirmed.
spec fn State.accepts_good_piece(self, before: State, id: TransferId, message: Message) -> Bool {
  if message is :piece(index, bytes)
      and before.uploads.row(id) is some(upload)
      and 0 < bytes.size == min(1024, upload.photo.size - index * 1024)
      and index < upload.received.first_missing + 256 {
    @acknowledges(id, index)
  }
}

// ## What one request does to the paths

// A late packet from an old address leaves the route as it was. So does another transfer's, unless
// it's a retake of this one.
spec fn State.ignores_late_sender(self, before: State, arrival: Arrival) -> Bool {
  Header { id, packet } = arrival.request.header
  dropped = before.dropped_by(id, arrival.request.message)
  every other: TransferId {
    if before.routes.row(other) is some(was)
        and dropped != other
        and (other != id or (packet <= was.newest and was.newest_sender != arrival.sender)) {
      @routes.row(other) is some(way) and identical(way, was)
    }
  }
}

// A packet is late for good, since the highest number that's been accepted is saved. After a
// restart there's no route. A late packet then isn't challenged, and starts one that knows no
// address at all.
spec fn State.keeps_packets_late(self, before: State, arrival: Arrival, reply: Reply?) -> Bool {
  Header { id, packet } = arrival.request.header
  saves_newest = if before.is_valid() and is_accepted(reply) {
    @uploads.row(id)?.newest_packet == max(packet, before.uploads.row(id)?.newest_packet else 0)
  }

  is_late_after_restart = if before.routes.row(id) is none
      and before.uploads.row(id) is some(upload)
      and packet <= upload.newest_packet {
    reply is not some(:challenge(_))
      and if @routes.row(id) is some(way) {
        way.current is none
          and way.previous is none
          and way.trial is none
          and way.newest_sender is none
      }
  }

  saves_newest and is_late_after_restart
}

// Restart or not, replies move only to the sender of the highest number so far.
spec fn State.moves_only_to_newest(self, before: State, arrival: Arrival) -> Bool {
  Header { id, packet } = arrival.request.header
  if before.is_valid() and @path_of(id) != before.path_of(id) {
    @path_of(id) == arrival.sender
      and before.uploads.row(id) is some(upload)
      and (packet > upload.newest_packet or before.routes.row(id)?.newest_sender == arrival.sender)
  }
}

// A new packet is challenged unless the replies now go to its sender, and they go there once it has
// answered.
spec fn State.follows_the_phone(self, before: State, arrival: Arrival, reply: Reply?) -> Bool {
  Header { id, packet } = arrival.request.header
  follows_new_packet = if before.is_valid()
      and is_accepted(reply)
      and packet > (before.uploads.row(id)?.newest_packet else 0) {
    @routes.row(id)?.newest_sender == arrival.sender
      and (reply is not none or @path_of(id) == arrival.sender)
  }

  follows_answer = if before.is_valid() and before.is_answered_by(arrival) {
    @path_of(id) == arrival.sender
  }

  follows_new_packet and follows_answer
}

// A token is shown only to the address that it tests, and a challenge's 10 s begin with the packet
// that caused it.
spec fn State.tests_only_the_sender(
  self,
  before: State,
  arrival: Arrival,
  reply: Reply?,
  new_token: Token,
) -> Bool {
  id = arrival.request.header.id
  shows_own_token = if reply is some(:challenge(token)) {
    @routes.row(id)?.trial is some(trial)
      and trial.address == arrival.sender
      and trial.token == token
      and (token == new_token or before.routes.row(id)?.trial == trial)
  }

  begins_on_arrival = if @routes.row(id)?.trial is some(trial) {
    before.routes.row(id)?.trial == trial or trial.began_at == arrival.at
  }

  shows_own_token and begins_on_arrival
}

// An address is confirmed only by a datagram of its own, with the token that it was sent.
spec fn State.confirms_only_by_answer(self, before: State, arrival: Arrival) -> Bool {
  id = arrival.request.header.id
  every other: TransferId, peer: net.Peer {
    if @has_answered(other, peer) and not before.has_answered(other, peer) {
      other == id and peer == arrival.sender and before.is_answered_by(arrival)
    }
  }
}

// An address stays confirmed for 30 s after its answer, or after a new packet that it sends in that
// time.
spec fn State.limits_trust(self, before: State, arrival: Arrival) -> Bool {
  Header { id, packet } = arrival.request.header
  every peer: net.Peer, later: MonotonicTime {
    if @trusts(id, peer, later) and not before.trusts(id, peer, later) {
      peer == arrival.sender
        and later - arrival.at < 30s
        and (before.is_answered_by(arrival)
          or (before.trusts(id, peer, arrival.at)
            and before.routes.row(id) is some(was)
            and packet > was.newest))
    }
  }
}
