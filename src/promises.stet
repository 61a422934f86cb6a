// What a request may do to the stored data, and what it may be told. The claims in requests.stet
// hold the code to these, and none of them ever runs.
part of state

// Whether an acknowledgment would name this piece.
spec fn State.acknowledges(self, id: TransferId, index: Int) -> Bool {
  @uploads.row(id) is some(upload) and upload.received.has(index)
}

// Whether the address has answered a challenge at some time. It may no longer be confirmed.
spec fn State.has_answered(self, id: TransferId, peer: net.Peer) -> Bool {
  @routes.row(id) is some(way) and way.answered.has(peer)
}

// Whether the address is still confirmed.
spec fn State.trusts(self, id: TransferId, peer: net.Peer, at: MonotonicTime) -> Bool {
  @routes.row(id) is some(way) and way.trusts(peer, at)
}

// Where the transfer's acknowledgments go.
spec fn State.path_of(self, id: TransferId) -> net.Peer? { @routes.row(id)?.current?.address }

// Whether it brings back the token that its address was sent, in time.
spec fn State.is_answered_by(self, arrival: Arrival) -> Bool {
  @routes.row(arrival.request.header.id)?.trial is some(trial)
    and trial.address == arrival.sender
    and arrival.request.message == :answer(trial.token)
    and arrival.at - trial.began_at < 10s
}

spec fn is_accepted(reply: Reply?) -> Bool { reply is none | some(:challenge(_)) }

// What a request is told if it isn't accepted. Neither its address nor any route comes into it.
spec fn State.rejection_of(self, id: TransferId, message: Message) -> Reply? {
  if message is :bad_label { return :refused(:bad_label) }
  if @uploads.row(id) is none and @receipts.row(id) is some(receipt) {
    return receipt.reply_to(message)
  }

  match (message, @uploads.row(id)) {
    (:open(size, _, _), _) if not 1 <= size <= 16 << 20 => :refused(:bad_size)
    (:open(size, digest, label), some(upload))
      if size != upload.photo.size or digest != upload.photo.digest or label != upload.label =>
        :refused(:conflict)
    (:open(_, _, some(label)), none)
      if label.take_number <= (@highest_take(id.courier, label.subject)?.number else 0) =>
        :refused(:superseded)
    (:open(_, _, label), none)
      if @uploads.rows_with(it => it.courier, id.courier).size() >= 100
        and @incomplete_take(id.courier, label) is none => :refused(:too_many)
    (:piece(_, _) | :answer(_), none) => :refused(:unknown)
    (:piece(index, bytes), some(upload))
      if not (0 < bytes.size == min(1024, upload.photo.size - index * 1024)
        and index < upload.received.first_missing + 256) => :refused(:bad_piece)
    else => none
  }
}

pub spec fn State.would_accept(self, id: TransferId, message: Message) -> Bool {
  message is not :ask(_) | :list(_) and @rejection_of(id, message) is none
}

// Whether the transfer's receipt says that it's finished, and is for the photo that's meant.
spec fn State.has_finished(self, id: TransferId, message: Message, digest: Digest) -> Bool {
  @receipts.row(id) is some(receipt)
    and receipt.ending is :finished
    and receipt.photo.digest == digest
    and if message is :open(size, promised, label) {
      size == receipt.photo.size and promised == digest and label == receipt.label
    }
}

// Whether this is the right reply to an ask, a list, or a request that isn't accepted.
pub spec fn State.may_reply(self, id: TransferId, message: Message, reply: Reply) -> Bool {
  match message {
    :ask(subject) => reply is :status(status)
      and if @is_valid() { @has_status(id.courier, subject, status) }
    :list(lowest) => reply is :listing(listing) and @has_listing(id.courier, lowest, listing)
    else => @rejection_of(id, message) == reply
      and if reply is :finished(digest) { @has_finished(id, message, digest) }
  }
}

// The upload that this request ends, if it's a retake that's accepted.
spec fn State.dropped_by(self, id: TransferId, message: Message) -> TransferId? {
  :open(_, _, label) = message else return none
  if @uploads.row(id) is not none or @rejection_of(id, message) is not none { return none }
  @incomplete_take(id.courier, label)
}

// Whether the two states agree on all that they hold for this transfer.
spec fn State.agrees_with(self, other: State, id: TransferId) -> Bool {
  identical(@uploads.row(id), other.uploads.row(id))
    and identical(@routes.row(id), other.routes.row(id))
    and identical(@receipts.row(id), other.receipts.row(id))
    and every at: Int {
      identical(@pieces.row((id, at)), other.pieces.row((id, at)))
        and identical(@events.row((id, at)), other.events.row((id, at)))
    }
}

// What any number of requests may do to the takes and the endings. The store's rules see only the
// start and the end of a batch, in which one transfer may be opened, added to and superseded.
pub spec fn State.follows_by_requests(self, before: State) -> Bool {
  every key: TakesKey {
    identical(@highest_takes.row(key), before.highest_takes.row(key))
      or (@highest_takes.row(key) is some(later)
        and later.number > (before.highest_takes.row(key)?.number else 0))
  }
    and every id: TransferId {
      identical(@receipts.row(id), before.receipts.row(id))
        or (before.receipts.row(id) is none
          and @receipts.row(id)?.ending == :superseded
          and @uploads.row(id) is none)
    }
    and every id: TransferId {
      if before.uploads.row(id) is some(earlier) {
        if @uploads.row(id) is some(later) {
          later.photo == earlier.photo
            and later.label == earlier.label
            and later.received.first_missing >= earlier.received.first_missing
        } else {
          before.is_incomplete(id)
            and @receipts.row(id) is some(receipt)
            and receipt.photo == earlier.photo
            and receipt.label == earlier.label
        }
      }
    }
}
