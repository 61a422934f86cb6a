// How a transfer ends: its photo is put together and delivered, or it's dropped.
part of state

// `promised` is what the phone said that it would send, and `bytes` is what it did send.
pub data Assembled { promised: Photo, bytes: List<u8>, history: History }

// Whether the transfer's stored pieces are just those of a photo of this size.
spec fn State.has_whole(self, id: TransferId, size: Int) -> Bool {
  every index: Int {
    if @pieces.row((id, index)) is some(piece) {
      0 <= index and 0 < piece.bytes.size == min(1024, size - index * 1024)
    } else {
      not 0 <= index * 1024 < size
    }
  }
}

// Whether each piece from the first is in its place in `bytes`, and has its address in `sources`.
spec fn State.has_joined(self, id: TransferId, bytes: [u8], sources: [Endpoint]) -> Bool {
  every index, source in sources {
    @pieces.row((id, index)) is some(piece)
      and piece.source == source
      and appears_at(bytes, piece.bytes, index * 1024)
  }
}

pub fn State.assemble(self, id: TransferId) -> Assembled {
  claim @uploads.row(id) is some(upload)
    and upload.photo == result.promised
    and result.history.is_labeled(upload.label)

  // A complete upload gives its pieces in order, and its history counts each for its own path.
  claim if @is_valid() and @uploads.row(id) is some(upload) and upload.is_complete() {
    result.bytes.size == upload.photo.size
      and result.history.paths.sum(path => path.pieces) == upload.photo.size.ceil_div(1024)
      and any events: List<Event>, sources: List<Endpoint> {
        sources.size == upload.photo.size.ceil_div(1024)
          and @has_joined(id, result.bytes, sources)
          and result.history.describes(events, sources)
      }
  }

  upload = @uploads.get(id) else panic("only its delivery ends a complete upload")
  (bytes, sources) = @join_pieces(id, proof_only(upload.photo.size))
  events = @events.all().under(id).values()
  Assembled {
    promised: upload.photo,
    bytes,
    history: History(events, upload.event_count, sources, upload.label),
  }
}

fn State.join_pieces(
  self,
  id: TransferId,
  size: ProofOnly<PhotoSize>,
) -> (List<u8>, List<Endpoint>) {
  claim if @has_whole(id, size) {
    result.0.size == size
      and result.1.size == size.ceil_div(1024)
      and @has_joined(id, result.0, result.1)
  }

  var bytes = List<u8>(), sources = List<Endpoint>()
  for row in @pieces.all().under(id) {
    invariant if @has_whole(id, size) {
      every other: TransferId, index: Int {
        _rest.rows_left().has((other, index))
          == (other == id and sources.size <= index < size.ceil_div(1024))
      }
    }

    invariant if @has_whole(id, size) {
      bytes.size == min(1024 * sources.size, size) and sources.size <= size.ceil_div(1024)
    }

    invariant if @has_whole(id, size) { @has_joined(id, bytes, sources) }

    prove if @has_whole(id, size) { row.key() == (id, sources.size) }
    piece = row.value()
    prove if @has_whole(id, size) { @pieces.row((id, sources.size)) == piece }
    prove if @has_whole(id, size) {
      0 < piece.bytes.size == min(1024, size - sources.size * 1024)
    }

    bytes.extend(piece.bytes)
    sources.push(piece.source)
  }

  (bytes, sources)
}

// A photo is damaged if its pieces don't match its SHA-256, and then nothing is written.
pub type Outcome = saved | damaged

// Ends a transfer whose delivery has saved its photo, or has found it damaged. But a saved photo
// that has a label is filed instead, and isn't finished until its order's record lists it.
pub fn State.settle(edit self, edit tx: Tx, id: TransferId, outcome: Outcome) {
  claim if outcome is :saved and (old @uploads).row(id)?.label is some(label) {
    @filed.row((label.subject.order, id)) == label and identical(@receipts, old @receipts)
  } else {
    identical(@filed, old @filed)
      and @receipts.row(id)?.ending
        == if outcome is :saved { Ending.finished } else { Ending.damaged }
  }

  upload = @uploads.get(id) else panic("only its delivery ends a complete upload")
  if not upload.is_complete() { panic("only a complete upload is delivered") }
  if outcome is :saved and upload.label is some(label) {
    @filed.insert((label.subject.order, id), label)
    Recordings {}.add(edit tx, label.subject.order, id)
  } else {
    @end(id, if outcome is :saved { :finished } else { :damaged })
    @discard(id)
  }
}

// Returns the record of the order that this transfer's photo has been filed under.
pub fn State.record_for(self, id: TransferId) -> Record {
  claim @uploads.row(id)?.label?.subject.order == result.order

  // It lists every photo that's filed under the order, and no other.
  claim every other: TransferId {
    if @filed.row((result.order, other)) is some(label) {
      any entry in result.photos { entry.describes(other, label) }
    }
  }

  claim every entry in result.photos {
    any other: TransferId {
      @filed.row((result.order, other)) is some(label) and entry.describes(other, label)
    }
  }

  order = @order_of_filed(id)
  saved = @filed.all().under(order).to_list()
  Record(order, saved.map(((key, label)) => SavedPhoto { id: key.1, label }))
}

// Ends a transfer whose order's record has been written.
pub fn State.finish_recorded(edit self, id: TransferId) {
  claim @receipts.row(id)?.ending == :finished

  _ = @order_of_filed(id)
  @end(id, :finished)
  @discard(id)
}

fn State.order_of_filed(self, id: TransferId) -> OrderCode {
  upload = @uploads.get(id) else panic("only its recording ends a filed upload")
  label = upload.label else panic("a plain upload is never recorded")
  if not (upload.is_complete() and @filed.get((label.subject.order, id)) == label) {
    panic("only a filed upload is recorded")
  }

  label.subject.order
}

// The index only says when to look. It's this that decides, so a mistake there can't drop a piece.
fn State.expire(edit self, id: TransferId, now: Moment) {
  claim if (old @uploads).row(id) is some(upload) and may_end(upload, :expired, now) {
    @receipts.row(id)?.ending == :expired
  }

  if @uploads.get(id)?.expires_at() is some(time) and time <= now {
    @end(id, :expired)
    @discard(id)
  }
}

// Its pieces are left to a job. One batch may retake 100 photos, and every reply would have to wait
// while they were all removed.
fn State.supersede(edit self, edit tx: Tx, id: TransferId) {
  @end(id, :superseded)
  Discards {}.add(edit tx, "{id.courier}", id)
}

fn State.end(edit self, id: TransferId, ending: Ending) {
  upload = @uploads.get(id) else panic("a transfer ends only once")
  @receipts.insert(id, Receipt { photo: upload.photo, ending, label: upload.label })
  @uploads.remove(id)
  @routes.remove(id)
}

// Removes what's left of a transfer that has ended.
fn State.discard(edit self, id: TransferId) {
  claim if (old self).is_valid() { @is_valid() }
  claim every index: Int { not @stores(id, index) }

  if @uploads.has(id) or not @receipts.has(id) { panic("only an ended transfer is discarded") }
  remove_rows(edit @pieces, id)
  remove_rows(edit @events, id)
}

fn remove_rows<V: Copy + Owned + store.DiskRow>(
  edit rows: store.Table<(TransferId, Int), V, store.OnDisk>,
  id: TransferId,
) {
  claim every key: (TransferId, Int) {
    if key.0 == id { rows.row(key) is none } else { identical(rows.row(key), (old rows).row(key)) }
  }

  keys = rows.keys_in(:under(id))
  for done, key in keys {
    invariant every at in 0..done { rows.row(keys[at]) is none }
    invariant every other: (TransferId, Int) {
      identical(rows.row(other), (old rows).row(other))
        or (other.0 == id and rows.row(other) is none)
    }

    rows.remove(key)
  }
}

// Drops the uploads that their phones have abandoned. Returns once it's canceled.
pub fn expire_uploads() {
  jobs.when_due(
    database,
    state => state.uploads.times(it => it.expires),
    (edit state, tx, id) => state.expire(id, tx.now),
  )
}

// Removes the pieces of superseded takes, one take at a time. Returns once it's canceled.
pub fn discard_superseded() {
  // allow(mass-assignment): a job's value is an id that this server saved.
  Discards {}.run(
    database,
    :exact,
    _ => {},
    (edit state, _, id, _) => state.discard(id),
    jobs.Options { give_up: :not_ever, max_concurrent: 1 },
  )
}
