// These tests break each rule on purpose. The server never does, so nothing else would notice if
// one were weakened.
import server/saved_state

const id = TransferId { courier: 7, number: 42 }
const sample_photo = Photo { size: 1025, digest: [0; 32] }

const sample_label = Label { subject: Subject { order: "GF-1", stage: :pickup }, take_number: 1 }

const began_at = Moment.epoch()

fn piece_of(size: Size) -> Piece {
  Piece { bytes: List.filled(size, u8(0)), source: Endpoint { address: :v4(1), port: 5000 } }
}

// Has an upload with the first of its two pieces, or with both.
fn sample(is_complete: Bool = false, label: Label? = none) -> State {
  var state = State {}
  state.uploads.insert(id, Upload {
    photo: sample_photo,
    heard_at: began_at,
    newest_packet: 5,
    label,
  })

  _ = state.add_piece(id, 0, piece_of(1024))
  if is_complete { _ = state.add_piece(id, 1, piece_of(1)) }
  state
}

fn is_allowed(before: State, make_edit: fn(edit State), silence: Duration = 1s) -> Bool {
  var after = copy before, tx = saved_state.fake_tx("", began_at + silence)
  make_edit(edit after)
  saved_state.run_rules(before, after, edit tx)
  tx.broken_rule is none
}

fn may_edit_upload(make_edit: fn(edit Upload)) -> Bool {
  is_allowed(sample(), state => { _ = state.uploads.update(id, make_edit) })
}

test "a piece is kept unchanged until its transfer has ended" {
  expect is_allowed(sample(), state => state.pieces.put((id, 1), piece_of(1)))
  expect not is_allowed(sample(), state => state.pieces.put((id, 0), piece_of(1)))
  expect not is_allowed(sample(), state => state.pieces.remove((id, 0)))
}

test "how a transfer ended never changes" {
  var ended = sample(is_complete: true)
  ended.end(id, :damaged)
  expect not is_allowed(ended, state => state.receipts.remove(id))
  expect not is_allowed(ended, state => {
    state.receipts.put(id, Receipt { photo: sample_photo, ending: :finished })
  })
}

test "only an incomplete upload expires, and only after three days of silence" {
  expect is_allowed(sample(), state => state.end(id, :expired), silence: 72h)
  expect not is_allowed(sample(), state => state.end(id, :expired), each(-100h, 0s, 72h - 1ms))
  expect not is_allowed(sample(is_complete: true), state => state.end(id, :expired), 1000h)
}

test "only a complete upload is finished or damaged" {
  ending = each(Ending.finished, :damaged)
  expect is_allowed(sample(is_complete: true), state => state.end(id, ending))
  expect not is_allowed(sample(), state => state.end(id, ending), 1000h)
}

test "only an incomplete take is superseded, and only by its own courier's higher take of its subject" {
  (courier, order, stage, number) =
    (each(u32(7), 8), each("GF-1", "GF-2"), each(u8(1), 2), each(u8(1), 2))
  (is_complete, label) = (each(false, true), each(some(sample_label), none))
  may_supersede = is_allowed(sample(is_complete, label), state => {
    state.highest_takes.put((courier, order, stage), Take { number, transfer: 43 })
    state.end(id, :superseded)
  })

  expect may_supersede
    == ((courier, order, stage, number) == (7, "GF-1", 1, 2)
      and not is_complete
      and label is not none)
}

test "a superseded take's pieces are left to a job, which removes them" {
  var state = sample(label: sample_label), tx = saved_state.fake_tx("", began_at)
  state.supersede(edit tx, id)
  expect Discards {}.count_for(tx, "7") == 1
  state.discard(id)
  expect state.pieces.size() == 0
}

test "only a complete upload is filed, under its own label, and that's for good" {
  complete = sample(is_complete: true, label: sample_label)
  key = (sample_label.subject.order, id)
  other_label = Label { ..sample_label, take_number: 2 }
  expect is_allowed(complete, state => state.filed.put(key, sample_label))
  expect not is_allowed(complete, state => state.filed.put(key, other_label))
  expect not is_allowed(complete, state => state.filed.put(("GF-2", id), sample_label))
  for other in [State {}, sample(label: sample_label), sample(is_complete: true)] {
    expect not is_allowed(other, state => state.filed.put(key, sample_label))
  }

  var filed = copy complete
  filed.filed.put(key, sample_label)
  expect not is_allowed(filed, state => state.filed.remove(key))
}

test "a highest take only gives way to a higher one" {
  var before = State {}
  key = takes_key(7, sample_label.subject)
  before.highest_takes.put(key, Take { number: 2, transfer: 42 })
  number = each(u8(1), 2, 3)
  expect is_allowed(before, state => state.highest_takes.put(key, Take { number, transfer: 43 }))
    == (number == 3)
  expect not is_allowed(before, state => state.highest_takes.remove(key))
}

test "an upload and its receipt take each other's place, and are for the same photo" {
  complete = sample(is_complete: true)
  receipt = Receipt { photo: sample_photo, ending: :finished }
  expect not is_allowed(complete, state => state.uploads.remove(id))
  expect not is_allowed(complete, state => state.receipts.put(id, receipt))
  expect not is_allowed(State {}, state => state.receipts.put(id, receipt))
  expect not is_allowed(complete, state => {
    state.uploads.remove(id)
    state.receipts.put(id, Receipt { ..receipt, photo: Photo { size: 1025, digest: [1; 32] } })
  })

  expect not is_allowed(complete, state => {
    state.uploads.remove(id)
    state.receipts.put(id, Receipt { ..receipt, label: sample_label })
  })
}

test "an upload's silence is counted from its newest packet" {
  expect may_edit_upload(upload => { (upload.newest_packet, upload.heard_at) = (6, began_at + 1s) })
  expect not may_edit_upload(upload => { upload.newest_packet = each(4, 6) })
  expect not may_edit_upload(upload => { upload.heard_at += each(-1s, 1s) })
  expect not may_edit_upload(upload => { upload.photo.size = 1024 })
  expect not may_edit_upload(upload => { upload.label = sample_label })
  expect not may_edit_upload(upload => { upload.received = Progress() })
  expect not is_allowed(State {}, state => {
    state.uploads.insert(id, Upload { photo: sample_photo, heard_at: began_at })
  })
}

test "once a history is full, only confirmations are kept, and only 10,000 of those" {
  var state = sample()
  event = Event { at: began_at, turn: :confirmed, address: piece_of(1).source }
  for number in 0..19_999 { state.events.insert((id, number), event) }
  for turn in Turn.all {
    expect state.should_keep_event(id, 9999, turn)
    expect state.should_keep_event(id, 50_000, turn) == (turn is :confirmed)
  }

  state.events.insert((id, 50_000), event)
  expect not state.should_keep_event(id, 50_001, :confirmed)
}
