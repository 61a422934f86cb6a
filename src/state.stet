// The stored data, and the rules that every change to it has to keep.
part requests, promises, takes, lists, ending

import addr { Endpoint }
import net
import server/jobs
import server/saved_state { Tx }
import server/store
import ./history { Event, History }
import ./order { Label, OrderCode, Subject, TakeNumber }
import ./progress { Progress }
import ./record { Record, SavedPhoto }
import ./route { Packet, Route, Token, Turn }
import ./transfer { CourierId, Digest, PacketNumber, Photo, PhotoSize, PieceIndex, TransferId }
import ./wire { Header, ListEntry, Listing, Message, Refusal, Reply, Request, Status, TakeState }

const max_uploads_per_courier = 100
const max_late_confirmations = 10_000
const max_silence = 72h

pub data Arrival { sender: net.Peer, request: Request, at: MonotonicTime }

// A transfer that hasn't ended.
pub data Upload {
  photo: Photo,
  heard_at: Moment,  // when its newest packet came
  received: Progress = Progress(),
  newest_packet: PacketNumber = 0,  // so that a late packet is still late after a restart
  event_count: Int = 0,
  label: Label? = none,  // none after a plain open
}

fn Upload.is_complete(self) -> Bool { @received.first_missing >= @photo.piece_count() }

fn Upload.expires_at(self) -> Moment? {
  if @is_complete() { none } else { @heard_at + max_silence }
}

data Piece { bytes: List<u8>, source: Endpoint }

pub type Ending = finished | damaged | expired | superseded

// It's kept for good, so that a late or replayed packet can't begin the transfer again.
data Receipt { photo: Photo, ending: Ending, label: Label? = none }

fn Receipt.reply_to(self, message: Message) -> Reply {
  if message is :open(size, digest, label)
      and (size != @photo.size or digest != @photo.digest or label != @label) {
    return :refused(:conflict)
  }

  match @ending {
    :finished => :finished(@photo.digest)
    :damaged => :refused(:damaged)
    :expired => :refused(:expired)
    :superseded => :refused(:superseded)
  }
}

pub data UploadIndexes { courier: store.Index<CourierId>, expires: store.Due }

pub UploadIndexes is store.Indexes<TransferId, Upload> {
  fn add_keys(edit self, id: TransferId, upload: Upload) {
    @courier.add(id.courier)
    @expires.add(upload.expires_at())
  }
}

pub type State {
  pub readonly uploads: store.Table<TransferId, Upload, store.InMemory, UploadIndexes> =
    store.Table(),
  pieces: store.Table<(TransferId, Int), Piece, store.OnDisk> = store.Table(),
  events: store.Table<(TransferId, Int), Event, store.OnDisk> = store.Table(),
  receipts: store.Table<TransferId, Receipt, store.OnDisk> = store.Table(),
  highest_takes: store.Table<TakesKey, Take, store.OnDisk> = store.Table(),

  // The saved photos that have a label. Each is here before its order's record is written.
  filed: store.Table<(OrderCode, TransferId), Label, store.OnDisk> = store.Table(),

  // After a restart, every address has to be confirmed again.
  pub readonly routes: store.Table<TransferId, Route<net.Peer>, store.Unsaved> = store.Table(),
}

pub State is store.Tables

// Whether no transfer has ever been opened.
pub fn State.is_empty(self) -> Bool { @uploads.size() == 0 and @receipts.size() == 0 }

pub const database = saved_state.Database<State>.new()

pub State is saved_state.Stored {
  keeps_jobs = true

  // Every change is proved to keep these. They're also tested after each one, and nothing is saved
  // if one is broken.
  fn rules(before: State, after: State, edit tx: Tx) {
    pieces_are_kept = after.pieces.all_changes(before.pieces, (key, was, now) => {
      was is none or (now is none and after.receipts.has(key.0))
    })

    kept_pieces =
      tx.keeps_rule("a piece is kept unchanged until its transfer has ended", pieces_are_kept)
    proved require kept_pieces

    endings_are_final = after.receipts.all_old_rows(before.receipts, _ => false)
    kept_endings = tx.keeps_rule("how a transfer ended never changes", endings_are_final)
    proved require kept_endings

    endings_are_earned = after.receipts.all_changes(before.receipts, (id, _, receipt) => {
      receipt is some(given) and not after.uploads.has(id) and match before.uploads.get(id) {
        some(upload) => given.photo == upload.photo
          and given.label == upload.label
          and may_end(upload, given.ending, tx.now)
        none => given.ending is :superseded  // One batch may open a take and its retake.
      }
    })

    kept_earned = tx.keeps_rule(
      "a transfer ends only once it's complete, abandoned or retaken",
      endings_are_earned,
    )
    proved require kept_earned

    has_retakes = after.receipts.all_changes(before.receipts, (id, _, receipt) => {
      receipt?.ending != :superseded or after.has_take_above(id.courier, receipt?.label)
    })

    tx.guard_rule("a take is superseded only by its courier's higher one", has_retakes)

    filed_stay = after.filed.all_changes(before.filed, (key, was, now) => {
      was is none
        and before.uploads.get(key.1) is some(upload)
        and may_end(upload, :finished, tx.now)
        and upload.label == now
        and now?.subject.order == key.0
    })

    kept_filed = tx.keeps_rule("only a complete upload is filed, and that's for good", filed_stay)
    proved require kept_filed

    takes_rise = after.highest_takes.all_changes(before.highest_takes, (_, was, now) => {
      now is some(later) and later.number > (was?.number else 0)
    })

    kept_takes = tx.keeps_rule("a highest take only gives way to a higher one", takes_rise)
    proved require kept_takes

    uploads_move_on = after.uploads.all_changes(before.uploads, (id, was, now) => match (was, now) {
      (_, none) => after.receipts.has(id)
      (none, some(upload)) => upload.heard_at == tx.now
      (some(earlier), some(later)) => may_follow(earlier, later, tx.now)
    })

    kept_uploads =
      tx.keeps_rule("an upload's silence is counted from its newest packet", uploads_move_on)
    proved require kept_uploads

    if not tx.skips_proof {
      proved require if before.is_valid() { after.is_valid() }
      proved require if before.is_valid() { has_retakes }
    }
  }
}

// The rules don't share the code's helpers or constants, so one slip can't change both.
fn may_end(upload: Upload, ending: Ending, now: Moment) -> Bool {
  has_every_piece = upload.received.first_missing * 1024 >= upload.photo.size
  match ending {
    :finished | :damaged => has_every_piece
    :expired => not has_every_piece and now - upload.heard_at >= 72h
    :superseded => not has_every_piece
  }
}

fn State.has_take_above(self, courier: CourierId, label: Label?) -> Bool {
  label is some(ended)
    and @highest_takes.get((courier, ended.subject.order, ended.subject.stage.code))
      is some(highest)
    and highest.number > ended.take_number
}

fn may_follow(earlier: Upload, later: Upload, now: Moment) -> Bool {
  later.photo == earlier.photo
    and later.label == earlier.label
    and later.received.first_missing >= earlier.received.first_missing
    and later.newest_packet >= earlier.newest_packet
    and later.heard_at
      == if later.newest_packet > earlier.newest_packet { now } else { earlier.heard_at }
}

// ## What's true of the tables
// Every change is proved to keep this true. Nothing tests it as the server runs.

pub spec fn State.is_valid(self) -> Bool {
  @pieces_match_progress()
    and @routes_match_uploads()
    and @highest_takes_are_transfers()
    and @no_take_is_higher()
    and @finished_photos_are_filed()
}

pub proof fn new_state_is_valid() { claim State {}.is_valid() }

// A restart keeps what's saved, and loses the routes.
pub proof fn restarted_state_is_valid(saved: State) {
  require saved.is_valid()
  claim State { ..saved, routes: store.Table() }.is_valid()
}

pub spec fn State.stores(self, id: TransferId, index: Int) -> Bool {
  @pieces.row((id, index)) is not none
}

// An upload's progress has just the pieces that are stored. Each is part of its photo, and is close
// enough to the first gap for an acknowledgment to name it. Any other pieces are an ended
// transfer's.
spec fn State.pieces_match_progress(self) -> Bool {
  every id: TransferId, index: Int {
    if @pieces.row((id, index)) is some(piece) {
      if @uploads.row(id) is some(upload) {
        upload.received.has(index)
          and index < upload.received.first_missing + 256
          and 0 < piece.bytes.size == min(1024, upload.photo.size - index * 1024)
      } else {
        @receipts.row(id) is not none
      }
    } else {
      not @acknowledges(id, index)
    }
  }
}

// A route, which a restart loses, never knows of a newer packet than its upload has saved.
spec fn State.routes_match_uploads(self) -> Bool {
  every id: TransferId {
    if @routes.row(id) is some(way) { @uploads.row(id)?.newest_packet == way.newest }
  }
}

// A photo that has a label isn't finished until it has been filed under its order.
spec fn State.finished_photos_are_filed(self) -> Bool {
  every id: TransferId {
    if @receipts.row(id) is some(receipt)
        and receipt.ending is :finished
        and receipt.label is some(label) {
      @filed.row((label.subject.order, id)) == label
    }
  }
}

// Has a job for each upload whose pieces have all arrived.
pub data Deliveries {}

pub Deliveries is jobs.Queue {
  name = "deliveries"
  Value = TransferId
}

// Has a job for each saved photo that's waiting for its order's record. Its owner is the order.
pub data Recordings {}

pub Recordings is jobs.Queue {
  name = "recordings"
  Value = TransferId
}

// Has a job for each superseded take whose pieces have yet to be removed.
data Discards {}

Discards is jobs.Queue {
  name = "discards"
  Value = TransferId
}
