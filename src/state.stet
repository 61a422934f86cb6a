// The stored data, and what each request does to it.
import server/saved_state
import server/store
import ./progress { Progress }
import ./transfer { CourierId, Digest, Photo, PhotoSize, PieceIndex, TransferId }
import ./wire { Refusal, Request }

const max_uploads_per_courier = 100

// A transfer that hasn't ended.
data Upload { photo: Photo, received: Progress = Progress() }

data Piece { bytes: List<u8> }

data UploadIndexes { courier: store.Index<CourierId> }

UploadIndexes is store.Indexes<TransferId, Upload> {
  fn add_keys(edit self, id: TransferId, _upload: Upload) { @courier.add(id.courier) }
}

pub type State {
  uploads: store.Table<TransferId, Upload, store.InMemory, UploadIndexes> = store.Table(),
  pieces: store.Table<(TransferId, Int), Piece, store.OnDisk> = store.Table(),
}

pub State is store.Tables

pub const database = saved_state.Database<State>.new()

pub State is saved_state.Stored {
  // This runs after every change, and nothing is saved if a rule is broken.
  fn rules(before: State, after: State, edit tx: saved_state.Tx) {
    tx.guard_rule(
      "a piece is never discarded",
      after.pieces.all_old_rows(before.pieces, _ => false),
    )
  }
}

// Returns why the request was refused, if it was.
pub fn State.receive(edit self, request: Request) -> Refusal? {
  id = request.header.id
  {
    match request.message {
      :open(size, digest) => @open(id, size, digest)
      :piece(index, bytes) => @add_piece(id, index, bytes)
    }
  } catch refusal {
    return refusal
  }

  none
}

pub fn State.progress_of(self, id: TransferId) -> Progress? { @uploads.get(id)?.received }

// Opening a transfer again changes nothing, so a phone can repeat it.
fn State.open(edit self, id: TransferId, size: u32, digest: Digest) fails Refusal {
  photo = Photo { size: PhotoSize.of(size) else fail :bad_size, digest }
  if @uploads.get(id) is some(upload) {
    if upload.photo != photo { fail :conflict }
    return
  }

  if @uploads.count_by(it => it.courier, id.courier) >= max_uploads_per_courier { fail :too_many }
  @uploads.insert(id, Upload { photo })
}

// The first copy of a piece is the one that's kept.
fn State.add_piece(edit self, id: TransferId, number: u16, bytes: [u8]) fails Refusal {
  var upload = @uploads.get(id) else fail :unknown
  index = PieceIndex.of(number) else fail :bad_piece
  if not upload.photo.fits(index, bytes.size) { fail :bad_piece }
  if not upload.received.has_room_for(index) { fail :bad_piece }
  if upload.received.has(index) { return }

  @pieces.insert((id, index), Piece { bytes })
  upload.received.add(index)
  @uploads.put(id, upload)
}
