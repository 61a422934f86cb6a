// The stored data, and what each request does to it.
import net
import server/saved_state
import server/store
import ./progress { Progress }
import ./route { Packet, Route, Token }
import ./transfer { CourierId, Digest, PacketNumber, Photo, PhotoSize, PieceIndex, TransferId }
import ./wire { Header, Refusal, Reply, Request }

const max_uploads_per_courier = 100

pub data Arrival { sender: net.Peer, request: Request, at: MonotonicTime }

// A transfer that hasn't ended.
pub data Upload {
  photo: Photo,
  received: Progress = Progress(),
  newest_packet: PacketNumber = 0,  // so that a late packet is still late after a restart
}

data Piece { bytes: List<u8> }

pub data UploadIndexes { courier: store.Index<CourierId> }

pub UploadIndexes is store.Indexes<TransferId, Upload> {
  fn add_keys(edit self, id: TransferId, _upload: Upload) { @courier.add(id.courier) }
}

pub type State {
  pub readonly uploads: store.Table<TransferId, Upload, store.InMemory, UploadIndexes> =
    store.Table(),
  pieces: store.Table<(TransferId, Int), Piece, store.OnDisk> = store.Table(),

  // After a restart, every address has to be confirmed again.
  pub readonly routes: store.Table<TransferId, Route<net.Peer>, store.Unsaved> = store.Table(),
}

pub State is store.Tables

pub const database = saved_state.Database<State>.new()

pub State is saved_state.Stored {
  // This runs after every change, and nothing is saved if a rule is broken.
  fn rules(before: State, after: State, edit tx: saved_state.Tx) {
    tx.guard_rule(
      "a piece is never discarded",
      after.pieces.all_old_rows(before.pieces, _ => false),
    )
  }
}

// Returns what to tell the sender, whose address may not be confirmed. Acknowledgments are
// separate, since they go by the transfer's route.
pub fn State.receive(edit self, arrival: Arrival, new_token: Token) -> Reply? {
  id = arrival.request.header.id
  {
    match arrival.request.message {
      :open(size, digest) => @open(id, size, digest)
      :piece(index, bytes) => @add_piece(id, index, bytes)
      :answer(_) => if not @uploads.has(id) { fail Refusal.unknown }
    }
  } catch refusal {
    return :refused(refusal)
  }

  :challenge(try @follow(arrival, new_token))
}

// Opening a transfer again changes nothing, so a phone can repeat it.
fn State.open(edit self, id: TransferId, size: u32, digest: Digest) fails Refusal {
  photo = Photo { size: PhotoSize.of(size) else fail :bad_size, digest }
  if @uploads.get(id) is some(upload) {
    if upload.photo != photo { fail :conflict }
    return
  }

  if @uploads.count_by(it => it.courier, id.courier) >= max_uploads_per_courier { fail :too_many }
  @uploads.insert(id, Upload { photo })
}

// The first copy of a piece is the one that's kept.
fn State.add_piece(edit self, id: TransferId, number: u16, bytes: [u8]) fails Refusal {
  var upload = @uploads.get(id) else fail :unknown
  index = PieceIndex.of(number) else fail :bad_piece
  if not upload.photo.fits(index, bytes.size) { fail :bad_piece }
  if not upload.received.has_room_for(index) { fail :bad_piece }
  if upload.received.has(index) { return }

  @pieces.insert((id, index), Piece { bytes })
  upload.received.add(index)
  @uploads.put(id, upload)
}

// Tells the transfer's route of a packet. Returns a challenge for its sender, if there is one.
fn State.follow(edit self, arrival: Arrival, new_token: Token) -> Token? {
  Header { id, packet: number } = arrival.request.header
  var upload = @uploads.get(id) else panic("a packet for an unknown transfer has been refused")
  var way = @routes.get(id) else Route.new<net.Peer>(upload.newest_packet)
  answer = if arrival.request.message is :answer(token) { some(token) } else { none }
  decision = way.hear(Packet { sender: arrival.sender, number, answer, at: arrival.at }, new_token)
  upload.newest_packet = way.newest
  @uploads.put(id, upload)
  @routes.put(id, way)
  decision.challenge
}
