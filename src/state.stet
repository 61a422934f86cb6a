// The stored data, and what each request does to it.
import addr { Endpoint }
import net
import server/jobs
import server/saved_state { Tx }
import server/store
import ./history { Event, History }
import ./progress { Progress }
import ./route { Packet, Route, Token, Turn }
import ./transfer { CourierId, Digest, PacketNumber, Photo, PhotoSize, PieceIndex, TransferId }
import ./wire { Header, Message, Refusal, Reply, Request }

const max_uploads_per_courier = 100
const max_late_confirmations = 10_000
const max_silence = 72h

pub data Arrival { sender: net.Peer, request: Request, at: MonotonicTime }

// A transfer that hasn't ended.
pub data Upload {
  photo: Photo,
  heard_at: Moment,  // when its newest packet came
  received: Progress = Progress(),
  newest_packet: PacketNumber = 0,  // so that a late packet is still late after a restart
  event_count: Int = 0,
}

fn Upload.is_complete(self) -> Bool { @received.first_missing >= @photo.piece_count() }

fn Upload.expires_at(self) -> Moment? {
  if @is_complete() { none } else { @heard_at + max_silence }
}

data Piece { bytes: List<u8>, source: Endpoint }

pub type Ending = finished | damaged | expired

// It's kept for good, so that a late or replayed packet can't begin the transfer again.
data Receipt { photo: Photo, ending: Ending }

fn Receipt.reply_to(self, message: Message) -> Reply {
  if message is :open(size, digest) and (size != @photo.size or digest != @photo.digest) {
    return :refused(:conflict)
  }

  match @ending {
    :finished => :finished(@photo.digest)
    :damaged => :refused(:damaged)
    :expired => :refused(:expired)
  }
}

pub data UploadIndexes { courier: store.Index<CourierId>, expires: store.Due }

pub UploadIndexes is store.Indexes<TransferId, Upload> {
  fn add_keys(edit self, id: TransferId, upload: Upload) {
    @courier.add(id.courier)
    @expires.add(upload.expires_at())
  }
}

pub type State {
  pub readonly uploads: store.Table<TransferId, Upload, store.InMemory, UploadIndexes> =
    store.Table(),
  pieces: store.Table<(TransferId, Int), Piece, store.OnDisk> = store.Table(),
  events: store.Table<(TransferId, Int), Event, store.OnDisk> = store.Table(),
  receipts: store.Table<TransferId, Receipt, store.OnDisk> = store.Table(),

  // After a restart, every address has to be confirmed again.
  pub readonly routes: store.Table<TransferId, Route<net.Peer>, store.Unsaved> = store.Table(),
}

pub State is store.Tables

pub const database = saved_state.Database<State>.new()

pub State is saved_state.Stored {
  keeps_jobs = true

  // Every change is proved to keep these. They're also tested after each one, and nothing is saved
  // if one is broken.
  fn rules(before: State, after: State, edit tx: Tx) {
    pieces_are_kept = after.pieces.all_changes(before.pieces, (key, was, now) => {
      was is none or (now is none and after.receipts.has(key.0))
    })

    kept_pieces =
      tx.keeps_rule("a piece is kept unchanged until its transfer has ended", pieces_are_kept)
    proved require kept_pieces

    endings_are_final = after.receipts.all_old_rows(before.receipts, _ => false)
    kept_endings = tx.keeps_rule("how a transfer ended never changes", endings_are_final)
    proved require kept_endings

    endings_are_earned = after.receipts.all_changes(before.receipts, (id, _, receipt) => {
      before.uploads.get(id) is some(upload)
        and receipt is some(given)
        and given.photo == upload.photo
        and may_end(upload, given.ending, tx.now)
        and not after.uploads.has(id)
    })

    kept_earned =
      tx.keeps_rule("a transfer ends only once it's complete or abandoned", endings_are_earned)
    proved require kept_earned

    uploads_move_on = after.uploads.all_changes(before.uploads, (id, was, now) => match (was, now) {
      (_, none) => after.receipts.has(id)
      (none, some(upload)) => upload.heard_at == tx.now
      (some(earlier), some(later)) => may_follow(earlier, later, tx.now)
    })

    kept_uploads =
      tx.keeps_rule("an upload's silence is counted from its newest packet", uploads_move_on)
    proved require kept_uploads

    if not tx.skips_proof {
      proved require if before.is_valid() { after.is_valid() }
    }
  }
}

// The rules don't share the code's helpers or constants, so one slip can't change both.
fn may_end(upload: Upload, ending: Ending, now: Moment) -> Bool {
  has_every_piece = upload.received.first_missing * 1024 >= upload.photo.size
  if ending is :expired {
    not has_every_piece and now - upload.heard_at >= 72h
  } else {
    has_every_piece
  }
}

fn may_follow(earlier: Upload, later: Upload, now: Moment) -> Bool {
  later.photo == earlier.photo
    and later.newest_packet >= earlier.newest_packet
    and later.heard_at
      == if later.newest_packet > earlier.newest_packet { now } else { earlier.heard_at }
}

// ## What's true of the tables
// Every change is proved to keep this true. Nothing tests it as the server runs.

pub spec fn State.is_valid(self) -> Bool { @pieces_match_progress() and @routes_match_uploads() }

pub proof fn new_state_is_valid() { claim State {}.is_valid() }

// A restart keeps what's saved, and loses the routes.
pub proof fn restarted_state_is_valid(saved: State) {
  require saved.is_valid()
  claim State { ..saved, routes: store.Table() }.is_valid()
}

pub spec fn State.stores(self, id: TransferId, index: Int) -> Bool {
  @pieces.row((id, index)) is not none
}

// An upload's progress has just the pieces that are stored. Each is part of its photo, and is close
// enough to the first gap for an acknowledgment to name it.
spec fn State.pieces_match_progress(self) -> Bool {
  every id: TransferId, index: Int {
    if @pieces.row((id, index)) is some(piece) {
      @uploads.row(id) is some(upload)
        and upload.received.has(index)
        and index < upload.received.first_missing + 256
        and 0 < piece.bytes.size == min(1024, upload.photo.size - index * 1024)
    } else {
      not @acknowledges(id, index)
    }
  }
}

// A route, which a restart loses, never knows of a newer packet than its upload has saved.
spec fn State.routes_match_uploads(self) -> Bool {
  every id: TransferId {
    if @routes.row(id) is some(way) { @uploads.row(id)?.newest_packet == way.newest }
  }
}

// Has a job for each upload whose pieces have all arrived.
pub data Deliveries {}

pub Deliveries is jobs.Queue {
  name = "deliveries"
  Value = TransferId
}

// ## Requests

// Whether an acknowledgment would name this piece.
spec fn State.acknowledges(self, id: TransferId, index: Int) -> Bool {
  @uploads.row(id) is some(upload) and upload.received.has(index)
}

spec fn State.has_confirmed(self, id: TransferId, peer: net.Peer) -> Bool {
  @routes.row(id) is some(way) and way.answered.has(peer)
}

// Where the transfer's acknowledgments go.
spec fn State.path_of(self, id: TransferId) -> net.Peer? { @routes.row(id)?.current?.address }

// Whether it brings back the token that its address was sent, in time.
spec fn State.is_answered_by(self, arrival: Arrival) -> Bool {
  @routes.row(arrival.request.header.id)?.trial is some(trial)
    and trial.address == arrival.sender
    and arrival.request.message == :answer(trial.token)
    and arrival.at - trial.began_at < 10s
}

spec fn is_accepted(reply: Reply?) -> Bool { reply is none | some(:challenge(_)) }

// What a request is told if it isn't accepted. Neither its address nor any route comes into it.
spec fn State.rejection_of(self, id: TransferId, message: Message) -> Reply? {
  if @uploads.row(id) is none and @receipts.row(id) is some(receipt) {
    return receipt.reply_to(message)
  }

  match (message, @uploads.row(id)) {
    (:open(size, _), _) if not 1 <= size <= 16 << 20 => :refused(:bad_size)
    (:open(size, digest), some(upload))
      if size != upload.photo.size or digest != upload.photo.digest => :refused(:conflict)
    (:open(_, _), none) if @uploads.rows_with(it => it.courier, id.courier).size() >= 100 =>
      :refused(:too_many)
    (:piece(_, _) | :answer(_), none) => :refused(:unknown)
    (:piece(index, bytes), some(upload))
      if not (0 < bytes.size == min(1024, upload.photo.size - index * 1024)
        and index < upload.received.first_missing + 256) => :refused(:bad_piece)
    else => none
  }
}

// Whether the two states agree on all that they hold for this transfer.
spec fn State.agrees_with(self, other: State, id: TransferId) -> Bool {
  identical(@uploads.row(id), other.uploads.row(id))
    and identical(@routes.row(id), other.routes.row(id))
    and identical(@receipts.row(id), other.receipts.row(id))
    and every at: Int {
      identical(@pieces.row((id, at)), other.pieces.row((id, at)))
        and identical(@events.row((id, at)), other.events.row((id, at)))
    }
}

// Returns what to tell the sender, whose address may not be confirmed. Acknowledgments are
// separate, since they go by the transfer's route.
pub fn State.receive(edit self, edit tx: Tx, arrival: Arrival, new_token: Token) -> Reply? {
  spec header = arrival.request.header

  claim if (old self).is_valid() { @is_valid() }

  // A request is accepted unless there's a reason not to.
  claim if (old self).rejection_of(header.id, arrival.request.message) is some(rejection) {
    result == rejection
  } else {
    is_accepted(result) and @uploads.row(header.id) is not none
  }

  // A request touches only the transfer that it names, which is its own courier's. One that's
  // refused, or whose transfer has ended, doesn't touch even that.
  claim every other: TransferId {
    if other != header.id or result is some(:refused(_) | :finished(_)) {
      @agrees_with(old self, other)
    }
  }

  // No packet, from any address, discards a piece, changes one or takes back its acknowledgment.
  claim every key: (TransferId, Int) {
    if (old @pieces).row(key) is some(piece) { @pieces.row(key) == piece }
  }

  claim every other: TransferId, index: Int {
    if (old self).acknowledges(other, index) { @acknowledges(other, index) }
  }

  // A piece is acknowledged only when its bytes are stored, with the address that they came from.
  claim every other: TransferId, index: Int {
    if @acknowledges(other, index) and not (old self).acknowledges(other, index) {
      other == header.id
        and arrival.request.message is :piece(sent_index, bytes)
        and sent_index == index
        and @pieces.row((other, index)) is some(piece)
        and piece.bytes == bytes
        and piece.source == arrival.sender.endpoint()
    }
  }

  // A good piece is accepted, whether or not its address is confirmed.
  claim if arrival.request.message is :piece(index, bytes)
      and (old @uploads).row(header.id) is some(upload)
      and 0 < bytes.size == min(1024, upload.photo.size - index * 1024)
      and index < upload.received.first_missing + 256 {
    @acknowledges(header.id, index)
  }

  // A late packet from an old address leaves the route as it was. So does another transfer's.
  claim every other: TransferId {
    if (old @routes).row(other) is some(was)
        and (other != header.id
          or (header.packet <= was.newest and was.newest_sender != arrival.sender)) {
      @routes.row(other) is some(way) and identical(way, was)
    }
  }

  // A packet is late for good, since the highest number that's been accepted is saved.
  claim if (old self).is_valid() and is_accepted(result) {
    @uploads.row(header.id)?.newest_packet
      == max(header.packet, (old @uploads).row(header.id)?.newest_packet else 0)
  }

  // After a restart there's no route. A late packet then isn't challenged, and starts one that
  // knows no address at all.
  claim if (old @routes).row(header.id) is none
      and (old @uploads).row(header.id) is some(upload)
      and header.packet <= upload.newest_packet {
    result is not some(:challenge(_))
      and if @routes.row(header.id) is some(way) {
        way.current is none
          and way.previous is none
          and way.trial is none
          and way.newest_sender is none
      }
  }

  // Restart or not, replies move only to the sender of the highest number so far.
  claim if (old self).is_valid() and @path_of(header.id) != (old self).path_of(header.id) {
    @path_of(header.id) == arrival.sender
      and (old @uploads).row(header.id) is some(upload)
      and (header.packet > upload.newest_packet
        or (old @routes).row(header.id)?.newest_sender == arrival.sender)
  }

  // The phone is followed. A new packet is challenged unless the replies now go to its sender, and
  // they go there once it has answered.
  claim if (old self).is_valid()
      and is_accepted(result)
      and header.packet > ((old @uploads).row(header.id)?.newest_packet else 0) {
    @routes.row(header.id)?.newest_sender == arrival.sender
      and (result is not none or @path_of(header.id) == arrival.sender)
  }

  claim if (old self).is_valid() and (old self).is_answered_by(arrival) {
    @path_of(header.id) == arrival.sender
  }

  // The phone is told that its photo is finished only if its receipt says so, and of that photo.
  claim if result is some(:finished(digest)) {
    @receipts.row(header.id) is some(receipt)
      and receipt.ending is :finished
      and receipt.photo.digest == digest
      and if arrival.request.message is :open(size, promised) {
        size == receipt.photo.size and promised == digest
      }
  }

  // No request ends a transfer, or begins one again that has ended.
  claim every other: TransferId {
    @receipts.row(other) == (old @receipts).row(other)
      and if @receipts.row(other) is not none and (old @uploads).row(other) is none {
        @uploads.row(other) is none
      }
  }

  // A token is shown only to the address that it tests.
  claim if result is some(:challenge(token)) {
    @routes.row(header.id)?.trial is some(trial)
      and trial.address == arrival.sender
      and trial.token == token
      and (token == new_token or (old @routes).row(header.id)?.trial == trial)
  }

  // An address is confirmed only by a datagram of its own, with the token that it was sent.
  claim every other: TransferId, peer: net.Peer {
    if @has_confirmed(other, peer) and not (old self).has_confirmed(other, peer) {
      other == header.id and peer == arrival.sender and (old self).is_answered_by(arrival)
    }
  }

  id = arrival.request.header.id
  if not @uploads.has(id) and @receipts.get(id) is some(receipt) {
    return receipt.reply_to(arrival.request.message)
  }

  {
    match arrival.request.message {
      :open(size, digest) => @open(id, size, digest, tx.now)
      :piece(index, bytes) => {
        was_last = @add_piece(id, index, Piece { bytes, source: endpoint_of(arrival.sender) })
        if was_last { Deliveries {}.add(edit tx, "{id.courier}", id) }
      }
      :answer(_) => if not @uploads.has(id) { fail Refusal.unknown }
    }
  } catch refusal {
    return :refused(refusal)
  }

  :challenge(try @follow(arrival, new_token, tx.now))
}

// Opening a transfer again changes nothing, so a phone can repeat it.
fn State.open(edit self, id: TransferId, size: u32, digest: Digest, now: Moment) fails Refusal {
  photo = Photo { size: PhotoSize.of(size) else fail :bad_size, digest }
  if @uploads.get(id) is some(upload) {
    if upload.photo != photo { fail :conflict }
    return
  }

  if @uploads.count_by(it => it.courier, id.courier) >= max_uploads_per_courier { fail :too_many }
  @uploads.insert(id, Upload { photo, heard_at: now })
}

// The first copy of a piece is the one that's kept. Returns true if this was the last one missing.
fn State.add_piece(edit self, id: TransferId, number: u16, take piece: Piece) -> Bool
    fails Refusal {
  var upload = @uploads.get(id) else fail :unknown
  index = PieceIndex.of(number) else fail :bad_piece
  if not upload.photo.fits(index, piece.bytes.size) { fail :bad_piece }
  if not upload.received.has_room_for(index) { fail :bad_piece }
  if upload.received.has(index) { return false }

  @pieces.insert((id, index), piece)
  upload.received.add(index)
  @uploads.put(id, upload)
  upload.is_complete()
}

// Tells the transfer's route of a packet. Returns a challenge for its sender, if there is one.
fn State.follow(edit self, arrival: Arrival, new_token: Token, now: Moment) -> Token? {
  Header { id, packet: number } = arrival.request.header
  var upload = @uploads.get(id) else panic("a packet for an unknown transfer has been refused")
  var way = @routes.get(id) else Route.new<net.Peer>(upload.newest_packet)
  answer = if arrival.request.message is :answer(token) { some(token) } else { none }
  decision = way.hear(Packet { sender: arrival.sender, number, answer, at: arrival.at }, new_token)
  for (turn, peer) in decision.turns {
    if @should_keep_event(id, upload.event_count, turn) {
      @events.insert((id, upload.event_count), Event { at: now, turn, address: endpoint_of(peer) })
    }

    upload.event_count += 1
  }

  if number > upload.newest_packet {
    upload.newest_packet = number
    upload.heard_at = now
  }

  @uploads.put(id, upload)
  @routes.put(id, way)
  decision.challenge
}

// Once a history's list of events is full, it still needs to know which paths were confirmed.
fn State.should_keep_event(self, id: TransferId, number: Int, turn: Turn) -> Bool {
  number < history.max_events
    or (turn is :confirmed
      and @events.count_under(id) < history.max_events + max_late_confirmations)
}

fn endpoint_of(peer: net.Peer) -> Endpoint {
  peer.endpoint() else panic("a UDP sender has an address")
}

// ## Ending

// `promised` is what the phone said that it would send, and `bytes` is what it did send.
pub data Assembled { promised: Photo, bytes: List<u8>, history: History }

// Whether the transfer's stored pieces are just those of a photo of this size.
spec fn State.has_whole(self, id: TransferId, size: Int) -> Bool {
  every index: Int {
    if @pieces.row((id, index)) is some(piece) {
      0 <= index and 0 < piece.bytes.size == min(1024, size - index * 1024)
    } else {
      not 0 <= index * 1024 < size
    }
  }
}

// Whether each piece from the first is in its place in `bytes`, and has its address in `sources`.
spec fn State.has_joined(self, id: TransferId, bytes: [u8], sources: [Endpoint]) -> Bool {
  every index, source in sources {
    @pieces.row((id, index)) is some(piece)
      and piece.source == source
      and appears_at(bytes, piece.bytes, index * 1024)
  }
}

pub fn State.assemble(self, id: TransferId) -> Assembled {
  claim @uploads.row(id)?.photo == result.promised

  // A complete upload gives its pieces in order, and its history counts each for its own path.
  claim if @is_valid() and @uploads.row(id) is some(upload) and upload.is_complete() {
    result.bytes.size == upload.photo.size
      and result.history.paths.sum(path => path.pieces) == upload.photo.size.ceil_div(1024)
      and any events: List<Event>, sources: List<Endpoint> {
        sources.size == upload.photo.size.ceil_div(1024)
          and @has_joined(id, result.bytes, sources)
          and result.history.describes(events, sources)
      }
  }

  upload = @uploads.get(id) else panic("only its delivery ends a complete upload")
  prove if @is_valid() and upload.is_complete() { @has_whole(id, upload.photo.size) }
  (bytes, sources) = @join_pieces(id, proof_only(upload.photo.size))
  events = @events.all().under(id).values()
  Assembled { promised: upload.photo, bytes, history: History(events, upload.event_count, sources) }
}

fn State.join_pieces(
  self,
  id: TransferId,
  size: ProofOnly<PhotoSize>,
) -> (List<u8>, List<Endpoint>) {
  claim if @has_whole(id, size) {
    result.0.size == size
      and result.1.size == size.ceil_div(1024)
      and @has_joined(id, result.0, result.1)
  }

  var bytes = List<u8>(), sources = List<Endpoint>()
  for row in @pieces.all().under(id) {
    invariant if @has_whole(id, size) {
      every other: TransferId, index: Int {
        _rest.rows_left().has((other, index))
          == (other == id and sources.size <= index < size.ceil_div(1024))
      }
    }

    invariant if @has_whole(id, size) {
      bytes.size == min(1024 * sources.size, size) and sources.size <= size.ceil_div(1024)
    }

    invariant if @has_whole(id, size) { @has_joined(id, bytes, sources) }

    prove if @has_whole(id, size) { row.key() == (id, sources.size) }
    piece = row.value()
    prove if @has_whole(id, size) { @pieces.row((id, sources.size)) == piece }
    prove if @has_whole(id, size) {
      0 < piece.bytes.size == min(1024, size - sources.size * 1024)
    }

    bytes.extend(piece.bytes)
    sources.push(piece.source)
  }

  (bytes, sources)
}

// Ends a transfer whose delivery has saved its photo, or has found it damaged.
pub fn State.settle(edit self, id: TransferId, is_saved: Bool) {
  claim @receipts.row(id)?.ending == if is_saved { Ending.finished } else { Ending.damaged }

  upload = @uploads.get(id) else panic("only its delivery ends a complete upload")
  if not upload.is_complete() { panic("only a complete upload is delivered") }
  @end(id, if is_saved { :finished } else { :damaged })
}

// The index only says when to look. It's this that decides, so a mistake there can't drop a piece.
fn State.expire(edit self, id: TransferId, now: Moment) {
  claim if (old @uploads).row(id) is some(upload) and may_end(upload, :expired, now) {
    @receipts.row(id)?.ending == :expired
  }

  if @uploads.get(id)?.expires_at() is some(time) and time <= now { @end(id, :expired) }
}

fn State.end(edit self, id: TransferId, ending: Ending) {
  claim if (old self).is_valid() { @is_valid() }

  upload = @uploads.get(id) else panic("a transfer ends only once")
  @receipts.insert(id, Receipt { photo: upload.photo, ending })
  @uploads.remove(id)
  @routes.remove(id)
  remove_rows(edit @pieces, id)
  remove_rows(edit @events, id)
}

fn remove_rows<V: Copy + Owned + store.DiskRow>(
  edit rows: store.Table<(TransferId, Int), V, store.OnDisk>,
  id: TransferId,
) {
  claim every key: (TransferId, Int) {
    if key.0 == id { rows.row(key) is none } else { identical(rows.row(key), (old rows).row(key)) }
  }

  keys = rows.keys_in(:under(id))
  for done, key in keys {
    invariant every at in 0..done { rows.row(keys[at]) is none }
    invariant every other: (TransferId, Int) {
      identical(rows.row(other), (old rows).row(other))
        or (other.0 == id and rows.row(other) is none)
    }

    rows.remove(key)
  }
}

// Drops the uploads that their phones have abandoned. Returns once it's canceled.
pub fn expire_uploads() {
  jobs.when_due(
    database,
    state => state.uploads.times(it => it.expires),
    (edit state, tx, id) => state.expire(id, tx.now),
  )
}
