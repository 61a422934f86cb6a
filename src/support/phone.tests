// A phone for the scenes. It follows README.md's layout, and shares no code with the server.
import codec
import sha256
import server/scenarios { udp_connect_to, write_bytes }

// What the server sent to an address.
pub type Heard =
  | nothing
  | has(pieces: List<Int>)
  | challenge(token: List<u8>)
  | finished(digest: List<u8>)
  | refused(code: u8)
  | status(body: List<u8>)
  | listing(body: List<u8>)

pub const pickup: u8 = 1
pub const dropoff: u8 = 2

pub data Phone {
  courier: u32 = 7,
  transfer: u64 = 42,
  photo: List<u8>,
  last_packet: u64 = 0,
  order: List<u8>? = none,  // none for a plain open
  stage: u8 = dropoff,
  take_number: u8 = 1,
}

fn key_of(courier: u32) -> [u8; 32] { sha256.sha256("key {courier}") }

pub fn couriers_file() -> Text {
  [u32(7), 8, 9, 10, 11, 12, 13, 14, 18, 19]
    .map(courier => "{courier} {codec.hex(key_of(courier))}\n")
    .join("")
}

// Each of its pieces is different.
pub fn photo_of(size: Size) -> List<u8> { List.filled_by(size, at => u8(at % 251)) }

// Builds the phone's next datagram. A test can send it late, or twice.
pub fn Phone.packet(edit self, kind: u8, body: [u8]) -> List<u8> {
  @last_packet += 1
  var bytes: List<u8> = ['S', kind]
  bytes.put_be32(@courier)
  bytes.put_be64(@transfer)
  bytes.put_be64(@last_packet)
  bytes.extend(body)
  bytes.extend(sha256.hmac_bytes(key_of(@courier), bytes)[..16])
  bytes
}

pub fn Phone.open(edit self) -> List<u8> { @open_with_size(u32(@photo.size)) }

pub fn Phone.open_with_size(edit self, size: u32) -> List<u8> {
  plain = concat([size.be_bytes(), sha256.sha256(@photo)])
  order = @order else return @packet(0x01, plain)
  @packet(0x04, concat([plain, [@stage, @take_number], order]))
}

pub fn Phone.piece(edit self, index: u16) -> List<u8> {
  @packet(0x02, concat([index.be_bytes(), @photo[Int(index) * 1024..].first_items(1024)]))
}

pub fn Phone.answer(edit self, heard: Heard) -> List<u8> {
  :challenge(token) = heard else panic("there was no challenge to answer")
  @packet(0x03, token)
}

pub fn Phone.ask(edit self) -> List<u8> {
  @packet(0x05, concat([[@stage], @order else panic("a plain photo has nothing to ask about")]))
}

// What an ask should hear if this is the highest take.
pub fn Phone.status(self, state: u8, packet: u64 = 0) -> Heard {
  var body: List<u8> = [state, @take_number]
  body.put_be64(@transfer)
  body.put_be64(packet)
  body.put_be32(u32(@photo.size))
  body.extend(sha256.sha256(@photo))
  :status(body)
}

pub const no_take = Heard.status(List.filled(54, u8(0)))

pub fn Phone.list(edit self, lowest: u64 = 0) -> List<u8> { @packet(0x06, lowest.be_bytes()) }

// What a list should hear if it has these phones' uploads, and each one's last packet was accepted.
pub fn listing(count: Int, riders: [Phone]) -> Heard {
  var body: List<u8> = [u8(count)]
  for rider in riders {
    body.put_be64(rider.transfer)
    body.put_be64(rider.last_packet)
    body.put_be32(u32(rider.photo.size))
    body.extend(sha256.sha256(rider.photo))
    if rider.order is some(order) {
      body.extend(concat([[rider.stage, rider.take_number, u8(order.size)], order]))
    } else {
      body.extend([0, 0, 0])
    }
  }

  :listing(body)
}

// Opens the transfer from this address, and answers a challenge if one comes.
pub fn Phone.join(edit self, address: Str) -> Heard {
  heard = send(address, @open())
  if heard is :challenge(_) { send(address, @answer(heard)) } else { heard }
}

// Sends every piece of an open transfer, and returns the reply to the last.
pub fn Phone.send_pieces(edit self, address: Str) -> Heard {
  var heard = Heard.nothing
  for index in 0..@photo.size.ceil_div(1024) { heard = send(address, @piece(u16(index))) }
  heard
}

pub fn Phone.finished(self) -> Heard { :finished(copy sha256.sha256(@photo)[..]) }

pub fn listen(address: Str) -> Heard { send(address, []) }

// Sends a datagram from the named address, and returns the next one that arrives there.
pub fn send(address: Str, datagram: [u8]) -> Heard {
  udp_connect_to(address, 8090)
  reply = write_bytes(address, datagram, 300ms).bytes()
  if reply.is_empty() { :nothing } else { read_reply(reply) }
}

// Returns all that's waiting at the address, or arrives within a moment.
pub fn listen_to_all(address: Str) -> List<Heard> {
  var all = List<Heard>()
  loop {
    heard = listen(address)
    if heard is :nothing { return all }
    all.push(heard)
  }
}

fn read_reply(reply: [u8]) -> Heard {
  signed = reply[..reply.size - 16]
  courier = reply.be32(2) else panic("a reply has a header")
  expect reply[0] == 'S'
  expect reply[signed.size..] == sha256.hmac_bytes(key_of(courier), signed)[..16]
  match (reply[1], signed[22..]) {
    (0x81, body) => :has(acknowledged_pieces(body))
    (0x82, token) => :challenge(token)
    (0x83, digest) => :finished(digest)
    (0x84, [code]) => :refused(code)
    (0x85, body) => :status(body)
    (0x86, body) => :listing(body)
    else => panic("that isn't a reply")
  }
}

fn acknowledged_pieces(body: [u8]) -> List<Int> {
  expect body.size == 34
  first_missing = Int(body.be16(0) else panic("it has 34 bytes"))
  var pieces = List.filled_by(first_missing, index => Int(index))
  for offset in 0..256 {
    if ((body[2 + offset / 8] >> (offset % 8)) & 1) == 1 { pieces.push(first_missing + offset) }
  }

  pieces
}
