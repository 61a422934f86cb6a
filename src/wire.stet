// The packets, as bytes. README.md has their layout.
import cursor
import ./couriers { Couriers }
import ./order { Label, Subject, TakeNumber }
import ./progress { Progress }
import ./route { Token }
import ./transfer { Digest, PacketNumber, Photo, TransferId }

const version: u8 = 'S'
pub const max_datagram_size = 1200

pub data Header { id: TransferId, packet: PacketNumber }

// From the phone.
pub type Message =
  | open(size: u32, digest: Digest, label: Label?)
  | piece(index: u16, bytes: List<u8>)
  | answer(Token)
  | ask(Subject)
  | list(lowest: u64)
  | bad_label  // Its stage, take or order isn't allowed.

// It can't be copied, and answering it uses it up, so no datagram is answered twice.
pub unique type Request {
  pub readonly header: Header,
  pub readonly message: Message,
  pub readonly datagram_size: Size,
}
  claim @datagram_size >= 38
  claim if @message is :list(_) { @datagram_size == 46 }

// From the server.
pub type Reply =
  | progress(Progress)
  | challenge(Token)
  | finished(Digest)
  | refused(Refusal)
  | status(Status?)  // none if the courier has no take
  | listing(Listing)

// What has become of a courier's highest take.
pub data Status {
  state: TakeState,
  take_number: TakeNumber,
  transfer: u64,
  newest_packet: PacketNumber,
  photo: Photo,
}

// How many of a courier's unfinished uploads were asked for, and the first few of them.
pub data Listing { count: u8, entries: List<ListEntry> }

pub data ListEntry { transfer: u64, newest_packet: PacketNumber, photo: Photo, label: Label? }

pub table TakeState | code: u8 {
  unfinished        | 1
  finished          | 2
  damaged           | 3
  expired           | 4
}

pub table Refusal | code: u8 {
  unknown         | 1
  conflict        | 2
  bad_size        | 3
  too_many        | 4
  bad_piece       | 5
  damaged         | 6
  expired         | 7
  bad_label       | 8
  superseded      | 9
}

// ## Requests

// Whether the bytes begin as every datagram does.
spec fn has_header(bytes: [u8], header: Header) -> Bool {
  bytes.size >= 22
    and bytes[0] == 'S'
    and bytes.be32(2) == header.id.courier
    and bytes.be64(6) == header.id.number
    and bytes.be64(14) == header.packet
}

// `signed` is a datagram without its tag, here and below.
spec fn is_well_formed(signed: [u8]) -> Bool {
  signed.size >= 22 and signed[0] == 'S' and match signed[1] {
    0x01 => signed.size == 58
    0x02 => signed.size >= 24
    0x03 => signed.size == 30
    0x04 => signed.size >= 60
    0x05 => signed.size >= 23
    0x06 => signed.size == 30
    else => false
  }
}

spec fn is_subject(stage: u8, code: [u8]) -> Bool {
  1 <= stage <= 2
    and 1 <= code.size <= 32
    and every byte in code { 'A' <= byte <= 'Z' or '0' <= byte <= '9' or byte == '-' }
}

spec fn names_subject(stage: u8, code: [u8], subject: Subject) -> Bool {
  is_subject(stage, code)
    and (subject.stage is :pickup) == (stage == 1)
    and subject.order.bytes == code
}

spec fn has_message(signed: [u8], message: Message) -> Bool {
  is_well_formed(signed) and match message {
    :open(size, digest, none) =>
      signed[1] == 0x01 and signed.be32(22) == size and signed[26..] == digest[..]
    :open(size, digest, some(label)) => signed[1] == 0x04
      and signed.be32(22) == size
      and signed[26..58] == digest[..]
      and names_subject(signed[58], signed[60..], label.subject)
      and signed[59] == label.take_number
    :piece(index, bytes) => signed[1] == 0x02 and signed.be16(22) == index and signed[24..] == bytes
    :answer(token) => signed[1] == 0x03 and signed.be64(22) == token
    :ask(subject) => signed[1] == 0x05 and names_subject(signed[22], signed[23..], subject)
    :list(lowest) => signed[1] == 0x06 and signed.be64(22) == lowest
    :bad_label => (signed[1] == 0x04
        and not (is_subject(signed[58], signed[60..]) and signed[59] >= 1))
      or (signed[1] == 0x05 and not is_subject(signed[22], signed[23..]))
  }
}

// Whether this is just what the datagram says, and the courier that it names has signed that.
pub spec fn Request.is_authentic(self, datagram: [u8], fleet: Couriers) -> Bool {
  fleet.is_signed_by(@header.id.courier, datagram)
    and has_header(datagram[..datagram.size - 16], @header)
    and has_message(datagram[..datagram.size - 16], @message)
    and @datagram_size == datagram.size
}

// Returns none for anything but a well-formed request that its courier has signed.
pub fn parse(datagram: [u8], fleet: Couriers) -> Request? {
  claim if result is some(request) { request.is_authentic(datagram, fleet) }
  claim if datagram.be32(2) is some(courier)
      and fleet.is_signed_by(courier, datagram)
      and is_well_formed(datagram[..datagram.size - 16]) {
    result is not none
  }

  signed = try fleet.verify(try datagram.be32(2), datagram)
  (header, message) = try (parse_signed(signed) catch _ { none })
  Request { header, message, datagram_size: datagram.size }
}

fn parse_signed(bytes: [u8]) -> (Header, Message)? {
  claim if is_well_formed(bytes) { succeeds and result is not none }
  claim if succeeds and result is some((header, message)) {
    has_header(bytes, header) and has_message(bytes, message)
  }

  var fields = cursor.new(bytes)
  if fields.u8() != version { return none }
  kind = fields.u8()
  courier = fields.be32()
  number = fields.be64()
  header = Header { id: TransferId { courier, number }, packet: fields.be64() }
  message: Message = match kind {
    0x01 | 0x04 => {
      size = fields.be32()
      var digest = [u8(0); 32]
      digest.copy_from(fields.bytes(digest.size))
      if kind == 0x01 {
        :open(size, digest, none)
      } else {
        stage = fields.u8()
        take_number = fields.u8()
        label = Label.of(stage, take_number, fields.bytes(fields.remaining()))
        if label is none { :bad_label } else { :open(size, digest, label) }
      }
    }
    0x02 => {
      index = fields.be16()
      :piece(index, fields.bytes(fields.remaining()))
    }
    0x03 => :answer(fields.be64())
    0x05 => {
      stage = fields.u8()
      subject = Subject.of(stage, fields.bytes(fields.remaining()))
      if subject is some(asked) { :ask(asked) } else { :bad_label }
    }
    0x06 => :list(fields.be64())
    else => return none
  }

  if fields.is_at_end() { (header, message) } else { none }
}

// ## Replies

// A reply's kind is never a request's, so one that's sent back to the server is ignored.
fn Reply.kind(self) -> u8 {
  match self {
    :progress(_) => 0x81
    :challenge(_) => 0x82
    :finished(_) => 0x83
    :refused(_) => 0x84
    :status(_) => 0x85
    :listing(_) => 0x86
  }
}

fn Listing.datagram_size(self) -> Int { 39 + @entries.sum(entry => entry.size()) }

fn ListEntry.size(self) -> Int { 55 + (@label?.subject.order.size else 0) }

// Drops a list's last entries until its datagram fits. The count stays, so the phone knows to go
// on.
pub fn Reply.cut_to(self, max_size: Int) -> Reply {
  claim if self is :listing(whole) {
    result is :listing(cut)
      and cut.count == whole.count
      and cut.entries.size <= whole.entries.size
      and cut.entries == whole.entries[..cut.entries.size]
      and cut.datagram_size() <= max(max_size, 39)
      and (cut.entries.size == whole.entries.size or max_size < 39 + 87 * (cut.entries.size + 1))
  } else {
    result == self
  }

  :listing(whole) = self else return self
  var listing = copy whole
  while listing.datagram_size() > max_size and listing.entries.pop() is not none {}
  :listing(listing)
}

spec fn has_bit(bits: [u8], at: Int) -> Bool {
  0 <= at < 8 * bits.size and ((bits[at / 8] >> (at % 8)) & 1) == 1
}

// Whether a phone that reads this acknowledgment will take the piece as safely stored.
pub spec fn names_piece(datagram: [u8], index: Int) -> Bool {
  datagram.size == 72
    and datagram[1] == 0x81
    and datagram.be16(22) is some(first_missing)
    and (0 <= index < first_missing or has_bit(datagram[24..56], index - first_missing))
}

spec fn is_entry(bytes: [u8], entry: ListEntry) -> Bool {
  bytes.size >= 55
    and bytes.be64(0) == entry.transfer
    and bytes.be64(8) == entry.newest_packet
    and bytes.be32(16) is some(size)
    and size == entry.photo.size
    and bytes[20..52] == entry.photo.digest[..]
    and bytes[54] == bytes.size - 55
    and if entry.label is some(label) {
      bytes[52] == label.subject.stage.code
        and bytes[53] == label.take_number
        and bytes[55..] == label.subject.order.bytes
    } else {
      bytes[52] == 0 and bytes[53] == 0 and bytes[54] == 0
    }
}

// Whether the bytes are just these entries, one after another.
spec fn has_entries(bytes: [u8], entries: [ListEntry]) -> Bool {
  last = entries.last() else return bytes.size == 0
  at = bytes.size - last.size()
  at >= 0 and is_entry(bytes[at..], last) and has_entries(bytes[..at], entries[..entries.size - 1])
}

// Whether the datagram is this reply, signed with the key of the courier that it's for.
pub spec fn is_reply(datagram: [u8], header: Header, reply: Reply, fleet: Couriers) -> Bool {
  fleet.is_signed_by(header.id.courier, datagram) and has_header(datagram, header) and match reply {
    :progress(received) => datagram.size == 72
      and datagram[1] == 0x81
      and datagram.be16(22) is some(first_missing)
      and first_missing == received.first_missing
      and every index: Int {
        names_piece(datagram, index) == (received.has(index) and index < first_missing + 256)
      }
    :challenge(token) => datagram.size == 46 and datagram[1] == 0x82 and datagram.be64(22) == token
    :finished(digest) =>
      datagram.size == 70 and datagram[1] == 0x83 and datagram[22..54] == digest[..]
    :refused(refusal) =>
      datagram.size == 39 and datagram[1] == 0x84 and datagram[22] == refusal.code
    :status(none) => datagram.size == 92
      and datagram[1] == 0x85
      and every at in 22..76 { datagram[at] == 0 }
    :status(some(status)) => datagram.size == 92
      and datagram[1] == 0x85
      and datagram[22] == status.state.code
      and datagram[23] == status.take_number
      and datagram.be64(24) == status.transfer
      and datagram.be64(32) == status.newest_packet
      and datagram.be32(40) is some(size)
      and size == status.photo.size
      and datagram[44..76] == status.photo.digest[..]
    :listing(listing) => datagram.size >= 39
      and datagram[1] == 0x86
      and datagram[22] == listing.count
      and has_entries(datagram[23..datagram.size - 16], listing.entries)
  }
}

pub fn encode(header: Header, reply: Reply, fleet: Couriers) -> List<u8> {
  claim if reply is :listing(listing) {
    result.size == listing.datagram_size()
  } else {
    result.size <= 92
  }

  claim is_reply(result, header, reply, fleet)

  var bytes: List<u8> = [version, reply.kind()]
  bytes.put_be32(header.id.courier)
  bytes.put_be64(header.id.number)
  bytes.put_be64(header.packet)
  match reply {
    :progress(received) => {
      bytes.put_be16(u16(received.first_missing))
      bytes.extend(window_bits(received))
    }
    :challenge(token) => bytes.put_be64(token)
    :finished(digest) => bytes.extend(digest)
    :refused(refusal) => bytes.push(refusal.code)
    :status(none) => bytes.grow_by(54, 0)
    :status(some(status)) => {
      bytes.push(status.state.code)
      bytes.push(status.take_number)
      bytes.put_be64(status.transfer)
      bytes.put_be64(status.newest_packet)
      bytes.put_be32(u32(status.photo.size))
      bytes.extend(status.photo.digest)
    }
    :listing(listing) => {
      bytes.push(listing.count)
      bytes.extend(encode_entries(listing.entries))
    }
  }

  fleet.sign(header.id.courier, bytes)
}

fn encode_entries(entries: [ListEntry]) -> List<u8> {
  claim has_entries(result, entries) and result.size == entries.sum(entry => entry.size())

  var bytes = List<u8>()
  for at, entry in entries {
    invariant has_entries(bytes, entries[..at])
    invariant bytes.size == entries[..at].sum(done => done.size())

    bytes.extend(entry.encode())
  }

  bytes
}

fn ListEntry.encode(self) -> List<u8> {
  claim is_entry(result, self) and result.size == @size()

  var bytes = List<u8>()
  bytes.put_be64(@transfer)
  bytes.put_be64(@newest_packet)
  bytes.put_be32(u32(@photo.size))
  bytes.extend(@photo.digest)
  if @label is some(Label { subject, take_number }) {
    bytes.extend([subject.stage.code, take_number, u8(subject.order.size)])
    bytes.extend(subject.order)
  } else {
    bytes.grow_by(3, 0)
  }

  bytes
}

// Has a bit for each piece from the first that's missing, starting with the first byte's lowest.
fn window_bits(received: Progress) -> [u8; progress.window / 8] {
  claim every at in 0..256 {
    has_bit(result, at) == received.has(received.first_missing + at)
  }

  var bits = [u8(0); progress.window / 8]
  for offset in 0..progress.window {
    invariant every at in 0..256 {
      has_bit(bits, at) == (at < offset and received.has(received.first_missing + at))
    }

    if received.has(received.first_missing + offset) { bits[offset / 8] |= 1 << (offset % 8) }
  }

  bits
}
