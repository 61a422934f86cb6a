// The couriers' keys. Every datagram, in either direction, ends with a tag that's made with one.
import codec
import sha256
import ./transfer { CourierId }

pub const tag_size = 16
const key_size = 32

pub type Couriers { keys: Map<CourierId, List<u8>> }

pub data BadLine { number: Int }

// It leaves out the line itself, which may hold a key.
BadLine is Shown {
  fn text(self) -> LogLine {
    "line {@number} isn't a new courier's number and a key of 64 hex digits"
  }
}

// Reads lines of the form `NUMBER KEY`. Blank lines, and those that begin with #, are skipped.
pub fn parse(text: Str) -> Couriers {
  var keys = Map<CourierId, List<u8>>()
  for index, line in text.lines() {
    if line.is_blank() or line.starts_with("#") { continue }
    (courier, key) = parse_line(line) else fail BadLine { number: index + 1 }
    if keys.has(courier) { fail BadLine { number: index + 1 } }
    keys[courier] = key
  }

  Couriers { keys }
}

fn parse_line(line: Str) -> (CourierId, List<u8>)? {
  [number, hex] = line.words().list()[..] else return none
  key = try codec.from_hex(hex)
  if key.size != key_size { return none }
  (try u32.of(try number.parse_digits(10)), key)
}

// Whether the datagram ends with the first half of the HMAC of the rest, under this courier's key.
pub spec fn Couriers.is_signed_by(self, courier: CourierId, datagram: [u8]) -> Bool {
  16 <= datagram.size <= 1 << 48
    and @keys.get(courier) is some(key)
    and datagram[datagram.size - 16..]
      == sha256.hmac_bytes(key, datagram[..datagram.size - 16])[..16]
}

// Returns what comes before the datagram's tag, or none if this courier didn't sign it.
pub fn Couriers.verify(self, courier: CourierId, datagram: [u8]) -> [u8]? {
  claim (result is not none) == @is_signed_by(courier, datagram)
  claim if result is some(signed) { signed == datagram[..datagram.size - 16] }

  if datagram.size < tag_size { return none }
  signed = datagram[..datagram.size - tag_size]
  expected = sha256.hmac_bytes(try @keys.get(courier), signed)
  if sha256.constant_time_eq(expected[..tag_size], datagram[signed.size..]) { signed } else { none }
}

pub fn Couriers.sign(self, courier: CourierId, take bytes: List<u8>) -> List<u8> {
  claim @is_signed_by(courier, result) and result[..result.size - 16] == old bytes

  key = @keys.get(courier) else panic("only a courier whose tag was verified gets a reply")
  tag = sha256.hmac_bytes(key, bytes)
  bytes.extend(tag[..tag_size])
  bytes
}
