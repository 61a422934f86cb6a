const key = "0b".repeat(32)

test "a file of keys may have comments and blank lines" {
  expect parse("# north\n7 {key}\n\n4294967295 {key}\n").keys.keys() == [7, 4_294_967_295]
}

test "a bad line is refused by its number" {
  line = each("7", "7 0b0b", "x {key}", "-1 {key}", "4294967296 {key}", "7 {key} x", "1 {key}")
  expect parse("1 {key}\n{line}\n") fails BadLine { number: 2 }
}

test "only the courier's own, undamaged datagram is verified" (bytes: List<u8>, at: u8, bit: u8) {
  fleet = parse("1 {key}\n2 {"0c".repeat(32)}")
  var datagram = fleet.sign(1, bytes)
  expect fleet.verify(1, datagram) == bytes[..]
  expect fleet.verify(2, datagram) is none
  expect fleet.verify(3, datagram) is none

  datagram[Int(at) % datagram.size] ^= 1 << (bit % 8)
  expect fleet.verify(1, datagram) is none
}
