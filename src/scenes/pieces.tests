// Which pieces are accepted and acknowledged.
import server/scenarios { set_disk_fault, wait }
import ../support/harness { plain_shot, with_server }
import ../support/phone { Phone, photo_of, send }

with scenarios

test "pieces may come in any order, or twice" {
  with_server(() => {
    var rider = Phone { photo: photo_of(300 * 1024) }
    _ = rider.join("wifi")
    expect send("wifi", rider.piece(255)) == :has([255])
    expect send("wifi", rider.piece(1)) == :has([1, 255])
    expect send("wifi", rider.piece(0)) == :has([0, 1, 255])
    expect send("wifi", rider.piece(1)) == :has([0, 1, 255])
    expect send("wifi", rider.piece(257)) == :has([0, 1, 255, 257])
  })
}

test "a piece is refused if it isn't part of an open photo, or is beyond the window" {
  with_server(() => {
    var rider = Phone { photo: photo_of(2050) }
    expect send("wifi", rider.piece(0)) == :refused(1)
    _ = rider.join("wifi")
    for (index, size) in [(0, 1023), (0, 1025), (2, 1), (2, 1024), (3, 0), (3, 2), (65_535, 2)] {
      body = concat([u16(index).be_bytes(), photo_of(size)])
      expect send("wifi", rider.packet(0x02, body)) == :refused(5)
    }

    expect send("wifi", rider.piece(2)) == :has([2])

    var other = Phone { transfer: 43, photo: photo_of(300 * 1024) }
    _ = other.join("wifi")
    expect send("wifi", other.piece(256)) == :refused(5)
  })
}

test "a piece that's too long is refused, unless its datagram is over 1,200 bytes" {
  with_server(() => {
    var rider = plain_shot(1, courier: 18)
    _ = rider.join("wifi")
    _ = send("wifi", rider.piece(0))
    longest = rider.packet(0x02, concat([[0, 1], photo_of(1160)]))
    expect longest.size == 1200 and send("wifi", longest) == :refused(5)
    expect send("wifi", rider.packet(0x02, concat([[0, 1], photo_of(1161)]))) == :nothing
    expect send("wifi", rider.piece(1)) == :has([0, 1])
  })
}

test "a piece that can't be saved isn't acknowledged" {
  with_server(() => {
    var rider = Phone { photo: photo_of(5000) }
    _ = rider.join("wifi")
    set_disk_fault(:full)
    expect send("wifi", rider.piece(0)) == :nothing

    set_disk_fault(:ok)
    wait(5s)
    expect send("wifi", rider.piece(1)) == :has([1])
  })
}
