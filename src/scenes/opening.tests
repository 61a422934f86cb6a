// Opening a transfer, and the datagrams that are ignored.
import server/scenarios { power_loss, start }
import ../support/harness { with_server }
import ../support/phone { Phone, photo_of, send }

with scenarios

test "a transfer number stands for one photo, even after a power cut" with scenarios {
  with_server(() => {
    var first = Phone { photo: photo_of(10) }, second = Phone { photo: photo_of(11) }
    expect first.join("wifi") == :has([])

    power_loss()
    start([])
    expect second.join("wifi") == :refused(2)
    expect first.join("wifi") == :has([])

    second.courier = 8
    expect second.join("mobile") == :has([])
  })
}

test "a photo has from 1 byte to 16 MiB" {
  with_server(() => {
    var rider = Phone { photo: [] }
    expect send("wifi", rider.open_with_size(0)) == :refused(3)
    expect send("wifi", rider.open_with_size((16 << 20) + 1)) == :refused(3)
    expect send("wifi", rider.open_with_size(16 << 20)) is :challenge(_)
  })
}

test "a courier may have 100 unfinished uploads, whatever the others have" {
  with_server(() => {
    var rider = Phone { photo: photo_of(10) }
    for number in 1..=101 {
      rider.transfer = u64(number)
      expect (rider.join("wifi") == :refused(4)) == (number == 101)
    }

    rider.courier = 8
    expect rider.join("wifi") == :has([])
  })
}

test "a datagram that's forged or malformed gets no reply" {
  with_server(() => {
    var rider = Phone { photo: photo_of(10) }, stranger = Phone { courier: 6, photo: photo_of(10) }
    var forged = rider.open()
    forged[13] += 1
    for datagram in [
      forged,
      stranger.open(),
      rider.packet(0x01, [0; 35]),
      rider.packet(0x01, [0; 37]),
      rider.packet(0x04, [1; 37]),
      rider.packet(0x05, []),
      rider.packet(0x06, []),
      rider.packet(0x06, [0; 7]),
      rider.packet(0x06, [0; 9]),
      rider.packet(0x84, [2]),
      ['S'],
    ] {
      expect send("wifi", datagram) == :nothing
    }
  })
}
