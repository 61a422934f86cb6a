// These tests run the real main on a simulated network, disk and clock.
import server/scenarios {
  checkpoint, power_loss, run_command, send_sigterm, set_disk_fault, start, wait,
}
import ./phone { Phone, photo_of, send }

with scenarios

fn with_server(scene: fn()) {
  scenarios.run(
    main,
    settings: ["--listen", "127.0.0.1:8090", "--couriers", "couriers", "--data", "data"],
    files: [("couriers", phone.couriers_file())],
    scene,
  )
}

// ## Opening

test "a transfer number stands for one photo, even after a power cut" {
  with_server(() => {
    var first = Phone { photo: photo_of(10) }, second = Phone { photo: photo_of(11) }
    expect send("wifi", first.open()) == :has([])

    power_loss()
    start([])
    expect send("wifi", second.open()) == :refused(2)
    expect send("wifi", first.open()) == :has([])

    second.courier = 8
    expect send("mobile", second.open()) == :has([])
  })
}

test "a photo has from 1 byte to 16 MiB" {
  with_server(() => {
    var rider = Phone { photo: [] }
    expect send("wifi", rider.open_with_size(0)) == :refused(3)
    expect send("wifi", rider.open_with_size((16 << 20) + 1)) == :refused(3)
    expect send("wifi", rider.open_with_size(16 << 20)) == :has([])
  })
}

test "a courier may have 100 unfinished uploads, whatever the others have" {
  with_server(() => {
    var rider = Phone { photo: photo_of(10) }
    for number in 1..=101 {
      rider.transfer = u64(number)
      expect (send("wifi", rider.open()) == :refused(4)) == (number == 101)
    }

    rider.courier = 8
    expect send("wifi", rider.open()) == :has([])
  })
}

test "a datagram that's forged or malformed gets no reply" {
  with_server(() => {
    var rider = Phone { photo: photo_of(10) }, stranger = Phone { courier: 9, photo: photo_of(10) }
    var forged = rider.open()
    forged[13] += 1
    for datagram in [
      forged,
      stranger.open(),
      rider.packet(0x01, [0; 35]),
      rider.packet(0x01, [0; 37]),
      rider.packet(0x84, [2]),
      ['S'],
    ] {
      expect send("wifi", datagram) == :nothing
    }
  })
}

// ## Pieces

test "pieces may come in any order, or twice" {
  with_server(() => {
    var rider = Phone { photo: photo_of(300 * 1024) }
    _ = send("wifi", rider.open())
    expect send("wifi", rider.piece(255)) == :has([255])
    expect send("wifi", rider.piece(1)) == :has([1, 255])
    expect send("wifi", rider.piece(0)) == :has([0, 1, 255])
    expect send("wifi", rider.piece(1)) == :has([0, 1, 255])
    expect send("wifi", rider.piece(257)) == :has([0, 1, 255, 257])
  })
}

test "a piece is refused if it isn't part of an open photo, or is beyond the window" {
  with_server(() => {
    var rider = Phone { photo: photo_of(2050) }
    expect send("wifi", rider.piece(0)) == :refused(1)
    _ = send("wifi", rider.open())
    for (index, size) in [(0, 1023), (0, 1025), (2, 1), (2, 1024), (3, 0), (3, 2), (65_535, 2)] {
      body = concat([u16(index).be_bytes(), photo_of(size)])
      expect send("wifi", rider.packet(0x02, body)) == :refused(5)
    }

    expect send("wifi", rider.piece(2)) == :has([2])

    var other = Phone { transfer: 43, photo: photo_of(300 * 1024) }
    _ = send("wifi", other.open())
    expect send("wifi", other.piece(256)) == :refused(5)
  })
}

test "a piece that can't be saved isn't acknowledged" {
  with_server(() => {
    var rider = Phone { photo: photo_of(5000) }
    _ = send("wifi", rider.open())
    set_disk_fault(:full)
    expect send("wifi", rider.piece(0)) == :nothing

    set_disk_fault(:ok)
    wait(5s)
    expect send("wifi", rider.piece(1)) == :has([1])
  })
}

// ## Starting and stopping

test "a bad file of keys stops the server from starting, and isn't logged" {
  scenarios.run(main, autostart: false, files: [("couriers", "7 c0ffee\n")], () => {
    result = run_command("--listen 127.0.0.1:8090 --couriers couriers --data data")
    expect result.exit_code == 2
    expect result.stderr.contains("line 1") and not result.stderr.contains("c0ffee")
  })
}

test "a shutdown doesn't wait for an upload" {
  with_server(() => {
    var rider = Phone { photo: photo_of(10) }
    _ = send("wifi", rider.open())
    since = checkpoint()
    send_sigterm()
    expect since.exit_codes() == [0] and checkpoint().at - since.at < 1000
  })
}
