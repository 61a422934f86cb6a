// These tests run the real main on a simulated network, disk and clock.
import server/scenarios {
  checkpoint, power_loss, run_command, send_sigterm, set_disk_fault, start, wait,
}
import ./phone { listen, Phone, photo_of, send }

with scenarios

fn with_server(scene: fn()) {
  scenarios.run(
    main,
    settings: ["--listen", "127.0.0.1:8090", "--couriers", "couriers", "--data", "data"],
    files: [("couriers", phone.couriers_file())],
    scene,
  )
}

// ## Opening

test "a transfer number stands for one photo, even after a power cut" {
  with_server(() => {
    var first = Phone { photo: photo_of(10) }, second = Phone { photo: photo_of(11) }
    expect first.join("wifi") == :has([])

    power_loss()
    start([])
    expect second.join("wifi") == :refused(2)
    expect first.join("wifi") == :has([])

    second.courier = 8
    expect second.join("mobile") == :has([])
  })
}

test "a photo has from 1 byte to 16 MiB" {
  with_server(() => {
    var rider = Phone { photo: [] }
    expect send("wifi", rider.open_with_size(0)) == :refused(3)
    expect send("wifi", rider.open_with_size((16 << 20) + 1)) == :refused(3)
    expect send("wifi", rider.open_with_size(16 << 20)) is :challenge(_)
  })
}

test "a courier may have 100 unfinished uploads, whatever the others have" {
  with_server(() => {
    var rider = Phone { photo: photo_of(10) }
    for number in 1..=101 {
      rider.transfer = u64(number)
      expect (rider.join("wifi") == :refused(4)) == (number == 101)
    }

    rider.courier = 8
    expect rider.join("wifi") == :has([])
  })
}

test "a datagram that's forged or malformed gets no reply" {
  with_server(() => {
    var rider = Phone { photo: photo_of(10) }, stranger = Phone { courier: 9, photo: photo_of(10) }
    var forged = rider.open()
    forged[13] += 1
    for datagram in [
      forged,
      stranger.open(),
      rider.packet(0x01, [0; 35]),
      rider.packet(0x01, [0; 37]),
      rider.packet(0x84, [2]),
      ['S'],
    ] {
      expect send("wifi", datagram) == :nothing
    }
  })
}

// ## Pieces

test "pieces may come in any order, or twice" {
  with_server(() => {
    var rider = Phone { photo: photo_of(300 * 1024) }
    _ = rider.join("wifi")
    expect send("wifi", rider.piece(255)) == :has([255])
    expect send("wifi", rider.piece(1)) == :has([1, 255])
    expect send("wifi", rider.piece(0)) == :has([0, 1, 255])
    expect send("wifi", rider.piece(1)) == :has([0, 1, 255])
    expect send("wifi", rider.piece(257)) == :has([0, 1, 255, 257])
  })
}

test "a piece is refused if it isn't part of an open photo, or is beyond the window" {
  with_server(() => {
    var rider = Phone { photo: photo_of(2050) }
    expect send("wifi", rider.piece(0)) == :refused(1)
    _ = rider.join("wifi")
    for (index, size) in [(0, 1023), (0, 1025), (2, 1), (2, 1024), (3, 0), (3, 2), (65_535, 2)] {
      body = concat([u16(index).be_bytes(), photo_of(size)])
      expect send("wifi", rider.packet(0x02, body)) == :refused(5)
    }

    expect send("wifi", rider.piece(2)) == :has([2])

    var other = Phone { transfer: 43, photo: photo_of(300 * 1024) }
    _ = other.join("wifi")
    expect send("wifi", other.piece(256)) == :refused(5)
  })
}

test "a piece that can't be saved isn't acknowledged" {
  with_server(() => {
    var rider = Phone { photo: photo_of(5000) }
    _ = rider.join("wifi")
    set_disk_fault(:full)
    expect send("wifi", rider.piece(0)) == :nothing

    set_disk_fault(:ok)
    wait(5s)
    expect send("wifi", rider.piece(1)) == :has([1])
  })
}

// ## Paths

test "pieces are accepted from a new address, whose replies wait for its answer" {
  with_server(() => {
    var rider = Phone { photo: photo_of(9000) }
    _ = rider.join("wifi")
    expect send("wifi", rider.piece(0)) == :has([0])

    challenge = send("mobile", rider.piece(1))
    expect listen("wifi") == :has([0, 1])
    expect listen("mobile") == :nothing

    expect send("mobile", rider.answer(challenge)) == :has([0, 1])
    expect send("mobile", rider.piece(2)) == :has([0, 1, 2])
    expect listen("wifi") == :nothing
  })
}

test "a late piece from the old address is kept, and acknowledged on the new path" {
  with_server(() => {
    var rider = Phone { photo: photo_of(9000) }
    _ = rider.join("wifi")
    late = rider.piece(0)
    _ = rider.join("mobile")
    _ = listen("wifi")

    expect send("wifi", late) == :nothing
    expect listen("mobile") == :has([0])

    // A new packet from there is the phone itself, coming back.
    expect send("wifi", rider.piece(1)) == :has([0, 1])
    expect listen("mobile") == :nothing
  })
}

test "a packet that was late before a restart is late after it" {
  with_server(() => {
    var rider = Phone { photo: photo_of(9000) }
    _ = rider.join("wifi")
    late = rider.piece(0)
    _ = rider.join("mobile")
    _ = listen("wifi")

    power_loss()
    start([])
    expect send("wifi", late) == :nothing
    expect send("mobile", rider.answer(send("mobile", rider.piece(1)))) == :has([0, 1])
  })
}

test "a forged address gets one challenge for each new packet, and nothing more" {
  with_server(() => {
    var rider = Phone { photo: photo_of(9000) }
    _ = rider.join("wifi")
    stolen = rider.piece(0)
    expect send("victim", stolen) is :challenge(_)
    expect send("victim", stolen) == :nothing
    expect send("victim", rider.answer(:challenge([0; 8]))) is :challenge(_)
    wait(1m)
    expect listen("victim") == :nothing
  })
}

test "each trial has a token of its own" {
  with_server(() => {
    var rider = Phone { photo: photo_of(9000) }
    first = send("wifi", rider.open())
    second = send("victim", rider.answer(first))
    expect second is :challenge(_) and second != first
  })
}

// ## Starting and stopping

test "a bad file of keys stops the server from starting, and isn't logged" {
  scenarios.run(main, autostart: false, files: [("couriers", "7 c0ffee\n")], () => {
    result = run_command("--listen 127.0.0.1:8090 --couriers couriers --data data")
    expect result.exit_code == 2
    expect result.stderr.contains("line 1") and not result.stderr.contains("c0ffee")
  })
}

test "a shutdown doesn't wait for an upload" {
  with_server(() => {
    var rider = Phone { photo: photo_of(10) }
    _ = rider.join("wifi")
    since = checkpoint()
    send_sigterm()
    expect since.exit_codes() == [0] and checkpoint().at - since.at < 1000
  })
}
