// These tests run the real main on a simulated network, disk and clock.
import server/scenarios { checkpoint, power_loss, run_command, send_sigterm, start }
import ./phone { Phone, photo_of, send }

with scenarios

fn with_server(scene: fn()) {
  scenarios.run(
    main,
    settings: ["--listen", "127.0.0.1:8090", "--couriers", "couriers", "--data", "data"],
    files: [("couriers", phone.couriers_file())],
    scene,
  )
}

// ## Opening

test "a transfer number stands for one photo, even after a power cut" {
  with_server(() => {
    var first = Phone { photo: photo_of(10) }, second = Phone { photo: photo_of(11) }
    expect send("wifi", first.open()) == :opened

    power_loss()
    start([])
    expect send("wifi", second.open()) == :refused(2)
    expect send("wifi", first.open()) == :opened

    second.courier = 8
    expect send("mobile", second.open()) == :opened
  })
}

test "a photo has from 1 byte to 16 MiB" {
  with_server(() => {
    var rider = Phone { photo: [] }
    expect send("wifi", rider.open_with_size(0)) == :refused(3)
    expect send("wifi", rider.open_with_size((16 << 20) + 1)) == :refused(3)
    expect send("wifi", rider.open_with_size(16 << 20)) == :opened
  })
}

test "a courier may have 100 unfinished uploads, whatever the others have" {
  with_server(() => {
    var rider = Phone { photo: photo_of(10) }
    for number in 1..=101 {
      rider.transfer = u64(number)
      expect (send("wifi", rider.open()) == :refused(4)) == (number == 101)
    }

    rider.courier = 8
    expect send("wifi", rider.open()) == :opened
  })
}

test "a datagram that's forged or malformed gets no reply" {
  with_server(() => {
    var rider = Phone { photo: photo_of(10) }, stranger = Phone { courier: 9, photo: photo_of(10) }
    var forged = rider.open()
    forged[13] += 1
    for datagram in [
      forged,
      stranger.open(),
      rider.packet(0x01, [0; 35]),
      rider.packet(0x01, [0; 37]),
      rider.packet(0x84, [2]),
      ['S'],
    ] {
      expect send("wifi", datagram) == :nothing
    }
  })
}

// ## Starting and stopping

test "a bad file of keys stops the server from starting, and isn't logged" {
  scenarios.run(main, autostart: false, files: [("couriers", "7 c0ffee\n")], () => {
    result = run_command("--listen 127.0.0.1:8090 --couriers couriers --data data")
    expect result.exit_code == 2
    expect result.stderr.contains("line 1") and not result.stderr.contains("c0ffee")
  })
}

test "a shutdown doesn't wait for an upload" {
  with_server(() => {
    var rider = Phone { photo: photo_of(10) }
    _ = send("wifi", rider.open())
    since = checkpoint()
    send_sigterm()
    expect since.exit_codes() == [0] and checkpoint().at - since.at < 1000
  })
}
