// Asking for the highest take of an order and stage.
import server/scenarios { start, wait }
import ../support/harness { disk_changes, finish, shot, with_server }
import ../support/phone { listen, no_take, Phone, pickup, send }

with scenarios

test "an app that has lost its records asks, and carries on" {
  with_server(() => {
    var other = shot(42, 1, courier: 8), rider = shot(47, 5)
    finish(edit other)
    _ = rider.join("wifi")
    rider.last_packet = 899
    expect send("wifi", rider.piece(0)) == :has([0])
    scenarios.kill()
    start([])

    var lost = shot(0, 1)
    ask = lost.ask()
    scenarios.udp_connect_to("mobile", 8090)
    reply = scenarios.write_bytes("mobile", ask, 1s).bytes()
    expect reply.size == 92 and reply[2..22] == ask[2..22]
    expect listen("mobile") == :nothing
    expect send("mobile", ask) == rider.status(1, packet: 900)
    expect send("mobile", rider.answer(send("mobile", rider.open()))) == :has([0])

    expect send("cafe", other.ask()) == other.status(2)
    for unknown in [
      shot(47, 1, "GF-9999"),
      shot(47, 1, courier: 9),
      Phone { ..rider, stage: pickup },
    ] {
      var asker = copy unknown
      expect send("cafe", asker.ask()) == no_take
    }
  })
}

test "an ask isn't challenged, moves no replies, writes nothing and doesn't put off expiry" {
  with_server(() => {
    var rider = shot(42, 1)
    _ = rider.join("wifi")
    late = rider.piece(0)
    before = disk_changes()
    for address in ["cafe", "wifi"] {
      expect send(address, rider.ask()) == rider.status(1, packet: 2)
      expect listen("cafe") == :nothing and listen("wifi") == :nothing
    }

    expect disk_changes() == before
    expect send("wifi", late) == :has([0])

    wait(71h, jumps: 5)
    expect send("wifi", rider.ask()) == rider.status(1, packet: 3)
    wait(2h, jumps: 5)
    expect send("wifi", rider.ask()) == rider.status(4)
  })
}
