// Dropping the uploads that have been abandoned.
import server/scenarios { wait }
import ../support/harness { with_server }
import ../support/phone { Phone, photo_of, send }

with scenarios

test "an upload lasts for three days after each new packet, and a replay doesn't prolong it" {
  with_server(() => {
    var rider = Phone { photo: photo_of(5000) }
    _ = rider.join("wifi")
    replayed = rider.piece(0)
    _ = send("wifi", replayed)
    for address in ["mobile", "cafe"] {
      wait(71h, jumps: 5)
      expect rider.join(address) == :has([0])
    }

    wait(71h, jumps: 5)
    expect send("wifi", replayed) == :nothing
    wait(2h, jumps: 5)
    expect send("wifi", rider.open()) == :refused(7)
  })
}

test "an upload that has ended no longer counts against its courier" {
  with_server(() => {
    var rider = Phone { photo: photo_of(10) }
    for number in 1..=100 {
      rider.transfer = u64(number)
      _ = send("wifi", rider.open())
    }

    _ = send("wifi", rider.piece(0))
    wait(1s)
    rider.transfer = 101
    expect rider.join("wifi") == :has([])
    rider.transfer = 102
    expect rider.join("wifi") == :refused(4)
    wait(73h, jumps: 5)
    expect rider.join("wifi") == :has([])
  })
}
