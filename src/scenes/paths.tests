// Where the replies go as a phone changes its address.
import server/scenarios { power_loss, set_disk_fault, start, wait }
import ../support/harness { disk_changes, send_together, with_server }
import ../support/phone { listen, listen_to_all, Phone, photo_of, send }

with scenarios

test "pieces are accepted from a new address, whose replies wait for its answer" {
  with_server(() => {
    var rider = Phone { photo: photo_of(9000) }
    _ = rider.join("wifi")
    expect send("wifi", rider.piece(0)) == :has([0])

    challenge = send("mobile", rider.piece(1))
    expect listen("wifi") == :has([0, 1])
    expect listen("mobile") == :nothing

    expect send("mobile", rider.answer(challenge)) == :has([0, 1])
    expect send("mobile", rider.piece(2)) == :has([0, 1, 2])
    expect listen("wifi") == :nothing
  })
}

test "a late piece from the old address is kept, and acknowledged on the new path" {
  with_server(() => {
    var rider = Phone { photo: photo_of(9000) }
    _ = rider.join("wifi")
    late = rider.piece(0)
    _ = rider.join("mobile")
    _ = listen("wifi")

    expect send("wifi", late) == :nothing
    expect listen("mobile") == :has([0])

    // A new packet from there is the phone itself, coming back.
    expect send("wifi", rider.piece(1)) == :has([0, 1])
    expect listen("mobile") == :nothing
  })
}

test "a packet that was late before a restart is late after it" {
  with_server(() => {
    var rider = Phone { photo: photo_of(9000) }
    _ = rider.join("wifi")
    late = rider.piece(0)
    _ = rider.join("mobile")
    _ = listen("wifi")

    power_loss()
    start([])
    expect send("wifi", late) == :nothing
    expect send("mobile", rider.answer(send("mobile", rider.piece(1)))) == :has([0, 1])
  })
}

test "a packet that can't be saved doesn't move the path, and is still new afterward" {
  with_server(() => {
    var rider = Phone { photo: photo_of(9000) }
    _ = rider.join("wifi")
    answer = rider.answer(send("mobile", rider.open()))
    _ = listen("wifi")
    set_disk_fault(:full)
    expect send("mobile", answer) == :nothing

    set_disk_fault(:ok)
    wait(3s)
    expect send("cafe", answer) is :challenge(_)
    expect listen("wifi") == :has([])
    expect listen("mobile") == :nothing
  })
}

test "a forged address gets one challenge for each new packet, and nothing more" {
  with_server(() => {
    var rider = Phone { photo: photo_of(9000) }
    _ = rider.join("wifi")
    stolen = rider.piece(0)
    expect send("victim", stolen) is :challenge(_)
    expect send("victim", stolen) == :nothing
    expect send("victim", rider.answer(:challenge([0; 8]))) is :challenge(_)
    wait(1m)
    expect listen("victim") == :nothing
  })
}

test "a copy of a packet, which anyone can send, is acknowledged without a write to the disk" {
  with_server(() => {
    var rider = Phone { photo: photo_of(9000) }
    _ = rider.join("wifi")
    stolen = rider.piece(0)
    _ = send("wifi", stolen)

    before = disk_changes()
    expect send("thief", stolen) == :nothing
    expect listen("wifi") == :has([0])
    expect disk_changes() == before
  })
}

test "each trial has a token of its own" {
  with_server(() => {
    var rider = Phone { photo: photo_of(9000) }
    first = send("wifi", rider.open())
    second = send("victim", rider.answer(first))
    expect second is :challenge(_) and second != first
  })
}

test "requests that share a batch each get their own reply, and their transfer gets one acknowledgment" {
  with_server(() => {
    var rider = Phone { photo: photo_of(9000) }
    _ = rider.join("wifi")
    stolen = rider.piece(0)
    send_together([
      ("victim", stolen),
      ("victim", stolen),
      ("thief", rider.piece(1)),
      ("stray", rider.packet(0x02, [0, 2])),
      ("thief", stolen),
    ])

    [:challenge(victims)] = listen_to_all("victim")[..] else panic("it should get one challenge")
    [:challenge(thiefs)] = listen_to_all("thief")[..] else panic("it should get one challenge")
    expect victims != thiefs
    expect listen_to_all("stray") == [:refused(5)]
    expect listen_to_all("wifi") == [:has([0, 1])]
  })
}

test "pieces that arrive during a slow sync wait for it, even a bad one, and are then answered together" {
  with_server(() => {
    var rider = Phone { photo: photo_of(9000) }, other = Phone { courier: 8, photo: photo_of(10) }
    _ = rider.join("wifi")
    set_disk_fault(:slow(3s))
    expect send("cafe", other.open()) == :nothing
    for index in 0..2 { expect send("mobile", rider.piece(u16(index))) == :nothing }
    expect send("stray", rider.packet(0x02, [0, 2])) == :nothing

    set_disk_fault(:ok)
    wait(10s)
    expect listen_to_all("mobile")[..] is [:challenge(_), :challenge(_)]
    expect listen_to_all("stray") == [:refused(5)]
    expect listen_to_all("wifi") == [:has([0, 1])]
  })
}
