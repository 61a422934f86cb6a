// Saving a complete photo and its history.
import io
import tasks
import server/scenarios {
  day, power_loss, read_file, read_file_bytes, remove_file, send_sigterm, set_disk_fault, start,
  wait, write_file,
}
import ../support/harness {
  expect_prompt_shutdown, finish, plain_shot, saved_history, send_together, shot, with_server,
}
import ../support/phone { Heard, listen, Phone, listen_to_all, photo_of, send }

with scenarios

test "a photo that came by two paths is saved whole, and its transfer stays finished" {
  size = each(1025, 2048)
  with_server(() => {
    var rider = Phone { photo: photo_of(size) }
    _ = rider.join("wifi")
    _ = send("wifi", rider.piece(1))
    expect read_file_bytes("photos/7/42.photo") is none
    _ = send("mobile", rider.piece(0))
    wait(1s)
    expect send("mobile", rider.open()) == rider.finished()
    expect read_file_bytes("photos/7/42.photo") == rider.photo

    remove_file("photos/7/42.photo")
    power_loss()
    start([])
    for datagram in [rider.open(), rider.piece(0), rider.piece(1)] {
      expect send("cafe", datagram) == rider.finished()
    }

    expect read_file_bytes("photos/7/42.photo") is none
    rider.photo[0] += 1
    expect send("cafe", rider.open()) == :refused(2)
  })
}

test "a photo comes with the history of its paths, from before a restart too" {
  with_server(() => {
    var rider = Phone { photo: photo_of(5000) }
    _ = rider.join("wifi")
    _ = send("wifi", rider.piece(0))
    _ = send("cafe", rider.piece(1))
    _ = listen("wifi")
    _ = send("wifi", rider.piece(1))
    _ = send("wifi", rider.piece(2))

    power_loss()
    start([])
    _ = rider.join("mobile")
    for index in 3..5 { _ = send("mobile", rider.piece(u16(index))) }

    wait(1s)
    expect saved_history() == [
      "2 pieces, confirmed true",
      "1 pieces, confirmed false",
      "2 pieces, confirmed true",
      "challenged 0",
      "confirmed 0",
      "challenged 1",
      "abandoned 1",
      "returned 0",
      "challenged 2",
      "confirmed 2",
    ]
  })
}

test "a phone that never answers a challenge still finishes, on a path that isn't confirmed" {
  with_server(() => {
    var rider = plain_shot(2, courier: 18)
    var datagrams: List<(Text, List<u8>)> = [("cafe", rider.open())]
    for index in 0..3 { datagrams.push(("cafe", rider.piece(u16(index)))) }
    send_together(datagrams)
    heard = listen_to_all("cafe")
    expect heard.size == 4 and heard[0] is :challenge(_) and heard.all(reply => reply == heard[0])

    wait(1s)
    expect send("cafe", rider.open()) == rider.finished()
    expect saved_history(18, transfer: 2) == ["3 pieces, confirmed false", "challenged 0"]
  })
}

test "a history ends when its photo is saved, though the phone moves while it waits for the record" {
  with_server(() => {
    io.make_folders("photos/orders/GF-9009.json")
    var rider = shot(3, 1, "GF-9009", courier: 19)
    _ = rider.join("wifi")
    _ = rider.send_pieces("wifi")
    wait(1s)
    expect read_file_bytes("photos/19/3.photo") == rider.photo
    expect send("mobile", rider.answer(send("mobile", rider.open()))) == :has([0, 1, 2])

    io.remove_tree("photos/orders/GF-9009.json")
    wait(1m)
    expect send("mobile", rider.open()) == rider.finished()
    expect saved_history(19, transfer: 3)
      == ["3 pieces, confirmed true", "challenged 0", "confirmed 0"]
  })
}

test "a second copy of a piece doesn't replace the first" {
  with_server(() => {
    var rider = Phone { photo: photo_of(1025) }
    _ = rider.join("wifi")
    _ = send("wifi", rider.piece(1))
    expect send("wifi", rider.packet(0x02, [0, 1, 0xff])) == :has([1])
    _ = send("wifi", rider.piece(0))
    wait(1s)
    expect read_file_bytes("photos/7/42.photo") == rider.photo
  })
}

test "a photo that doesn't match its digest isn't saved" {
  with_server(() => {
    var rider = Phone { photo: photo_of(1) }
    _ = rider.join("wifi")
    _ = send("wifi", rider.packet(0x02, [0, 0, 0xff]))
    wait(1s)
    expect send("wifi", rider.open()) == :refused(6)
    expect read_file_bytes("photos/7/42.photo") is none
  })
}

test "a photo that can't be written isn't finished until it is, and holds up no others" {
  with_server(() => {
    write_file("photos/7", "this is in the folder's way")
    var rider = Phone { photo: photo_of(1) }, other = Phone { courier: 8, photo: photo_of(2) }
    _ = rider.join("wifi")
    _ = send("wifi", rider.piece(0))
    _ = other.join("cafe")
    _ = send("cafe", other.piece(0))
    wait(1s)
    expect send("cafe", other.open()) == other.finished()
    wait(day * 5)
    expect rider.join("wifi") == :has([0])

    remove_file("photos/7")
    wait(1m)
    expect send("wifi", rider.open()) == rider.finished()
  })
}

test "a folder of photos that hangs holds up no acknowledgment, and no shutdown" {
  with_server(() => {
    var rider = Phone { photo: photo_of(1) }, other = Phone { courier: 8, photo: photo_of(5000) }
    _ = rider.join("wifi")
    set_disk_fault(:stalled("photos"))
    _ = send("wifi", rider.piece(0))
    for pause in [1s, 5m] {
      wait(pause)
      expect rider.join("wifi") == :has([0])
      expect other.join("cafe") is :has(_)
      expect send("cafe", other.piece(0)) == :has([0])
    }

    if each(false, true) {
      expect_prompt_shutdown()
      set_disk_fault(:ok)
      start([])
    }

    set_disk_fault(:ok)
    wait(1m)
    expect send("wifi", rider.open()) == rider.finished()
    expect read_file_bytes("photos/7/42.photo") == rider.photo
  })
}

test "a courier whose folder hangs leaves a place for another's photo" {
  with_server(() => {
    io.make_folders("photos/7")
    set_disk_fault(:stalled("photos/7"))
    for transfer in 0..5 {
      var rider = plain_shot(u64(transfer), courier: 7)
      _ = rider.join("wifi")
      _ = rider.send_pieces("wifi")
    }

    var other = plain_shot(0, courier: 8)
    finish(edit other, "cafe")
    expect read_file_bytes("photos/7/0.photo") is none
    set_disk_fault(:ok)
  })
}

type Backlog = completed_together | found_at_start

// Each photo that's being saved takes memory, and the replies wait behind its last change. That
// takes no time in a scene, so slow/backlog.py times it.
test "however many photos are waiting, and whoever's they are, they're saved a few at a time" {
  (count, couriers, backlog) = (each(5, 24), each(1, 2), each(Backlog.all))
  sync_time = 200ms
  with_server(() => {
    var riders = List.filled_by(count, at => {
      Phone { courier: u32(7 + at % couriers), transfer: u64(at), photo: photo_of(1) }
    })

    for edit rider in riders { _ = send("wifi", rider.open()) }
    if backlog is :found_at_start {
      set_disk_fault(:stalled("photos"))
    } else {
      set_disk_fault(:slow(sync_time))
    }

    for edit rider in riders { _ = scenarios.write_bytes("wifi", rider.piece(0), 1ms) }
    if backlog is :found_at_start {
      wait(1s)
      send_sigterm()
      set_disk_fault(:slow(sync_time))
      start([])
    }

    // A photo takes several syncs, so those that appear within one were being saved together.
    var saved = 0
    for _ in 0..200 {
      before = saved
      saved = riders.count(rider => {
        read_file_bytes("photos/{rider.courier}/{rider.transfer}.photo") is not none
      })

      expect saved - before <= if couriers == 1 { 3 } else { 4 }
      wait(sync_time)
    }

    expect saved == count
  })
}

// This runs many times, with a crash, a power cut or a bad disk at each write and sync in turn.
test "whatever fails while the phone moves, what it was told stays true" {
  with_server(() => {
    var rider = Phone { photo: photo_of(2050) }
    _ = rider.join("wifi")
    var told = List<Heard>()
    simulate(() => {
      told.push(send("wifi", rider.piece(2)))
      told.push(send("mobile", rider.piece(0)))
      told.push(rider.join("mobile"))
      told.push(send("mobile", rider.piece(1)))
      wait(200ms)
      told.push(send("mobile", rider.open()))
    })

    power_loss()
    start([])
    if read_file_bytes("photos/7/42.photo") is not none {
      expect read_file("photos/7/42.json") is not none
    }

    if told.has(rider.finished()) { expect read_file_bytes("photos/7/42.photo") == rider.photo }

    // The phone never sends an acknowledged piece again.
    for index in 0..3 {
      if not told.any(heard => heard is :has(pieces) and pieces.has(index)) {
        _ = send("cafe", rider.piece(u16(index)))
      }
    }

    wait(1m)
    expect send("late", rider.open()) == rider.finished()
    expect read_file_bytes("photos/7/42.photo") == rider.photo
  })
}

test "couriers who upload at once, under the same number, each get their own photo" {
  with_server(() => {
    photos = simulate(only: [], () => tasks.map([7, 8], courier => {
      var rider = Phone { courier: u32(courier), photo: photo_of(2000 + courier) }
      _ = rider.join("wifi-{courier}")
      _ = send("wifi-{courier}", rider.piece(1))
      _ = send("mobile-{courier}", rider.piece(0))
      rider.photo
    }))

    wait(1s)
    expect read_file_bytes("photos/7/42.photo") == photos[0]
    expect read_file_bytes("photos/8/42.photo") == photos[1]
  })
}
