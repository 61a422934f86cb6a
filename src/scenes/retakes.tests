// What a higher take does to the earlier ones.
import server/scenarios { power_loss, remove_file, start, wait, write_file }
import ../support/harness { disk_changes, finish, send_together, shot, with_server }
import ../support/phone { no_take, Phone, photo_of, send }

with scenarios

test "a retake ends the take that's incomplete, and no lower take is accepted afterward" {
  with_server(() => {
    var blurred = shot(43, 2), sharp = shot(44, 4)
    late = blurred.open()
    _ = blurred.join("wifi")
    expect send("wifi", blurred.piece(0)) == :has([0])
    expect sharp.join("wifi") == :has([])

    power_loss()
    start([])
    for datagram in [late, blurred.open(), blurred.piece(1), blurred.answer(:challenge([0; 8]))] {
      expect send("wifi", datagram) == :refused(9)
    }

    blurred.take_number = 5
    expect send("wifi", blurred.open()) == :refused(2)
    for take_number in [3, 4] {
      var lower = shot(45, u8(take_number))
      expect send("wifi", lower.open()) == :refused(9)
      expect send("wifi", lower.piece(0)) == :refused(1)
    }

    finish(edit sharp)
  })
}

// A scene can't see the rows of a table on disk, so state.tests checks what that change does.
test "a retake is followed by a change of its own, which removes the earlier take's pieces" {
  with_server(() => {
    var changes = List<Int>()
    for number in 1..=2 {
      var rider = shot(u64(number), u8(number))
      before = disk_changes()
      _ = send("wifi", rider.open())
      wait(1s)
      changes.push(disk_changes() - before)
      _ = send("wifi", rider.piece(0))
    }

    expect changes[1] > changes[0]
  })
}

test "a take is remembered, however it ended" {
  (state, ending) = each((u8(2), shot(42, 3).finished()), (3, :refused(6)), (4, :refused(7)))
  with_server(() => {
    var first = shot(42, 3), again = shot(43, 3), next = shot(43, 4)
    _ = first.join("wifi")
    if ending is :refused(6) { _ = send("wifi", first.packet(0x02, [0; 1026])) }
    if ending is not :refused(7) { _ = first.send_pieces("wifi") }
    wait(73h, jumps: 5)
    power_loss()
    start([])
    expect send("wifi", again.open()) == :refused(9)
    expect send("wifi", again.ask()) == first.status(state)
    expect next.join("wifi") == :has([])
    expect send("wifi", first.open()) == ending
  })
}

test "no take can follow take 255" {
  with_server(() => {
    var last = shot(1, 255, "GF-8008", courier: 19), again = shot(2, 255, "GF-8008", courier: 19)
    finish(edit last)
    expect send("wifi", again.open()) == :refused(9)
  })
}

test "a retake frees a place only if it ends an upload, and a refused one changes nothing" {
  with_server(() => {
    var first = shot(1, 1, "GF-2002", courier: 9), second = shot(101, 2, "GF-2002", courier: 9)
    _ = first.join("wifi")
    for number in 2..=100 {
      var plain = Phone { courier: 9, transfer: u64(number), photo: photo_of(10) }
      _ = send("cafe", plain.open())
    }

    expect send("wifi", second.open_with_size(0)) == :refused(3)
    expect send("wifi", first.piece(0)) == :has([0])
    expect second.join("wifi") == :has([])

    var other = shot(102, 1, "GF-2003", courier: 9), lower = shot(102, 1, "GF-2002", courier: 9)
    expect send("wifi", other.open()) == :refused(4)
    expect send("wifi", other.ask()) == no_take
    expect send("wifi", lower.open()) == :refused(9)
    expect send("wifi", lower.open_with_size(0)) == :refused(3)

    // This one is complete, so it keeps its place until it has been saved.
    write_file("photos/9", "this is in the folder's way")
    expect second.send_pieces("wifi") == :has([0, 1, 2])
    var third = shot(103, 3, "GF-2002", courier: 9)
    expect send("wifi", third.open()) == :refused(4)

    remove_file("photos/9")
    wait(1m)
    expect send("wifi", second.open()) == second.finished()
    expect third.join("wifi") == :has([])
  })
}

test "takes that share a batch end each other, unless they're complete by then" {
  with_server(() => {
    var takes = [1, 2, 3, 4].map(number => shot(u64(number), u8(number)))
    _ = takes[0].join("wifi")

    var datagrams = List<(Text, List<u8>)>()
    for at, piece_count in [3, 2, 3, 0] {
      datagrams.push(("wifi", takes[at].open()))
      for index in 0..piece_count { datagrams.push(("wifi", takes[at].piece(u16(index)))) }
    }

    send_together(datagrams)
    expect send("mobile", takes[0].open()) == takes[0].finished()
    expect send("mobile", takes[1].open()) == :refused(9)
    expect send("mobile", takes[2].open()) == takes[2].finished()
    expect takes[3].join("mobile") == :has([])
  })
}
