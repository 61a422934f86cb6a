// The record that lists the photos of each order.
import tasks
import server/scenarios {
  power_loss, read_file, read_file_bytes, remove_file, set_disk_fault, start, wait, write_file,
}
import ../support/harness {
  compact, expect_prompt_shutdown, finish, recorded_files, saved_history, shot, with_server,
}
import ../support/phone { dropoff, Phone, photo_of, pickup, send }

with scenarios

// Sends the last piece, and then asks until the photo is finished. Returns whether it was told so.
fn finish_and_check(edit rider: Phone, address: Str, tries: Int) -> Bool {
  _ = send(address, rider.piece(2))
  for _ in 0..tries {
    wait(30ms)
    if send(address, rider.ask()) == rider.status(2) {
      expect recorded_files().has("{rider.courier}/{rider.transfer}.photo*")
      return true
    }
  }

  false
}

// Has a photo of each stage for each courier, with all but its last piece in.
fn nearly_finished(couriers: [u32], stages: [u8]) -> List<Phone> {
  var riders = List<Phone>()
  for stage in stages {
    for courier in couriers {
      var rider = Phone { ..shot(u64(stage), 1, courier: courier), stage }
      _ = rider.join("wifi")
      for index in 0..2 { _ = send("wifi", rider.piece(u16(index))) }
      riders.push(rider)
    }
  }

  riders
}

test "an order's record lists its saved photos, from every courier" {
  with_server(() => {
    var first = shot(42, 1)
    _ = first.join("home")
    _ = send("home", first.piece(0))
    expect read_file("photos/orders/GF-1001.json") is none
    finish(edit first)
    expect read_file_bytes("photos/7/42.photo") == first.photo
    expect saved_history()[..2] == ["1 pieces, confirmed true", "2 pieces, confirmed true"]
    expect compact("photos/7/42.json") is some(saved)
      and saved.starts_with(`{"order":"GF-1001","stage":"dropoff","take":1,`)
    expect compact("photos/orders/GF-1001.json")
      == `{"order":"GF-1001","photos":[`
        + `{"courier":7,"stage":"dropoff","take":1,"file":"7/42.photo","latest":true}]}`

    var blurred = shot(43, 2), sharp = shot(44, 4)
    _ = blurred.join("wifi")
    _ = send("wifi", blurred.piece(0))
    _ = sharp.join("wifi")
    expect recorded_files() == ["7/42.photo*"]
    finish(edit sharp)
    expect recorded_files() == ["7/42.photo", "7/44.photo*"]

    var riders = [Phone { ..shot(46, 1), stage: pickup }, shot(42, 1, courier: 8), shot(47, 5)]
    for edit rider in riders { expect rider.join("wifi") == :has([]) }
    for edit rider in riders {
      _ = send("wifi", rider.piece(0))
      expect send("wifi", rider.piece(1)) == :has([0, 1])
    }

    for at in 0..2 { _ = scenarios.write_bytes("wifi", riders[at].piece(2), 0ms) }
    wait(1s)
    expect recorded_files() == ["7/46.photo*", "7/42.photo", "7/44.photo*", "8/42.photo*"]

    record = read_file("photos/orders/GF-1001.json")
    var plain = Phone { transfer: 50, photo: photo_of(2500) }
    finish(edit plain, "cafe")
    expect read_file("photos/orders/GF-1001.json") == record
  })
}

test "any order that's allowed has a record of its own" {
  with_server(() => {
    orders = ["A".repeat(32), "A", "A-", "-", "--", "NUL", "COM1", "7", "AZ09"]
    for at, order in orders {
      var rider = shot(u64(at), 1, order)
      finish(edit rider)
    }

    for at, order in orders { expect recorded_files(order) == ["7/{at}.photo*"] }
  })
}

test "a damaged photo isn't recorded, and an earlier take stays the latest" {
  with_server(() => {
    var good = shot(42, 1), riders = [shot(43, 2), shot(44, 1, "GF-1002")]
    finish(edit good)
    for edit rider in riders {
      _ = rider.join("wifi")
      rider.photo[0] += 1
      _ = rider.send_pieces("wifi")
      wait(1s)
      expect send("wifi", rider.piece(0)) == :refused(6)
    }

    expect recorded_files() == ["7/42.photo*"]
    expect read_file("photos/orders/GF-1002.json") is none
  })
}

test "a photo whose files are removed stays finished and in its record, and isn't written again" {
  with_server(() => {
    var first = shot(1, 255, "GF-8008", courier: 19)
    var second = Phone { ..shot(2, 1, "GF-8008", courier: 19), stage: pickup }
    finish(edit first)
    for file in ["19/1.photo", "19/1.json", "orders/GF-8008.json"] { remove_file("photos/{file}") }
    expect send("wifi", first.open()) == first.finished()

    finish(edit second)
    expect recorded_files("GF-8008") == ["19/2.photo*", "19/1.photo*"]
    expect read_file_bytes("photos/19/1.photo") is none and read_file("photos/19/1.json") is none
  })
}

// The second take's first retry comes before the first take's next one, if there's a long pause.
test "complete takes wait for a folder that can't be written, and are recorded in any order" {
  (blocked, pause) = (each("photos/7", "photos/orders"), each(0s, 40s))
  with_server(() => {
    write_file(blocked, "this is in the folder's way")
    var takes = [shot(42, 1, "GF-3003"), shot(43, 2, "GF-3003")]
    for edit rider in takes {
      wait(pause)
      _ = rider.join("wifi")
      expect rider.send_pieces("wifi") == :has([0, 1, 2])
    }

    for edit rider in takes { expect rider.join("wifi") == :has([0, 1, 2]) }
    expect send("wifi", takes[0].ask()) == takes[1].status(1, takes[1].last_packet)
    expect recorded_files("GF-3003") == []

    remove_file(blocked)
    wait(1m)
    for edit rider in takes { expect send("wifi", rider.open()) == rider.finished() }
    expect recorded_files("GF-3003") == ["7/42.photo", "7/43.photo*"]
  })
}

test "a folder of records that hangs holds up no plain photo, and no shutdown" {
  with_server(() => {
    var first = shot(9, 1)
    finish(edit first)
    set_disk_fault(:stalled("photos/orders"))
    var riders = [1, 2, 3, 4, 5].map(number => shot(u64(number), 1, "GF-{number}"))
    for edit rider in riders {
      _ = rider.join("wifi")
      _ = rider.send_pieces("wifi")
    }

    var plain = Phone { photo: photo_of(10) }
    finish(edit plain)
    for edit rider in riders { expect rider.join("wifi") == :has([0, 1, 2]) }

    expect_prompt_shutdown()
    set_disk_fault(:ok)
    start([])
    wait(1m)
    for edit rider in riders {
      expect send("wifi", rider.open()) == rider.finished()
      expect recorded_files("GF-{rider.transfer}") == ["7/{rider.transfer}.photo*"]
    }
  })
}

test "photos of one order that finish at once are all in its record" {
  with_server(() => {
    var riders = nearly_finished([7, 8, 9], [pickup, dropoff])
    simulate(only: [], () => tasks.each(edit riders, (at, rider) => {
      expect finish_and_check(edit rider, "mobile-{at}", tries: 100)
    }))

    wait(1s)
    expect recorded_files() == riders.map(rider => "{rider.courier}/{rider.transfer}.photo*")
  })
}

// Each of the first photo's syncs in turn is the slow one.
test "a record that's slow to write doesn't replace a newer one, even if its job is from before a restart" {
  (quick_syncs, restarts) = (each(0..16), each(false, true))
  with_server(() => {
    var riders = nearly_finished([7, 8], [dropoff])
    if restarts {
      write_file("photos/orders", "this is in the folder's way")
      _ = send("wifi", riders[0].piece(2))
      wait(500ms)
      scenarios.kill()
      start([])
      remove_file("photos/orders")
    }

    set_disk_fault(:slow(1s))
    _ = send("wifi", riders[0].piece(2))
    wait(1s * quick_syncs)
    set_disk_fault(:slow(10s), optional: true)
    wait(1s)
    set_disk_fault(:ok)
    _ = send("wifi", riders[1].piece(2))
    wait(1m)
    expect recorded_files() == ["7/2.photo*", "8/2.photo*"]
  })
}

// This runs many times, with a crash, a power cut or a bad disk at each write and sync in turn.
test "whatever fails, a record has every photo that's been called finished, and none that isn't saved" {
  with_server(() => {
    var riders = nearly_finished([7, 8], [dropoff])
    files: List<Text> = ["7/2.photo*", "8/2.photo*"]
    var told = [false, false]
    simulate(() => tasks.each(edit riders, (at, rider) => {
      _ = finish_and_check(edit rider, "mobile-{at}", tries: 10)
    }))

    for at in 0..2 {
      told[at] = send("cafe", riders[at].ask()) == riders[at].status(2)
    }

    power_loss()
    for at, rider in riders {
      if told[at] { expect recorded_files().has(files[at]) }
      if recorded_files().has(files[at]) {
        expect read_file_bytes("photos/{rider.courier}/2.photo") == rider.photo
      }
    }

    start([])
    for edit rider in riders { _ = send("late", rider.piece(2)) }
    wait(1m)
    expect recorded_files() == files
    for edit rider in riders { expect send("home", rider.open()) == rider.finished() }
  })
}
