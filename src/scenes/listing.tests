// Listing the uploads that a courier has yet to finish.
import tasks
import server/scenarios { remove_file, set_disk_fault, start, wait, write_file }
import ../support/harness {
  disk_changes, finish, finish_into_a_file, list_from, plain_shot, replies_to_batch, shot,
  table_file, with_server,
}
import ../support/phone { listen, listen_to_all, listing, Phone, photo_of, pickup, send }

with scenarios

// Expects one reply, which echoes the request's numbers. Returns its size.
fn reply_size(address: Str, request: [u8]) -> Int {
  scenarios.udp_connect_to(address, 8090)
  reply = scenarios.write_bytes(address, request, 1s).bytes()
  expect reply[2..22] == request[2..22]
  expect listen(address) == :nothing
  reply.size
}

// Returns two uploads that have no confirmed address. Their list is too large for one that isn't.
fn two_uploads() -> List<Phone> {
  var riders = [plain_shot(1), plain_shot(2)]
  for edit rider in riders { _ = send("elsewhere", rider.open()) }
  riders
}

// Goes on from each last entry, and returns the transfer numbers. The uploads have to be plain.
fn list_all(address: Str) -> List<u64> {
  var numbers = List<u64>()
  loop {
    :listing(body) = list_from(address, numbers.last().map(last => last + 1) else 0)
      else panic("a list gets a reply")
    for entry in body[1..].chunks(55) { numbers.push(entry.be64(0) else panic("it has a number")) }
    if body[0] == body.size / 55 { return numbers }
  }
}

test "a courier who has no uploads gets an empty list" {
  with_server(() => {
    var lost = Phone { ..plain_shot(5), last_packet: 5 }
    request = lost.list()
    expect reply_size("wifi", request) == 39
    expect send("wifi", request) == :listing([0])
  })
}

test "a list describes an upload, whatever its own numbers are" {
  with_server(() => {
    var rider = Phone { ..shot(300, 2, "GF-4004", courier: 10), stage: pickup, last_packet: 48 }
    var ended = plain_shot(20)
    finish(edit ended)
    expect rider.join("wifi") == :has([]) and rider.last_packet == 50
    for transfer in [u64(300), 20, u64.max_value()] {
      var lost = Phone { ..plain_shot(transfer), last_packet: 998 }
      request = lost.list()
      expect reply_size("mobile", request) == 101
      expect send("mobile", request) == listing(1, [rider])
    }

    expect list_from("mobile", 300) == listing(1, [rider])
    expect list_from("mobile", 301) == listing(0, [])
    expect send("wifi", rider.piece(0)) == :has([0])
  })
}

test "a list isn't challenged, moves no replies, writes nothing and doesn't put off expiry" {
  with_server(() => {
    var rider = plain_shot(42)
    _ = rider.join("wifi")
    var lost = Phone { ..rider, last_packet: 900 }
    before = disk_changes()
    for address in ["cafe", "wifi"] {
      expect send(address, lost.list()) == listing(1, [rider])
      expect listen("cafe") == :nothing and listen("wifi") == :nothing
    }

    expect disk_changes() == before
    expect send("wifi", rider.piece(0)) == :has([0])

    wait(71h, jumps: 5)
    expect send("wifi", lost.list()) == listing(1, [rider])
    wait(2h, jumps: 5)
    expect send("wifi", lost.list()) == listing(0, [])
  })
}

test "an upload that has all its pieces is listed until it has ended" {
  blocked = each("photos/10", "photos/orders")
  with_server(() => {
    write_file(blocked, "this is in the folder's way")
    var rider = shot(301, 3, "GF-4004", courier: 10)
    _ = rider.join("wifi")
    expect rider.send_pieces("wifi") == :has([0, 1, 2])
    wait(1s)
    expect list_from("wifi") == listing(1, [rider])

    remove_file(blocked)
    wait(1m)
    expect send("wifi", rider.open()) == rider.finished()
    expect list_from("wifi") == listing(0, [])
  })
}

test "an app that has lost its records lists, and carries on, even after a kill" {
  with_server(() => {
    var rider = plain_shot(u64.max_value())
    _ = rider.join("wifi")
    scenarios.kill()
    start([])

    var lost = plain_shot(0)
    expect reply_size("mobile", lost.list()) == 94
    expect list_from("mobile") == listing(1, [rider])
    expect list_from("mobile", u64.max_value()) == listing(1, [rider])
    expect send("mobile", rider.answer(send("mobile", rider.open()))) == :has([])
    finish(edit rider, "mobile")
    expect list_from("mobile") == listing(0, [])
  })
}

// The smallest two entries don't fit in three times a list's 46 bytes, and the largest one does.
test "an unconfirmed address gets the whole count, and one entry at a time" {
  order = each(none, some(copy "Z".repeat(32).bytes))
  with_server(() => {
    var riders = [1, 2].map(number => {
      Phone { ..plain_shot(u64(number)), order, stage: u8(number) }
    })

    for edit rider in riders { _ = rider.join("wifi") }
    var lost = plain_shot(0)
    request = lost.list()
    expect reply_size("victim", request) <= 3 * request.size
    expect list_from("victim") == listing(2, riders[..1])
    expect list_from("victim", 2) == listing(1, riders[1..])
  })
}

test "a confirmed address gets its own courier's uploads, lowest first, and none that has ended" {
  with_server(() => {
    var take_2 = Phone { ..shot(300, 2, "GF-4004", courier: 10), stage: pickup }
    var highest = plain_shot(u64.max_value()), lowest = plain_shot(20), lost = plain_shot(0)
    _ = take_2.join("wifi")
    _ = highest.join("wifi")
    _ = lowest.join("wifi")
    expect reply_size("wifi", lost.list()) == 211
    expect list_from("wifi") == listing(3, [lowest, take_2, highest])
    expect reply_size("wifi", lost.list(21)) == 156
    expect list_from("wifi", 21) == listing(2, [take_2, highest])

    var other = plain_shot(25, courier: 11)
    var take_3 = Phone { ..shot(301, 3, "GF-4004", courier: 10), stage: pickup }
    _ = other.join("wifi")
    finish(edit lowest)
    _ = take_3.join("wifi")
    expect list_from("wifi") == listing(2, [take_3, highest])
    expect list_from("wifi", courier: 11) == listing(1, [other])
  })
}

test "100 uploads are listed 12 at a time, even with the longest orders" {
  with_server(() => {
    var riders = List.filled_by(100, at => shot(u64(3 * at), 1, at.zero_pad(32), courier: 9))
    for at in reverse 0..100 { _ = send("cafe", riders[at].open()) }

    // The upload that confirms the address isn't in the later replies.
    expect riders[0].join("wifi") == :has([])
    var lowest: u64 = 0
    for count in [100, 88, 76, 64, 52, 40, 28, 16, 4] {
      entries = riders[100 - count..].first_items(12)
      expect list_from("wifi", lowest, courier: 9) == listing(count, entries)
      lowest = entries[entries.size - 1].transfer + 1
    }
  })
}

test "a list is whole only on its courier's current and previous paths" {
  with_server(() => {
    var riders = two_uploads(), other = plain_shot(1, courier: each(u32(9), 11))
    _ = other.join("neighbor")
    for address in ["home", "wifi", "mobile"] { _ = riders[1].join(address) }
    expect send("cafe", riders[1].open()) is :challenge(_)
    for address in ["home", "wifi", "mobile"] { _ = listen_to_all(address) }

    for address in ["wifi", "mobile"] { expect list_from(address) == listing(2, riders) }
    for address in ["neighbor", "home", "cafe"] {
      expect list_from(address) == listing(2, riders[..1])
    }
  })
}

type Lapse = silence | restart | finishing

test "a list is cut short once its address is no longer confirmed, however often it has listed" {
  lapse = each(Lapse.all)
  with_server(() => {
    riders = two_uploads()
    var third = plain_shot(0)
    _ = third.join("wifi")
    for _ in 0..2 {
      wait(14s)
      expect list_from("wifi", 1) == listing(2, riders)
    }

    match lapse {
      :silence => wait(2s)
      :restart => {
        scenarios.kill()
        start([])
      }
      :finishing => finish(edit third)
    }

    expect list_from("wifi", 1) == listing(2, riders[..1])
  })
}

test "a list is cut short if its address stops being confirmed while the reply waits for the disk" {
  (pause, entries) = each((1s, 2), (28s, 1))
  with_server(() => {
    var other = copy finish_into_a_file(200)[100]
    file = table_file().0
    start([])
    var riders = two_uploads()
    _ = riders[0].join("wifi")
    wait(pause)
    set_disk_fault(:stalled(file))
    expect send("cafe", other.ask()) == :nothing
    expect list_from("wifi") == :nothing

    wait(3s)
    set_disk_fault(:ok)
    wait(10s)
    expect listen_to_all("wifi") == [listing(2, riders[..entries])]
  })
}

test "a flood of copied lists is thinned out, and every other request among them is answered" {
  with_server(() => {
    var rider = shot(42, 1, courier: 10)
    _ = rider.join("wifi")
    var lost = copy rider
    (copied, whole) = (lost.list(), listing(1, [rider]))
    for _ in 0..120 { expect send("thief", copied) == whole }

    ask = lost.ask()
    heard = replies_to_batch(List.filled_by(120, _ => copy copied) + [lost.list(), ask, ask])
    for at in 0..120 {
      expect heard[at] == if at < 100 { [whole] } else { [] }
    }

    status = rider.status(1, rider.last_packet)
    expect heard[120..] == [[whole], [status], [status]]
    expect send("thief", copied) == whole
  })
}

test "uploads that stay unfinished are each listed once, while others begin and end" {
  with_server(() => {
    var riders = List.filled_by(30, at => Phone { ..plain_shot(u64(at)), photo: photo_of(1) })
    for at in 0..30 {
      if at % 3 != 2 { _ = send("elsewhere", riders[at].open()) }
    }

    _ = riders[0].join("wifi")
    (_, whole, cut_short) = simulate(
      only: [],
      () => tasks.all(
        () => {
          for at in 0..30 {
            if at % 3 == 1 { _ = send("mobile", riders[at].piece(0)) }
            if at % 3 == 2 { _ = send("mobile", riders[at].open()) }
          }
        },
        () => list_all("wifi"),
        () => list_all("cafe"),
      ),
    )

    for numbers in [whole, cut_short] {
      expect numbers == Set.of(numbers).keys().sorted()
      expect numbers.filter(number => number % 3 == 0) == List.filled_by(10, at => u64(3 * at))
    }
  })
}
