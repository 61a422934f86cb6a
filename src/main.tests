// These tests run the real main on a simulated network, disk and clock.
import io
import sha256
import sim
import server/scenarios {
  checkpoint, power_loss, read_file_bytes, remove_file, run_command, send_sigterm, set_disk_fault,
  start, wait, write_file,
}
import ./support/harness {
  all_files, disk_changes, expect_prompt_shutdown, finish, finish_into_a_file, flags, list_from,
  plain_shot, recorded_files, replies_to_batch, saved_history, shot, table_file, with_server,
}
import ./support/model { Model, Place }
import ./support/phone {
  Heard, listen, listen_to_all, listing, no_take, Phone, photo_of, pickup, send,
}
import ./support/take_model { TakeModel }

with scenarios

// ## Asking

test "an app that has lost its records asks, and carries on" {
  with_server(() => {
    var other = shot(42, 1, courier: 8), rider = shot(47, 5)
    finish(edit other)
    _ = rider.join("wifi")
    rider.last_packet = 899
    expect send("wifi", rider.piece(0)) == :has([0])
    scenarios.kill()
    start([])

    var lost = shot(0, 1)
    ask = lost.ask()
    scenarios.udp_connect_to("mobile", 8090)
    reply = scenarios.write_bytes("mobile", ask, 1s).bytes()
    expect reply.size == 92 and reply[2..22] == ask[2..22]
    expect listen("mobile") == :nothing
    expect send("mobile", ask) == rider.status(1, packet: 900)
    expect send("mobile", rider.answer(send("mobile", rider.open()))) == :has([0])

    expect send("cafe", other.ask()) == other.status(2)
    for unknown in [
      shot(47, 1, "GF-9999"),
      shot(47, 1, courier: 9),
      Phone { ..rider, stage: pickup },
    ] {
      var asker = copy unknown
      expect send("cafe", asker.ask()) == no_take
    }
  })
}

test "an ask isn't challenged, moves no replies, writes nothing and doesn't put off expiry" {
  with_server(() => {
    var rider = shot(42, 1)
    _ = rider.join("wifi")
    late = rider.piece(0)
    before = disk_changes()
    for address in ["cafe", "wifi"] {
      expect send(address, rider.ask()) == rider.status(1, packet: 2)
      expect listen("cafe") == :nothing and listen("wifi") == :nothing
    }

    expect disk_changes() == before
    expect send("wifi", late) == :has([0])

    wait(71h, jumps: 5)
    expect send("wifi", rider.ask()) == rider.status(1, packet: 3)
    wait(2h, jumps: 5)
    expect send("wifi", rider.ask()) == rider.status(4)
  })
}

// ## Listing

// Expects one reply, which echoes the request's numbers. Returns its size.
fn reply_size(address: Str, request: [u8]) -> Int {
  scenarios.udp_connect_to(address, 8090)
  reply = scenarios.write_bytes(address, request, 1s).bytes()
  expect reply[2..22] == request[2..22]
  expect listen(address) == :nothing
  reply.size
}

test "a courier who has no uploads gets an empty list" {
  with_server(() => {
    var lost = Phone { ..plain_shot(5), last_packet: 5 }
    request = lost.list()
    expect reply_size("wifi", request) == 39
    expect send("wifi", request) == :listing([0])
  })
}

test "a list describes an upload, whatever its own numbers are" {
  with_server(() => {
    var rider = Phone { ..shot(300, 2, "GF-4004", courier: 10), stage: pickup, last_packet: 48 }
    var ended = plain_shot(20)
    finish(edit ended)
    expect rider.join("wifi") == :has([]) and rider.last_packet == 50
    for transfer in [u64(300), 20, u64.max_value()] {
      var lost = Phone { ..plain_shot(transfer), last_packet: 998 }
      request = lost.list()
      expect reply_size("mobile", request) == 101
      expect send("mobile", request) == listing(1, [rider])
    }

    expect list_from("mobile", 300) == listing(1, [rider])
    expect list_from("mobile", 301) == listing(0, [])
    expect send("wifi", rider.piece(0)) == :has([0])
  })
}

test "a list isn't challenged, moves no replies, writes nothing and doesn't put off expiry" {
  with_server(() => {
    var rider = plain_shot(42)
    _ = rider.join("wifi")
    var lost = Phone { ..rider, last_packet: 900 }
    before = disk_changes()
    for address in ["cafe", "wifi"] {
      expect send(address, lost.list()) == listing(1, [rider])
      expect listen("cafe") == :nothing and listen("wifi") == :nothing
    }

    expect disk_changes() == before
    expect send("wifi", rider.piece(0)) == :has([0])

    wait(71h, jumps: 5)
    expect send("wifi", lost.list()) == listing(1, [rider])
    wait(2h, jumps: 5)
    expect send("wifi", lost.list()) == listing(0, [])
  })
}

test "an upload that has all its pieces is listed until it has ended" {
  blocked = each("photos/10", "photos/orders")
  with_server(() => {
    write_file(blocked, "this is in the folder's way")
    var rider = shot(301, 3, "GF-4004", courier: 10)
    _ = rider.join("wifi")
    expect rider.send_pieces("wifi") == :has([0, 1, 2])
    wait(1s)
    expect list_from("wifi") == listing(1, [rider])

    remove_file(blocked)
    wait(1m)
    expect send("wifi", rider.open()) == rider.finished()
    expect list_from("wifi") == listing(0, [])
  })
}

test "an app that has lost its records lists, and carries on, even after a kill" {
  with_server(() => {
    var rider = plain_shot(u64.max_value())
    _ = rider.join("wifi")
    scenarios.kill()
    start([])

    var lost = plain_shot(0)
    expect reply_size("mobile", lost.list()) == 94
    expect list_from("mobile") == listing(1, [rider])
    expect list_from("mobile", u64.max_value()) == listing(1, [rider])
    expect send("mobile", rider.answer(send("mobile", rider.open()))) == :has([])
    finish(edit rider, "mobile")
    expect list_from("mobile") == listing(0, [])
  })
}

// The smallest two entries don't fit in three times a list's 46 bytes, and the largest one does.
test "an unconfirmed address gets the whole count, and one entry at a time" {
  order = each(none, some(copy "Z".repeat(32).bytes))
  with_server(() => {
    var riders = [1, 2].map(number => {
      Phone { ..plain_shot(u64(number)), order, stage: u8(number) }
    })

    for edit rider in riders { _ = rider.join("wifi") }
    var lost = plain_shot(0)
    request = lost.list()
    expect reply_size("victim", request) <= 3 * request.size
    expect list_from("victim") == listing(2, riders[..1])
    expect list_from("victim", 2) == listing(1, riders[1..])
  })
}

test "a confirmed address gets its own courier's uploads, lowest first, and none that has ended" {
  with_server(() => {
    var take_2 = Phone { ..shot(300, 2, "GF-4004", courier: 10), stage: pickup }
    var highest = plain_shot(u64.max_value()), lowest = plain_shot(20), lost = plain_shot(0)
    _ = take_2.join("wifi")
    _ = highest.join("wifi")
    _ = lowest.join("wifi")
    expect reply_size("wifi", lost.list()) == 211
    expect list_from("wifi") == listing(3, [lowest, take_2, highest])
    expect reply_size("wifi", lost.list(21)) == 156
    expect list_from("wifi", 21) == listing(2, [take_2, highest])

    var other = plain_shot(25, courier: 11)
    var take_3 = Phone { ..shot(301, 3, "GF-4004", courier: 10), stage: pickup }
    _ = other.join("wifi")
    finish(edit lowest)
    _ = take_3.join("wifi")
    expect list_from("wifi") == listing(2, [take_3, highest])
    expect list_from("wifi", courier: 11) == listing(1, [other])
  })
}

test "100 uploads are listed 12 at a time, even with the longest orders" {
  with_server(() => {
    var riders = List.filled_by(100, at => shot(u64(3 * at), 1, at.zero_pad(32), courier: 9))
    for at in reverse 0..100 { _ = send("cafe", riders[at].open()) }

    // The upload that confirms the address isn't in the later replies.
    expect riders[0].join("wifi") == :has([])
    var lowest: u64 = 0
    for count in [100, 88, 76, 64, 52, 40, 28, 16, 4] {
      entries = riders[100 - count..].first_items(12)
      expect list_from("wifi", lowest, courier: 9) == listing(count, entries)
      lowest = entries[entries.size - 1].transfer + 1
    }
  })
}

// Returns two uploads that have no confirmed address. Their list is too large for one that isn't.
fn two_uploads() -> List<Phone> {
  var riders = [plain_shot(1), plain_shot(2)]
  for edit rider in riders { _ = send("elsewhere", rider.open()) }
  riders
}

test "a list is whole only on its courier's current and previous paths" {
  with_server(() => {
    var riders = two_uploads(), other = plain_shot(1, courier: each(u32(9), 11))
    _ = other.join("neighbor")
    for address in ["home", "wifi", "mobile"] { _ = riders[1].join(address) }
    expect send("cafe", riders[1].open()) is :challenge(_)
    for address in ["home", "wifi", "mobile"] { _ = listen_to_all(address) }

    for address in ["wifi", "mobile"] { expect list_from(address) == listing(2, riders) }
    for address in ["neighbor", "home", "cafe"] {
      expect list_from(address) == listing(2, riders[..1])
    }
  })
}

type Lapse = silence | restart | finishing

test "a list is cut short once its address is no longer confirmed, however often it has listed" {
  lapse = each(Lapse.all)
  with_server(() => {
    riders = two_uploads()
    var third = plain_shot(0)
    _ = third.join("wifi")
    for _ in 0..2 {
      wait(14s)
      expect list_from("wifi", 1) == listing(2, riders)
    }

    match lapse {
      :silence => wait(2s)
      :restart => {
        scenarios.kill()
        start([])
      }
      :finishing => finish(edit third)
    }

    expect list_from("wifi", 1) == listing(2, riders[..1])
  })
}

test "a list is cut short if its address stops being confirmed while the reply waits for the disk" {
  (pause, entries) = each((1s, 2), (28s, 1))
  with_server(() => {
    var other = copy finish_into_a_file(200)[100]
    file = table_file().0
    start([])
    var riders = two_uploads()
    _ = riders[0].join("wifi")
    wait(pause)
    set_disk_fault(:stalled(file))
    expect send("cafe", other.ask()) == :nothing
    expect list_from("wifi") == :nothing

    wait(3s)
    set_disk_fault(:ok)
    wait(10s)
    expect listen_to_all("wifi") == [listing(2, riders[..entries])]
  })
}

test "a flood of copied lists is thinned out, and every other request among them is answered" {
  with_server(() => {
    var rider = shot(42, 1, courier: 10)
    _ = rider.join("wifi")
    var lost = copy rider
    (copied, whole) = (lost.list(), listing(1, [rider]))
    for _ in 0..120 { expect send("thief", copied) == whole }

    ask = lost.ask()
    heard = replies_to_batch(List.filled_by(120, _ => copy copied) + [lost.list(), ask, ask])
    for at in 0..120 {
      expect heard[at] == if at < 100 { [whole] } else { [] }
    }

    status = rider.status(1, rider.last_packet)
    expect heard[120..] == [[whole], [status], [status]]
    expect send("thief", copied) == whole
  })
}

// Goes on from each last entry, and returns the transfer numbers. The uploads have to be plain.
fn list_all(address: Str) -> List<u64> {
  var numbers = List<u64>()
  loop {
    :listing(body) = list_from(address, numbers.last().map(last => last + 1) else 0)
      else panic("a list gets a reply")
    for entry in body[1..].chunks(55) { numbers.push(entry.be64(0) else panic("it has a number")) }
    if body[0] == body.size / 55 { return numbers }
  }
}

test "uploads that stay unfinished are each listed once, while others begin and end" {
  with_server(() => {
    var riders = List.filled_by(30, at => Phone { ..plain_shot(u64(at)), photo: photo_of(1) })
    for at in 0..30 {
      if at % 3 != 2 { _ = send("elsewhere", riders[at].open()) }
    }

    _ = riders[0].join("wifi")
    (_, whole, cut_short) = simulate(
      only: [],
      () => tasks.all(
        () => {
          for at in 0..30 {
            if at % 3 == 1 { _ = send("mobile", riders[at].piece(0)) }
            if at % 3 == 2 { _ = send("mobile", riders[at].open()) }
          }
        },
        () => list_all("wifi"),
        () => list_all("cafe"),
      ),
    )

    for numbers in [whole, cut_short] {
      expect numbers == Set.of(numbers).keys().sorted()
      expect numbers.filter(number => number % 3 == 0) == List.filled_by(10, at => u64(3 * at))
    }
  })
}

// ## Against a model

// A phone, what the server should make of it, and each datagram that it has built. `idle` is
// another upload of its courier's, which is only opened.
data Ride {
  phone: Phone,
  idle: Phone,
  model: Model = Model(),
  built: List<(model.Request, List<u8>)> = [],
}

// Builds a packet, and returns its number.
fn Ride.build(edit self, request: model.Request) -> Int {
  datagram = match request {
    :open => @phone.open()
    :piece(index) => @phone.piece(u16(index))
    :answer(token) => @phone.answer(:challenge(token))
  }

  @built.push((request, datagram))
  @built.size
}

// Sends a packet, and compares with the model what each address hears, and whether it's saved.
fn Ride.deliver(edit self, place: Place, number: Int, edit now: Int) {
  began_at = checkpoint().at
  (request, datagram) = @built[number - 1]
  (kept, changes) = (@model.kept(), disk_changes())
  is_challenged = @model.receive(place, u64(number), request, now)
  var reply = send(place.name, datagram)
  if is_challenged {
    :challenge(token) = reply else panic("there should have been a challenge")
    @model.token = token
    reply = listen(place.name)
  }

  expect reply == (@model.acknowledgment_at(place, now) else :nothing)
  for other in Place.all {
    if other != place {
      expect listen(other.name) == (@model.acknowledgment_at(other, now) else :nothing)
    }
  }

  expect (disk_changes() > changes) == (@model.kept() != kept)

  // The courier has a second upload, so only a confirmed address gets its whole list.
  uploads = [Phone { ..@phone, last_packet: @model.newest_packet() }, @idle]
  for other in Place.all {
    entries = if @model.is_confirmed(other, now) { 2 } else { 1 }
    expect list_from(other.name, courier: @phone.courier) == listing(2, uploads[..entries])
  }

  // Everything takes a multiple of 4 s, so nothing falls on the edge of 10 s or 30 s.
  wait(4s - Duration.from_ms(checkpoint().at - began_at))
  now += 4
}

fn Ride.send(edit self, place: Place, request: model.Request, edit now: Int) {
  @deliver(place, @build(request), edit now)
}

type Choice = Int where 0 <= it < 4

type Action =
  | piece(Choice)
  | answer              // with the latest token, whichever address that was sent to
  | move                // a packet and then its answer
  | hold_piece(Choice)  // built, and held up on the way
  | hold_answer
  | replay(back: Choice)
  | pause(Choice)
  | power_cut

data Step { is_other_courier: Bool, place: Place, action: Action }
type Steps = List<Step> where it.size <= 24

test "two couriers who share addresses each get the replies, lists and history of a model" (
  steps: Steps,
) {
  with_server(() => {
    var now = 0
    var rides = [7, 8].map(courier => {
      var idle = plain_shot(43, u32(courier))
      _ = send("elsewhere", idle.open())
      Ride { phone: Phone { courier: u32(courier), photo: photo_of(4100 + courier) }, idle }
    })

    for edit ride in rides { ride.send(:wifi, :open, edit now) }
    for Step { is_other_courier, place, action } in steps {
      if action is :power_cut {
        power_loss()
        start([])
        for edit ride in rides { ride.model.restart() }
      }

      edit ride = rides[if is_other_courier { 1 } else { 0 }]
      match action {
        :piece(index) => ride.send(place, :piece(index), edit now)
        :answer => ride.send(place, :answer(ride.model.token), edit now)
        :move => {
          ride.send(place, :open, edit now)
          ride.send(place, :answer(ride.model.token), edit now)
        }
        :hold_piece(index) => _ = ride.build(:piece(index))
        :hold_answer => _ = ride.build(:answer(ride.model.token))
        :replay(back) => ride.deliver(place, max(1, ride.built.size - back), edit now)
        :pause(length) => {
          wait(8s * length)
          now += 8 * length
        }
        :power_cut => {}
      }
    }

    // The last piece has been kept back. It goes as a late packet, so the path stays as it
    // is.
    for edit ride in rides {
      last = ride.build(:piece(4))
      for index in 0..4 { ride.send(:cafe, :piece(index), edit now) }
      _ = ride.model.receive(:mobile, u64(last), :piece(4), now)
      _ = send("mobile", ride.built[last - 1].1)
      wait(1m)
      now += 60
      for place in Place.all { _ = listen_to_all(place.name) }
      expect send("home", ride.phone.open()) == ride.phone.finished()
      expect read_file_bytes("photos/{ride.phone.courier}/42.photo") == ride.phone.photo
      expect saved_history(ride.phone.courier) == ride.model.history()
    }
  })
}

type TakeAction = open | upload | reopen | expire_all | power_cut

data TakeStep {
  courier_8: Bool,
  other_order: Bool,
  is_pickup: Bool,
  rise: Choice,
  back: Choice,
  action: TakeAction,
}

type TakeSteps = List<TakeStep> where it.size <= 20

test "couriers' takes get the replies, lists and records of a model" (steps: TakeSteps) {
  with_server(() => {
    var expected = TakeModel(), riders = List<Phone>()
    for at, step in steps {
      if step.action is :power_cut {
        power_loss()
        start([])
      } else if step.action is :expire_all {
        scenarios.move_clock(73h)
        wait(5s)
        expected.expire_all()
      }

      // Takes tend to rise, and a transfer number may be one that's been used.
      order = if step.other_order { "A-1" } else { "A" }
      transfer = u64(if step.action is :reopen { max(at - step.back, 0) } else { at })
      var rider =
        shot(transfer, u8(1 + at / 4 + step.rise), order, if step.courier_8 { 8 } else { 7 })
      if step.is_pickup { rider.stage = pickup }
      rider.last_packet = u64(100 * at)
      riders.push(rider)

      heard = send("phone-{at}", rider.open())
      if expected.open(rider) is some(reply) {
        expect heard == reply
      } else {
        expect heard is :challenge(_)
        if step.action is :upload {
          _ = rider.send_pieces("phone-{at}")
          wait(1s)
          expected.finish(rider)
        }
      }

      expect send("asker", rider.ask()) == expected.ask(rider)
      for lowest in [0, u64(max(at - step.back, 0))] {
        expect list_from("asker", lowest, rider.courier) == expected.list(rider.courier, lowest)
      }

      for each_order in ["A", "A-1"] {
        expect recorded_files(each_order) == expected.record(each_order)
      }
    }

    for at, earlier in riders {
      var rider = Phone { ..earlier, last_packet: u64(10_000 + 100 * at) }
      heard = send("last-{at}", rider.open())
      expect if expected.open(rider) is some(reply) {
        heard == reply
      } else {
        heard is :challenge(_)
      }
    }
  })
}

// ## Data that can't be read

fn flip_bit(at: Int) {
  (path, bytes) = table_file()
  var altered = copy bytes
  altered[at] ^= 1
  write_file(path, altered)
}

test "a finished photo whose entry is damaged gets no reply, until that's repaired" {
  sim.allow_panics(100)  // That's how the store stops a task whose read has failed.
  with_server(() => {
    var rider = copy finish_into_a_file(200)[100], other = plain_shot(2, courier: 14)
    at = table_file().1.find_bytes(sha256.sha256(rider.photo)) else panic("it's in the file")
    flip_bit(at)
    start([])
    since = checkpoint()
    for _ in 0..3 {
      expect send("wifi", rider.ask()) == :nothing
      expect send("wifi", rider.open()) == :nothing
    }

    expect since.was_logged("stored data can't be read")
    finish(edit other, "cafe")

    send_sigterm()
    flip_bit(at)
    start([])
    expect send("wifi", rider.ask()) == rider.status(2)
    expect send("wifi", rider.open()) == rider.finished()
  })
}

fn without_token(heard: Heard) -> Heard {
  if heard is :challenge(_) { :challenge([]) } else { heard }
}

// A request about a finished take, its right reply, and what an ask should hear once it's had that.
fn request_about(finished: Phone, kind: Int) -> (List<u8>, Heard, Heard) {
  var same = copy finished, altered = Phone { ..finished, photo: [1, 2] }
  var again = Phone { ..finished, transfer: finished.transfer + 1000 }
  var retake = Phone { ..again, take_number: 2 }
  match kind % 6 {
    0 => (same.ask(), finished.status(2), finished.status(2))
    1 => (same.open(), finished.finished(), finished.status(2))
    2 => (same.piece(0), finished.finished(), finished.status(2))
    3 => (altered.open(), :refused(2), finished.status(2))
    4 => (again.open(), :refused(9), finished.status(2))
    else => (retake.open(), :challenge([]), retake.status(1, retake.last_packet))
  }
}

// Runs the server on these files with a bit changed, and then kills it. Returns none if it finds
// the damage as it starts.
fn while_damaged<T: Owned>(files: Map<Text, List<u8>>, at: Int, scene: fn() -> T) -> T? {
  io.remove_tree("data")
  for path, bytes in files { write_file(path, bytes) }
  flip_bit(at)
  server = scenarios.start_command(flags)
  if server.wait_for_exit(1s) is some(exit_code) {
    expect exit_code == 4
    return none
  }

  seen = scene()
  expect server.exit_code() is none
  server.signal(:kill)
  _ = server.wait_for_exit(1s)
  seen
}

test "wherever the data is damaged, a request is answered truly, or changes nothing and holds up no other" {
  sim.allow_panics(1000)
  set_time_limit(120s)
  with_server(() => {
    riders = finish_into_a_file(200).chunks(8).map(chunk => copy chunk[0])
    requests = List.filled_by(riders.size, at => request_about(riders[at], at))
    (files, size) = (all_files(with_data: true), table_file().1.size)
    var silenced = 0
    for at in 0..size by 700 {
      alone = while_damaged(files, at, () => requests.map(request => send("alone", request.0)))
        else continue
      together = while_damaged(
        files,
        at,
        () => replies_to_batch(requests.map(request => copy request.0)),
      ) else panic("it started before")

      flip_bit(at)
      start([])
      for index, (_, reply, status) in requests {
        var asker = copy riders[index]
        if alone[index] is :nothing {
          expect together[index] == [] and send("asker", asker.ask()) == asker.status(2)
        } else {
          expect without_token(alone[index]) == reply
            and together[index].map(without_token) == [reply]
          expect send("asker", asker.ask()) == status
        }
      }

      scenarios.kill()
      silenced += alone.count(heard => heard is :nothing)
      expect alone.any(heard => heard is not :nothing)
    }

    expect silenced > 0
  })
}

// ## Data that can't be saved

test "on a full disk, a courier can still learn that a photo is safe" {
  with_server(() => {
    var first = shot(42, 1, "GF-5005", courier: 12), retake = shot(45, 2, "GF-5005", courier: 12)
    var other = plain_shot(2, courier: 13)
    finish(edit first)
    expect other.join("cafe") == :has([])
    set_disk_fault(:full)
    for (request, reply) in [
      (first.ask(), first.status(2)),
      (first.list(), listing(0, [])),
      (first.open(), first.finished()),
    ] {
      for _ in 0..3 {
        expect send("cafe", other.piece(1)) == :nothing
        expect replies_to_batch([other.piece(1), retake.open(), request]) == [[], [], [reply]]
      }
    }

    set_disk_fault(:ok)
    wait(2s)
    finish(edit other, "cafe")
    finish(edit retake)
  })
}

type Need =
  | new_piece
  | new_packet
  | new_transfer
  | retake
  | ask
  | list
  | finished_open
  | unknown_piece
  | conflict
  | bad_size
  | bad_piece
  | bad_order
  | low_take
  | copied_open
  | copied_piece
  | copied_answer

type Needs = List<Need> where it.size <= 8
type Failure = full | failed_sync

test "while nothing can be saved, each request that saves nothing is answered from what's stored" (
  failure: Failure,
  needs: Needs,
) {
  with_server(() => {
    var done = shot(1, 1), rider = shot(2, 2), unknown = shot(3, 1), retake = shot(4, 3)
    finish(edit done)
    open = rider.open()
    answer = rider.answer(send("wifi", open))
    piece = rider.piece(0)
    for datagram in [answer, piece] { _ = send("wifi", datagram) }
    var next = plain_shot(1)
    stored = copy rider

    // The rider's progress goes to its own address, and not to the sender.
    requests: List<(List<u8>, List<Heard>)> = needs.map(need => match need {
      :new_piece => (rider.piece(1), [])
      :new_packet => (rider.open(), [])
      :new_transfer => (next.open(), [])
      :retake => (retake.open(), [])
      :ask => (rider.ask(), [stored.status(1, stored.last_packet)])
      :list => (rider.list(), [listing(1, [stored])])
      :finished_open => (done.open(), [done.finished()])
      :unknown_piece => (unknown.piece(0), [:refused(1)])
      :conflict => (rider.open_with_size(1), [:refused(2)])
      :bad_size => (unknown.open_with_size(0), [:refused(3)])
      :bad_piece => (rider.packet(0x02, [0, 0]), [:refused(5)])
      :bad_order => (rider.packet(0x05, [0]), [:refused(8)])
      :low_take => (unknown.open(), [:refused(9)])
      :copied_open => (open, [])
      :copied_piece => (piece, [])
      :copied_answer => (answer, [])
    })

    set_disk_fault(if failure is :full { :full } else { :error })
    expect send("cafe", next.open()) == :nothing
    expect replies_to_batch(requests.map(request => copy request.0))
      == requests.map(request => copy request.1)
    has_copy = needs.any(need => need is :copied_open | :copied_piece | :copied_answer)
    expect listen_to_all("wifi") == if has_copy { [:has([0])] } else { [] }
  })
}

// ## Starting and stopping

test "a bad file of keys stops the server from starting, and isn't logged" {
  scenarios.run(main, autostart: false, files: [("couriers", "7 c0ffee\n")], () => {
    result = run_command(flags)
    expect result.exit_code == 2
    expect result.stderr.contains("line 1") and not result.stderr.contains("c0ffee")
  })
}

test "a shutdown doesn't wait for an upload" {
  with_server(() => {
    var rider = Phone { photo: photo_of(10) }
    _ = rider.join("wifi")
    expect_prompt_shutdown()
  })
}

// ## Starting without the data

// Returns false if the server starts, and stops it again. A refusal has to say what to do, and
// leave every file as it was, except those of a store that it has opened to find it empty.
fn refuses_to_start(has_store: Bool = false) -> Bool {
  before = all_files(with_data: not has_store)
  server = scenarios.start_command(flags)
  exit_code = server.wait_for_exit(5s) else {
    expect server.stdout().contains("listening")
    server.signal(:term)
    expect server.wait_for_exit(5s) == 0
    return false
  }

  expect exit_code == 2
  expect server.stderr().contains("Restore the data, or use a new folder of photos")
  expect all_files(with_data: not has_store) == before
  true
}

test "the server won't start without its data, and carries on once that's put back" {
  with_server(() => {
    var first = shot(42, 1, "GF-5005", courier: 12), second = shot(1, 1, "GF-5005", courier: 13)
    finish(edit first)
    send_sigterm()
    io.rename("data", "kept")
    expect refuses_to_start() and refuses_to_start() and not io.exists("data")
    io.make_folders("data")
    expect refuses_to_start()

    io.rename("kept", "data")
    start([])
    finish(edit second)
    expect recorded_files("GF-5005") == ["12/42.photo*", "13/1.photo*"]
    first.photo[0] += 1
    expect send("wifi", first.open()) == :refused(2)
  })
}

table DataFolder    | has_data: Bool {
  missing           | false
  empty             | false
  only_other_files  | false
  never_used        | false  // A server has run on it, and has had no upload.
  unfinished_upload | true
  ended_upload      | true
}

fn prepare(folder: DataFolder) {
  var rider = shot(42, 1)
  if folder is :unfinished_upload { _ = rider.join("wifi") }
  if folder is :ended_upload { finish(edit rider) }
  send_sigterm()
  io.remove_tree("photos")
  if folder is :missing | :empty | :only_other_files { io.remove_tree("data") }
  if folder is :empty { io.make_folders("data") }
  if folder is :only_other_files { write_file("data/lost+found/notes.txt", "") }
}

type Content =
  | photo(courier: u32, transfer: u64)
  | history(courier: u32, transfer: u64)
  | record(number: u16)
  | other(OtherFile)

// The server never writes any of these as a finished file.
table OtherFile   | path: Str {
  note            | "notes.txt"
  loose_photo     | "42.photo"
  in_other_folder | "lost+found/42.photo"
  not_a_courier   | "4294967296/42.photo"
  padded_courier  | "012/42.photo"
  not_a_transfer  | "12/notes.json"
  padded_transfer | "12/042.photo"
  other_kind      | "12/42.jpg"
  half_saved      | "12/.42.photo.7c573a0deb9971a1.saving~"
  too_deep        | "12/old/42.photo"
  not_an_order    | "orders/notes.json"
  other_record    | "orders/GF-5005.txt"
}

fn Content.path(self) -> Text {
  match self {
    :photo(courier, transfer) => "{courier}/{transfer}.photo"
    :history(courier, transfer) => "{courier}/{transfer}.json"
    :record(number) => "orders/GF-{number}.json"
    :other(file) => file.path
  }
}

fn check_start(folder: DataFolder, contents: [Content]) {
  with_server(() => {
    prepare(folder)
    for content in contents { write_file("photos/{content.path()}", "") }
    has_finished_work = contents.any(content => content is not :other(_))
    for _ in 0..2 {
      expect refuses_to_start(has_store: folder is :never_used)
        == (has_finished_work and not folder.has_data)
    }
  })
}

type Contents = List<Content> where it.size <= 4

test "it starts unless there's a photo, a history or a record, and no data" (
  folder: DataFolder,
  contents: Contents,
) {
  check_start(folder, contents)
}

test "any one photo, history or record stops a start without the data, and no other file does" {
  others = OtherFile.all.map(file => Content.other(file))
  check_start(
    each(DataFolder.all),
    each([], others, [:photo(12, 42)], [:history(12, 42)], [:record(5005)]),
  )
}

test "an empty folder doesn't stop a start without the data, nor does a file with a courier's number" {
  with_server(() => {
    prepare(:missing)
    for name in ["", "lost+found", "12", "orders"] {
      io.make_folders(if name == "" { "photos" } else { "photos/{name}" })
      expect not refuses_to_start()
    }

    write_file("photos/13", "")
    expect not refuses_to_start()
  })
}

test "data that has lost its journal, as by `rm data/*`, stops a start with or without photos" {
  with_server(() => {
    var rider = shot(42, 1)
    finish(edit rider)
    send_sigterm()
    for entry in io.list("data") {
      if entry.stat.kind is :file { remove_file("data/{entry.name}") }
    }

    expect refuses_to_start()
    io.remove_tree("photos")
    expect run_command(flags).exit_code == 2
  })
}
