// These tests run the real main on a simulated network, disk and clock.
import io
import sha256
import sim
import server/scenarios {
  checkpoint, remove_file, run_command, send_sigterm, set_disk_fault, start, wait, write_file,
}
import ./support/harness {
  all_files, expect_prompt_shutdown, finish, finish_into_a_file, flags, plain_shot, recorded_files,
  replies_to_batch, shot, table_file, with_server,
}
import ./support/phone { Heard, listen_to_all, listing, Phone, photo_of, send }

with scenarios

// ## Data that can't be read

fn flip_bit(at: Int) {
  (path, bytes) = table_file()
  var altered = copy bytes
  altered[at] ^= 1
  write_file(path, altered)
}

test "a finished photo whose entry is damaged gets no reply, until that's repaired" {
  sim.allow_panics(100)  // That's how the store stops a task whose read has failed.
  with_server(() => {
    var rider = copy finish_into_a_file(200)[100], other = plain_shot(2, courier: 14)
    at = table_file().1.find_bytes(sha256.sha256(rider.photo)) else panic("it's in the file")
    flip_bit(at)
    start([])
    since = checkpoint()
    for _ in 0..3 {
      expect send("wifi", rider.ask()) == :nothing
      expect send("wifi", rider.open()) == :nothing
    }

    expect since.was_logged("stored data can't be read")
    finish(edit other, "cafe")

    send_sigterm()
    flip_bit(at)
    start([])
    expect send("wifi", rider.ask()) == rider.status(2)
    expect send("wifi", rider.open()) == rider.finished()
  })
}

fn without_token(heard: Heard) -> Heard {
  if heard is :challenge(_) { :challenge([]) } else { heard }
}

// A request about a finished take, its right reply, and what an ask should hear once it's had that.
fn request_about(finished: Phone, kind: Int) -> (List<u8>, Heard, Heard) {
  var same = copy finished, altered = Phone { ..finished, photo: [1, 2] }
  var again = Phone { ..finished, transfer: finished.transfer + 1000 }
  var retake = Phone { ..again, take_number: 2 }
  match kind % 6 {
    0 => (same.ask(), finished.status(2), finished.status(2))
    1 => (same.open(), finished.finished(), finished.status(2))
    2 => (same.piece(0), finished.finished(), finished.status(2))
    3 => (altered.open(), :refused(2), finished.status(2))
    4 => (again.open(), :refused(9), finished.status(2))
    else => (retake.open(), :challenge([]), retake.status(1, retake.last_packet))
  }
}

// Runs the server on these files with a bit changed, and then kills it. Returns none if it finds
// the damage as it starts.
fn while_damaged<T: Owned>(files: Map<Text, List<u8>>, at: Int, scene: fn() -> T) -> T? {
  io.remove_tree("data")
  for path, bytes in files { write_file(path, bytes) }
  flip_bit(at)
  server = scenarios.start_command(flags)
  if server.wait_for_exit(1s) is some(exit_code) {
    expect exit_code == 4
    return none
  }

  seen = scene()
  expect server.exit_code() is none
  server.signal(:kill)
  _ = server.wait_for_exit(1s)
  seen
}

test "wherever the data is damaged, a request is answered truly, or changes nothing and holds up no other" {
  sim.allow_panics(1000)
  set_time_limit(120s)
  with_server(() => {
    riders = finish_into_a_file(200).chunks(8).map(chunk => copy chunk[0])
    requests = List.filled_by(riders.size, at => request_about(riders[at], at))
    (files, size) = (all_files(with_data: true), table_file().1.size)
    var silenced = 0
    for at in 0..size by 700 {
      alone = while_damaged(files, at, () => requests.map(request => send("alone", request.0)))
        else continue
      together = while_damaged(
        files,
        at,
        () => replies_to_batch(requests.map(request => copy request.0)),
      ) else panic("it started before")

      flip_bit(at)
      start([])
      for index, (_, reply, status) in requests {
        var asker = copy riders[index]
        if alone[index] is :nothing {
          expect together[index] == [] and send("asker", asker.ask()) == asker.status(2)
        } else {
          expect without_token(alone[index]) == reply
            and together[index].map(without_token) == [reply]
          expect send("asker", asker.ask()) == status
        }
      }

      scenarios.kill()
      silenced += alone.count(heard => heard is :nothing)
      expect alone.any(heard => heard is not :nothing)
    }

    expect silenced > 0
  })
}

// ## Data that can't be saved

test "on a full disk, a courier can still learn that a photo is safe" {
  with_server(() => {
    var first = shot(42, 1, "GF-5005", courier: 12), retake = shot(45, 2, "GF-5005", courier: 12)
    var other = plain_shot(2, courier: 13)
    finish(edit first)
    expect other.join("cafe") == :has([])
    set_disk_fault(:full)
    for (request, reply) in [
      (first.ask(), first.status(2)),
      (first.list(), listing(0, [])),
      (first.open(), first.finished()),
    ] {
      for _ in 0..3 {
        expect send("cafe", other.piece(1)) == :nothing
        expect replies_to_batch([other.piece(1), retake.open(), request]) == [[], [], [reply]]
      }
    }

    set_disk_fault(:ok)
    wait(2s)
    finish(edit other, "cafe")
    finish(edit retake)
  })
}

type Need =
  | new_piece
  | new_packet
  | new_transfer
  | retake
  | ask
  | list
  | finished_open
  | unknown_piece
  | conflict
  | bad_size
  | bad_piece
  | bad_order
  | low_take
  | copied_open
  | copied_piece
  | copied_answer

type Needs = List<Need> where it.size <= 8
type Failure = full | failed_sync

test "while nothing can be saved, each request that saves nothing is answered from what's stored" (
  failure: Failure,
  needs: Needs,
) {
  with_server(() => {
    var done = shot(1, 1), rider = shot(2, 2), unknown = shot(3, 1), retake = shot(4, 3)
    finish(edit done)
    open = rider.open()
    answer = rider.answer(send("wifi", open))
    piece = rider.piece(0)
    for datagram in [answer, piece] { _ = send("wifi", datagram) }
    var next = plain_shot(1)
    stored = copy rider

    // The rider's progress goes to its own address, and not to the sender.
    requests: List<(List<u8>, List<Heard>)> = needs.map(need => match need {
      :new_piece => (rider.piece(1), [])
      :new_packet => (rider.open(), [])
      :new_transfer => (next.open(), [])
      :retake => (retake.open(), [])
      :ask => (rider.ask(), [stored.status(1, stored.last_packet)])
      :list => (rider.list(), [listing(1, [stored])])
      :finished_open => (done.open(), [done.finished()])
      :unknown_piece => (unknown.piece(0), [:refused(1)])
      :conflict => (rider.open_with_size(1), [:refused(2)])
      :bad_size => (unknown.open_with_size(0), [:refused(3)])
      :bad_piece => (rider.packet(0x02, [0, 0]), [:refused(5)])
      :bad_order => (rider.packet(0x05, [0]), [:refused(8)])
      :low_take => (unknown.open(), [:refused(9)])
      :copied_open => (open, [])
      :copied_piece => (piece, [])
      :copied_answer => (answer, [])
    })

    set_disk_fault(if failure is :full { :full } else { :error })
    expect send("cafe", next.open()) == :nothing
    expect replies_to_batch(requests.map(request => copy request.0))
      == requests.map(request => copy request.1)
    has_copy = needs.any(need => need is :copied_open | :copied_piece | :copied_answer)
    expect listen_to_all("wifi") == if has_copy { [:has([0])] } else { [] }
  })
}

// ## Starting and stopping

test "a bad file of keys stops the server from starting, and isn't logged" {
  scenarios.run(main, autostart: false, files: [("couriers", "7 c0ffee\n")], () => {
    result = run_command(flags)
    expect result.exit_code == 2
    expect result.stderr.contains("line 1") and not result.stderr.contains("c0ffee")
  })
}

test "a shutdown doesn't wait for an upload" {
  with_server(() => {
    var rider = Phone { photo: photo_of(10) }
    _ = rider.join("wifi")
    expect_prompt_shutdown()
  })
}

// ## Starting without the data

// Returns false if the server starts, and stops it again. A refusal has to say what to do, and
// leave every file as it was, except those of a store that it has opened to find it empty.
fn refuses_to_start(has_store: Bool = false) -> Bool {
  before = all_files(with_data: not has_store)
  server = scenarios.start_command(flags)
  exit_code = server.wait_for_exit(5s) else {
    expect server.stdout().contains("listening")
    server.signal(:term)
    expect server.wait_for_exit(5s) == 0
    return false
  }

  expect exit_code == 2
  expect server.stderr().contains("Restore the data, or use a new folder of photos")
  expect all_files(with_data: not has_store) == before
  true
}

test "the server won't start without its data, and carries on once that's put back" {
  with_server(() => {
    var first = shot(42, 1, "GF-5005", courier: 12), second = shot(1, 1, "GF-5005", courier: 13)
    finish(edit first)
    send_sigterm()
    io.rename("data", "kept")
    expect refuses_to_start() and refuses_to_start() and not io.exists("data")
    io.make_folders("data")
    expect refuses_to_start()

    io.rename("kept", "data")
    start([])
    finish(edit second)
    expect recorded_files("GF-5005") == ["12/42.photo*", "13/1.photo*"]
    first.photo[0] += 1
    expect send("wifi", first.open()) == :refused(2)
  })
}

table DataFolder    | has_data: Bool {
  missing           | false
  empty             | false
  only_other_files  | false
  never_used        | false  // A server has run on it, and has had no upload.
  unfinished_upload | true
  ended_upload      | true
}

fn prepare(folder: DataFolder) {
  var rider = shot(42, 1)
  if folder is :unfinished_upload { _ = rider.join("wifi") }
  if folder is :ended_upload { finish(edit rider) }
  send_sigterm()
  io.remove_tree("photos")
  if folder is :missing | :empty | :only_other_files { io.remove_tree("data") }
  if folder is :empty { io.make_folders("data") }
  if folder is :only_other_files { write_file("data/lost+found/notes.txt", "") }
}

type Content =
  | photo(courier: u32, transfer: u64)
  | history(courier: u32, transfer: u64)
  | record(number: u16)
  | other(OtherFile)

// The server never writes any of these as a finished file.
table OtherFile   | path: Str {
  note            | "notes.txt"
  loose_photo     | "42.photo"
  in_other_folder | "lost+found/42.photo"
  not_a_courier   | "4294967296/42.photo"
  padded_courier  | "012/42.photo"
  not_a_transfer  | "12/notes.json"
  padded_transfer | "12/042.photo"
  other_kind      | "12/42.jpg"
  half_saved      | "12/.42.photo.7c573a0deb9971a1.saving~"
  too_deep        | "12/old/42.photo"
  not_an_order    | "orders/notes.json"
  other_record    | "orders/GF-5005.txt"
}

fn Content.path(self) -> Text {
  match self {
    :photo(courier, transfer) => "{courier}/{transfer}.photo"
    :history(courier, transfer) => "{courier}/{transfer}.json"
    :record(number) => "orders/GF-{number}.json"
    :other(file) => file.path
  }
}

fn check_start(folder: DataFolder, contents: [Content]) {
  with_server(() => {
    prepare(folder)
    for content in contents { write_file("photos/{content.path()}", "") }
    has_finished_work = contents.any(content => content is not :other(_))
    for _ in 0..2 {
      expect refuses_to_start(has_store: folder is :never_used)
        == (has_finished_work and not folder.has_data)
    }
  })
}

type Contents = List<Content> where it.size <= 4

test "it starts unless there's a photo, a history or a record, and no data" (
  folder: DataFolder,
  contents: Contents,
) {
  check_start(folder, contents)
}

test "any one photo, history or record stops a start without the data, and no other file does" {
  others = OtherFile.all.map(file => Content.other(file))
  check_start(
    each(DataFolder.all),
    each([], others, [:photo(12, 42)], [:history(12, 42)], [:record(5005)]),
  )
}

test "an empty folder doesn't stop a start without the data, nor does a file with a courier's number" {
  with_server(() => {
    prepare(:missing)
    for name in ["", "lost+found", "12", "orders"] {
      io.make_folders(if name == "" { "photos" } else { "photos/{name}" })
      expect not refuses_to_start()
    }

    write_file("photos/13", "")
    expect not refuses_to_start()
  })
}

test "data that has lost its journal, as by `rm data/*`, stops a start with or without photos" {
  with_server(() => {
    var rider = shot(42, 1)
    finish(edit rider)
    send_sigterm()
    for entry in io.list("data") {
      if entry.stat.kind is :file { remove_file("data/{entry.name}") }
    }

    expect refuses_to_start()
    io.remove_tree("photos")
    expect run_command(flags).exit_code == 2
  })
}
