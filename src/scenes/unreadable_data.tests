// Requests that need data which can't be read.
import io
import sha256
import sim
import server/scenarios { checkpoint, send_sigterm, start, write_file }
import ../support/harness {
  all_files, finish, finish_into_a_file, flags, plain_shot, replies_to_batch, table_file,
  with_server,
}
import ../support/phone { Heard, Phone, send }

with scenarios

fn flip_bit(at: Int) {
  (path, bytes) = table_file()
  var altered = copy bytes
  altered[at] ^= 1
  write_file(path, altered)
}

fn without_token(heard: Heard) -> Heard {
  if heard is :challenge(_) { :challenge([]) } else { heard }
}

// A request about a finished take, its right reply, and what an ask should hear once it's had that.
fn request_about(finished: Phone, kind: Int) -> (List<u8>, Heard, Heard) {
  var same = copy finished, altered = Phone { ..finished, photo: [1, 2] }
  var again = Phone { ..finished, transfer: finished.transfer + 1000 }
  var retake = Phone { ..again, take_number: 2 }
  match kind % 6 {
    0 => (same.ask(), finished.status(2), finished.status(2))
    1 => (same.open(), finished.finished(), finished.status(2))
    2 => (same.piece(0), finished.finished(), finished.status(2))
    3 => (altered.open(), :refused(2), finished.status(2))
    4 => (again.open(), :refused(9), finished.status(2))
    else => (retake.open(), :challenge([]), retake.status(1, retake.last_packet))
  }
}

// Runs the server on these files with a bit changed, and then kills it. Returns none if it finds
// the damage as it starts.
fn while_damaged<T: Owned>(files: Map<Text, List<u8>>, at: Int, scene: fn() -> T) -> T? {
  io.remove_tree("data")
  for path, bytes in files { write_file(path, bytes) }
  flip_bit(at)
  server = scenarios.start_command(flags)
  if server.wait_for_exit(1s) is some(exit_code) {
    expect exit_code == 4
    return none
  }

  seen = scene()
  expect server.exit_code() is none
  server.signal(:kill)
  _ = server.wait_for_exit(1s)
  seen
}

test "a finished photo whose entry is damaged gets no reply, until that's repaired" {
  sim.allow_panics(100)  // That's how the store stops a task whose read has failed.
  with_server(() => {
    var rider = copy finish_into_a_file(200)[100], other = plain_shot(2, courier: 14)
    at = table_file().1.find_bytes(sha256.sha256(rider.photo)) else panic("it's in the file")
    flip_bit(at)
    start([])
    since = checkpoint()
    for _ in 0..3 {
      expect send("wifi", rider.ask()) == :nothing
      expect send("wifi", rider.open()) == :nothing
    }

    expect since.was_logged("stored data can't be read")
    finish(edit other, "cafe")

    send_sigterm()
    flip_bit(at)
    start([])
    expect send("wifi", rider.ask()) == rider.status(2)
    expect send("wifi", rider.open()) == rider.finished()
  })
}

test "wherever the data is damaged, a request is answered truly, or changes nothing and holds up no other" {
  sim.allow_panics(1000)
  set_time_limit(120s)
  with_server(() => {
    riders = finish_into_a_file(200).chunks(8).map(chunk => copy chunk[0])
    requests = List.filled_by(riders.size, at => request_about(riders[at], at))
    (files, size) = (all_files(with_data: true), table_file().1.size)
    var silenced = 0
    for at in 0..size by 700 {
      alone = while_damaged(files, at, () => requests.map(request => send("alone", request.0)))
        else continue
      together = while_damaged(
        files,
        at,
        () => replies_to_batch(requests.map(request => copy request.0)),
      ) else panic("it started before")

      flip_bit(at)
      start([])
      for index, (_, reply, status) in requests {
        var asker = copy riders[index]
        if alone[index] is :nothing {
          expect together[index] == [] and send("asker", asker.ask()) == asker.status(2)
        } else {
          expect without_token(alone[index]) == reply
            and together[index].map(without_token) == [reply]
          expect send("asker", asker.ask()) == status
        }
      }

      scenarios.kill()
      silenced += alone.count(heard => heard is :nothing)
      expect alone.any(heard => heard is not :nothing)
    }

    expect silenced > 0
  })
}
