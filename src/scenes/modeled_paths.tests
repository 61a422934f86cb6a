// Generated moves, replays and restarts, compared with a plain model.
import server/scenarios { checkpoint, power_loss, read_file_bytes, start, wait }
import ../support/harness { disk_changes, list_from, plain_shot, saved_history, with_server }
import ../support/model { Model, Place }
import ../support/phone { listen, listen_to_all, listing, Phone, photo_of, send }

with scenarios

// A phone, what the server should make of it, and each datagram that it has built. `idle` is
// another upload of its courier's, which is only opened.
data Ride {
  phone: Phone,
  idle: Phone,
  model: Model = Model(),
  built: List<(model.Request, List<u8>)> = [],
}

// Builds a packet, and returns its number.
fn Ride.build(edit self, request: model.Request) -> Int {
  datagram = match request {
    :open => @phone.open()
    :piece(index) => @phone.piece(u16(index))
    :answer(token) => @phone.answer(:challenge(token))
  }

  @built.push((request, datagram))
  @built.size
}

// Sends a packet, and compares with the model what each address hears, and whether it's saved.
fn Ride.deliver(edit self, place: Place, number: Int, edit now: Int) {
  began_at = checkpoint().at
  (request, datagram) = @built[number - 1]
  (kept, changes) = (@model.kept(), disk_changes())
  is_challenged = @model.receive(place, u64(number), request, now)
  var reply = send(place.name, datagram)
  if is_challenged {
    :challenge(token) = reply else panic("there should have been a challenge")
    @model.token = token
    reply = listen(place.name)
  }

  expect reply == (@model.acknowledgment_at(place, now) else :nothing)
  for other in Place.all {
    if other != place {
      expect listen(other.name) == (@model.acknowledgment_at(other, now) else :nothing)
    }
  }

  expect (disk_changes() > changes) == (@model.kept() != kept)

  // The courier has a second upload, so only a confirmed address gets its whole list.
  uploads = [Phone { ..@phone, last_packet: @model.newest_packet() }, @idle]
  for other in Place.all {
    entries = if @model.is_confirmed(other, now) { 2 } else { 1 }
    expect list_from(other.name, courier: @phone.courier) == listing(2, uploads[..entries])
  }

  // Everything takes a multiple of 4 s, so nothing falls on the edge of 10 s or 30 s.
  wait(4s - Duration.from_ms(checkpoint().at - began_at))
  now += 4
}

fn Ride.send(edit self, place: Place, request: model.Request, edit now: Int) {
  @deliver(place, @build(request), edit now)
}

data Step { is_other_courier: Bool, place: Place, action: Action }
type Steps = List<Step> where it.size <= 24

type Choice = Int where 0 <= it < 4

type Action =
  | piece(Choice)
  | answer              // with the latest token, whichever address that was sent to
  | move                // a packet and then its answer
  | hold_piece(Choice)  // built, and held up on the way
  | hold_answer
  | replay(back: Choice)
  | pause(Choice)
  | power_cut

test "two couriers who share addresses each get the replies, lists and history of a model" (
  steps: Steps,
) {
  with_server(() => {
    var now = 0
    var rides = [7, 8].map(courier => {
      var idle = plain_shot(43, u32(courier))
      _ = send("elsewhere", idle.open())
      Ride { phone: Phone { courier: u32(courier), photo: photo_of(4100 + courier) }, idle }
    })

    for edit ride in rides { ride.send(:wifi, :open, edit now) }
    for Step { is_other_courier, place, action } in steps {
      if action is :power_cut {
        power_loss()
        start([])
        for edit ride in rides { ride.model.restart() }
      }

      edit ride = rides[if is_other_courier { 1 } else { 0 }]
      match action {
        :piece(index) => ride.send(place, :piece(index), edit now)
        :answer => ride.send(place, :answer(ride.model.token), edit now)
        :move => {
          ride.send(place, :open, edit now)
          ride.send(place, :answer(ride.model.token), edit now)
        }
        :hold_piece(index) => _ = ride.build(:piece(index))
        :hold_answer => _ = ride.build(:answer(ride.model.token))
        :replay(back) => ride.deliver(place, max(1, ride.built.size - back), edit now)
        :pause(length) => {
          wait(8s * length)
          now += 8 * length
        }
        :power_cut => {}
      }
    }

    // The last piece has been kept back. It goes as a late packet, so the path stays as it
    // is.
    for edit ride in rides {
      last = ride.build(:piece(4))
      for index in 0..4 { ride.send(:cafe, :piece(index), edit now) }
      _ = ride.model.receive(:mobile, u64(last), :piece(4), now)
      _ = send("mobile", ride.built[last - 1].1)
      wait(1m)
      now += 60
      for place in Place.all { _ = listen_to_all(place.name) }
      expect send("home", ride.phone.open()) == ride.phone.finished()
      expect read_file_bytes("photos/{ride.phone.courier}/42.photo") == ride.phone.photo
      expect saved_history(ride.phone.courier) == ride.model.history()
    }
  })
}
