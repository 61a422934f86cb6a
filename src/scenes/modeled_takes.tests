// Generated takes, compared with a plain model.
import server/scenarios { power_loss, start, wait }
import ../support/harness { list_from, recorded_files, shot, with_server }
import ../support/phone { Phone, pickup, send }
import ../support/take_model { TakeModel }

with scenarios

data TakeStep {
  courier_8: Bool,
  other_order: Bool,
  is_pickup: Bool,
  rise: Choice,
  back: Choice,
  action: TakeAction,
}

type Choice = Int where 0 <= it < 4
type TakeAction = open | upload | reopen | expire_all | power_cut

type TakeSteps = List<TakeStep> where it.size <= 20

test "couriers' takes get the replies, lists and records of a model" (steps: TakeSteps) {
  with_server(() => {
    var expected = TakeModel(), riders = List<Phone>()
    for at, step in steps {
      if step.action is :power_cut {
        power_loss()
        start([])
      } else if step.action is :expire_all {
        scenarios.move_clock(73h)
        wait(5s)
        expected.expire_all()
      }

      // Takes tend to rise, and a transfer number may be one that's been used.
      order = if step.other_order { "A-1" } else { "A" }
      transfer = u64(if step.action is :reopen { max(at - step.back, 0) } else { at })
      var rider =
        shot(transfer, u8(1 + at / 4 + step.rise), order, if step.courier_8 { 8 } else { 7 })
      if step.is_pickup { rider.stage = pickup }
      rider.last_packet = u64(100 * at)
      riders.push(rider)

      heard = send("phone-{at}", rider.open())
      if expected.open(rider) is some(reply) {
        expect heard == reply
      } else {
        expect heard is :challenge(_)
        if step.action is :upload {
          _ = rider.send_pieces("phone-{at}")
          wait(1s)
          expected.finish(rider)
        }
      }

      expect send("asker", rider.ask()) == expected.ask(rider)
      for lowest in [0, u64(max(at - step.back, 0))] {
        expect list_from("asker", lowest, rider.courier) == expected.list(rider.courier, lowest)
      }

      for each_order in ["A", "A-1"] {
        expect recorded_files(each_order) == expected.record(each_order)
      }
    }

    for at, earlier in riders {
      var rider = Phone { ..earlier, last_packet: u64(10_000 + 100 * at) }
      heard = send("last-{at}", rider.open())
      expect if expected.open(rider) is some(reply) {
        heard == reply
      } else {
        heard is :challenge(_)
      }
    }
  })
}
