// Opening a photo under an order, a stage and a take.
import server/scenarios { power_loss, read_file_bytes, start }
import ../support/harness { compact, finish, shot, with_server }
import ../support/phone { listen, Phone, photo_of, pickup, send }

with scenarios

const bad_orders: List<Text> = [
  "gf-1",
  "../7",
  "",
  "A".repeat(33),
  "A B",
  "A.",
  "É",
  "A".repeat(1124),
]

test "a photo's history has its order, stage and take, unless its open was plain" with scenarios {
  with_server(() => {
    var rider = shot(42, 255), plain = Phone { transfer: 43, photo: photo_of(2500) }
    rider.stage = pickup
    finish(edit rider)
    finish(edit plain)
    expect read_file_bytes("photos/7/42.photo") == rider.photo
    expect compact("photos/7/42.json") is some(saved)
      and saved.starts_with(`{"order":"GF-1001","stage":"pickup","take":255,"paths":`)
    expect compact("photos/7/43.json") is some(saved) and saved.starts_with(`{"paths":`)
  })
}

test "a bad order, stage or take is refused before anything else is looked at" {
  with_server(() => {
    var ended = shot(42, 1), under_way = shot(43, 2)
    finish(edit ended)
    _ = under_way.join("wifi")
    for rider in [ended, under_way, shot(44, 3)] {
      var bad = bad_orders.map(order => Phone { ..rider, order: copy order.bytes })
      bad.push(Phone { ..rider, order: [0xff] })
      bad.push(Phone { ..rider, take_number: 0 })
      for stage in [0, 3] { bad.push(Phone { ..rider, stage: u8(stage) }) }
      for edit other in bad {
        expect send("cafe", other.open()) == :refused(8)
        expect send("cafe", other.open_with_size(0)) == :refused(8)
        if other.take_number != 0 { expect send("cafe", other.ask()) == :refused(8) }
      }
    }

    expect listen("wifi") == :nothing
  })
}

test "a transfer keeps its order, stage, take and kind of open, even once it has ended" {
  with_server(() => {
    var rider = shot(47, 5), plain = Phone { transfer: 48, photo: rider.photo }
    _ = rider.join("wifi")
    _ = send("wifi", rider.piece(0))
    _ = plain.join("wifi")
    var others = [
      Phone { ..rider, take_number: 6 },
      Phone { ..rider, take_number: 4 },
      Phone { ..rider, stage: pickup },
      Phone { ..rider, order: copy "GF-1002".bytes },
      Phone { ..rider, order: none },
      Phone { ..rider, transfer: 48 },
    ]

    for edit other in others { expect send("wifi", other.open()) == :refused(2) }
    expect rider.join("wifi") == :has([0])

    finish(edit rider)
    finish(edit plain)
    power_loss()
    start([])
    for edit other in others { expect send("wifi", other.open()) == :refused(2) }
    expect send("wifi", rider.open()) == rider.finished()
  })
}
