// Requests that arrive while nothing can be saved.
import server/scenarios { set_disk_fault, wait }
import ../support/harness { finish, plain_shot, replies_to_batch, shot, with_server }
import ../support/phone { Heard, listen_to_all, listing, send }

with scenarios

test "on a full disk, a courier can still learn that a photo is safe" {
  with_server(() => {
    var first = shot(42, 1, "GF-5005", courier: 12), retake = shot(45, 2, "GF-5005", courier: 12)
    var other = plain_shot(2, courier: 13)
    finish(edit first)
    expect other.join("cafe") == :has([])
    set_disk_fault(:full)
    for (request, reply) in [
      (first.ask(), first.status(2)),
      (first.list(), listing(0, [])),
      (first.open(), first.finished()),
    ] {
      for _ in 0..3 {
        expect send("cafe", other.piece(1)) == :nothing
        expect replies_to_batch([other.piece(1), retake.open(), request]) == [[], [], [reply]]
      }
    }

    set_disk_fault(:ok)
    wait(2s)
    finish(edit other, "cafe")
    finish(edit retake)
  })
}

type Need =
  | new_piece
  | new_packet
  | new_transfer
  | retake
  | ask
  | list
  | finished_open
  | unknown_piece
  | conflict
  | bad_size
  | bad_piece
  | bad_order
  | low_take
  | copied_open
  | copied_piece
  | copied_answer

type Needs = List<Need> where it.size <= 8
type Failure = full | failed_sync

test "while nothing can be saved, each request that saves nothing is answered from what's stored" (
  failure: Failure,
  needs: Needs,
) {
  with_server(() => {
    var done = shot(1, 1), rider = shot(2, 2), unknown = shot(3, 1), retake = shot(4, 3)
    finish(edit done)
    open = rider.open()
    answer = rider.answer(send("wifi", open))
    piece = rider.piece(0)
    for datagram in [answer, piece] { _ = send("wifi", datagram) }
    var next = plain_shot(1)
    stored = copy rider

    // The rider's progress goes to its own address, and not to the sender.
    requests: List<(List<u8>, List<Heard>)> = needs.map(need => match need {
      :new_piece => (rider.piece(1), [])
      :new_packet => (rider.open(), [])
      :new_transfer => (next.open(), [])
      :retake => (retake.open(), [])
      :ask => (rider.ask(), [stored.status(1, stored.last_packet)])
      :list => (rider.list(), [listing(1, [stored])])
      :finished_open => (done.open(), [done.finished()])
      :unknown_piece => (unknown.piece(0), [:refused(1)])
      :conflict => (rider.open_with_size(1), [:refused(2)])
      :bad_size => (unknown.open_with_size(0), [:refused(3)])
      :bad_piece => (rider.packet(0x02, [0, 0]), [:refused(5)])
      :bad_order => (rider.packet(0x05, [0]), [:refused(8)])
      :low_take => (unknown.open(), [:refused(9)])
      :copied_open => (open, [])
      :copied_piece => (piece, [])
      :copied_answer => (answer, [])
    })

    set_disk_fault(if failure is :full { :full } else { :error })
    expect send("cafe", next.open()) == :nothing
    expect replies_to_batch(requests.map(request => copy request.0))
      == requests.map(request => copy request.1)
    has_copy = needs.any(need => need is :copied_open | :copied_piece | :copied_answer)
    expect listen_to_all("wifi") == if has_copy { [:has([0])] } else { [] }
  })
}
