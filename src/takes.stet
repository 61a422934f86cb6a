// Each courier's highest take of each subject. Only that one can be incomplete.
part of state

type TakesKey = (CourierId, OrderCode, u8)

data Take { number: TakeNumber, transfer: u64 }

fn takes_key(courier: CourierId, subject: Subject) -> TakesKey {
  (courier, subject.order, subject.stage.code)
}

// Returns the upload that has to end if this take is accepted, if there is one.
fn State.superseded_by(self, courier: CourierId, label: Label) -> TransferId? fails Refusal {
  highest = try @highest_takes.get(takes_key(courier, label.subject))
  if label.take_number <= highest.number { fail :superseded }
  earlier = TransferId { courier, number: highest.transfer }
  if (try @uploads.get(earlier)).is_complete() { none } else { earlier }
}

fn State.status_of(self, courier: CourierId, subject: Subject) -> Status? {
  Take { number: take_number, transfer } = try @highest_takes.get(takes_key(courier, subject))
  id = TransferId { courier, number: transfer }
  if @uploads.get(id) is some(upload) {
    newest_packet = upload.newest_packet
    return Status { state: :unfinished, take_number, transfer, newest_packet, photo: upload.photo }
  }

  receipt = @receipts.get(id) else panic("a take has an upload or a receipt")
  state: TakeState = match receipt.ending {
    :finished => :finished
    :damaged => :damaged
    :expired => :expired
    :superseded => panic("nothing has superseded the highest take")
  }

  Status { state, take_number, transfer, newest_packet: 0, photo: receipt.photo }
}
