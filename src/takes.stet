// Each courier's highest take of each subject. Only that one can be incomplete.
part of state

type TakesKey = (CourierId, OrderCode, u8)

data Take { number: TakeNumber, transfer: u64 }

fn takes_key(courier: CourierId, subject: Subject) -> TakesKey {
  (courier, subject.order, subject.stage.code)
}

// Returns the upload that has to end if this take is accepted, if there is one.
fn State.superseded_by(self, courier: CourierId, label: Label) -> TransferId? fails Refusal {
  highest = try @highest_takes.get(takes_key(courier, label.subject))
  if label.take_number <= highest.number { fail :superseded }
  earlier = TransferId { courier, number: highest.transfer }
  if (try @uploads.get(earlier)).is_complete() { none } else { earlier }
}
