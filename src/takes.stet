// Each courier's highest take of each subject. Only that one can be incomplete.
part of state

type TakesKey = (CourierId, OrderCode, u8)

data Take { number: TakeNumber, transfer: u64 }

fn takes_key(courier: CourierId, subject: Subject) -> TakesKey {
  (courier, subject.order, subject.stage.code)
}

// What the transfer was opened with, whether or not it has ended.
spec fn State.label_of(self, id: TransferId) -> Label? {
  if @uploads.row(id) is some(upload) { upload.label } else { @receipts.row(id)?.label }
}

spec fn State.is_incomplete(self, id: TransferId) -> Bool {
  @uploads.row(id) is some(upload) and upload.received.first_missing * 1024 < upload.photo.size
}

spec fn State.highest_take(self, courier: CourierId, subject: Subject) -> Take? {
  @highest_takes.row((courier, subject.order, subject.stage.code))
}

// Each highest take was opened as that, and hasn't been superseded.
spec fn State.highest_takes_are_transfers(self) -> Bool {
  every courier: CourierId, subject: Subject {
    if @highest_take(courier, subject) is some(highest) {
      id = TransferId { courier, number: highest.transfer }
      @label_of(id) == Label { subject, take_number: highest.number }
        and (@uploads.row(id) is not none or @receipts.row(id)?.ending != :superseded)
    }
  }
}

// Every other take that was ever accepted is lower, and isn't incomplete.
spec fn State.no_take_is_higher(self) -> Bool {
  every id: TransferId {
    if @label_of(id) is some(label) {
      @highest_take(id.courier, label.subject) is some(highest)
        and (highest.transfer == id.number
          or (label.take_number < highest.number and not @is_incomplete(id)))
    }
  }
}

// The courier's highest take of this label's subject, if that's incomplete.
spec fn State.incomplete_take(self, courier: CourierId, label: Label?) -> TransferId? {
  id = TransferId { courier, number: (try @highest_take(courier, (try label).subject)).transfer }
  if @is_incomplete(id) { id } else { none }
}

// What a new transfer's open does to the takes.
spec fn State.has_opened(self, before: State, id: TransferId, label: Label?) -> Bool {
  before.uploads.row(id) is none
    and before.receipts.row(id) is none
    and @uploads.row(id) is some(upload)
    and upload.label == label
    and if label is some(opened) {
      opened.take_number > (before.highest_take(id.courier, opened.subject)?.number else 0)
    }
    and every courier: CourierId, subject: Subject {
      if label is some(opened) and courier == id.courier and subject == opened.subject {
        @highest_take(courier, subject) == Take { number: opened.take_number, transfer: id.number }
      } else {
        @highest_take(courier, subject) == before.highest_take(courier, subject)
      }
    }
    and every other: TransferId {
      if before.incomplete_take(id.courier, label) == other {
        @uploads.row(other) is none and @label_of(other) == before.label_of(other)
      } else if other != id {
        identical(@uploads.row(other), before.uploads.row(other))
          and identical(@receipts.row(other), before.receipts.row(other))
      }
    }
}

proof fn takes_stay_valid(before: State, after: State, id: TransferId, label: Label?) {
  require after.has_opened(before, id, label)
  claim if before.is_valid() { after.highest_takes_are_transfers() }
  claim if before.is_valid() { after.no_take_is_higher() }
}

// Whether it says just what's stored of the highest take that the courier has ever opened.
spec fn State.has_status(self, courier: CourierId, subject: Subject, answer: Status?) -> Bool {
  is_highest = every number: u64 {
    if @label_of(TransferId { courier, number }) is some(label) and label.subject == subject {
      answer is some(status) and label.take_number <= status.take_number
    }
  }

  status = answer else return is_highest
  id = TransferId { courier, number: status.transfer }
  is_highest
    and @label_of(id) == Label { subject, take_number: status.take_number }
    and if @uploads.row(id) is some(upload) {
      status.state is :unfinished
        and status.newest_packet == upload.newest_packet
        and status.photo == upload.photo
    } else {
      @receipts.row(id) is some(receipt)
        and (receipt.ending, status.state) is (:finished, :finished)
          | (:damaged, :damaged)
          | (:expired, :expired)
        and status.newest_packet == 0
        and status.photo == receipt.photo
    }
}

fn State.is_higher(self, courier: CourierId, label: Label) -> Bool {
  claim result == (label.take_number > (@highest_take(courier, label.subject)?.number else 0))

  label.take_number > (@highest_takes.get(takes_key(courier, label.subject))?.number else 0)
}

// Returns the upload that has to end if this take is accepted, if there is one.
fn State.superseded_by(self, courier: CourierId, label: Label) -> TransferId? {
  claim result == @incomplete_take(courier, label)

  highest = try @highest_takes.get(takes_key(courier, label.subject))
  earlier = TransferId { courier, number: highest.transfer }
  if (try @uploads.get(earlier)).is_complete() { none } else { earlier }
}

fn State.remember_take(edit self, id: TransferId, label: Label) {
  claim every courier: CourierId, subject: Subject {
    @highest_take(courier, subject)
      == if courier == id.courier and subject == label.subject {
        some(Take { number: label.take_number, transfer: id.number })
      } else {
        (old self).highest_take(courier, subject)
      }
  }

  @highest_takes.put(takes_key(id.courier, label.subject), Take {
    number: label.take_number,
    transfer: id.number,
  })
}

fn State.status_of(self, courier: CourierId, subject: Subject) -> Status? {
  claim if @is_valid() { @has_status(courier, subject, result) }

  Take { number: take_number, transfer } = try @highest_takes.get(takes_key(courier, subject))
  id = TransferId { courier, number: transfer }
  if @uploads.get(id) is some(upload) {
    newest_packet = upload.newest_packet
    return Status { state: :unfinished, take_number, transfer, newest_packet, photo: upload.photo }
  }

  receipt = @receipts.get(id) else panic("a take has an upload or a receipt")
  state: TakeState = match receipt.ending {
    :finished => :finished
    :damaged => :damaged
    :expired => :expired
    :superseded => panic("nothing has superseded the highest take")
  }

  Status { state, take_number, transfer, newest_packet: 0, photo: receipt.photo }
}
