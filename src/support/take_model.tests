// What README.md says of takes, lists and records, as plainly as it can be put. It keeps every
// transfer in one list, and shares no code with the server.
import ./phone { dropoff, Heard, listing, no_take, Phone, pickup }

type Fate = unfinished | finished | expired | superseded

// `opened` is the phone as it was at its newest accepted packet.
data Transfer { opened: Phone, fate: Fate = :unfinished }

pub type TakeModel { transfers: List<Transfer> = [] }

pub fn TakeModel.new() -> TakeModel { TakeModel {} }

fn is_same_subject(one: Phone, other: Phone) -> Bool {
  (one.courier, one.order, one.stage) == (other.courier, other.order, other.stage)
}

fn TakeModel.find(self, rider: Phone) -> Int? {
  @transfers.find_where(known => {
    (known.opened.courier, known.opened.transfer) == (rider.courier, rider.transfer)
  })
}

// Returns none if the open is accepted.
pub fn TakeModel.open(edit self, rider: Phone) -> Heard? {
  if @find(rider) is some(at) {
    edit known = @transfers[at]
    if not is_same_subject(known.opened, rider) or known.opened.take_number != rider.take_number {
      return :refused(2)
    }

    match known.fate {
      :unfinished => known.opened = rider
      :finished => return rider.finished()
      :expired => return :refused(7)
      :superseded => return :refused(9)
    }

    return none
  }

  for known in @transfers {
    if is_same_subject(known.opened, rider) and known.opened.take_number >= rider.take_number {
      return :refused(9)
    }
  }

  for edit known in @transfers {
    if is_same_subject(known.opened, rider) and known.fate is :unfinished {
      known.fate = :superseded
    }
  }

  @transfers.push(Transfer { opened: rider })
  none
}

pub fn TakeModel.finish(edit self, rider: Phone) {
  @transfers[@find(rider) else panic("it has been opened")].fate = :finished
}

pub fn TakeModel.expire_all(edit self) {
  for edit known in @transfers {
    if known.fate is :unfinished { known.fate = :expired }
  }
}

pub fn TakeModel.ask(self, rider: Phone) -> Heard {
  takes = @transfers.filter(known => is_same_subject(known.opened, rider))
  highest = takes.max_by(known => known.opened.take_number) else return no_take
  match highest.fate {
    :unfinished => highest.opened.status(1, highest.opened.last_packet)
    :finished => highest.opened.status(2)
    :expired => highest.opened.status(4)
    :superseded => panic("only a higher take supersedes one")
  }
}

// What an address that isn't confirmed hears.
pub fn TakeModel.list(self, courier: u32, lowest: u64) -> Heard {
  riders = @transfers.filter(known => known.fate is :unfinished).map(known => known.opened)
  wanted = riders.filter(rider => rider.courier == courier and rider.transfer >= lowest)
  listing(wanted.size, wanted.sorted_by(rider => rider.transfer).first_items(1))
}

// Returns each file that the record should list, with a star if it's the latest.
pub fn TakeModel.record(self, order: Str) -> List<Text> {
  var files = List<Text>()
  for stage in [pickup, dropoff] {
    for courier in [u32(7), 8] {
      subject = Phone { courier, stage, order: copy order.bytes, photo: [] }
      saved = @transfers.filter(
        known => known.fate is :finished and is_same_subject(known.opened, subject)
      )
      for at, known in saved.sorted_by(known => known.opened.take_number) {
        files.push(
          "{courier}/{known.opened.transfer}.photo{if at == saved.size - 1 { "*" } else { "" }}"
        )
      }
    }
  }

  files
}
