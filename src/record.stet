// An order's record, which lists its saved photos.
import json { Json }
import ./order { Label, OrderCode, Stage, TakeNumber }
import ./transfer { CourierId, TransferId }

pub data SavedPhoto { id: TransferId, label: Label }

pub data Entry {
  courier: CourierId,
  stage: Stage,
  take_number: TakeNumber,
  file: Text,
  latest: Bool,
}

pub Entry is Json { take_number as "take" }

pub type Record { pub readonly order: OrderCode, pub readonly photos: List<Entry> }

pub Record is Json

// `saved` has the order's photos, in any order.
pub fn Record.new(order: OrderCode, saved: [SavedPhoto]) -> Record {
  sorted = saved.sorted_by(
    photo => (photo.label.subject.stage.code, photo.id.courier, photo.label.take_number)
  )
  var photos = List<Entry>()
  for at, photo in sorted {
    is_retaken = sorted.get(at + 1) is some(next)
      and next.id.courier == photo.id.courier
      and next.label.subject.stage == photo.label.subject.stage
    photos.push(Entry {
      courier: photo.id.courier,
      stage: photo.label.subject.stage,
      take_number: photo.label.take_number,
      file: "{photo.id.courier}/{photo.id.number}.photo",
      latest: not is_retaken,
    })
  }

  Record { order, photos }
}

pub fn Record.to_json(self) -> Text { "{json.pretty(json.encode(self))}\n" }
