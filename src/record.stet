// An order's record, which lists its saved photos.
import json { Json }
import ./layout
import ./order { Label, OrderCode, Stage, TakeNumber }
import ./transfer { CourierId, TransferId }

pub data SavedPhoto { id: TransferId, label: Label }

pub data Entry {
  courier: CourierId,
  stage: Stage,
  take_number: TakeNumber,
  file: Text,
  latest: Bool,
}

pub Entry is Json { take_number as "take" }

pub type Record { pub readonly order: OrderCode, pub readonly photos: List<Entry> }

pub Record is Json

pub spec fn Entry.describes(self, id: TransferId, label: Label) -> Bool {
  @courier == id.courier
    and @stage == label.subject.stage
    and @take_number == label.take_number
    and @file == layout.relative_photo_file(id)
}

// `saved` has the order's photos, in any order.
pub fn Record.new(order: OrderCode, saved: [SavedPhoto]) -> Record {
  claim result.order == order and result.photos.size == saved.size
  claim every photo in saved {
    any entry in result.photos { entry.describes(photo.id, photo.label) }
  }

  claim every entry in result.photos {
    any photo in saved { entry.describes(photo.id, photo.label) }
  }

  sorted = saved.sorted_by(
    photo => (photo.label.subject.stage.code, photo.id.courier, photo.label.take_number)
  )
  var photos = List<Entry>()
  for at, photo in sorted {
    invariant photos.size == at
    invariant every done in 0..at { photos[done].describes(sorted[done].id, sorted[done].label) }

    is_retaken = sorted.get(at + 1) is some(next)
      and next.id.courier == photo.id.courier
      and next.label.subject.stage == photo.label.subject.stage
    photos.push(Entry {
      courier: photo.id.courier,
      stage: photo.label.subject.stage,
      take_number: photo.label.take_number,
      file: layout.relative_photo_file(photo.id),
      latest: not is_retaken,
    })
  }

  Record { order, photos }
}

pub fn Record.to_json(self) -> Text { "{json.pretty(json.encode(self))}\n" }
