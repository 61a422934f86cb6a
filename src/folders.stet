// What the folders already hold when the server starts. A folder that can't be read is a failure,
// and doesn't count as empty.
import io
import ./order { OrderCode }
import ./transfer { CourierId }

// The store keeps its journal in these two files by turns.
pub fn has_store(data: Path) -> Bool { io.exists("{data}/state.0") or io.exists("{data}/state.1") }

// Whether there's any file that's named as this server names a photo, a history or a record.
pub fn has_finished_work(photos: Path) -> Bool {
  names_in("{photos}/orders").any(is_record_name) or names_in(photos).any(courier => {
    CourierId.of(number_of(courier) else return false) is not none
      and names_in("{photos}/{courier}").any(is_photo_or_history_name)
  })
}

fn names_in(folder: Path) -> List<Text> {
  if io.stat(folder)?.kind is some(:folder) { io.list_names(folder) } else { [] }
}

fn is_record_name(name: Str) -> Bool {
  name.strip_suffix(".json") is some(order) and OrderCode.of(order) is not none
}

fn is_photo_or_history_name(name: Str) -> Bool {
  name.cut('.') is (transfer, some("photo" | "json")) and number_of(transfer) is not none
}

fn number_of(name: Str) -> u64? {
  number = try name.to_u64()
  if "{number}" == name { number } else { none }
}
