// The layout of the folder of photos:
//
//     COURIER/TRANSFER.photo
//     COURIER/TRANSFER.json   its history
//     orders/ORDER.json       an order's record
//
// The writers use these names, each record lists its photos by them, and the check at startup looks
// for them. That check also has to recognize whatever an earlier release wrote.
import ./order { OrderCode }
import ./transfer { CourierId, TransferId }

const photo_suffix = ".photo"
const history_suffix = ".json"
const record_suffix = ".json"

// ## Naming

pub fn courier_folder(photos: Path, courier: CourierId) -> Path { "{photos}/{courier}" }

pub fn photo_file(photos: Path, id: TransferId) -> Path {
  "{courier_folder(photos, id.courier)}/{id.number}{photo_suffix}"
}

// The same file as a record gives it, from the top of the folder of photos.
pub fn relative_photo_file(id: TransferId) -> Text { "{id.courier}/{id.number}{photo_suffix}" }

pub fn history_file(photos: Path, id: TransferId) -> Path {
  "{courier_folder(photos, id.courier)}/{id.number}{history_suffix}"
}

pub fn records_folder(photos: Path) -> Path { "{photos}/orders" }

pub fn record_file(photos: Path, order: Str) -> Path {
  "{records_folder(photos)}/{order}{record_suffix}"
}

// ## Recognizing

pub fn courier_of_folder(name: Str) -> CourierId? { CourierId.of(try number_of(name)) }

pub fn is_photo_or_history_name(name: Str) -> Bool {
  transfer = name.strip_suffix(photo_suffix) else name.strip_suffix(history_suffix)
  transfer is some(digits) and number_of(digits) is not none
}

pub fn is_record_name(name: Str) -> Bool {
  name.strip_suffix(record_suffix) is some(order) and OrderCode.of(order) is not none
}

// Returns none unless the number is written as the server would write it.
fn number_of(name: Str) -> u64? {
  number = try name.to_u64()
  if "{number}" == name { number } else { none }
}
