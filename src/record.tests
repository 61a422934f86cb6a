import ./order { Subject }

fn saved(courier: u32, number: u64, stage: Stage, take_number: TakeNumber) -> SavedPhoto {
  label = Label { subject: Subject { order: "GF-1", stage }, take_number }
  SavedPhoto { id: TransferId { courier, number }, label }
}

test "photos are sorted by stage, courier and take, as numbers and not as text" {
  photos = [
    saved(10, 1, :dropoff, 10),
    saved(10, 2, :dropoff, 9),
    saved(9, 18_446_744_073_709_551_615, :dropoff, 255),
    saved(10, 3, :pickup, 1),
    saved(11, 1, :pickup, 1),
  ]

  expect Record("GF-1", photos).photos.map(entry => "{entry.file} {entry.latest}") == [
    "10/3.photo true",
    "11/1.photo true",
    "9/18446744073709551615.photo true",
    "10/2.photo false",
    "10/1.photo true",
  ]
}
