import io
import system { FakeDisk }
import ./folders

with Fs, Disk, FileInfo, FileControl = FakeDisk.new()

test "a record names the file that its photo is saved in" (id: TransferId) {
  photos: Path = "photos"
  io.make_folders(courier_folder(photos, id.courier))
  io.save(photo_file(photos, id), "")
  expect io.exists(try photos.inside(relative_photo_file(id)))
}

test "the check at startup finds each kind of file that's written" (id: TransferId) {
  photos: Path = "photos"
  io.make_folders(courier_folder(photos, id.courier))
  io.make_folders(records_folder(photos))
  for file in [photo_file(photos, id), history_file(photos, id), record_file(photos, "GF-1")] {
    expect not folders.has_finished_work(photos)
    io.save(file, "")
    expect folders.has_finished_work(photos)
    io.remove(file)
  }
}
