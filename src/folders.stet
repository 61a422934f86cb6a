// What the folders already hold when the server starts. A folder that can't be read is a failure,
// and doesn't count as empty.
import io
import ./layout

// The store keeps its journal in these two files by turns.
pub fn has_store(data: Path) -> Bool { io.exists("{data}/state.0") or io.exists("{data}/state.1") }

// Whether there's any file that's named as this server names a photo, a history or a record.
pub fn has_finished_work(photos: Path) -> Bool {
  has_record = names_in(layout.records_folder(photos)).any(layout.is_record_name)
  has_record or names_in(photos).any(name => {
    layout.courier_of_folder(name) is some(courier)
      and names_in(layout.courier_folder(photos, courier)).any(layout.is_photo_or_history_name)
  })
}

fn names_in(folder: Path) -> List<Text> {
  if io.stat(folder)?.kind is some(:folder) { io.list_names(folder) } else { [] }
}
