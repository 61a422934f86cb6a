// Writes each complete upload to the folder of photos. That's a job, so a crash or a full disk only
// delays it, and the phone isn't told that its photo is finished until it's done.
import error
import io
import sha256
import tasks
import server/jobs { Queue }
import server/mailbox
import server/store
import ./layout
import ./state { Assembled, database, Deliveries }
import ./transfer { TransferId }

// Each holds its photo in memory, and the replies wait while its pieces are removed.
pub const max_at_once = 4

pub const options = jobs.Options {
  waits: [1s, 5s, 30s],
  give_up: :not_ever,
  max_concurrent: max_at_once,
  // On a disk that hangs, each try that timed out would leave a thread stuck.
  try_timeout: forever,
}

pub data Parcel { id: TransferId, upload: Frozen<Assembled> }
pub type Outcome = saved | damaged | failed(error.Error)

// Takes photos to the threads that write them.
pub locked port Writers = mailbox.Mailbox<Parcel, Outcome>

// Returns once it's canceled.
pub fn run() {
  // allow(mass-assignment): a job's value is an id that this server saved.
  Deliveries {}.run(
    database,
    :exact,
    job => deliver(job.value),
    (edit state, edit tx, id, is_saved) => state.settle(edit tx, id, is_saved),
    options,
  )
}

// A second try writes the same photo under the same name, so it's safe to repeat.
fn deliver(id: TransferId) -> Bool fails error.Error {
  // It hands over what was assembled for this transfer, and reports how that went.
  claim before mailbox.call<Parcel, Outcome>(_, parcel) {
    parcel.id == id and any state.State.assemble(_, asked) returned assembled {
      asked == id and identical(assembled, parcel.upload.value)
    }
  }

  claim if succeeds {
    last mailbox.call<Parcel, Outcome> returned outcome
      and if result { outcome is :saved } else { outcome is :damaged }
  }

  upload = store.read_state(database.state(), saved => saved.assemble(id))
  match mailbox.call(Writers, Parcel { id, upload: Frozen.of(upload) }) {
    :saved => true
    :damaged => false
    :failed(e) => fail e
  }
}

// Writes one photo at a time, until it's canceled. It needs a thread of its own.
pub fn serve_as_writer(photos: Path) { mailbox.serve(Writers, parcel => write(photos, parcel)) }

fn write(photos: Path, parcel: Parcel) -> Outcome {
  // It saves what it was handed, and reports how that went.
  claim before save_if_whole(folder, id, upload) {
    folder == photos and id == parcel.id and identical(upload, parcel.upload.value)
  }

  claim if result is :saved { save_if_whole returned true }
  claim if result is :damaged { save_if_whole returned false }

  // A panic fails only this try.
  is_saved = tasks.isolated(() => save_if_whole(photos, parcel.id, parcel.upload)) catch e {
    return :failed(error.other("can't save a photo: {e}"))
  }

  if is_saved { :saved } else { :damaged }
}

// Returns false if the photo is damaged. The history goes first, so whoever finds a photo finds its
// history too.
fn save_if_whole(photos: Path, id: TransferId, upload: Assembled) -> Bool {
  claim if succeeds and result {
    io.save(_, upload.bytes) returned _ and io.save.calls.size == 2
  }

  // Each file is synced, under its transfer's name, and nothing is written for a damaged photo.
  claim before io.save(path, bytes, is_durable) {
    is_durable
      and sha256.sha256(upload.bytes) == upload.promised.digest
      and if io.save returned _ {
        path == layout.photo_file(photos, id) and bytes == upload.bytes
      } else {
        path == layout.history_file(photos, id) and bytes == upload.history.to_json().bytes
      }
  }

  // The claims above see every write.
  claim never uses files except [io.make_folders, io.save]

  claim if succeeds {
    result == (sha256.sha256(upload.bytes) == upload.promised.digest)
  }

  if sha256.sha256(upload.bytes) != upload.promised.digest { return false }

  io.make_folders(layout.courier_folder(photos, id.courier))
  io.save(layout.history_file(photos, id), upload.history.to_json())
  io.save(layout.photo_file(photos, id), upload.bytes)
  true
}
