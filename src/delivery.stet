// Writes each complete upload to the folder of photos. That's a job, so a crash or a full disk only
// delays it, and the phone isn't told that its photo is finished until it's done.
import cores
import error
import io
import sha256
import server/jobs { Queue }
import server/store
import ./state { Assembled, database, Deliveries }
import ./transfer { TransferId }

pub const options = jobs.Options {
  waits: [1s, 5s, 30s],
  give_up: :not_ever,
  // Each holds its photo in memory, and the replies wait while its pieces are removed.
  max_concurrent: 4,
  // On a disk that hangs, each try that timed out would leave a thread stuck.
  try_timeout: forever,
}

// Returns once it's canceled.
pub fn run(photos: Path) {
  // allow(mass-assignment): a job's value is an id that this server saved.
  Deliveries {}.run(
    database,
    :exact,
    job => deliver(photos, job.value),
    (edit state, edit tx, id, is_saved) => state.settle(edit tx, id, is_saved),
    options,
  )
}

// A second try writes the same photo under the same name, so it's safe to repeat.
fn deliver(photos: Path, id: TransferId) -> Bool fails error.Error {
  // It saves what was assembled for this transfer, and reports how that went.
  claim before save_if_whole(folder, named, upload) {
    folder == photos and named == id and any state.State.assemble(_, asked) returned assembled {
      asked == id and identical(assembled, upload)
    }
  }

  claim if succeeds { last save_if_whole returned is_saved and is_saved == result }

  upload = store.read_state(database.state(), saved => saved.assemble(id))

  // Otherwise a folder that has stopped answering would hold up every reply.
  cores.without_blocking(() => save_if_whole(photos, id, upload)) catch e {
    fail error.other("can't save a photo: {e}")
  }
}

// Returns false if the photo is damaged. The history goes first, so whoever finds a photo finds its
// history too.
fn save_if_whole(photos: Path, id: TransferId, upload: Assembled) -> Bool {
  claim if succeeds and result {
    io.save(_, upload.bytes) returned _ and io.save.calls.size == 2
  }

  // Each file is synced, under its transfer's name, and nothing is written for a damaged photo.
  claim before io.save(path, bytes, is_durable) {
    is_durable
      and sha256.sha256(upload.bytes) == upload.promised.digest
      and if io.save returned _ {
        path == file_of(photos, id, "photo") and bytes == upload.bytes
      } else {
        path == file_of(photos, id, "json") and bytes == upload.history.to_json().bytes
      }
  }

  // The claims above see every write.
  claim never uses files except [io.make_folders, io.save]

  claim if succeeds {
    result == (sha256.sha256(upload.bytes) == upload.promised.digest)
  }

  if sha256.sha256(upload.bytes) != upload.promised.digest { return false }

  io.make_folders("{photos}/{id.courier}")
  io.save(file_of(photos, id, "json"), upload.history.to_json())
  io.save(file_of(photos, id, "photo"), upload.bytes)
  true
}

fn file_of(photos: Path, id: TransferId, kind: Str) -> Path {
  "{photos}/{id.courier}/{id.number}.{kind}"
}
