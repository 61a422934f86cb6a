// Writes an order's record after each of its photos has been saved. That's a job of its own, so a
// record that can't be written doesn't have its photo written again, or hold up any other.
import error
import io
import tasks
import server/jobs { Queue }
import server/mailbox
import server/store
import ./delivery
import ./layout
import ./record { Record }
import ./state { database, Recordings }
import ./transfer { TransferId }

// An order's jobs take turns, and each reads the filed photos in its turn. Otherwise a record that
// was read earlier could be written later, and leave out a photo that's finished.
const options = jobs.Options { ..delivery.options, max_concurrent_per_owner: 1 }

// Takes records to the threads that write them, which reply with none if that worked.
pub locked port Writers = mailbox.Mailbox<Record, error.Error?>

// Returns once it's canceled.
pub fn run() {
  // allow(mass-assignment): a job's value is an id that this server saved.
  Recordings {}.run(
    database,
    :exact,
    job => update_record(job.value),
    (edit state, _, id, _) => state.finish_recorded(id),
    options,
  )
}

fn update_record(id: TransferId) fails error.Error {
  // It succeeds only once a writer has saved the record that it has just read for this transfer.
  claim before mailbox.call<Record, error.Error?>(_, written) {
    any state.State.record_for(_, asked) returned found {
      asked == id and identical(found, written)
    }
  }

  claim if succeeds { mailbox.call<Record, error.Error?> returned none }

  latest = store.read_state(database.state(), saved => saved.record_for(id))
  if mailbox.call(Writers, latest) is some(e) { fail e }
}

// Writes one record at a time, until it's canceled. It needs a thread of its own.
pub fn serve_as_writer(photos: Path) { mailbox.serve(Writers, latest => write(photos, latest)) }

fn write(photos: Path, latest: Record) -> error.Error? {
  claim before save_record(folder, written) { folder == photos and identical(written, latest) }
  claim if result is none { save_record returned _ }

  // A panic fails only this try.
  tasks.isolated(() => save_record(photos, latest)) catch e {
    return error.other("can't save an order's record: {e}")
  }

  none
}

fn save_record(photos: Path, latest: Record) {
  claim if succeeds { io.save returned _ }
  claim before io.save(path, bytes, is_durable) {
    is_durable
      and path == layout.record_file(photos, latest.order)
      and bytes == latest.to_json().bytes
  }

  // The claims above see every write.
  claim never uses files except [io.make_folders, io.save]

  io.make_folders(layout.records_folder(photos))
  io.save(layout.record_file(photos, latest.order), latest.to_json())
}
