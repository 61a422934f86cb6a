// Writes the files in the folder of photos. Some calls on files block their thread, so each photo
// or record is handed over to a thread of its own.
import error
import io
import sha256
import tasks
import server/jobs
import server/mailbox { Mailbox }
import ./layout
import ./record { Record }
import ./state { Assembled, Outcome }
import ./transfer { TransferId }

pub type Work = photo(TransferId, Frozen<Assembled>) | record(Record)
pub type Report = done(Outcome) | failed(error.Error)

// Each kind of work has its own threads, so that it can't hold up the other.
pub locked port PhotoWriters = Mailbox<Work, Report>
pub locked port RecordWriters = Mailbox<Work, Report>

// For the jobs that hand work over.
pub const job_options = jobs.Options {
  waits: [1s, 5s, 30s],
  give_up: :not_ever,
  // On a disk that hangs, each try that timed out would leave a thread stuck.
  try_timeout: forever,
}

// Waits until a writer has done the work.
pub fn hand_over(writers: port Mailbox<Work, Report>, take work: Work) -> Outcome {
  claim before mailbox.call<Work, Report>(_, sent) { identical(sent, old work) }
  claim if succeeds {
    last mailbox.call<Work, Report> returned :done(outcome) and outcome == result
  }

  match mailbox.call(writers, work) {
    :done(outcome) => outcome
    :failed(e) => fail e
  }
}

// Does one piece of work at a time, until it's canceled. It needs a thread of its own.
pub fn serve(writers: port Mailbox<Work, Report>, photos: Path) {
  mailbox.serve(writers, work => write(photos, work))
}

fn write(photos: Path, work: Work) -> Report {
  // It saves what it was handed, and reports how that went.
  claim before save_if_whole(folder, id, upload) {
    folder == photos
      and work is :photo(handed_id, handed)
      and id == handed_id
      and identical(upload, handed.value)
  }

  claim before save_record(folder, written) {
    folder == photos and work is :record(handed) and identical(written, handed)
  }

  claim if result is :done(outcome) {
    match work {
      :photo(_, _) => any save_if_whole returned found { found == outcome }
      :record(_) => save_record returned _
    }
  }

  // A panic fails only this try.
  outcome = tasks.isolated(() => save(photos, work)) catch e {
    what: LogLine = if work is :record(_) { "an order's record" } else { "a photo" }
    return :failed(error.other("can't save {what}: {e}"))
  }

  :done(outcome)
}

fn save(photos: Path, work: Work) -> Outcome {
  match work {
    :photo(id, upload) => save_if_whole(photos, id, upload)
    :record(latest) => {
      save_record(photos, latest)
      :saved
    }
  }
}

// The history goes first, so whoever finds a photo finds its history too.
fn save_if_whole(photos: Path, id: TransferId, upload: Assembled) -> Outcome {
  claim if succeeds and result is :saved {
    io.save(_, upload.bytes) returned _ and io.save.calls.size == 2
  }

  // Each file is synced, under its transfer's name, and nothing is written for a damaged photo.
  claim before io.save(path, bytes, is_durable) {
    is_durable
      and sha256.sha256(upload.bytes) == upload.promised.digest
      and if io.save returned _ {
        path == layout.photo_file(photos, id) and bytes == upload.bytes
      } else {
        path == layout.history_file(photos, id) and bytes == upload.history.to_json().bytes
      }
  }

  // The claims above see every write.
  claim never uses files except [io.make_folders, io.save]

  claim if succeeds {
    (result is :saved) == (sha256.sha256(upload.bytes) == upload.promised.digest)
  }

  if sha256.sha256(upload.bytes) != upload.promised.digest { return :damaged }

  io.make_folders(layout.courier_folder(photos, id.courier))
  io.save(layout.history_file(photos, id), upload.history.to_json())
  io.save(layout.photo_file(photos, id), upload.bytes)
  :saved
}

fn save_record(photos: Path, latest: Record) {
  claim if succeeds { io.save returned _ }
  claim before io.save(path, bytes, is_durable) {
    is_durable
      and path == layout.record_file(photos, latest.order)
      and bytes == latest.to_json().bytes
  }

  // The claims above see every write.
  claim never uses files except [io.make_folders, io.save]

  io.make_folders(layout.records_folder(photos))
  io.save(layout.record_file(photos, latest.order), latest.to_json())
}
