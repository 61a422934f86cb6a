// The stored data, and what each request does to it.
import server/saved_state
import server/store
import ./transfer { CourierId, Digest, Photo, PhotoSize, TransferId }
import ./wire { Refusal, Reply, Request }

const max_uploads_per_courier = 100

// A transfer that hasn't ended.
data Upload { photo: Photo }

data UploadIndexes { courier: store.Index<CourierId> }

UploadIndexes is store.Indexes<TransferId, Upload> {
  fn add_keys(edit self, id: TransferId, _upload: Upload) { @courier.add(id.courier) }
}

pub type State {
  uploads: store.Table<TransferId, Upload, store.InMemory, UploadIndexes> = store.Table(),
}

pub State is store.Tables

pub const database = saved_state.Database<State>.new()

pub State is saved_state.Stored {
  fn rules(_before: State, _after: State, edit _tx: saved_state.Tx) {}
}

pub fn State.receive(edit self, request: Request) -> Reply {
  match request.message {
    :open(size, digest) => @open(request.header.id, size, digest) catch refusal {
      return :refused(refusal)
    }
  }

  :opened
}

// Opening a transfer again changes nothing, so a phone can repeat it.
fn State.open(edit self, id: TransferId, size: u32, digest: Digest) fails Refusal {
  photo = Photo { size: PhotoSize.of(size) else fail :bad_size, digest }
  if @uploads.get(id) is some(upload) {
    if upload.photo != photo { fail :conflict }
    return
  }

  if @uploads.count_by(it => it.courier, id.courier) >= max_uploads_per_courier { fail :too_many }
  @uploads.insert(id, Upload { photo })
}
