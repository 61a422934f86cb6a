// scooter --listen HOST:PORT --couriers FILE --data FOLDER --photos FOLDER
//
// A UDP server that keeps couriers' photo uploads alive as their phones change addresses.
// README.md describes the protocol.

import cli
import cores
import io
import net
import serving
import system
import tasks
import server/config
import server/mailbox
import server/saved_state
import server/saved_state_disk
import server/store
import ./couriers { Couriers }
import ./delivery
import ./folders
import ./judging
import ./recording
import ./saving
import ./sending
import ./state { database }
import ./talk
import ./wire
import ./writers { PhotoWriters, RecordWriters }

// There's no way to send but these two, and each has its own claims.
claim never uses Udp except [
  net.listen_udp,
  Udp.receive,
  Udp.close,
  sending.answer_senders,
  sending.acknowledge,
]

// Nor is there a way round the claims of these.
claim never uses wire.parse except [talk.receive_requests]
claim never uses state.State.receive except [saving.apply_request]
claim never uses sending.answer_senders except [sending.answer_batch]
claim never uses sending.acknowledge except [sending.answer_batch]
claim never uses sending.answer_batch except [saving.commit_then_answer, judging.answer_from_store]
claim never uses state.State.settle except [delivery.run]
claim never uses state.State.finish_recorded except [recording.run]

claim never uses state.State.end except [
  state.State.settle,
  state.State.finish_recorded,
  state.State.expire,
  state.State.supersede,
]

data Options is cli.Cli {
  listen: net.Address,  // where phones send their datagrams
  couriers: cli.File,   // a line for each courier, with a number and a key of 64 hex digits
  // the folder for the data, which has to be kept and backed up, even with no upload unfinished. An
  // older copy, or another server's, may go unnoticed
  data: cli.File,
  photos: cli.File,  // the folder for finished photos
}

// The exit code is 2 for a bad setting or missing data, 3 if the data is in use, 4 if it's damaged,
// and 1 for any other failure.
fn main() {
  system.private_file_modes()  // so that this machine's other users can't read what it saves
  options = cli.read<Options>("scooter")
  fleet = couriers.parse(io.read_text(options.couriers.path())) catch e {
    fail config.exit_error(2, "--couriers: {e}")
  }

  photos = options.photos.path()

  // Opening would create a store, which would then be in the way of the one that's restored.
  if not folders.has_store(options.data.path()) { refuse_finished_work(photos) }
  io.make_folders(photos)
  with saved_state.Store = saved_state_disk.open_in(database, options.data.path()) {
    if store.read_state(database.state(), saved => saved.is_empty()) {
      refuse_finished_work(photos)
    }

    serve_on_threads(options.listen, fleet, photos)
  }
}

// Only the data says which numbers have been used, and which photos an order's record has to list.
fn refuse_finished_work(photos: Path) {
  if folders.has_finished_work(photos) {
    fail config.exit_error(
      2,
      "--data has no data, but --photos has finished work, which could be overwritten. Restore the data, or use a new folder of photos",
    )
  }
}

type Role = server | photo_writer | record_writer

// Each photo or record that's being written has a thread, so one that hangs holds up nothing else.
const thread_roles: List<Role> = [Role.server]
  + List.filled(delivery.max_at_once, Role.photo_writer)
  + List.filled(recording.max_at_once, Role.record_writer)

fn serve_on_threads(address: net.Address, fleet: Couriers, photos: Path) {
  with PhotoWriters = mailbox.new(), RecordWriters = mailbox.new() {
    cores.each(thread_roles.size, thread => match thread_roles[thread] {
      :server => {
        database.upkeep().run(() => serve_until_stopped(address, fleet))

        // Returning would wait for the writers. The next start writes whatever they hadn't.
        tasks.quit(0)
      }
      :photo_writer => writers.serve(PhotoWriters, photos)
      :record_writer => writers.serve(RecordWriters, photos)
    })
  }
}

fn serve_until_stopped(address: net.Address, fleet: Couriers) {
  // Some calls on files block their thread, even in `cores.without_blocking`. So the thread that
  // replies makes none but the store's.
  claim never uses files except [saved_state.Store, store.DiskReads]

  _serving = serving.begin()
  socket = net.listen_udp(address.host, address.port)
  Console.line("listening on {address}")
  tasks.cancel_when(
    () => {
      talk.serve(socket, fleet)
      if not tasks.is_canceled() { fail config.exit_error(1, "the socket failed") }
    },
    () => tasks.cancel_when(run_jobs, () => { _ = Signal.wait_for_term() }),
  )
}

fn run_jobs() {
  _ = tasks.all(delivery.run, recording.run, state.expire_uploads, state.discard_superseded)
}
