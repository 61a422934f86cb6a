// Starting without the data.
import io
import server/scenarios { remove_file, run_command, send_sigterm, start, write_file }
import ../support/harness { all_files, finish, flags, recorded_files, shot, with_server }
import ../support/phone { send }

with scenarios

// Returns false if the server starts, and stops it again. A refusal has to say what to do, and
// leave every file as it was, except those of a store that it has opened to find it empty.
fn refuses_to_start(has_store: Bool = false) -> Bool {
  before = all_files(with_data: not has_store)
  server = scenarios.start_command(flags)
  exit_code = server.wait_for_exit(5s) else {
    expect server.stdout().contains("listening")
    server.signal(:term)
    expect server.wait_for_exit(5s) == 0
    return false
  }

  expect exit_code == 2
  expect server.stderr().contains("Restore the data, or use a new folder of photos")
  expect all_files(with_data: not has_store) == before
  true
}

table DataFolder    | has_data: Bool {
  missing           | false
  empty             | false
  only_other_files  | false
  never_used        | false  // A server has run on it, and has had no upload.
  unfinished_upload | true
  ended_upload      | true
}

fn prepare(folder: DataFolder) {
  var rider = shot(42, 1)
  if folder is :unfinished_upload { _ = rider.join("wifi") }
  if folder is :ended_upload { finish(edit rider) }
  send_sigterm()
  io.remove_tree("photos")
  if folder is :missing | :empty | :only_other_files { io.remove_tree("data") }
  if folder is :empty { io.make_folders("data") }
  if folder is :only_other_files { write_file("data/lost+found/notes.txt", "") }
}

type Content =
  | photo(courier: u32, transfer: u64)
  | history(courier: u32, transfer: u64)
  | record(number: u16)
  | other(OtherFile)

// The server never writes any of these as a finished file.
table OtherFile   | path: Str {
  note            | "notes.txt"
  loose_photo     | "42.photo"
  in_other_folder | "lost+found/42.photo"
  not_a_courier   | "4294967296/42.photo"
  padded_courier  | "012/42.photo"
  not_a_transfer  | "12/notes.json"
  padded_transfer | "12/042.photo"
  other_kind      | "12/42.jpg"
  half_saved      | "12/.42.photo.7c573a0deb9971a1.saving~"
  too_deep        | "12/old/42.photo"
  not_an_order    | "orders/notes.json"
  other_record    | "orders/GF-5005.txt"
}

fn Content.path(self) -> Text {
  match self {
    :photo(courier, transfer) => "{courier}/{transfer}.photo"
    :history(courier, transfer) => "{courier}/{transfer}.json"
    :record(number) => "orders/GF-{number}.json"
    :other(file) => file.path
  }
}

fn check_start(folder: DataFolder, contents: [Content]) {
  with_server(() => {
    prepare(folder)
    for content in contents { write_file("photos/{content.path()}", "") }
    has_finished_work = contents.any(content => content is not :other(_))
    for _ in 0..2 {
      expect refuses_to_start(has_store: folder is :never_used)
        == (has_finished_work and not folder.has_data)
    }
  })
}

type Contents = List<Content> where it.size <= 4

test "the server won't start without its data, and carries on once that's put back" {
  with_server(() => {
    var first = shot(42, 1, "GF-5005", courier: 12), second = shot(1, 1, "GF-5005", courier: 13)
    finish(edit first)
    send_sigterm()
    io.rename("data", "kept")
    expect refuses_to_start() and refuses_to_start() and not io.exists("data")
    io.make_folders("data")
    expect refuses_to_start()

    io.rename("kept", "data")
    start([])
    finish(edit second)
    expect recorded_files("GF-5005") == ["12/42.photo*", "13/1.photo*"]
    first.photo[0] += 1
    expect send("wifi", first.open()) == :refused(2)
  })
}

test "it starts unless there's a photo, a history or a record, and no data" (
  folder: DataFolder,
  contents: Contents,
) {
  check_start(folder, contents)
}

test "any one photo, history or record stops a start without the data, and no other file does" {
  others = OtherFile.all.map(file => Content.other(file))
  check_start(
    each(DataFolder.all),
    each([], others, [:photo(12, 42)], [:history(12, 42)], [:record(5005)]),
  )
}

test "an empty folder doesn't stop a start without the data, nor does a file with a courier's number" {
  with_server(() => {
    prepare(:missing)
    for name in ["", "lost+found", "12", "orders"] {
      io.make_folders(if name == "" { "photos" } else { "photos/{name}" })
      expect not refuses_to_start()
    }

    write_file("photos/13", "")
    expect not refuses_to_start()
  })
}

test "data that has lost its journal, as by `rm data/*`, stops a start with or without photos" {
  with_server(() => {
    var rider = shot(42, 1)
    finish(edit rider)
    send_sigterm()
    for entry in io.list("data") {
      if entry.stat.kind is :file { remove_file("data/{entry.name}") }
    }

    expect refuses_to_start()
    io.remove_tree("photos")
    expect run_command(flags).exit_code == 2
  })
}
