// What the scenes share. A scene runs the real main on a simulated network, disk and clock.
import io
import json
import server/scenarios { checkpoint, day, read_file, send_sigterm, wait }
import ../main
import ./phone { Heard, listen_to_all, Phone, photo_of, send }

// ## The server

pub const flags = "--listen 127.0.0.1:8090 --couriers couriers --data data --photos photos"

pub fn with_server(scene: fn()) {
  scenarios.run(
    main.main,
    settings: flags.words().list(),
    files: [("couriers", phone.couriers_file())],
    scene,
  )
}

pub fn expect_prompt_shutdown() {
  since = checkpoint()
  send_sigterm()
  expect since.exit_codes() == [0] and checkpoint().at - since.at < 1000
}

// ## Phones and their requests

// A phone with a photo of three pieces, which no other transfer has.
pub fn shot(transfer: u64, take_number: u8, order: Str = "GF-1001", courier: u32 = 7) -> Phone {
  var photo = photo_of(2500)
  photo[0] = u8(courier)
  photo[1..9].copy_from(transfer.be_bytes())
  Phone { courier, transfer, photo, order: copy order.bytes, take_number }
}

// A phone with a photo of three pieces, and no order.
pub fn plain_shot(transfer: u64, courier: u32 = 10) -> Phone {
  Phone { courier, transfer, photo: photo_of(2500) }
}

// Opens the transfer, sends its photo, and waits to hear that it's finished.
pub fn finish(edit rider: Phone, address: Str = "wifi") {
  expect rider.join(address) is :has(_)
  _ = rider.send_pieces(address)
  wait(1s)
  expect send(address, rider.open()) == rider.finished()
}

// Lists as an app that has lost its records would.
pub fn list_from(address: Str, lowest: u64 = 0, courier: u32 = 10) -> Heard {
  var lost = plain_shot(0, courier)
  send(address, lost.list(lowest))
}

// Sends each datagram from its address. The server finds them all waiting, so they share a batch.
pub fn send_together(datagrams: [(Text, List<u8>)]) {
  pause = 50ms * datagrams.size
  scenarios.main_host().pause(pause)
  for (address, datagram) in datagrams {
    scenarios.udp_connect_to(address, 8090)
    expect scenarios.write_bytes(address, datagram, 0ms).bytes().is_empty()
  }

  wait(pause + 1s)
}

// Sends them together, each from an address of its own, and returns what each address hears.
pub fn replies_to_batch(datagrams: [List<u8>]) -> List<List<Heard>> {
  send_together(List.filled_by(datagrams.size, at => ("phone-{at}", copy datagrams[at])))
  List.filled_by(datagrams.size, at => listen_to_all("phone-{at}"))
}

// ## The disk

// Counts the server's writes and syncs so far.
pub fn disk_changes() -> Int { scenarios.main_host().edit_disk(disk => disk.changes_tried) }

pub fn all_files(with_data: Bool) -> Map<Text, List<u8>> {
  var files = scenarios.main_host().edit_disk(disk => copy disk.files)
  files.retain((path, _) => with_data or not path.starts_with("data/"))
  files
}

// Returns a file of JSON without its spacing.
pub fn compact(path: Str) -> Text? { (try read_file(path)).replace("\n", "").replace(" ", "") }

// Returns a line for each path and then each event. A path is named by its place in the list.
pub fn saved_history(courier: u32 = 7, transfer: u64 = 42) -> List<Text> {
  saved = json.parse(read_file("photos/{courier}/{transfer}.json") else panic("there's no history"))
  var addresses = List<Text>(), lines = List<Text>()
  for path in saved.at("paths").items() {
    addresses.push(path.at("address").text())
    lines.push("{path.at("pieces").int()} pieces, confirmed {path.at("confirmed").bool()}")
  }

  for event in saved.at("events").items() {
    path = addresses.find(event.at("address").text()) else panic("an event's path isn't listed")
    lines.push("{event.at("turn").text()} {path}")
  }

  lines
}

// Returns each file that the order's record lists, with a star if it's marked as the latest.
pub fn recorded_files(order: Str = "GF-1001") -> List<Text> {
  saved = json.parse(read_file("photos/orders/{order}.json") else return [])
  var files = List<Text>()
  for photo in saved.at("photos").items() {
    files.push("{photo.at("file").text()}{if photo.at("latest").bool() { "*" } else { "" }}")
  }

  files
}

// Finishes a photo for each of so many orders, and stops the server once they're in a table's file.
pub fn finish_into_a_file(count: Int) -> List<Phone> {
  var riders = List.filled_by(count, at => {
    Phone { ..shot(u64(1000 + at), 1, "ORDER-{at}", courier: 12), photo: [u8(at)] }
  })

  for edit rider in riders {
    _ = send("elsewhere", rider.open())
    _ = send("elsewhere", rider.piece(0))
  }

  wait(day * 2, jumps: 10)
  send_sigterm()
  riders
}

// Returns the path and the bytes of the data's only such file.
pub fn table_file() -> (Text, List<u8>) {
  [name] = io.list_names("data/store").filter(name => name.ends_with(".table"))[..]
    else panic("there should be one")
  ("data/store/{name}", io.read("data/store/{name}"))
}
