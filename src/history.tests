fn place(last: u32) -> Endpoint { Endpoint { address: :v4(0x0a00_0000 + last), port: 5000 } }

fn event(turn: Turn, last: u32) -> Event {
  Event { at: Moment.epoch(), turn, address: place(last) }
}

test "every path is listed, even one that only carried a late piece, or none" {
  events = [event(:challenged, 2), event(:confirmed, 2), event(:challenged, 3)]
  expect History(events, 3, [place(1), place(2), place(2)]).paths == [
    PathUsed { address: place(2), pieces: 2, confirmed: true },
    PathUsed { address: place(3), pieces: 0, confirmed: false },
    PathUsed { address: place(1), pieces: 1, confirmed: false },
  ]
}

expect json.encode(History([event(:challenged, 1)], 4, []))
  == `{"paths":[{"address":"10.0.0.1:5000","pieces":0,"confirmed":false}],`
    + `"events":[{"at":"1970-01-01T00:00:00.000Z","turn":"challenged","address":"10.0.0.1:5000"}],`
    + `"events_left_out":3}`
