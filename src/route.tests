import tasks

type Place = wifi | mobile | cafe

// A packet's token is its number, so an answer names the packet that began the trial.
fn Route.send(edit self, sender: A, number: PacketNumber, answer: Token? = none) -> Decision<A> {
  @hear(Packet { sender, number, answer, at: Clock.monotonic() }, new_token: number)
}

fn Route.replies_to(self) -> A? { @reply_address(Clock.monotonic()) }

fn on_wifi() -> Route<Place> {
  var route = Route.new<Place>(0)
  _ = route.send(:wifi, 1)
  _ = route.send(:wifi, 2, answer: 1)
  route
}

fn moved_to_mobile() -> Route<Place> {
  var route = on_wifi()
  _ = route.send(:mobile, 10)
  _ = route.send(:mobile, 11, answer: 10)
  route
}

test "replies stay on the old path until the new one answers" {
  var route = on_wifi()
  expect route.send(:mobile, 3) == Decision { challenge: 3, turns: [(:challenged, :mobile)] }
  expect route.send(:mobile, 4, answer: 99) == Decision { challenge: 3 }
  expect route.replies_to() == :wifi
  expect route.send(:mobile, 5, answer: 3) == Decision { turns: [(:confirmed, :mobile)] }
  expect route.replies_to() == :mobile
}

test "an answer counts though a piece overtook it" {
  var route = on_wifi()
  _ = route.send(:mobile, 3)
  _ = route.send(:mobile, 5)
  _ = route.send(:mobile, 4, answer: 3)
  expect route.replies_to() == :mobile
}

test "an answer doesn't count from another address, or once the phone has moved on" {
  var route = on_wifi()
  _ = route.send(:mobile, 3)
  expect route.send(:cafe, 5, answer: 3).turns == [(:abandoned, :mobile), (:challenged, :cafe)]
  expect route.send(:mobile, 4, answer: 3) == Decision {}
  expect route.replies_to() == :wifi
}

test "an answer has ten seconds" {
  delay = each(9999ms, 10s)
  var route = on_wifi()
  _ = route.send(:mobile, 3)
  _ = tasks.sleep(delay)
  decision = route.send(:mobile, 4, answer: 3)
  expect route.replies_to() == if delay < 10s { Place.mobile } else { Place.wifi }
  expect decision.challenge == if delay < 10s { none } else { some(Token(4)) }
}

test "a late packet, or a copy of the newest, doesn't drag the transfer back" {
  var route = moved_to_mobile()
  expect route.send(:wifi, each(0, 2, 9, 11), answer: each(none, 1, 10)) == Decision {}
  expect route.replies_to() == :mobile
}

test "a new packet on the current path ends a trial" {
  var route = on_wifi()
  _ = route.send(:mobile, 3)
  expect route.send(:wifi, 4).turns == [(:abandoned, :mobile), (:returned, :wifi)]
  expect route.send(:wifi, 5) == Decision {}
}

test "a new packet on the previous path ends a trial too, and the two paths change places" {
  var route = moved_to_mobile()
  _ = route.send(:cafe, 12)
  expect route.send(:wifi, 13) == Decision { turns: [(:abandoned, :cafe), (:returned, :wifi)] }
  expect route.send(:mobile, 14) == Decision { turns: [(:returned, :mobile)] }
}

test "the phone can return to its old path without a challenge for thirty seconds" {
  delay = each(29s, 30s)
  var route = moved_to_mobile()
  _ = tasks.sleep(delay)
  turn: Turn = if delay < 30s { :returned } else { :challenged }
  expect route.send(:wifi, 12).turns == [(turn, :wifi)]
  expect route.replies_to() == if delay < 30s { some(Place.wifi) } else { none }
}

test "only new packets keep an address trusted" {
  var route = on_wifi()
  for number in [3, 4, 4] {
    _ = tasks.sleep(20s)
    expect route.send(:wifi, u64(number)) == Decision {}
  }

  _ = tasks.sleep(10s)
  expect route.replies_to() is none
}

data Step { sender: Place, number: u8, answer: u8?, pause_seconds: u8 }

test "whatever came before, two packets bring the replies to the phone" (
  steps: List<Step>,
  place: Place,
) {
  var route = Route.new<Place>(0)
  for step in steps {
    _ = route.send(step.sender, step.number, step.answer.map(token => Token(token)))
    _ = tasks.sleep(1s * (step.pause_seconds % 40))
  }

  _ = route.send(place, 1001, route.send(place, 1000).challenge)
  expect route.replies_to() == place
}
