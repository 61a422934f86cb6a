// What README.md says that one transfer should do, as plainly as it can be put. It shares no code
// with the server. Times are in seconds.
import ./phone { Heard }

pub type Place = wifi | mobile | cafe

pub type Request = open | piece(Int) | answer(token: List<u8>)

data Visit { place: Place, at: Int }

pub type Model {
  newest: u64 = 0,
  current: Visit? = none,
  previous: Visit? = none,
  trial: Visit? = none,
  pub token: List<u8> = [],  // The test sets this when it hears a challenge.
  sources: Map<Int, Place> = Map(),
  events: List<(Text, Place)> = [],
}

pub fn Model.new() -> Model { Model {} }

fn is_at(visit: Visit?, place: Place, since: Int) -> Bool {
  visit is some(known) and known.place == place and known.at > since
}

// Returns whether the sender is challenged.
pub fn Model.receive(edit self, place: Place, number: u64, request: Request, now: Int) -> Bool {
  if request is :piece(index) and not @sources.has(index) { @sources[index] = place }
  is_new = number > @newest
  @newest = max(@newest, number)

  here = Visit { place, at: now }
  is_on_trial = is_at(@trial, place, since: now - 10)
  if is_on_trial and request == :answer(@token) {
    (@previous, @current, @trial) = (@current, here, none)
    @events.push(("confirmed", place))
    return false
  }

  if is_on_trial or not is_new { return is_new }

  was_testing = @trial is not none
  if @trial.take() is some(trial) { @events.push(("abandoned", trial.place)) }
  if is_at(@current, place, since: now - 30) {
    @current = here
    if was_testing { @events.push(("returned", place)) }
  } else if is_at(@previous, place, since: now - 30) {
    (@previous, @current) = (@current, here)
    @events.push(("returned", place))
  } else {
    @trial = here
    @events.push(("challenged", place))
  }

  @trial is not none
}

// This changes whenever there's something new that has to survive a restart.
pub fn Model.kept(self) -> (u64, Int, Int) { (@newest, @sources.size, @events.size) }

pub fn Model.restart(edit self) { (@current, @previous, @trial) = (none, none, none) }

pub fn Model.is_confirmed(self, place: Place, now: Int) -> Bool {
  is_at(@current, place, since: now - 30) or is_at(@previous, place, since: now - 30)
}

pub fn Model.newest_packet(self) -> u64 { @newest }

pub fn Model.acknowledgment_at(self, place: Place, now: Int) -> Heard? {
  if is_at(@current, place, since: now - 30) { :has(@sources.keys().sorted()) } else { none }
}

// Returns a line for each path and then each event. A path is named by its place in the list.
pub fn Model.history(self) -> List<Text> {
  var places = List<Place>()
  for (_, place) in @events { places.push_unique(place) }
  for index in @sources.keys().sorted() { places.push_unique(@sources[index]) }

  var lines = List<Text>()
  for place in places {
    pieces = @sources.values().count(source => source == place)
    lines.push("{pieces} pieces, confirmed {@events.has(("confirmed", place))}")
  }

  for (turn, place) in @events {
    lines.push("{turn} {places.find(place) else panic("it was listed above")}")
  }

  lines
}
