// The history that's saved beside a finished photo.
import addr { Endpoint }
import json { Json }
import ./route { Turn }

pub data Event is Json { at: Moment, turn: Turn, address: Endpoint }

// `pieces` counts those that came this way first.
data PathUsed is Json { address: Endpoint, pieces: Int = 0, confirmed: Bool = false }

pub type History { paths: List<PathUsed>, events: List<Event>, events_left_out: Int }
pub History is Json

// `piece_sources` has the address that each piece came from.
pub fn History.new(take events: List<Event>, left_out: Int, piece_sources: [Endpoint]) -> History {
  var paths = Map<Endpoint, PathUsed>()
  for event in events {
    edit path = paths.get_or_insert(event.address, PathUsed { address: event.address })
    if event.turn is :confirmed { path.confirmed = true }
  }

  for address in piece_sources {
    paths.get_or_insert(address, PathUsed { address }).pieces += 1
  }

  History { paths: paths.values(), events, events_left_out: left_out }
}

pub fn History.to_json(self) -> Text { "{json.pretty(json.encode(self))}\n" }
