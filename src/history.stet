// The history that's saved beside a finished photo.
import addr { Endpoint }
import json { Json }
import ./order { Label, OrderCode, Stage, TakeNumber }
import ./route { Turn }

pub const max_events = 10_000  // Later ones are only counted.

pub data Event is Json { at: Moment, turn: Turn, address: Endpoint }

// `pieces` counts those that came this way first.
pub data PathUsed is Json { address: Endpoint, pieces: Int = 0, confirmed: Bool = false }

pub type History {
  // These three are left out after a plain open.
  order: OrderCode?,
  stage: Stage?,
  take_number: TakeNumber?,

  pub readonly paths: List<PathUsed>,
  pub readonly events: List<Event>,
  pub readonly events_left_out: Int,
}

pub History is Json { take_number as "take" }

pub spec fn History.is_labeled(self, label: Label?) -> Bool {
  @order == label?.subject.order
    and @stage == label?.subject.stage
    and @take_number == label?.take_number
}

spec fn was_used(address: Endpoint, events: [Event], sources: [Endpoint]) -> Bool {
  sources.has(address) or any event in events { event.address == address }
}

spec fn is_right(path: PathUsed, events: [Event], sources: [Endpoint]) -> Bool {
  was_used(path.address, events, sources)
    and path.pieces == sources.count_of(path.address)
    and path.confirmed
      == any event in events { event.address == path.address and event.turn is :confirmed }
}

// Whether it lists each address that had an event or a piece, once, with what came that way.
pub spec fn History.describes(self, events: [Event], sources: [Endpoint]) -> Bool {
  @paths.all_distinct(path => path.address)
    and every path in @paths { is_right(path, events, sources) }
    and every address: Endpoint {
      if was_used(address, events, sources) {
        any path in @paths { path.address == address }
      }
    }
}

spec fn tallies(paths: Map<Endpoint, PathUsed>, events: [Event], sources: [Endpoint]) -> Bool {
  every address: Endpoint {
    if paths.get(address) is some(path) {
      path.address == address and is_right(path, events, sources)
    } else {
      not was_used(address, events, sources)
    }
  }
}

// `events` has those that were kept, of `event_count` in all. `piece_sources` has the address that
// each piece came from.
pub fn History.new(
  events: [Event],
  event_count: Int,
  piece_sources: [Endpoint],
  label: Label? = none,
) -> History {
  claim result.is_labeled(label)
  claim result.events == events[..min(events.size, 10_000)]
  claim result.events.size + result.events_left_out == event_count
  claim result.describes(events, piece_sources)
  claim result.paths.sum(path => path.pieces) == piece_sources.size

  var paths = Map<Endpoint, PathUsed>()
  for at, event in events {
    invariant tallies(paths, events[..at], [])
    invariant paths.values().sum(path => path.pieces) == 0

    edit path = paths.get_or_insert(event.address, PathUsed { address: event.address })
    if event.turn is :confirmed { path.confirmed = true }
  }

  for at, address in piece_sources {
    invariant tallies(paths, events, piece_sources[..at])
    invariant paths.values().sum(path => path.pieces) == at

    paths.get_or_insert(address, PathUsed { address }).pieces += 1
  }

  listed = events.first_items(max_events)
  History {
    order: label?.subject.order,
    stage: label?.subject.stage,
    take_number: label?.take_number,
    paths: paths.values(),
    events: listed,
    events_left_out: event_count - listed.size,
  }
}

pub fn History.to_json(self) -> Text { "{json.pretty(json.encode(self))}\n" }
