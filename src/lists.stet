// The list of a courier's unfinished uploads.
part of state

const max_list_entries = 12

fn State.listing_of(self, courier: CourierId, lowest: u64) -> Listing {
  ids = @uploads
    .all_with_key(it => it.courier, courier)
    .from(TransferId { courier, number: lowest })
    .keys()
  entries = ids.first_items(max_list_entries).map(id => @entry_for(id))
  Listing { count: u8.of(ids.size) else panic("a courier has at most 100 uploads"), entries }
}

fn State.entry_for(self, id: TransferId) -> ListEntry {
  Upload { newest_packet, photo, label, .. } = @uploads.get(id) else panic("it has just been found")
  ListEntry { transfer: id.number, newest_packet, photo, label }
}

// Whether the address has answered a challenge for this courier, and is still confirmed.
pub spec fn State.trusts_for(self, courier: CourierId, peer: net.Peer, at: MonotonicTime) -> Bool {
  any number: u64 {
    @trusts(TransferId { courier, number }, peer, at)
      and @has_confirmed(TransferId { courier, number }, peer)
  }
}

// A list names no transfer, so any of its courier's routes will do.
pub fn State.is_confirmed(self, courier: CourierId, peer: net.Peer, now: MonotonicTime) -> Bool {
  (first, last) =
    (TransferId { courier, number: 0 }, TransferId { courier, number: u64.max_value() })
  @routes.all().from(first).through(last).values().any(way => way.is_confirmed(peer, now))
}
