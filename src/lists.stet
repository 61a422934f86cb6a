// The list of a courier's unfinished uploads, and which addresses may be sent it whole.
part of state

const max_list_entries = 12

// Whether the entry says just what's stored of one of this courier's unfinished uploads.
spec fn State.has_entry(self, courier: CourierId, entry: ListEntry) -> Bool {
  @uploads.row(TransferId { courier, number: entry.transfer }) is some(upload)
    and entry.newest_packet == upload.newest_packet
    and entry.photo == upload.photo
    and entry.label == upload.label
}

// Whether a phone that goes on from the last entry, if the count says to, sees each of its uploads
// from `lowest` just once, and nobody else's.
spec fn State.has_page(self, courier: CourierId, lowest: u64, listing: Listing) -> Bool {
  entries = listing.entries
  entries.size <= listing.count
    and every entry in entries { entry.transfer >= lowest and @has_entry(courier, entry) }
    and every at in 1..entries.size { entries[at - 1].transfer < entries[at].transfer }
    and every number: u64 {
      if number >= lowest and @uploads.row(TransferId { courier, number }) is not none {
        any entry in entries { entry.transfer == number }
          or (listing.count > entries.size
            and entries.last() is some(last)
            and last.transfer < number)
      }
    }
}

// That's still so of what an unconfirmed address gets for its 46 bytes.
pub proof fn cut_list_is_a_page(saved: State, courier: CourierId, lowest: u64, whole: Listing) {
  require saved.has_page(courier, lowest, whole)
  claim every max_size in 3 * 46..=1200 {
    Reply.listing(whole).cut_to(max_size) is :listing(cut) and saved.has_page(courier, lowest, cut)
  }
}

// Whether it counts the courier's unfinished uploads from `lowest`, and has the first 12.
spec fn State.has_listing(self, courier: CourierId, lowest: u64, listing: Listing) -> Bool {
  @has_page(courier, lowest, listing)
    and listing.entries.size == min(listing.count, 12)
    and any counted: List<TransferId> {
      listing.count == counted.size and counted.all_distinct(id => id) and every id: TransferId {
        counted.has(id)
          == (id.courier == courier and id.number >= lowest and @uploads.row(id) is not none)
      }
    }
}

fn State.listing_of(self, courier: CourierId, lowest: u64) -> Listing {
  claim @has_listing(courier, lowest, result)

  ids = @unfinished_from(courier, lowest)
  entries = ids.first_items(max_list_entries).map(id => @entry_for(id))
  Listing { count: u8.of(ids.size) else panic("a courier has at most 100 uploads"), entries }
}

fn State.unfinished_from(self, courier: CourierId, lowest: u64) -> List<TransferId> {
  claim every id: TransferId {
    result.has(id)
      == (id.courier == courier and id.number >= lowest and @uploads.row(id) is not none)
  }

  claim every later in 0..result.size {
    every earlier in 0..later { result[earlier].number < result[later].number }
  }

  @uploads
    .all_with_key(it => it.courier, courier)
    .from(TransferId { courier, number: lowest })
    .keys()
}

fn State.entry_for(self, id: TransferId) -> ListEntry {
  claim result.transfer == id.number and @has_entry(id.courier, result)

  Upload { newest_packet, photo, label, .. } = @uploads.get(id) else panic("it has just been found")
  ListEntry { transfer: id.number, newest_packet, photo, label }
}

// Whether the address has answered a challenge for one of this courier's uploads.
pub spec fn State.has_answered_for(self, courier: CourierId, peer: net.Peer) -> Bool {
  any number: u64 { @has_answered(TransferId { courier, number }, peer) }
}

// Whether it's also still confirmed for that upload.
pub spec fn State.trusts_for(self, courier: CourierId, peer: net.Peer, at: MonotonicTime) -> Bool {
  any number: u64 {
    id = TransferId { courier, number }
    @uploads.row(id) is not none and @has_answered(id, peer) and @trusts(id, peer, at)
  }
}

// A list names no transfer, so any of its courier's routes will do.
pub fn State.is_confirmed(self, courier: CourierId, peer: net.Peer, now: MonotonicTime) -> Bool {
  claim result == @trusts_for(courier, peer, now)

  @unfinished_from(courier, 0)
    .any(id => @routes.get(id) is some(way) and way.is_confirmed(peer, now))
}
