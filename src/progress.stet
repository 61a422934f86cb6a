// Which of a photo's pieces have arrived. An acknowledgment carries all of it, so any one of them
// makes up for those that were lost, or went to an address that the phone had left.
import server/store
import ./transfer { max_pieces, PieceIndex }

// A phone may send this many pieces, counting from the first that's missing.
pub const window = 256

pub type Progress {
  pub readonly first_missing: Int = 0,
  ahead: Set<PieceIndex> = Set(),  // the pieces that have arrived beyond that gap
} where 0 <= first_missing <= max_pieces

pub Progress is store.Row

pub fn Progress.new() -> Progress { Progress {} }

pub fn Progress.has(self, index: Int) -> Bool {
  PieceIndex.of(index) is some(piece) and (piece < @first_missing or @ahead.has(piece))
}

pub fn Progress.has_room_for(self, index: PieceIndex) -> Bool { index < @first_missing + window }

pub fn Progress.add(edit self, index: PieceIndex) {
  // No piece is forgotten, and none is made up.
  claim every other: Int { @has(other) == (other == index or (old self).has(other)) }
  claim not @has(@first_missing) and @first_missing >= old @first_missing

  if index >= @first_missing { @ahead.add(index) }
  while PieceIndex.of(@first_missing) is some(next) and @ahead.has(next) {
    @ahead.swap_remove(next)
    @first_missing += 1
  }
}
