// What names a transfer, and what describes its photo.
import json { Json }

pub const piece_size = 1024  // With its header and tag, a piece fits any network's datagrams.
pub const max_pieces = 16_384
pub const max_photo_size = max_pieces * piece_size

pub type CourierId = u32
pub type PacketNumber = u64
pub type PhotoSize = Int where 1 <= it <= max_photo_size
pub type PieceIndex = Int where 0 <= it < max_pieces
pub type Digest = [u8; 32]  // SHA-256

// Each courier's phone chooses its own transfer numbers.
pub data TransferId { courier: CourierId, number: u64 }
pub TransferId is Ordered
pub TransferId is Json { is_saved = true }

// What the phone says that it's going to send.
pub data Photo { size: PhotoSize, digest: Digest }

pub fn Photo.piece_count(self) -> Int { @size.ceil_div(piece_size) }

// Every piece is full but the last, which has what's left.
pub fn Photo.fits(self, index: PieceIndex, size: Size) -> Bool {
  0 < size and size == min(piece_size, @size - index * piece_size)
}
