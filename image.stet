// An image is what's saved of one shard. This module writes and checks its outer layer.
//
//   signature        "paritymap", and a byte for the version of the format
//   name             a varint for its size, and its bytes
//   save number      a zigzag varint
//   bookkeeping      all of the map's, so that any one image can say what's missing
//   pieces           the bytes that are on this shard
//   where they start 8 bytes, little-endian
//   shard            the same
//   state            a SHA-256 of the whole map, which tells two states of it apart
//   checksum         a SHA-256 of all that comes before
//
// What differs from shard to shard comes last, so that a save can write the rest just once.

import cursor
import leb128
import sha256

const signature: [u8] = "paritymap\u{1}"
const digest_size = 32

// The number of bytes that come after the pieces.
pub const trailer_size = 8 + 8 + digest_size + digest_size

pub type Digest = [u8; digest_size]

pub data Image {
  name: [u8],
  number: Int,
  bookkeeping: [u8],
  pieces: [u8],
  shard: Size,
  state: [u8],
}

// Returns what comes before the bookkeeping.
pub fn header(name: [u8], number: Int) -> List<u8> {
  var out = copy signature
  cursor.put_length_prefixed(edit out, name)
  leb128.put_zigzag(edit out, number)
  out
}

// Ends an image that has its header, its bookkeeping and its pieces.
pub fn seal(edit out: List<u8>, pieces_start: Size, shard: Size, state: Digest) {
  out.put_le64(u64(pieces_start))
  out.put_le64(u64(shard))
  out.extend(state)
  out.extend(sha256.sha256(out))
}

// Returns none if the bytes aren't exactly those of an image.
pub fn Image.read(bytes: [u8]) -> Image? {
  if bytes.size < trailer_size or not bytes.starts_with(signature) { return none }
  checksum_start = bytes.size - digest_size
  if sha256.sha256(bytes[..checksum_start])[..] != bytes[checksum_start..] { return none }

  trailer_start = bytes.size - trailer_size
  pieces_start = try Size.of(try bytes.le64(trailer_start))
  shard = try Size.of(try bytes.le64(trailer_start + 8))
  state = bytes[trailer_start + 16..checksum_start]
  pieces = try bytes.slice(pieces_start, trailer_start)

  var front = cursor.new(try bytes.slice(signature.size, pieces_start))
  name = front.length_prefixed() catch _ { return none }
  number = front.zigzag_varint() catch _ { return none }
  Image { name, number, bookkeeping: front.rest, pieces, shard, state }
}
