// The form that a map's bookkeeping takes in an image. Every image has all of it, so each byte here
// is paid for once on each shard.
//
//   the shards  their count, and a byte for each: 1 if it's lost, or else 0
//   the width, the next stripe number and the count of stripes
//   each stripe its number, its parity's place and its count of members
//     each member its place, its fingerprint, its key's size and its value's
//   each shared fingerprint, lowest first: the numbers of its stripes, in the index's order
//
// A fingerprint is 8 bytes, little-endian, and the other numbers are varints. A place is twice the
// shard, plus 1 if the piece is lost. The pieces of an image are in the order of their stripes.

import cursor { Cursor }
import leb128
import ./index { Index }
import ./stripe { Member, Stripe, StripeId, longest, max_entry_size }

// No map gets here in a thousand years, and one that's opened here has as long again before its
// stripe numbers run out.
const max_next_id = 1 << 55

// The bytes aren't ones that a map could have written.
pub data Malformed {}

// What's known of a map apart from its stripes.
pub data Outline { is_lost: List<Bool>, max_width: Size, next_id: StripeId, stripe_count: Size }
  where 1 <= max_width < is_lost.size

pub fn put_outline(edit out: List<u8>, outline: Outline) {
  put_size(edit out, outline.is_lost.size)
  for is_lost in outline.is_lost { out.push(u8(is_lost)) }
  put_size(edit out, outline.max_width)
  put_size(edit out, outline.next_id)
  put_size(edit out, outline.stripe_count)
}

pub fn put_stripe(edit out: List<u8>, id: StripeId, stripe: Stripe) {
  put_size(edit out, id)
  put_place(edit out, stripe.parity_shard, not stripe.has_parity())
  put_size(edit out, stripe.members.size)
  for member in stripe.members {
    put_place(edit out, member.shard, member.is_lost())
    out.put_le64(member.fingerprint)
    put_size(edit out, member.key_size)
    put_size(edit out, member.size - member.key_size)
  }
}

// The rest of the index follows from the stripes, but this order doesn't. It decides which stripe
// is named when several may have lost a key.
pub fn put_index_order(edit out: List<u8>, index: Index) {
  for fingerprint in index.shared_fingerprints() {
    for id in index.stripes_with(fingerprint) { put_size(edit out, id) }
  }
}

fn put_size(edit out: List<u8>, size: Size) { leb128.put(edit out, u64(size)) }

fn put_place(edit out: List<u8>, shard: Size, is_lost: Bool) {
  leb128.put(edit out, u64(2 * shard + Int(is_lost)))
}

pub fn read_outline(edit books: Cursor) -> Outline fails Malformed | cursor.Error {
  is_lost = books.length_prefixed().map(byte => byte != 0)
  max_width = books.varint_size()
  next_id = books.varint_size()
  stripe_count = books.varint_size()
  if not 1 <= max_width < is_lost.size or next_id > max_next_id { fail Malformed {} }
  Outline { is_lost, max_width, next_id, stripe_count }
}

// `pieces` has what's still unread of each shard's image, or none if there's no image.
pub fn read_stripe(edit books: Cursor, edit pieces: [Cursor?]) -> (StripeId, Stripe)
    fails Malformed | cursor.Error {
  claim every shard, unread in pieces { (unread is none) == ((old pieces)[shard] is none) }
  claim if succeeds { result.1.knows_only_readable() }
  claim if succeeds {
    every shard: Size {
      if result.1.has_piece_on(shard) { shard < pieces.size and pieces[shard] is not none }
    }
  }

  id = books.varint_size()
  parity_place = read_place(edit books, pieces.size)
  var members = List<Member>()
  for _ in 0..books.varint_size() {
    invariant every member in members {
      member.is_lost() or (member.shard < pieces.size and pieces[member.shard] is not none)
    }

    place = read_place(edit books, pieces.size)
    fingerprint = books.le64()
    key_size = books.varint_size()
    size = key_size + books.varint_size()
    if size > max_entry_size { fail Malformed {} }
    bytes = read_piece(edit pieces, place, size)
    members.push(Member.new(place.shard, fingerprint, key_size, size, bytes))
  }

  parity = read_piece(edit pieces, parity_place, longest(members))
  stripe = Stripe.from_pieces(members, parity_place.shard, parity) else fail Malformed {}
  (id, stripe)
}

// The index has to list every stripe already.
pub fn read_index_order(edit books: Cursor, edit index: Index) fails Malformed | cursor.Error {
  claim every fingerprint: u64 {
    every id: StripeId {
      index.count(fingerprint, id) == (old index).count(fingerprint, id)
    }
  }

  for fingerprint in index.shared_fingerprints() {
    var ids = index.stripes_with(fingerprint)
    for edit id in ids { id = books.varint_size() }
    if not index.reorder(fingerprint, ids) { fail Malformed {} }
  }
}

// The shard that a piece was on at the save, and whether the piece was already lost by then.
data Place { shard: Size, is_lost: Bool }

fn read_place(edit books: Cursor, shard_count: Size) -> Place {
  number = books.varint_size()
  if number / 2 >= shard_count { fail Malformed {} }
  Place { shard: number / 2, is_lost: number % 2 == 1 }
}

fn read_piece(edit pieces: [Cursor?], place: Place, size: Size) -> List<u8>? {
  proved require place.shard < pieces.size

  if place.is_lost { return none }
  edit unread = pieces[place.shard] else return none
  copy unread.bytes(size)
}
