// The form that a map's bookkeeping takes in an image. Every image has all of it, so each byte here
// is paid for once on each shard.
//
//   the shards  their count, and a byte for each: 1 if it's lost, or else 0
//   the width, the next stripe number and the count of stripes
//   each stripe its number, its parity's place and its count of members
//     each member its place, its fingerprint, its key's size and its value's
//
// A fingerprint is 8 bytes, little-endian, and the other numbers are varints. A place is twice the
// shard, plus 1 if the piece is lost. The pieces of an image are in the order of their stripes.

import leb128
import ./stripe { Stripe, StripeId }

// What's known of a map apart from its stripes.
pub data Outline { is_lost: List<Bool>, max_width: Size, next_id: StripeId, stripe_count: Size }

pub fn put_outline(edit out: List<u8>, outline: Outline) {
  put_size(edit out, outline.is_lost.size)
  for is_lost in outline.is_lost { out.push(u8(is_lost)) }
  put_size(edit out, outline.max_width)
  put_size(edit out, outline.next_id)
  put_size(edit out, outline.stripe_count)
}

pub fn put_stripe(edit out: List<u8>, id: StripeId, stripe: Stripe) {
  put_size(edit out, id)
  put_place(edit out, stripe.parity_shard, not stripe.has_parity())
  put_size(edit out, stripe.members.size)
  for member in stripe.members {
    put_place(edit out, member.shard, member.is_lost())
    out.put_le64(member.fingerprint)
    put_size(edit out, member.key_size)
    put_size(edit out, member.size - member.key_size)
  }
}

fn put_size(edit out: List<u8>, size: Size) { leb128.put(edit out, u64(size)) }

fn put_place(edit out: List<u8>, shard: Size, is_lost: Bool) {
  leb128.put(edit out, u64(2 * shard + Int(is_lost)))
}
