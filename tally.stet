// What the map needs to know about its stripes without looking at all of them. A stripe is removed
// from the tally before it's changed, and added again afterward.

import ./shards { Shards }
import ./stripe { Stripe, StripeId }
import ./thin { Listing, ThinStripes }

pub type Tally {
  pub readonly shards: Shards,
  pub readonly thin: ThinStripes,
  pub readonly damaged: Set<StripeId>,
  pub readonly max_width: Size,
  // The stripes that have been added and not removed. It's only for the proofs.
  pub readonly counted: ProofOnly<SpecMap<StripeId, Stripe>>,
}
  claim 1 <= @max_width < @shards.count()
  claim every id: StripeId {
    @damaged.has(id) == (@counted.get(id) is some(stripe) and stripe.is_damaged())
  }
  claim every listing: Listing {
    @thin.has(listing)
      == (@counted.get(listing.id) is some(stripe)
        and stripe.is_whole()
        and 0 < stripe.members.size < @max_width
        and listing.members == stripe.members.size
        and listing.class == stripe.class())
  }

pub fn Tally.new(shard_count: Size, max_width: Size) -> Tally {
  proved require 1 <= max_width < shard_count

  Tally {
    shards: Shards.new(shard_count),
    thin: ThinStripes.new(),
    damaged: Set(),
    max_width,
    counted: proof_only(SpecMap<StripeId, Stripe>()),
  }
}

// The most entries that a stripe can have on the shards that are left.
pub fn Tally.width(self) -> Size { min(@max_width, max(@shards.live_count() - 1, 0)) }

pub fn Tally.set_lost(edit self, shard: Size, is_lost: Bool) {
  proved require shard < @shards.count()

  @shards.set_lost(shard, is_lost)
}

pub fn Tally.add(edit self, id: StripeId, stripe: Stripe) {
  proved require not @counted.has(id) and stripe.members.size > 0 and stripe.avoids(@shards.is_lost)
  claim identical(@counted, (old @counted).with_entry(id, stripe))
  claim every listing: Listing {
    @thin.has(listing)
      == ((old @thin).has(listing)
        or (listing == listing_of(id, stripe)
          and stripe.is_whole()
          and stripe.members.size < @max_width))
  }

  claim @damaged.size == old @damaged.size + Int(stripe.is_damaged())
  claim shards.is_changed_by(old @shards, @shards, stripe, 1) and @max_width == old @max_width

  @counted = proof_only(@counted.with_entry(id, stripe))
  @shards.add_pieces(stripe)
  if stripe.is_whole() and stripe.members.size < @max_width { @thin.add(listing_of(id, stripe)) }
  if stripe.is_damaged() { @damaged.add(id) }
}

pub fn Tally.remove(edit self, id: StripeId, stripe: Stripe) {
  proved require identical(@counted.get(id), some(stripe)) and stripe.members.size > 0
  proved require @shards.includes(stripe)
  claim identical(@counted, (old @counted).without(id))
  claim every listing: Listing {
    @thin.has(listing) == ((old @thin).has(listing) and listing != listing_of(id, stripe))
  }

  claim @damaged.size == old @damaged.size - Int(stripe.is_damaged())
  claim shards.is_changed_by(old @shards, @shards, stripe, -1) and @max_width == old @max_width

  @counted = proof_only(@counted.without(id))
  @shards.remove_pieces(stripe)
  @thin.remove(listing_of(id, stripe))
  @damaged.swap_remove(id)
}

pub fn listing_of(id: StripeId, stripe: Stripe) -> Listing {
  require stripe.members.size > 0

  Listing { class: stripe.class(), members: stripe.members.size, id }
}
