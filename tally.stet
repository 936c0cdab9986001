// What the map needs to know about its stripes without looking at all of them. A stripe is removed
// from the tally before it's changed, and added again afterward.

import ./shards { Shards }
import ./stripe { Stripe, StripeId }
import ./thin { ThinStripes }

pub type Tally {
  pub readonly shards: Shards,
  pub readonly thin: ThinStripes,
  pub readonly damaged: Set<StripeId>,
  pub readonly max_width: Size,
}
  claim @max_width >= 1

pub fn Tally.new(shard_count: Size, max_width: Size) -> Tally {
  proved require max_width >= 1

  Tally { shards: Shards.new(shard_count), thin: ThinStripes.new(), damaged: Set(), max_width }
}

// The most entries that a stripe can have on the shards that are left.
pub fn Tally.width(self) -> Size { min(@max_width, max(@shards.live_count() - 1, 0)) }

pub fn Tally.set_lost(edit self, shard: Size, is_lost: Bool) { @shards.set_lost(shard, is_lost) }

pub fn Tally.add(edit self, id: StripeId, stripe: Stripe) {
  claim identical(@shards.is_lost, old @shards.is_lost)
  claim if stripe.is_damaged() { @damaged.has(id) }
  claim every other in old @damaged { @damaged.has(other) }

  if stripe.members.is_empty() { return }
  @shards.add_pieces(stripe)
  if stripe.is_whole() and stripe.members.size < @max_width { @thin.add(id, stripe) }
  if stripe.is_damaged() { @damaged.add(id) }
}

pub fn Tally.remove(edit self, id: StripeId, stripe: Stripe) {
  claim identical(@shards.is_lost, old @shards.is_lost)
  claim every other in old @damaged { other == id or @damaged.has(other) }

  if stripe.members.is_empty() { return }
  @shards.remove_pieces(stripe)
  @thin.remove(id, stripe)
  @damaged.swap_remove(id)
}
