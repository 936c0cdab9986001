// Knows which shards are lost and how full the others are, and chooses where a new piece goes.

import ./stripe { Stripe }

type Shard { is_lost: Bool = false, bytes: Size = 0 }

pub type Shards { all: List<Shard> }

pub fn Shards.new(count: Size) -> Shards { Shards { all: List.filled(count, Shard {}) } }

pub fn Shards.count(self) -> Size { @all.size }

pub fn Shards.live_count(self) -> Size { @all.count(shard => not shard.is_lost) }

pub fn Shards.set_lost(edit self, shard: Size, is_lost: Bool) { @all[shard].is_lost = is_lost }

pub fn Shards.bytes(self) -> List<Size> { @all.map(shard => shard.bytes) }

pub fn Shards.add_pieces(edit self, stripe: Stripe) {
  stripe.each_held_piece((shard, size) => { @all[shard].bytes += size })
}

pub fn Shards.remove_pieces(edit self, stripe: Stripe) {
  stripe.each_held_piece((shard, size) => { @all[shard].bytes -= size })
}

pub fn Shards.emptiest(self) -> Size? { @emptiest_where(_ => true) }

// Returns the emptiest live shard that holds no piece of the stripe.
pub fn Shards.emptiest_outside(self, stripe: Stripe) -> Size? {
  claim if result is some(shard) { not stripe.has_piece_on(shard) }

  in_use = stripe.shards_in_use(@all.size)
  @emptiest_where(shard => not in_use[shard])
}

fn Shards.emptiest_where(self, is_allowed: fn(Size) -> Bool) -> Size? {
  claim if result is some(shard) { shard < @all.size and is_allowed(shard) }

  var best: Size? = none
  for number, shard in @all {
    if shard.is_lost or not is_allowed(number) { continue }
    if best is some(other) and @all[other].bytes <= shard.bytes { continue }
    best = number
  }

  best
}
