// Knows which shards are lost and how full the others are, and chooses where a new piece goes.

import ./stripe { Stripe }

pub type Shards { pub readonly is_lost: List<Bool>, pub readonly bytes: List<Size> }
  claim @bytes.size == @is_lost.size

pub fn Shards.new(count: Size) -> Shards {
  claim result.count() == count and every shard in 0..count { result.is_live(shard) }

  Shards { is_lost: List.filled(count, false), bytes: List.filled(count, Size(0)) }
}

pub fn Shards.count(self) -> Size { @is_lost.size }

pub fn Shards.live_count(self) -> Size { @is_lost.count(is_lost => not is_lost) }

pub fn Shards.set_lost(edit self, shard: Size, is_lost: Bool) { @is_lost[shard] = is_lost }

pub fn Shards.add_pieces(edit self, stripe: Stripe) {
  claim is_changed_by(old self, self, stripe, 1)

  if stripe.has_parity() { @bytes[stripe.parity_shard] += stripe.parity_size() }
  spec before = @bytes
  for at, member in stripe.members {
    invariant @bytes.size == before.size
    invariant @bytes.sum() == before.sum() + stripe.members[..at].sum(done => done.held_bytes())
    invariant every shard, bytes in @bytes {
      bytes == before[shard] + stripe.members[..at].sum(done => done.bytes_on(shard))
    }

    if not member.is_lost() { @bytes[member.shard] += member.size }
  }
}

pub fn Shards.remove_pieces(edit self, stripe: Stripe) {
  claim is_changed_by(old self, self, stripe, -1)

  if stripe.has_parity() { @bytes[stripe.parity_shard] -= stripe.parity_size() }
  spec before = @bytes
  for at, member in stripe.members {
    invariant @bytes.size == before.size
    invariant @bytes.sum() == before.sum() - stripe.members[..at].sum(done => done.held_bytes())
    invariant every shard, bytes in @bytes {
      bytes == before[shard] - stripe.members[..at].sum(done => done.bytes_on(shard))
    }

    if not member.is_lost() { @bytes[member.shard] -= member.size }
  }
}

pub fn Shards.emptiest(self) -> Size? {
  claim if result is some(shard) { @is_live(shard) }

  @emptiest_where(_ => true)
}

// Returns the emptiest live shard that holds no piece of the stripe.
pub fn Shards.emptiest_outside(self, stripe: Stripe) -> Size? {
  claim if result is some(shard) { @is_live(shard) and not stripe.has_piece_on(shard) }

  in_use = stripe.shards_in_use(@count())
  @emptiest_where(shard => not in_use[shard])
}

fn Shards.emptiest_where(self, is_allowed: fn(Size) -> Bool) -> Size? {
  claim if result is some(shard) { @is_live(shard) and is_allowed(shard) }

  var best: Size? = none
  for shard, is_lost in @is_lost {
    if is_lost or not is_allowed(shard) { continue }
    if best is some(other) and @bytes[other] <= @bytes[shard] { continue }
    best = shard
  }

  best
}

pub spec fn Shards.is_live(self, shard: Int) -> Bool {
  0 <= shard < @is_lost.size and not @is_lost[shard]
}

// Whether the stripe's bytes were added, or with a sign of -1, taken away.
pub spec fn is_changed_by(before: Shards, after: Shards, stripe: Stripe, sign: Int) -> Bool {
  identical(after.is_lost, before.is_lost)
    and after.bytes.sum()
      == before.bytes.sum() + sign * (stripe.member_bytes() + stripe.parity_size())
    and every shard, bytes in after.bytes {
      bytes == before.bytes[shard] + sign * stripe.bytes_on(shard)
    }
}
