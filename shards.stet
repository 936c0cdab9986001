// Knows which shards are lost and how full the others are, and chooses where a new piece goes.

import ./count { add_to_count }
import ./stripe { Stripe }

pub type Shards { pub readonly is_lost: List<Bool>, pub readonly bytes: List<Size> }
  claim @bytes.size == @is_lost.size

pub fn Shards.new(count: Size) -> Shards {
  claim result.count() == count and every shard in 0..count { result.is_live(shard) }

  Shards { is_lost: List.filled(count, false), bytes: List.filled(count, Size(0)) }
}

pub fn Shards.count(self) -> Size { @is_lost.size }

pub fn Shards.live_count(self) -> Size { @is_lost.count(is_lost => not is_lost) }

pub fn Shards.set_lost(edit self, shard: Size, is_lost: Bool) {
  proved require shard < @count()

  @is_lost[shard] = is_lost
}

pub fn Shards.add_pieces(edit self, stripe: Stripe) {
  proved require stripe.avoids(@is_lost)
  claim is_changed_by(old self, self, stripe, 1)

  if stripe.has_parity() {
    add_to_count(edit @bytes[stripe.parity_shard], stripe.parity_size())
  }

  spec before = @bytes
  for at, member in stripe.members {
    invariant @bytes.sum() == before.sum() + stripe.members[..at].sum(done => done.held_bytes())

    if not member.is_lost() { add_to_count(edit @bytes[member.shard], member.size) }
  }
}

pub fn Shards.remove_pieces(edit self, stripe: Stripe) {
  proved require @includes(stripe)
  claim is_changed_by(old self, self, stripe, -1)

  if stripe.has_parity() { @bytes[stripe.parity_shard] -= stripe.parity_size() }
  spec before = @bytes
  for at, member in stripe.members {
    invariant @bytes.sum() == before.sum() - stripe.members[..at].sum(done => done.held_bytes())
    invariant every shard, bytes in @bytes {
      bytes == before[shard] - stripe.members[..at].sum(done => done.bytes_on(shard))
    }

    if not member.is_lost() { @bytes[member.shard] -= member.size }
  }
}

pub fn Shards.emptiest(self) -> Size? {
  claim if result is some(shard) { @is_live(shard) } else { @live_count() == 0 }

  @emptiest_where(_ => true)
}

// Returns the emptiest live shard that holds no piece of the stripe.
pub fn Shards.emptiest_outside(self, stripe: Stripe) -> Size? {
  proved require stripe.avoids(@is_lost)
  claim if result is some(shard) {
    @is_live(shard) and not stripe.has_piece_on(shard)
  } else {
    @live_count() <= stripe.members.size + 1
  }

  in_use = stripe.shards_in_use(@count())
  best = @emptiest_where(shard => not in_use[shard])
  prove if best is none { @live_count() <= stripe.members.size + 1 } by {
    no_more_live_than_listed(
      @is_lost,
      stripe.members.map(member => member.shard) + [stripe.parity_shard],
    )
  }

  best
}

inline fn Shards.emptiest_where(self, is_allowed: fn(Size) -> Bool) -> Size? {
  claim if result is some(shard) {
    @is_live(shard) and is_allowed(shard)
  } else {
    every shard, is_lost in @is_lost { is_lost or not is_allowed(shard) }
  }

  var best: Size? = none
  for shard, is_lost in @is_lost {
    if is_lost or not is_allowed(shard) { continue }
    if best is some(other) and @bytes[other] <= @bytes[shard] { continue }
    best = shard
  }

  best
}

pub spec fn Shards.is_live(self, shard: Int) -> Bool {
  0 <= shard < @is_lost.size and not @is_lost[shard]
}

// Whether the stripe's bytes were added, or with a sign of -1, taken away.
pub spec fn is_changed_by(before: Shards, after: Shards, stripe: Stripe, sign: Int) -> Bool {
  identical(after.is_lost, before.is_lost)
    and after.bytes.sum()
      == before.bytes.sum() + sign * (stripe.member_bytes() + stripe.parity_size())
    and every shard, bytes in after.bytes {
      bytes == before.bytes[shard] + sign * stripe.bytes_on(shard)
    }
}

// Whether the totals are large enough to take the stripe's pieces away.
pub spec fn Shards.includes(self, stripe: Stripe) -> Bool {
  stripe.avoids(@is_lost) and every shard, bytes in @bytes { bytes >= stripe.bytes_on(shard) }
}

// If every live shard is in a list, there are no more of them than it has items.
proof fn no_more_live_than_listed(is_lost: [Bool], listed: [Size]) {
  require every shard in 0..is_lost.size {
    is_lost[shard] or any other in listed { other == shard }
  }

  claim is_lost.count(lost => not lost) <= listed.size

  if is_lost.size > 0 {
    last = is_lost.size - 1
    if listed.find_where(other => other == last) is some(at) {
      no_more_live_than_listed(is_lost[..last], listed.without(at))
    } else {
      no_more_live_than_listed(is_lost[..last], listed)
    }
  }
}
