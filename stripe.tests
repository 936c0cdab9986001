type Pair { key: List<u8>, value: List<u8> }

// The parity is on shard 0, and the members are on the shards after it.
fn stripe_of(pairs: [Pair]) -> Stripe {
  var stripe = Stripe.new(0)
  for at, pair in pairs { stripe.add(at + 1, Entry.of(0, pair.key, pair.value)) }
  stripe
}

fn Stripe.pairs(self) -> List<Pair> {
  List.filled_by(@members.size, at => Pair { key: @key(at), value: @value(at) })
}

fn sample() -> Stripe {
  stripe_of([
    Pair { key: [1], value: [2, 0, 0] },
    Pair { key: [], value: [] },
    Pair { key: [4, 8], value: [16] },
  ])
}

test "the parity is the exclusive-or of the members, and is as long as the longest" {
  var stripe = sample()
  expect stripe.parity == some([5, 10, 16, 0])
  expect stripe.remove(0).bytes == [1, 2, 0, 0]
  expect stripe.parity == some([4, 8, 16])
}

test "every member can be read after any one piece is erased" (pairs: List<Pair>) {
  for shard in 0..=pairs.size {
    var stripe = stripe_of(pairs)
    stripe.erase(shard)
    expect not stripe.is_whole() and not stripe.is_unrecoverable()
    expect stripe.pairs() == pairs
  }
}

test "a restored piece protects the others, on its old shard or a new one" (pairs: List<Pair>) {
  for lost in 0..=min(pairs.size, 3) {
    for home in [lost, pairs.size + 1] {
      var stripe = stripe_of(pairs)
      stripe.erase(lost)
      stripe.restore(home)
      expect stripe.is_whole() and stripe.has_piece_on(home)
      stripe.erase(if lost == 1 { 2 } else { 1 })
      expect stripe.pairs() == pairs
    }
  }
}

test "a member can be removed while any one piece is lost" {
  var stripe = sample(), pairs = sample().pairs()
  stripe.erase(each(0..4))
  at = each(0..3)
  removed = pairs.remove(at)
  expect stripe.remove(at).bytes == removed.key + removed.value
  expect stripe.pairs() == pairs
}

test "after two pieces are erased, just the other members can be read" {
  first = each(0..4)
  second = each(0..4)
  var stripe = sample()
  stripe.erase(first)
  stripe.erase(second)
  expect stripe.is_unrecoverable() == (first != second)
  for at, member in stripe.members {
    is_erased = member.shard == first or member.shard == second
    expect member.is_lost() == is_erased
    expect stripe.can_read(at) == (first == second or not is_erased)
  }
}

test length_class {
  0    => 0
  7    => 7
  9    => 8
  10   => 10
  1023 => 896
  1024 => 1024
  1279 => 1024
  1280 => 1280
}

// Puts a copy of a stripe together, from its pieces that aren't on the missing shards.
fn Stripe.reassembled(self, missing: [Int]) -> Stripe? {
  members = @members.map(member => {
    Member { ..member, bytes: if missing.has(member.shard) { none } else { member.bytes } }
  })

  parity: [u8]? = if missing.has(@parity_shard) { none } else { @piece_on(@parity_shard) }
  Stripe.from_pieces(members, @parity_shard, parity)
}

test "a stripe that's put together without some pieces is as if they had been erased" {
  missing = [each(0..5), each(0..5), each(0..5)]
  var erased = sample()
  for shard in missing { erased.erase(shard) }
  stripe = sample().reassembled(missing) else panic("it was refused")
  expect stripe.members == erased.members and stripe.parity == erased.parity
  expect stripe.parity_shard == erased.parity_shard
}

test "pieces that share a shard, or don't match their parity, make no stripe" {
  var stripe = sample()
  match each(0..5) {
    0 => stripe.members[1].shard = 1
    1 => stripe.parity_shard = 2
    2 => stripe.parity = some([5, 10, 16, 1])
    3 => stripe.parity = some([5, 10, 16])
    else => stripe.parity = some([5, 10, 16, 0, 0])
  }

  expect stripe.reassembled([]) is none and stripe.reassembled([3]) is none
}

test "pieces that give one key twice make no stripe, even if one has to be recovered" {
  stripe = stripe_of([Pair { key: [1], value: [2] }, Pair { key: [1], value: [3] }])
  expect stripe.reassembled([each(0..4)]) is none
}
