type Pair { key: List<u8>, value: List<u8> }

// The parity is on shard 0, and the members are on the shards after it.
fn stripe_of(pairs: [Pair]) -> Stripe {
  var stripe = Stripe.new(0)
  for at, pair in pairs { stripe.add(at + 1, Entry.of(0, pair.key, pair.value)) }
  stripe
}

fn Stripe.pairs(self) -> List<Pair> {
  List.filled_by(@members.size, at => Pair { key: @key(at), value: @value(at) })
}

fn sample() -> Stripe {
  stripe_of([
    Pair { key: [1], value: [2, 0, 0] },
    Pair { key: [], value: [] },
    Pair { key: [4, 8], value: [16] },
  ])
}

test "the parity is the exclusive-or of the members, and is as long as the longest" {
  var stripe = sample()
  expect stripe.parity == some([5, 10, 16, 0])
  expect stripe.remove(0).bytes == [1, 2, 0, 0]
  expect stripe.parity == some([4, 8, 16])
}

test "every member can be read after any one piece is erased" (pairs: List<Pair>) {
  for shard in 0..=pairs.size {
    var stripe = stripe_of(pairs)
    stripe.erase(shard)
    expect not stripe.is_whole() and not stripe.is_unrecoverable()
    expect stripe.pairs() == pairs
  }
}

test "a restored piece protects the others, on its old shard or a new one" (pairs: List<Pair>) {
  for lost in 0..=min(pairs.size, 3) {
    for home in [lost, pairs.size + 1] {
      var stripe = stripe_of(pairs)
      stripe.erase(lost)
      stripe.restore(home)
      expect stripe.is_whole() and stripe.has_piece_on(home)
      stripe.erase(if lost == 1 { 2 } else { 1 })
      expect stripe.pairs() == pairs
    }
  }
}

test "a member can be removed while any one piece is lost" {
  var stripe = sample(), pairs = sample().pairs()
  stripe.erase(each(0..4))
  at = each(0..3)
  removed = pairs.remove(at)
  expect stripe.remove(at).bytes == removed.key + removed.value
  expect stripe.pairs() == pairs
}

test "after two pieces are erased, just the other members can be read" {
  first = each(0..4)
  second = each(0..4)
  var stripe = sample()
  stripe.erase(first)
  stripe.erase(second)
  expect stripe.is_unrecoverable() == (first != second)
  for at, member in stripe.members {
    is_erased = member.shard == first or member.shard == second
    expect member.is_lost() == is_erased
    expect stripe.can_read(at) == (first == second or not is_erased)
  }
}

test length_class {
  0    => 0
  7    => 7
  9    => 8
  10   => 10
  1023 => 896
  1024 => 1024
  1279 => 1024
  1280 => 1280
}
