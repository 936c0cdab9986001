import random

fn key_of(n: Int) -> List<u8> { copy "key {n.zero_pad(4)}".bytes }

fn value_of(n: Int) -> List<u8> { copy "value {n.zero_pad(6)}".bytes }

// Each entry takes 20 bytes.
fn filled(shard_count: ShardCount, entries: Int, max_width: Width = 8) -> ParityMap {
  var map = ParityMap.new(shard_count, max_width)
  for n in 0..entries { map.put(key_of(n), value_of(n)) }
  map
}

test "a key can be stored, replaced and removed" {
  var map = ParityMap.new(3)
  expect map.get("a") is none and not map.remove("a")
  map.put("a", "one")
  map.put("a", "a longer value")
  expect map.get("a")?.utf8() == "a longer value" and map.size == 1
  expect map.remove("a") and map.get("a") is none and map.size == 0
  expect map.usage().stripes == 0
}

test "an empty key or value is like any other, and a key doesn't run into its value" {
  var map = ParityMap.new(3)
  map.put("", "")
  map.put("ab", "c")
  map.put("a", "bc")
  expect map.get("")?.utf8() == "" and map.get("abc") is none
  expect map.get("ab")?.utf8() == "c" and map.get("a")?.utf8() == "bc"
}

test "on five shards, parity adds a quarter, and the shards fill evenly" {
  expect filled(5, 100).usage() == Usage {
    stripes: 25,
    entry_bytes: 2000,
    parity_bytes: 500,
    bytes_by_shard: [500, 500, 500, 500, 500],
  }
}

test "narrow stripes are spread over all of the shards" {
  expect filled(5, 10, max_width: 2).usage().bytes_by_shard == [60, 60, 60, 60, 60]
}

test "long entries don't share a stripe with short ones" {
  var map = ParityMap.new(3)
  for n in 0..4 {
    map.put(key_of(n), List.filled(if n % 2 == 0 { 2 } else { 992 }, u8(7)))
  }

  expect map.usage().parity_bytes == 10 + 1000
}

test "removals leave no more stripes than the entries need" {
  var map = filled(5, 100)
  for n in 0..100 {
    if n % 4 != 0 { expect map.remove(key_of(n)) }
  }

  expect map.usage().stripes == 7 and map.usage().parity_bytes == 140
  for n in 0..100 by 4 { expect map.get(key_of(n)) == value_of(n) }
}

test "so do values that change their length" {
  var map = filled(5, 100)
  for n in 0..100 by 2 { map.put(key_of(n), "") }
  expect map.usage().stripes == 13 + 13
}

// The rest of this file runs random steps on a map and on a plain model.

type TestShards = Int where 2 <= it <= 6
type TestWidth = Int where 1 <= it <= 5
type KeyNumber = Int where 0 <= it < 40
type Step = put(KeyNumber, List<u8>) | remove(KeyNumber)

// With the weak hash, most keys share a fingerprint with others.
type Setup { shards: TestShards, width: TestWidth, has_weak_hash: Bool }

fn weak_hash(key: [u8]) -> u64 { u64(key.last() else 0) % 3 }

type Trial { map: ParityMap, setup: Setup, values: Map<List<u8>, List<u8>> }

fn Trial.new(setup: Setup) -> Trial {
  map = if setup.has_weak_hash {
    ParityMap.new(setup.shards, setup.width, weak_hash)
  } else {
    ParityMap.new(setup.shards, setup.width)
  }

  Trial { map, setup, values: Map() }
}

fn Trial.run(edit self, step: Step) {
  match step {
    :put(n, value) => {
      @map.put(key_of(n), value)
      @values[key_of(n)] = value
    }
    :remove(n) => expect @map.remove(key_of(n)) == (@values.swap_remove(key_of(n)) is not none)
  }

  @check_reads()
  @check_layout()
  @check_space()
}

fn Trial.check_reads(self) {
  expect @map.size == @values.size
  for n in 0..40 { expect @map.get(key_of(n)) == @values.get(key_of(n)) }
}

fn Trial.check_layout(self) {
  var bytes_by_shard = List.filled(@setup.shards, Size(0))
  for _, stripe in @map.stripes {
    shards = stripe.members.map(member => member.shard) + [stripe.parity_shard]
    expect Set.of(shards).size == shards.size
    expect 1 <= stripe.members.size <= @setup.width
    stripe.each_held_piece((shard, size) => { bytes_by_shard[shard] += size })
  }

  expect @map.usage().bytes_by_shard == bytes_by_shard
}

fn Trial.check_space(self) {
  width = min(@setup.width, @setup.shards - 1)
  var thin_classes = Set<Size>()
  for _, stripe in @map.stripes {
    expect stripe.members.all(member => 4 * stripe.parity_size() <= 5 * member.size)
    if stripe.members.size < width {
      expect thin_classes.add(length_class(stripe.members[0].size))
    }
  }

  expect @map.usage().entry_bytes == @values.map((key, value) => key.size + value.size).sum()
}

test "it agrees with a plain map" (setup: Setup, steps: List<Step>) {
  var trial = Trial.new(setup)
  for step in steps { trial.run(step) }
}

// Generated lists are too short to fill many stripes, so this makes longer ones.
test "it agrees with a plain map on long runs" (setup: Setup, seed: u32) {
  var trial = Trial.new(setup), rng = random.new(seed)
  for _ in 0..120 { trial.run(random_step(edit rng)) }
}

fn random_step(edit rng: random.Rng) -> Step {
  key = rng.below(40)
  match rng.below(100) {
    0..=69 => :put(key, rng.bytes(if rng.chance(0.8) { rng.between(8, 12) } else { rng.below(40) }))
    else => :remove(key)
  }
}
