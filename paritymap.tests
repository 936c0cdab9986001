// The tests of the module's parts use the helpers at the top of this file too.

import random
import ./trial { Setup, SmallSetup, Step, Trial, WideSetup, random_step, trial_key }

fn key_of(n: Int, size: Size = 8) -> List<u8> { copy "key {n.zero_pad(size - 4)}".bytes }

fn value_of(n: Int, size: Size = 12) -> List<u8> {
  var rng = random.new(n)
  rng.bytes(size)
}

// Each entry takes 20 bytes.
fn filled(
  shard_count: ShardCount,
  entries: Int,
  max_width: Width = 8,
  take hash: fn([u8]) -> u64 = default_hash,
) -> ParityMap {
  var map = ParityMap.new(shard_count, max_width, hash)
  for n in 0..entries { map.put(key_of(n), value_of(n)) }
  map
}

// The map should have just the entries that `filled` gives it.
fn check_filled(map: ParityMap, entries: Int) {
  expect map.size == entries and map.get(key_of(entries)) is none
  for n in 0..entries { expect map.get(key_of(n)) == value_of(n) }
}

// It has one stripe, with its parity on shard 0 and keys 0 to 2 on shards 1 to 3.
fn after_losing(shards: [Int]) -> ParityMap {
  var map = filled(5, 3)
  for shard in shards { map.mark_lost(shard) }
  map
}

// Its one stripe has its parity on shard 0, "a" on shard 1 and "b" on shard 2.
fn small_map(take hash: fn([u8]) -> u64 = default_hash) -> ParityMap {
  var map = ParityMap.new(3, 8, hash)
  map.put("a", "1")
  map.put("b", "2")
  map
}

fn ParityMap.images(self, number: Int, name: [u8] = "birds") -> List<List<u8>> {
  var images = List<List<u8>>()
  @save(name, number, (_, bytes) => images.push(copy bytes))
  images
}

fn ParityMap.saved_shards(self) -> List<Size> {
  var shards = List<Size>()
  @save("birds", 1, (shard, _) => shards.push(shard))
  shards
}

// This lets trial.tests see the stripes.
pub fn stripes_of(map: ParityMap) -> read Map<StripeId, Stripe> { map.stripes }

// A failure for a closure to end with.
data Stop {}

test "a key can be stored, replaced and removed" {
  var map = ParityMap.new(3)
  expect map.get("a") is none and not map.remove("a")
  map.put("a", "one")
  map.put("a", "a longer value")
  expect map.get("a")?.utf8() == "a longer value" and map.size == 1
  expect map.remove("a") and map.get("a") is none and map.size == 0
  expect map.usage().stripes == 0
}

test "an empty key or value is like any other, and a key doesn't run into its value" {
  var map = ParityMap.new(3)
  map.put("", "")
  map.put("ab", "c")
  map.put("a", "bc")
  expect map.get("")?.utf8() == "" and map.get("abc") is none
  expect map.get("ab")?.utf8() == "c" and map.get("a")?.utf8() == "bc"
}

test "on five shards, parity adds a quarter, and the shards fill evenly" {
  expect filled(5, 100).usage() == Usage {
    stripes: 25,
    entry_bytes: 2000,
    parity_bytes: 500,
    bytes_by_shard: [500, 500, 500, 500, 500],
  }
}

test "narrow stripes are spread over all of the shards" {
  expect filled(5, 10, max_width: 2).usage().bytes_by_shard == [60, 60, 60, 60, 60]
}

test "a stripe holds eight entries unless the caller says otherwise" {
  var map = ParityMap.new(12)
  for n in 0..24 { map.put(key_of(n), value_of(n)) }
  expect map.usage().stripes == 3 and map.usage().parity_bytes == 60
  map.put(key_of(24), value_of(24))
  expect map.usage().stripes == 4
  map.mark_lost(each(0..12))
  check_filled(map, 25)
}

test "long entries don't share a stripe with short ones" {
  var map = ParityMap.new(3)
  for n in 0..4 {
    map.put(key_of(n), List.filled(if n % 2 == 0 { 2 } else { 992 }, u8(7)))
  }

  expect map.usage().parity_bytes == 10 + 1000
}

test "removals leave no more stripes than the entries need" {
  var map = filled(5, 100)
  for n in 0..100 {
    if n % 4 != 0 { expect map.remove(key_of(n)) }
  }

  expect map.usage().stripes == 7 and map.usage().parity_bytes == 140
  for n in 0..100 by 4 { expect map.get(key_of(n)) == value_of(n) }
}

test "values that change their length leave no more stripes than the entries need" {
  var map = filled(5, 100)
  for n in 0..100 by 2 { map.put(key_of(n), "") }
  expect map.usage().stripes == 13 + 13
}

test "every entry is read through the gap that any one shard leaves" {
  var map = filled(5, 50)
  shard = each(0..5)
  map.mark_lost(shard)
  map.mark_lost(shard)
  expect map.usage().bytes_by_shard[shard] == 0 and map.lost_stripes().is_empty()
  check_filled(map, 50)
}

test "what's written while a shard is lost survives the loss of another" {
  var map = filled(4, 30)
  map.mark_lost(0)
  for n in 0..30 { map.put(key_of(n), value_of(n + 100)) }
  map.mark_lost(each(1..4))
  for n in 0..30 { expect map.get(key_of(n)) == value_of(n + 100) }
}

test "after two losses, the stripe is reported and its lost keys aren't called absent" {
  var map = after_losing([1, 3])
  expect map.lost_stripes() == [LostStripe { stripe: 0, shards: [1, 3] }] and map.size == 1
  expect map.get(key_of(0)) fails PossiblyLost { stripe: 0 }
  expect map.remove(key_of(2)) fails PossiblyLost { stripe: 0 }
  expect map.get(key_of(1)) == value_of(1) and map.get(key_of(3)) is none
}

test "losing the parity and one entry loses that entry" {
  map = after_losing(each([0, 2], [2, 0]))
  expect map.lost_stripes() == [LostStripe { stripe: 0, shards: [2] }] and map.size == 2
  expect map.get(key_of(1)) fails PossiblyLost { stripe: 0 }
}

test "a lost key can be stored again, and its old value never comes back" {
  var map = after_losing([1, 3])
  map.put(key_of(0), "new")
  expect map.get(key_of(0))?.utf8() == "new"
  expect map.remove(key_of(0))
  expect map.get(key_of(0)) fails PossiblyLost { stripe: 0 }
}

test "a loss is still reported once every lost key has been stored again" {
  var map = small_map()
  for shard in [1, 2] { map.mark_lost(shard) }
  for shard in [1, 2] { map.mark_replaced(shard) }
  map.put("a", "3")
  map.put("b", "4")
  expect map.rebuild(100) and map.size == 2
  expect map.get("a")?.utf8() == "3" and map.get("b")?.utf8() == "4"

  var listed = List<Text>()
  map.each_readable((key, value) => listed.push("{key.utf8_lossy()} is {value.utf8_lossy()}"))
  expect listed.sorted() == ["a is 3", "b is 4"]

  expect map.lost_stripes() == [LostStripe { stripe: 0, shards: [1, 2] }]
  expect map.each((_, _) => {}) fails Incomplete { lost_stripes: 1 }
  expect map.copy_onto(4) fails Incomplete { lost_stripes: 1 }
}

test "with one shard left, a write is refused and the old value stays" {
  var map = filled(2, 1)
  map.mark_lost(each(0, 1))
  expect map.put(key_of(0), "new") fails TooFewShards {}
  expect map.get(key_of(0)) == value_of(0)
}

test "a shard that doesn't exist is refused" {
  var map = filled(3, 1)
  shard = each(-1, 3)
  expect map.mark_lost(shard) fails NoSuchShard { shard }
  expect map.mark_replaced(shard) fails NoSuchShard { shard }
}

test "a replaced shard is filled again, one piece for each step" {
  var map = filled(5, 100)
  before = map.usage()
  shard = each(0..5)
  map.mark_lost(shard)
  map.mark_replaced(shard)
  expect map.unprotected_stripes() == 25
  expect not map.rebuild(10) and map.unprotected_stripes() == 15
  expect map.rebuild(15) and map.usage() == before
}

test "a rebuild that's given no steps does nothing, and says whether it has finished" {
  var map = filled(5, 100)
  expect map.rebuild(map.unprotected_stripes())
  map.mark_lost(1)
  before = map.usage()
  for budget in [0, -1, Int.min_value()] { expect not map.rebuild(budget) }
  expect map.usage() == before and map.unprotected_stripes() == 25
}

test "a rebuild that's given the largest Int runs to its end" {
  var map = filled(5, 100)
  map.mark_lost(1)
  expect map.rebuild(each(1000, Int.max_value())) and map.unprotected_stripes() == 0
}

test "with a rebuild after each, shards can be lost until one is left" {
  var map = filled(6, 60)
  for shard in 0..4 {
    map.mark_lost(shard)
    while not map.rebuild(7) {}
    expect map.usage().stripes == 60 / (4 - shard)
  }

  map.mark_lost(4)
  expect map.rebuild(1) fails TooFewShards {}
  check_filled(map, 60)
}

test "stripes that were narrowed are merged when the shard comes back" {
  var map = filled(5, 120)
  map.mark_lost(2)
  expect map.rebuild(1000) and map.usage().stripes == 40
  map.mark_replaced(2)
  expect map.rebuild(30) and map.usage() == filled(5, 120).usage()
}

test "a shard that's replaced after the rebuild stays empty until the next write" {
  var map = filled(12, 120, max_width: 4)
  map.mark_lost(0)
  expect map.rebuild(1000)
  map.mark_replaced(0)
  expect not map.is_lost(0) and map.rebuild(0)
  expect map.usage().stripes == 30 and map.usage().bytes_by_shard[0] == 0

  map.put(key_of(120), value_of(120))
  expect map.usage().stripes == 31 and map.usage().bytes_by_shard[0] == 20
}

test "a second loss during a rebuild only hurts the stripes that it hadn't reached" {
  var map = filled(5, 100)
  map.mark_lost(0)
  map.mark_replaced(0)
  expect not map.rebuild(22)
  map.mark_lost(1)
  expect map.lost_stripes().size == 3
}

test "a rebuild protects a lost stripe's survivors, and keeps its report" {
  var map = after_losing([1, 3])
  expect map.rebuild(1)
  map.mark_lost(each(0..5))
  expect map.get(key_of(1)) == value_of(1)
  expect map.lost_stripes() == [LostStripe { stripe: 0, shards: [1, 3] }]
  expect map.get(key_of(0)) fails PossiblyLost { stripe: 0 }
}

test "after every shard is lost and replaced, no key is called absent" {
  var map = filled(3, 10)
  for shard in 0..3 { map.mark_lost(shard) }
  for shard in 0..3 { map.mark_replaced(shard) }
  expect map.rebuild(1) and map.size == 0 and map.lost_stripes().size == 5
  for n in 0..10 { expect map.get(key_of(n)) fails PossiblyLost { .. } }
}

test "marking a live shard as replaced erases nothing" {
  var map = filled(3, 10)
  map.mark_replaced(1)
  expect map.usage() == filled(3, 10).usage() and map.unprotected_stripes() == 0
}

test "a listing recovers the keys of a lost shard" {
  var keys = List<List<u8>>()
  after_losing([each(0..5)]).each((key, _) => keys.push(copy key))
  expect keys.sorted() == [key_of(0), key_of(1), key_of(2)]
}

test "a listing that would have gaps is refused, unless that's what was asked for" {
  map = after_losing([1, 3])
  var keys = List<List<u8>>()
  expect map.each((key, _) => keys.push(copy key)) fails Incomplete { lost_stripes: 1 }
  map.each_readable((key, _) => keys.push(copy key))
  expect keys == [key_of(1)]
}

test "a listing passes on its closure's failure" {
  expect filled(3, 5).each((_, _) => fail Stop {}) fails Stop {}
}

test "a listing of what's readable stops at its closure's failure" {
  var map = filled(3, 5), calls = 0
  map.mark_lost(1)
  expect map.each_readable((_, _) => {
    calls += 1
    if calls == 2 { fail Stop {} }
  }) fails Stop {}

  expect calls == 2 and map.size == 5
}

test "each failure says what went wrong" {
  expect PossiblyLost { stripe: 4 }.text() == "the key may have been lost with stripe 4"
  expect Incomplete { lost_stripes: 2 }.text() == "2 stripes can't be recovered"
  expect TooFewShards {}.text() == "an entry and its parity need two shards that aren't lost"
  expect NoSuchShard { shard: -1 }.text() == "the map has no shard -1"
}

// The rest of this file runs random steps on a map and on a plain model.

test "it agrees with a plain map" (setup: SmallSetup, steps: List<Step>) {
  var trial = Trial.new(setup)
  for step in steps { trial.run(step) }
}

// Generated lists are too short to fill many stripes, so this makes longer ones.
test "it agrees with a plain map on long runs" (setup: SmallSetup, seed: u32) {
  var trial = Trial.new(setup), rng = random.new(seed)
  for _ in 0..120 { trial.run(random_step(edit rng, setup.shards)) }
}

test "it agrees with a plain map when wide stripes start out full" (setup: WideSetup, seed: u32) {
  var trial = Trial.new(setup), rng = random.new(seed)
  for n in 0..40 {
    trial.put(trial_key(n), rng.bytes(rng.between(16, 19) - trial_key(n).size))
  }

  expect trial.map.usage().stripes == 40.ceil_div(min(setup.width, setup.shards - 1))
  for _ in 0..80 { trial.run(random_step(edit rng, setup.shards)) }
}

// This uses only what a caller can. Losing every pair of shards in turn, each on a copy of the map,
// shows which pairs are fatal to a key: its own shard, with any other shard of its stripe.
fn check_cost_of_losses(map: ParityMap, setup: Setup, keys: [List<u8>], edit rng: random.Rng) {
  var fatal_pairs = Map.of(keys, key => (copy key, List<(Int, Int)>()))
  for a in 0..setup.shards {
    for b in 0..=a {
      for key in lost_keys(map, keys, [a, b]) { fatal_pairs[key].push((a, b)) }
    }
  }

  for _, pairs in fatal_pairs {
    expect 1 <= pairs.size <= setup.width and pairs.all(((a, b)) => a != b)
    expect [pairs[0].0, pairs[0].1].any(own => pairs.all(((a, b)) => a == own or b == own))
  }

  // More losses cost no more than their pairs do, in whatever order they come.
  for _ in 0..5 {
    losses = List.filled_by(rng.between(3, 6), _ => rng.below(setup.shards))
    expect lost_keys(map, keys, losses) == keys.filter(key => {
      fatal_pairs[key].any(((a, b)) => losses.has(a) and losses.has(b))
    })
  }
}

fn lost_keys(map: ParityMap, keys: [List<u8>], losses: [Int]) -> List<List<u8>> {
  var after = copy map
  for shard in losses { after.mark_lost(shard) }
  keys.filter(key => {
    value = after.get(key) catch PossiblyLost(_) { return true }
    expect value == map.get(key)
    false
  })
}

test "a key is lost only with its own shard and another of its stripe's" (seed: u32) {
  var rng = random.new(seed)
  setup = Setup { shards: rng.between(2, 11), width: rng.between(1, 9), has_weak_hash: false }
  var trial = Trial.new(setup)
  for _ in 0..60 { trial.run(random_step(edit rng, setup.shards)) }
  for shard in 0..setup.shards { trial.replace(shard) }
  trial.run(:finish_rebuild)
  check_cost_of_losses(trial.map, setup, trial.values.keys(), edit rng)
}
