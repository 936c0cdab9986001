// A Trial runs steps on a map and on a plain model, and compares the two after each. The tests of
// the map, of copying and of opening all use it.

import random
import ./paritymap { ParityMap, PossiblyLost, ShardCount, TooFewShards, Width, stripes_of }
import ./stripe { Stripe, length_class }

type KeyNumber = Int where 0 <= it < 40
type ShardPick = Int where 0 <= it < 14
type FewSteps = Int where -1 <= it <= 4

pub type Step =
  | put(KeyNumber, List<u8>)
  | remove(KeyNumber)
  | lose(ShardPick)
  | replace(ShardPick)
  | rebuild(FewSteps)
  | finish_rebuild

// With the weak hash, most keys share a fingerprint with others.
pub data Setup { shards: ShardCount, width: Width, has_weak_hash: Bool }
pub type SmallSetup = Setup where 2 <= it.shards <= 6 and 1 <= it.width <= 5
pub type WideSetup = Setup where 9 <= it.shards <= 14 and 6 <= it.width <= 12

// These have 0 to 10 bytes. Many begin with one another, and some are all zeros, as padding is.
pub fn trial_key(n: Int) -> List<u8> { List.filled((n + 3) / 4, u8(n % 4)) }

pub fn weak_hash(key: [u8]) -> u64 { u64(key.last() else 0) % 3 }

// Most entries have 16 to 20 bytes in all, so that they share stripes.
pub fn random_step(edit rng: random.Rng, shards: ShardCount) -> Step {
  key = rng.below(40)
  size = if rng.chance(0.8) { rng.between(16, 20) - trial_key(key).size } else { rng.below(40) }
  match rng.below(100) {
    0..=59 => :put(key, rng.bytes(size))
    60..=63 => :lose(rng.below(shards))
    64..=73 => :replace(rng.below(shards))
    74..=80 => :rebuild(rng.below(5))
    81..=84 => :finish_rebuild
    else => :remove(key)
  }
}

// Calls `visit` with the shard and the size of each piece that isn't lost.
fn Stripe.each_held_piece<E>(self, visit: fn(Size, Size) fails E) fails E {
  if @has_parity() { visit(@parity_shard, @parity_size()) }
  for member in @members {
    if not member.is_lost() { visit(member.shard, member.size) }
  }
}

// A map, and what a plain one says of it.
pub data Trial {
  map: ParityMap,
  setup: Setup,
  values: Map<List<u8>, List<u8>> = Map(),
  lost_shards: Set<Int> = Set(),
  // The key and the stripe of each entry that was lost for good.
  lost_entries: List<(List<u8>, Size)> = [],
  // Whether a rebuild has finished since the shards last changed.
  is_settled: Bool = true,
  // For each key, how many shards have been lost since it was put or a rebuild finished.
  losses_seen: Map<List<u8>, Int> = Map(),
}

pub fn Trial.new(setup: Setup) -> Trial {
  map = if setup.has_weak_hash {
    ParityMap.new(setup.shards, setup.width, weak_hash)
  } else {
    ParityMap.new(setup.shards, setup.width)
  }

  Trial { map, setup }
}

pub fn Trial.live_shards(self) -> Int { @setup.shards - @lost_shards.size }

fn Trial.may_be_lost(self, key: [u8]) -> Bool {
  not @values.has(key) and @lost_entries.any(((lost, _)) => {
    if @setup.has_weak_hash { weak_hash(lost) == weak_hash(key) } else { lost == key }
  })
}

pub fn Trial.run(edit self, step: Step) {
  match step {
    :put(n, value) => @put(trial_key(n), value)
    :remove(n) => @remove(trial_key(n))
    :lose(pick) => @lose(pick % @setup.shards)
    :replace(pick) => @replace(pick % @setup.shards)
    :rebuild(steps) => @rebuild(steps)
    :finish_rebuild => {
      @rebuild(3 * @values.size + 1)
      expect @is_settled or @live_shards() < 2
    }
  }

  @check_reads()
  @check_layout()
  @check_space()
}

pub fn Trial.put(edit self, key: [u8], value: [u8]) {
  if @live_shards() < 2 {
    expect @map.put(key, value) fails TooFewShards {}
  } else {
    @map.put(key, value)
    @values[key] = value
    @losses_seen[key] = 0
  }
}

fn Trial.remove(edit self, key: [u8]) {
  if @may_be_lost(key) {
    expect @map.remove(key) fails PossiblyLost { .. }
  } else {
    expect @map.remove(key) == (@values.swap_remove(key) is not none)
  }
}

// An entry is gone when its own piece and another piece of its stripe are both lost.
pub fn Trial.lose(edit self, shard: Int) {
  var gone = List<(List<u8>, Size)>()
  for id, stripe in stripes_of(@map) {
    var pieces_left = 0
    stripe.each_held_piece((on, _) => if on != shard { pieces_left += 1 })
    if pieces_left >= stripe.members.size { continue }
    for at, member in stripe.members {
      if stripe.can_read(at) and (member.is_lost() or member.shard == shard) {
        gone.push((stripe.key(at), id))
      }
    }
  }

  // Whatever the stripes say, it takes two losses to cost an entry.
  if not @lost_shards.has(shard) {
    for key, _ in @values { @losses_seen.increment(key) }
  }

  for (key, _) in gone { expect @losses_seen[key] >= 2 }
  if @is_settled { expect gone.is_empty() }
  for (key, _) in gone { @values.swap_remove(key) }
  @lost_entries.append(gone)
  @lost_shards.add(shard)
  @is_settled = false
  @map.mark_lost(shard)
}

pub fn Trial.replace(edit self, shard: Int) {
  if @lost_shards.swap_remove(shard) { @is_settled = false }
  @map.mark_replaced(shard)
}

fn Trial.rebuild(edit self, steps: Int) {
  if @live_shards() < 2 and not @values.is_empty() {
    expect @map.rebuild(steps) fails TooFewShards {}
  } else if @map.rebuild(steps) {
    @is_settled = true
    @losses_seen.clear()
  }
}

pub fn Trial.check_reads(self) {
  expect @map.size == @values.size
  for n in 0..40 {
    key = trial_key(n)
    if @may_be_lost(key) {
      expect @map.get(key) fails PossiblyLost { .. }
    } else {
      expect @map.get(key) == @values.get(key)
    }
  }

  var listed = Map<List<u8>, List<u8>>()
  @map.each_readable((key, value) => expect listed.put(copy key, copy value) is none)
  expect listed == @values

  reported = @map.lost_stripes().flat_map(lost => lost.shards.map(_ => lost.stripe))
  expect reported.sorted() == @lost_entries.map(((_, id)) => id).sorted()
}

pub fn Trial.check_layout(self) {
  var bytes_by_shard = List.filled(@setup.shards, Size(0))
  for _, stripe in stripes_of(@map) {
    shards = stripe.members.map(member => member.shard) + [stripe.parity_shard]
    expect Set.of(shards).size == shards.size
    expect 1 <= stripe.members.size <= @setup.width
    stripe.each_held_piece((shard, size) => {
      expect not @lost_shards.has(shard)
      bytes_by_shard[shard] += size
    })
  }

  expect @map.usage().bytes_by_shard == bytes_by_shard
}

pub fn Trial.check_space(self) {
  for _, stripe in stripes_of(@map) {
    expect stripe.members.all(member => 4 * stripe.parity_size() <= 5 * member.size)
  }

  if not @is_settled { return }
  width = min(@setup.width, @live_shards() - 1)
  var thin_classes = Set<Size>()
  for _, stripe in stripes_of(@map) {
    if stripe.readable_count() == 0 { continue }
    expect stripe.is_whole()
    if stripe.members.size < width {
      expect thin_classes.add(length_class(stripe.members[0].size))
    }
  }

  expect @map.usage().entry_bytes == @values.map((key, value) => key.size + value.size).sum()
}
