// Laws about several calls. This file is only here for its proofs, and users can't import it.

import sorted
import ./count { add_to_count }
import ./paritymap { ParityMap, ShardCount }

pub type Change = put(List<u8>, List<u8>) | remove(List<u8>) | lose_and_rebuild(Int) | replace(Int)

// Shards can be lost any number of times, as long as a rebuild finishes after each loss. A value
// that's left alone can still be read after one more.
pub fn put_then_lose(
  shard_count: ShardCount,
  key: [u8],
  value: [u8],
  changes: [Change],
  last_loss: Int,
) -> List<u8>? {
  claim if succeeds { result == value }
  claim never fails paritymap.PossiblyLost
  claim terminates

  var map = ParityMap.new(shard_count)
  map.put(key, value)
  for change in changes {
    invariant map.is_protected() and map.is_recoverable() and map.stored(key) == value

    match change {
      :put(other, other_value) => if other != key { map.put(other, other_value) }
      :remove(other) => if other != key { _ = map.remove(other) }
      :lose_and_rebuild(shard) => {
        map.mark_lost(shard)
        while not map.rebuild(1) {
          decreases map.work_left()
          invariant map.is_recoverable() and map.stored(key) == value
        }
      }
      :replace(shard) => map.mark_replaced(shard)
    }
  }

  map.mark_lost(last_loss)
  map.get(key)
}

// Whatever state a map is in, a value that's put survives the next loss, even in the middle of a
// rebuild.
pub fn put_during_rebuild(
  edit map: ParityMap,
  key: [u8],
  value: [u8],
  steps: Int,
  loss: Int,
) -> List<u8>? {
  claim if (old map).live_shards() >= 2 and 0 <= loss < (old map).lost_flags().size {
    succeeds and result == value
  }

  map.put(key, value)
  _ = map.rebuild(steps)
  map.mark_lost(loss)
  map.get(key)
}

// A rebuild that's left to run always finishes, in steps of any size, as long as two shards are
// live.
pub fn finish_rebuild(edit map: ParityMap, max_steps: Int) {
  require max_steps >= 1
  claim if (old map).live_shards() >= 2 { succeeds }
  claim if succeeds { map.is_protected() and map.is_compact() }
  claim terminates

  while not map.rebuild(max_steps) {
    decreases map.work_left()
  }
}

// A copy survives the loss of any one of its shards, even if the original was in an outage or a
// rebuild.
pub fn copy_then_lose(
  map: ParityMap,
  shard_count: Int,
  max_width: Int,
  loss: Int,
  key: [u8],
) -> List<u8>? {
  claim if succeeds { result == map.stored(key) }
  claim if map.is_recoverable() and 2 <= shard_count <= 1_000_000 and max_width >= 1 {
    succeeds == (0 <= loss < shard_count)
  }

  var copied = map.copy_onto(shard_count, max_width)
  copied.mark_lost(loss)
  copied.get(key)
}

// Every call that can be made on a map, with whatever a caller could have at hand.
pub type Call =
  | put(List<u8>, List<u8>)
  | get(List<u8>)
  | remove(List<u8>)
  | list
  | list_readable
  | mark_lost(Int)
  | mark_replaced(Int)
  | is_lost(Int)
  | rebuild(Int)
  | lost_stripes
  | unprotected_stripes
  | usage
  | save(List<u8>, Int)
  | copy_onto(Int, Int)

// No call on a map panics. A method's own claim can't say that, since it leaves out the guards that
// a ranged type or a `require` would put in the caller.
pub fn make_any_call(edit map: ParityMap, call: Call) {
  claim never panics except [add_to_count, sorted.SortedMap.count_one_more]

  match call {
    :put(key, value) => map.put(key, value)
    :get(key) => _ = map.get(key)
    :remove(key) => _ = map.remove(key)
    :list => map.each((_, _) => {})
    :list_readable => map.each_readable((_, _) => {})
    :mark_lost(shard) => map.mark_lost(shard)
    :mark_replaced(shard) => map.mark_replaced(shard)
    :is_lost(shard) => _ = map.is_lost(shard)
    :rebuild(max_steps) => _ = map.rebuild(max_steps)
    :lost_stripes => _ = map.lost_stripes()
    :unprotected_stripes => _ = map.unprotected_stripes()
    :usage => _ = map.usage()
    :save(name, number) => map.save(name, number, (_, _) => {})
    :copy_onto(shard_count, max_width) => _ = map.copy_onto(shard_count, max_width)
  }
}
