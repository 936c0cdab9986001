import random
import ./trial { Setup, SmallSetup, Trial, random_step, weak_hash }

test "a copy on more shards is protected at once, and the original is as it was" {
  original = filled(3, 12)
  expect original.usage().stripes == 6 and original.usage().parity_bytes == 120
  images = original.images(1)

  var copied = original.copy_onto(5)
  check_filled(copied, 12)
  expect copied.usage() == Usage {
    stripes: 3,
    entry_bytes: 240,
    parity_bytes: 60,
    bytes_by_shard: [60, 60, 60, 60, 60],
  }

  expect copied.unprotected_stripes() == 0 and copied.rebuild(0)

  copied.mark_lost(each(0..5))
  check_filled(copied, 12)
  expect original.images(1) == images
}

test "a copy's width is 8 unless one is given, whatever the original's was" {
  two = filled(3, 12).copy_onto(2)
  seven = two.copy_onto(7, 3)
  nine = seven.copy_onto(9)
  expect two.usage().stripes == 12 and two.usage().parity_bytes == 240
  expect seven.usage().stripes == 4 and seven.usage().parity_bytes == 80
  expect nine.usage().stripes == 2 and nine.usage().parity_bytes == 40
  for map in [two, seven, nine] { check_filled(map, 12) }

  expect filled(3, 8).copy_onto(20).usage().stripes == 1
  expect filled(3, 9).copy_onto(20).usage().stripes == 2
  expect filled(3, 12).copy_onto(20, Int.max_value()).usage().stripes == 1
}

test "a copy that's made in an outage has every shard, and leaves the outage as it was" {
  (shard_count, lost, unprotected) = each((3, 1, 6), (2, 0, 12))
  var original = filled(shard_count, 12)
  original.mark_lost(lost)

  copied = original.copy_onto(3)
  check_filled(copied, 12)
  expect copied.usage().bytes_by_shard == [120, 120, 120] and copied.unprotected_stripes() == 0
  expect original.unprotected_stripes() == unprotected
  expect original.usage().bytes_by_shard[lost] == 0
}

test "a shape that no map can have is refused" {
  shard_count = each(1, 0, -1, Int.min_value(), (1 << 48) + 1, Int.max_value())
  expect filled(3, 12).copy_onto(shard_count) fails BadShape { shard_count, max_width: 8 }

  max_width = each(0, -1, Int.min_value())
  expect filled(3, 12).copy_onto(5, max_width) fails BadShape { shard_count: 5, max_width }
  expect BadShape { shard_count: 5, max_width: 0 }.text()
    == "a copy needs 2 to 1,000,000 shards and a width of 1 or more, not 5 and 0"
}

test "a copy may have a million shards, and no more" {
  original = filled(3, 1)
  expect original.copy_onto(1_000_000).get(key_of(0)) == original.get(key_of(0))

  shard_count = each(1_000_001, 10_000_000_000, 1 << 48)
  expect original.copy_onto(shard_count) fails BadShape { shard_count, max_width: 8 }
  expect original.size == 1 and original.get(key_of(0)) is not none
}

test "an empty map gives an empty copy, even with all of its shards lost" {
  var original = ParityMap.new(3)
  for shard in 0..each(0, 3) { original.mark_lost(shard) }
  copied = original.copy_onto(5)
  expect copied.size == 0 and copied.saved_shards() == [0, 1, 2, 3, 4]
}

test "a copy and its original are independent" {
  var original = filled(3, 12), copied = original.copy_onto(5)
  copied.put(key_of(0), "new")
  expect original.remove(key_of(1))
  expect original.get(key_of(0)) == value_of(0) and copied.get(key_of(1)) == value_of(1)
  expect copied.get(key_of(0))?.utf8() == "new" and original.get(key_of(1)) is none
}

test "a copy keeps the hash, and its save takes the place of the original's" {
  original = filled(3, 12, hash: weak_hash)
  images = original.images(1) + original.copy_onto(5).images(2)[..4]
  opened = ParityMap.open("birds", images, weak_hash)
  expect opened.number == 2 and opened.lost_shards == [4]
  expect opened.set_aside == List.filled_by(3, input => SetAside { input, reason: :older(1) })
  check_filled(opened.map, 12)
  expect ParityMap.open("birds", images) fails :wrong_hash
}

test "a map that has lost entries for good isn't copied, even after a rebuild" {
  var original = after_losing([1, 3])
  _ = original.rebuild(each(0, 100))
  expect original.copy_onto(5) fails Incomplete { lost_stripes: 1 }
  expect original.copy_onto(1) fails BadShape { .. }
  expect original.get(key_of(0)) fails PossiblyLost { stripe: 0 }
}

// The rest of this file copies maps in the middle of a Trial's random runs.

// Returns a trial that expects of the copy all that it would of a new map with the same entries.
fn Trial.copied(self, shards: ShardCount, width: Width) -> Trial? {
  if not @lost_entries.is_empty() {
    lost_stripes = Set.of(@lost_entries.map(((_, id)) => id)).size
    expect @map.copy_onto(shards, width) fails Incomplete { lost_stripes }
    return none
  }

  var trial = Trial {
    map: @map.copy_onto(shards, width),
    setup: Setup { ..@setup, shards, width },
    values: @values,
  }

  trial.check_reads()
  trial.check_layout()
  trial.check_space()
  expect trial.map.rebuild(0) and trial.map.saved_shards().size == shards
  for shard in 0..shards {
    expect lost_keys(trial.map, @values.keys(), [shard]).is_empty()
  }

  trial
}

test "a copy that's made at any point goes on as a plain map would" (setup: SmallSetup, seed: u32) {
  var trial = Trial.new(setup), rng = random.new(seed)
  for _ in 0..6 {
    for _ in 0..20 { trial.run(random_step(edit rng, trial.setup.shards)) }
    trial = trial.copied(rng.between(2, 14), rng.between(1, 12)) else continue
  }
}
