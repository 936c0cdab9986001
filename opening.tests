import codec
import leb128
import random
import ./trial { SmallSetup, Trial, WideSetup, random_step, trial_key, weak_hash }

fn all_but(images: [List<u8>], left_out: Int) -> List<List<u8>> {
  images[..left_out] + images[left_out + 1..]
}

fn check_birds(map: ParityMap) {
  expect map.size == 3 and map.get("gull")?.utf8() == "grey" and map.get("")?.utf8() == ""
  expect map.get("skua") == some([0, 0, 0]) and map.get("tern") is none
}

test "all of the images open in any order, and any four give every entry, save after save" {
  var saved = ParityMap.new(5)
  saved.put("gull", "grey")
  saved.put("tern", "white")
  saved.put("", "")
  saved.put("skua", [0, 0, 0])
  expect saved.remove("tern")
  images = saved.images(1)
  expect images.size == 5

  whole = ParityMap.open("birds", images.reversed() + [images[2]])
  expect whole.number == 1 and whole.lost_shards.is_empty() and whole.set_aside.is_empty()
  expect whole.map.unprotected_stripes() == 0
  check_birds(whole.map)

  fifth = each(0..5)
  var opened = ParityMap.open("birds", all_but(images, fifth))
  expect opened.lost_shards == [fifth] and opened.missing_shards == [fifth]
  check_birds(opened.map)

  opened.map.mark_replaced(fifth)
  expect opened.map.rebuild(100)
  check_birds(ParityMap.open("birds", all_but(opened.map.images(2), each(0..5))).map)
}

fn check_only_a_is_left(map: ParityMap) {
  expect map.size == 1 and map.get("a")?.utf8() == "1" and map.get("c") is none
  expect map.get("b") fails PossiblyLost { stripe: 0 }
  expect map.lost_stripes() == [LostStripe { stripe: 0, shards: [2] }]
  expect map.each((_, _) => {}) fails Incomplete { lost_stripes: 1 }
}

test "one image alone knows what's lost, and so does a later save" {
  var opened = ParityMap.open("birds", [small_map().images(1)[1]])
  expect opened.lost_shards == [0, 2]
  check_only_a_is_left(opened.map)

  opened.map.mark_replaced(0)
  opened.map.mark_replaced(2)
  expect opened.map.rebuild(100)
  again = ParityMap.open("birds", opened.map.images(2))
  expect again.lost_shards.is_empty()
  check_only_a_is_left(again.map)
}

test "the highest number wins, however few images have it" {
  var map = small_map()
  first = map.images(1)
  map.put("a", "9")
  second = map.images(2)

  mixed = ParityMap.open("birds", [second[0], first[1], second[2]])
  expect mixed.number == 2
    and mixed.map.get("a")?.utf8() == "9"
    and mixed.map.get("b")?.utf8() == "2"
  expect mixed.lost_shards == [1] and mixed.set_aside == [SetAside { input: 1, reason: :older(1) }]

  torn = ParityMap.open("birds", first + [second[2]])
  expect torn.number == 2 and torn.map.get("b")?.utf8() == "2"
  expect torn.set_aside == List.filled_by(3, input => SetAside { input, reason: :older(1) })
  expect torn.map.get("a") fails PossiblyLost { .. }
  expect ParityMap.open("birds", first).map.get("a")?.utf8() == "1"
}

fn check_damaged(sound: [List<u8>], shard: Size, take damaged: List<u8>) {
  var images = copy sound
  images[shard] = damaged
  opened = ParityMap.open("birds", images)
  expect opened.set_aside == [SetAside { input: shard, reason: :damaged }]
  expect opened.lost_shards == [shard]
  expect opened.map.get("a")?.utf8() == "1" and opened.map.get("b")?.utf8() == "2"
}

test "an image with a flipped bit, or a wrong length, is set aside as damaged" {
  images = small_map().images(1)
  shard = each(0..3)
  sound = images[shard]
  for bit in 0..8 * sound.size {
    var altered = copy sound
    altered[bit / 8] ^= 1 << (bit % 8)
    check_damaged(images, shard, altered)
  }

  for size in 0..sound.size { check_damaged(images, shard, sound[..size]) }
  check_damaged(images, shard, sound + [0])
}

test "opening nothing, or only what isn't an image, is refused" {
  expect ParityMap.open("birds", []) fails :no_image([])
  expect ParityMap.open("birds", [[], List.filled(1000, u8(255))]) fails :no_image([
    SetAside { input: 0, reason: :damaged },
    SetAside { input: 1, reason: :damaged },
  ])
}

test "two states under one number are refused, and another map's image is set aside" {
  var map = small_map()
  first = map.images(2)
  map.put("a", "7")
  second = map.images(2)
  expect ParityMap.open("birds", [first[0], second[1], first[2]]) fails :conflict(0, 1)

  opened = ParityMap.open("birds", second + [small_map().images(9, "fish")[0]])
  expect opened.set_aside == [SetAside { input: 3, reason: :foreign }]
  expect opened.number == 2 and opened.map.get("a")?.utf8() == "7"
}

test "two states are told apart when they have the same bookkeeping" {
  var map = small_map()
  first = map.images(2)
  map.put("b", "3")
  second = map.images(2)
  expect image.Image.read(first[0])?.bookkeeping == image.Image.read(second[0])?.bookkeeping
  expect ParityMap.open("birds", [first[each(0..3)], second[each(0..3)]]) fails :conflict(0, 1)
}

test "two saves of an unchanged map under one number open together in any mix" {
  map = small_map()
  saves = [map.images(2), map.images(2)]
  opened =
    ParityMap.open("birds", [saves[each(0, 1)][0], saves[each(0, 1)][1], saves[each(0, 1)][2]])
  expect opened.lost_shards.is_empty() and opened.set_aside.is_empty()
  expect opened.map.get("a")?.utf8() == "1" and opened.map.get("b")?.utf8() == "2"
}

test "a save in the middle of a rebuild opens where it left off" {
  var saved = ParityMap.new(5)
  for n in 0..1000 { saved.put(key_of(n, 16), value_of(n, 100)) }
  saved.mark_lost(3)
  expect not saved.rebuild(10) and saved.saved_shards() == [0, 1, 2, 4]

  var opened = ParityMap.open("birds", saved.images(1))
  expect opened.lost_shards == [3] and opened.missing_shards.is_empty()
  expect opened.map.usage() == saved.usage()
  expect opened.map.unprotected_stripes() == saved.unprotected_stripes()
  while not opened.map.rebuild(100) {}
  opened.map.mark_lost(each(0, 1, 2, 4))
  for n in 0..1000 { expect opened.map.get(key_of(n, 16)) == value_of(n, 100) }

  for shard in 0..5 { opened.map.mark_lost(shard) }
  expect opened.map.images(2) fails NoLiveShard {}
}

fn last_byte(key: [u8]) -> u64 { u64(key.last() else 0) }

test "a map with its own hash opens only with that hash" {
  all = small_map(last_byte).images(1)
  images = each(all, all_but(all, 0), all_but(all, 1), all_but(all, 2))
  expect ParityMap.open("birds", images) fails :wrong_hash
  opened = ParityMap.open("birds", images, last_byte)
  expect opened.map.get("a")?.utf8() == "1" and opened.map.get("b")?.utf8() == "2"
}

fn wrong_for_b(key: [u8]) -> u64 {
  if key == "b" { 0 } else { last_byte(key) }
}

test "the hash is checked on a key that has to be recovered, but not on one that's lost" {
  images = small_map(last_byte).images(1)
  expect ParityMap.open("birds", images[..2], wrong_for_b) fails :wrong_hash
  expect ParityMap.open("birds", images[1..2], wrong_for_b).map.size == 1
}

fn same_for_all(_key: [u8]) -> u64 { 0 }

test "if several stripes may have lost a key, the opened map names the one that the saved did" {
  // The long entry's stripe is numbered 1, but stripe 0 gains an entry after it.
  var saved = ParityMap.new(3, 8, same_for_all)
  saved.put("a", "1")
  saved.put("long", "value")
  saved.put("b", "2")
  for shard in 0..3 { saved.mark_lost(shard) }
  saved.mark_replaced(0)
  expect saved.lost_stripes().size == 2
  expect saved.get("a") fails PossiblyLost { stripe: 0 }
  opened = ParityMap.open("birds", saved.images(1), same_for_all)
  expect opened.map.get("a") fails PossiblyLost { stripe: 0 }
}

// An image with these contents, and a checksum that's right.
fn forged(books: [u8], pieces: [u8], shard: Size) -> List<u8> {
  var out = image.header("birds", 1)
  out.extend(books)
  pieces_start = out.size
  out.extend(pieces)
  image.seal(edit out, pieces_start, shard, [0; 32])
  out
}

// An image of shard 1, where every key's fingerprint is 0. A member is its place, and the sizes of
// its key and its value.
fn open_forged(
  outline: [Int],
  stripes: [(Int, Int, List<[Int; 3]>)],
  rest: [Int],
  pieces: [u8],
) -> Opened {
  var books = List<u8>()
  for n in outline { leb128.put(edit books, u64(n)) }
  for (id, parity_place, members) in stripes {
    for n in [id, parity_place, members.size] { leb128.put(edit books, u64(n)) }
    for member in members {
      leb128.put(edit books, u64(member[0]))
      books.put_le64(0)
      for n in member[1..] { leb128.put(edit books, u64(n)) }
    }
  }

  for n in rest { leb128.put(edit books, u64(n)) }
  ParityMap.open("birds", [forged(books, pieces, 1)], same_for_all)
}

test "a forged outline that no map could have is refused" {
  expect open_forged([3, 0, 0, 0, 2, 0, 0], [], [], "").lost_shards == [0, 2]
  outlines: List<List<Int>> = [
    [],
    [1 << 50, 0, 0, 0, 2, 0, 0],  // More shards than it lists.
    [1, 0, 1, 0, 0],              // One shard.
    [3, 0, 1, 0, 2, 0, 0],        // This image's shard is lost.
    [3, 0, 0, 0, 0, 0, 0],        // No width.
    [3, 0, 0, 0, 3, 0, 0],        // No room for parity.
    [3, 0, 0, 0, 2, 1 << 56, 0],  // The next put would run out of numbers.
    [3, 0, 0, 0, 2, 0, 1 << 50],  // More stripes than it lists.
    [3, 0, 0, 0, 2, 0, 0, 0],     // A byte too many.
  ]

  for outline in outlines { expect open_forged(outline, [], [], "") fails :inconsistent }
}

test "forged stripes that no map could have are refused" {
  one = [3, 0, 0, 0, 2, 2, 1]
  two = [3, 0, 0, 0, 2, 2, 2]
  here = [2, 1, 1]
  there = [4, 1, 1]
  expect open_forged(two, [(0, 0, [here]), (1, 0, [here])], [1, 0], "a1b2").map.size == 2
  expect open_forged(two, [(0, 0, [here]), (1, 0, [here])], [1, 0], "a1a2") fails :inconsistent
  expect open_forged(two, [(0, 0, [here]), (1, 0, [here])], [1, 1], "a1b2") fails :inconsistent
  expect open_forged(two, [(0, 0, [here]), (0, 0, [here])], [0, 0], "a1b2") fails :inconsistent

  expect open_forged(one, [(0, 0, [here, there])], [0, 0], "a1").map.size == 1
  expect open_forged(one, [(2, 0, [here, there])], [2, 2], "a1") fails :inconsistent
  expect open_forged(one, [(0, 6, [here, there])], [0, 0], "a1") fails :inconsistent
  expect open_forged(one, [(0, 0, [here, there])], [0, 0], each("a", "a12")) fails :inconsistent
  expect open_forged(one, [(0, 0, [here, there, there])], [0, 0, 0], "a1") fails :inconsistent
  expect open_forged(one, [(0, 0, [here, [4, 1, 9]])], [0, 0], "a1") fails :inconsistent
  expect open_forged(one, [(0, 0, [[4, 1 << 56, 1 << 56]])], [], "") fails :inconsistent
  expect open_forged(one, [(0, 0, [])], [], "") fails :inconsistent

  // Nothing is allocated for an entry that's lost, however large it's said to be.
  expect open_forged(one, [(0, 0, [[4, 1 << 40, 1 << 40]])], [], "").map.lost_stripes().size == 1
}

test "with any one byte of its bookkeeping forged, a map is refused or takes every call" {
  var saved = small_map(last_byte)
  saved.put("aa", "long")
  all = saved.images(1)
  kept = each(all, all[1..], all[2..]).map(bytes => image.Image.read(bytes) else never)
  for at in 0..kept[0].bookkeeping.size {
    for byte in [u8(0), 1, 2, 3, 4, 5, 127, 255] {
      var books = copy kept[0].bookkeeping
      books[at] = byte
      images = kept.map(sound => forged(books, sound.pieces, sound.shard))
      var opened = ParityMap.open("birds", images, last_byte) catch _ { continue }
      for shard in opened.lost_shards { opened.map.mark_replaced(shard) }
      opened.map.put("a", "new")
      while not opened.map.rebuild(1) {}
      again = ParityMap.open("birds", opened.map.images(2)[1..], last_byte)
      expect again.map.get("a")?.utf8() == "new" and again.map.size == opened.map.size
    }
  }
}

// The rest of this file saves and opens maps in the middle of a Trial's random runs.

fn Trial.open(self, images: [List<u8>]) -> Opened {
  if @setup.has_weak_hash {
    ParityMap.open("birds", images, weak_hash)
  } else {
    ParityMap.open("birds", images)
  }
}

// What `get` says of a key, down to the stripe that it blames.
fn ParityMap.answer(self, key: [u8]) -> Text {
  value = @get(key) catch e { return e.text() }
  if value is some(bytes) { codec.hex(bytes) } else { "absent" }
}

fn check_alike(opened: ParityMap, expected: ParityMap) {
  expect opened.size == expected.size and opened.usage() == expected.usage()
  expect opened.unprotected_stripes() == expected.unprotected_stripes()
  expect opened.lost_stripes() == expected.lost_stripes()
  for n in 0..40 {
    expect opened.answer(trial_key(n)) == expected.answer(trial_key(n))
  }

  // So the two can be saved under one number.
  expect opened.images(0) == expected.images(0)
}

// A save, with the trial as it was then.
type Save { number: Int, trial: Trial, images: List<(Size, List<u8>)> }

fn Trial.saved(self, number: Int) -> Save {
  var images = List<(Size, List<u8>)>()
  @map.save("birds", number, (shard, bytes) => images.push((shard, copy bytes)))
  Save { number, trial: self, images }
}

// Bytes to open, and what they really are.
type Input { bytes: List<u8>, origin: Origin }
type Origin = damaged | foreign | sound(Int, Size)

// Each image is left out, given once or given twice, and each copy may be damaged or foreign.
fn mix_of(saves: [Save], edit rng: random.Rng) -> List<Input> {
  var inputs = List<Input>()
  for save in saves {
    share_kept = rng.choice([0.0, 0.3, 0.9, 1.0, 1.0]) else never
    for (shard, bytes) in save.images {
      if rng.chance(share_kept) {
        inputs.push(Input { bytes, origin: :sound(save.number, shard) })
      }

      if rng.chance(0.1) {
        inputs.push(Input { bytes, origin: :sound(save.number, shard) })
      }

      if rng.chance(0.1) {
        var altered = copy bytes
        altered[rng.below(bytes.size)] ^= u8(rng.between(1, 255))
        inputs.push(Input { bytes: altered, origin: :damaged })
      }
    }

    if rng.chance(0.3) {
      inputs.push(Input { bytes: save.trial.map.images(99, "bird")[0], origin: :foreign })
    }
  }

  rng.shuffle(edit inputs)
  inputs
}

// Opens the inputs, and checks which save wins, what's set aside, which shards are lost and what
// the map holds. It returns the winning save's trial, with the opened map in place of its own.
fn open_mix(saves: [Save], inputs: [Input]) -> Trial? {
  images = inputs.map(input => input.bytes)
  numbers = inputs.filter_map(input => if input.origin is :sound(n, _) { n } else { none })
  highest = numbers.max() else {
    expect saves[0].trial.open(images) fails :no_image(_)
    return none
  }

  var trial = (saves.first_where(save => save.number == highest) else never).trial
  opened = trial.open(images)
  expect opened.number == highest

  var set_aside = List<SetAside>()
  for at, input in inputs {
    match input.origin {
      :damaged => set_aside.push(SetAside { input: at, reason: :damaged })
      :foreign => set_aside.push(SetAside { input: at, reason: :foreign })
      :sound(n, _) => if n < highest { set_aside.push(SetAside { input: at, reason: :older(n) }) }
    }
  }

  expect opened.set_aside == set_aside
  lost = List.filled_by(trial.setup.shards, shard => shard).filter(shard => {
    not inputs.any(input => input.origin == :sound(highest, shard))
  })

  expect opened.lost_shards == lost
  expect opened.missing_shards == lost.filter(shard => not trial.lost_shards.has(shard))
  for shard in lost { trial.lose(shard) }
  check_alike(opened.map, trial.map)
  trial.map = opened.map
  trial.check_reads()
  trial
}

fn run_with_saves(take start: Trial, seed: u32) {
  var trial = start, rng = random.new(seed), saves = List<Save>()
  for number in -2..3 {
    for _ in 0..20 { trial.run(random_step(edit rng, trial.setup.shards)) }
    if trial.live_shards() == 0 { trial.replace(0) }
    saves.push(trial.saved(number))
    if open_mix(saves, mix_of(saves, edit rng)) is some(opened) { trial = opened }
    for shard in 0..trial.setup.shards {
      if rng.chance(0.7) { trial.replace(shard) }
    }
  }
}

test "any mix of images opens as one save, less the shards it lacks" (
  setup: SmallSetup,
  seed: u32,
) {
  run_with_saves(Trial.new(setup), seed)
}

test "any mix of a wide map's images opens as one save" (setup: WideSetup, seed: u32) {
  run_with_saves(Trial.new(setup), seed)
}

test "all but any one image of a protected map give all that it could read" (
  setup: SmallSetup,
  seed: u32,
) {
  var trial = Trial.new(setup), rng = random.new(seed)
  for _ in 0..80 { trial.run(random_step(edit rng, setup.shards)) }
  for shard in 0..2 { trial.replace(shard) }
  trial.run(:finish_rebuild)
  images = trial.map.images(1)
  for left_out in 0..images.size {
    opened = trial.open(all_but(images, left_out))
    expect opened.map.size == trial.values.size
    for key, value in trial.values { expect opened.map.get(key) == value }
  }
}
