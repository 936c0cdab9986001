import random

fn ParityMap.text_at(self, key: [u8]) -> Text? { @get(key)?.utf8_lossy() }

fn all_but(images: [List<u8>], left_out: Int) -> List<List<u8>> {
  images[..left_out] + images[left_out + 1..]
}

fn check_birds(map: ParityMap) {
  expect map.size == 3 and map.text_at("gull") == "grey" and map.text_at("") == ""
  expect map.get("skua") == some([0, 0, 0]) and map.get("tern") is none
}

test "all of the images open in any order, and any four give every entry, save after save" {
  var saved = ParityMap.new(5)
  saved.put("gull", "grey")
  saved.put("tern", "white")
  saved.put("", "")
  saved.put("skua", [0, 0, 0])
  expect saved.remove("tern")
  images = saved.images(1)
  expect images.size == 5

  whole = ParityMap.open("birds", images.reversed() + [images[2]])
  expect whole.number == 1 and whole.lost_shards.is_empty() and whole.set_aside.is_empty()
  expect whole.map.unprotected_stripes() == 0
  check_birds(whole.map)

  fifth = each(0..5)
  var opened = ParityMap.open("birds", all_but(images, fifth))
  expect opened.lost_shards == [fifth] and opened.missing_shards == [fifth]
  check_birds(opened.map)

  opened.map.mark_replaced(fifth)
  expect opened.map.rebuild(100)
  check_birds(ParityMap.open("birds", all_but(opened.map.images(2), each(0..5))).map)
}

fn check_only_a_is_left(map: ParityMap) {
  expect map.size == 1 and map.text_at("a") == "1" and map.get("c") is none
  expect map.get("b") fails PossiblyLost { stripe: 0 }
  expect map.lost_stripes() == [LostStripe { stripe: 0, shards: [2] }]
  expect map.each((_, _) => {}) fails Incomplete { lost_stripes: 1 }
}

test "one image alone knows what's lost, and so does a later save" {
  var opened = ParityMap.open("birds", [small_map().images(1)[1]])
  expect opened.lost_shards == [0, 2]
  check_only_a_is_left(opened.map)

  opened.map.mark_replaced(0)
  opened.map.mark_replaced(2)
  expect opened.map.rebuild(100)
  again = ParityMap.open("birds", opened.map.images(2))
  expect again.lost_shards.is_empty()
  check_only_a_is_left(again.map)
}

test "the highest number wins, however few images have it" {
  var map = small_map()
  first = map.images(1)
  map.put("a", "9")
  second = map.images(2)

  mixed = ParityMap.open("birds", [second[0], first[1], second[2]])
  expect mixed.number == 2 and mixed.map.text_at("a") == "9" and mixed.map.text_at("b") == "2"
  expect mixed.lost_shards == [1] and mixed.set_aside == [SetAside { input: 1, reason: :older(1) }]

  torn = ParityMap.open("birds", first + [second[2]])
  expect torn.number == 2 and torn.map.text_at("b") == "2"
  expect torn.set_aside == List.filled_by(3, input => SetAside { input, reason: :older(1) })
  expect torn.map.get("a") fails PossiblyLost { .. }
  expect ParityMap.open("birds", first).map.text_at("a") == "1"
}

fn check_damaged(sound: [List<u8>], shard: Size, take damaged: List<u8>) {
  var images = copy sound
  images[shard] = damaged
  opened = ParityMap.open("birds", images)
  expect opened.set_aside == [SetAside { input: shard, reason: :damaged }]
  expect opened.lost_shards == [shard]
  expect opened.map.text_at("a") == "1" and opened.map.text_at("b") == "2"
}

test "an image with a flipped bit, or a wrong length, is set aside as damaged" {
  images = small_map().images(1)
  shard = each(0..3)
  sound = images[shard]
  for bit in 0..8 * sound.size {
    var altered = copy sound
    altered[bit / 8] ^= 1 << (bit % 8)
    check_damaged(images, shard, altered)
  }

  for size in 0..sound.size { check_damaged(images, shard, sound[..size]) }
  check_damaged(images, shard, sound + [0])
}

test "opening nothing, or only what isn't an image, is refused" {
  expect ParityMap.open("birds", []) fails :no_image([])
  expect ParityMap.open("birds", [[], List.filled(1000, u8(255))]) fails :no_image([
    SetAside { input: 0, reason: :damaged },
    SetAside { input: 1, reason: :damaged },
  ])
}

test "two states under one number are refused, and another map's image is set aside" {
  var map = small_map()
  first = map.images(2)
  map.put("a", "7")
  second = map.images(2)
  expect ParityMap.open("birds", [first[0], second[1], first[2]]) fails :conflict(0, 1)

  opened = ParityMap.open("birds", second + [small_map().images(9, "fish")[0]])
  expect opened.set_aside == [SetAside { input: 3, reason: :foreign }]
  expect opened.number == 2 and opened.map.text_at("a") == "7"
}

test "two states are told apart when they have the same bookkeeping" {
  var map = small_map()
  first = map.images(2)
  map.put("b", "3")
  second = map.images(2)
  expect image.Image.read(first[0])?.bookkeeping == image.Image.read(second[0])?.bookkeeping
  expect ParityMap.open("birds", [first[each(0..3)], second[each(0..3)]]) fails :conflict(0, 1)
}

test "two saves of an unchanged map under one number open together in any mix" {
  map = small_map()
  saves = [map.images(2), map.images(2)]
  opened =
    ParityMap.open("birds", [saves[each(0, 1)][0], saves[each(0, 1)][1], saves[each(0, 1)][2]])
  expect opened.lost_shards.is_empty() and opened.set_aside.is_empty()
  expect opened.map.text_at("a") == "1" and opened.map.text_at("b") == "2"
}

fn long_key(n: Int) -> Text { "key {n.zero_pad(12)}" }

fn long_value(n: Int) -> List<u8> {
  var rng = random.new(n)
  rng.bytes(100)
}

test "a save in the middle of a rebuild opens where it left off" {
  var saved = ParityMap.new(5)
  for n in 0..1000 { saved.put(long_key(n), long_value(n)) }
  saved.mark_lost(3)
  expect not saved.rebuild(10) and saved.saved_shards() == [0, 1, 2, 4]

  var opened = ParityMap.open("birds", saved.images(1))
  expect opened.lost_shards == [3] and opened.missing_shards.is_empty()
  expect opened.map.usage() == saved.usage()
  expect opened.map.unprotected_stripes() == saved.unprotected_stripes()
  while not opened.map.rebuild(100) {}
  opened.map.mark_lost(each(0, 1, 2, 4))
  for n in 0..1000 { expect opened.map.get(long_key(n)) == long_value(n) }

  for shard in 0..5 { opened.map.mark_lost(shard) }
  expect opened.map.images(2) fails NoLiveShard {}
}

fn last_byte(key: [u8]) -> u64 { u64(key.last() else 0) }

test "a map with its own hash opens only with that hash" {
  all = small_map(last_byte).images(1)
  images = each(all, all_but(all, 0), all_but(all, 1), all_but(all, 2))
  expect ParityMap.open("birds", images) fails :wrong_hash
  opened = ParityMap.open("birds", images, last_byte)
  expect opened.map.text_at("a") == "1" and opened.map.text_at("b") == "2"
}

fn wrong_for_b(key: [u8]) -> u64 {
  if key == "b" { 0 } else { last_byte(key) }
}

test "the hash is checked on a key that has to be recovered, but not on one that's lost" {
  images = small_map(last_byte).images(1)
  expect ParityMap.open("birds", images[..2], wrong_for_b) fails :wrong_hash
  expect ParityMap.open("birds", images[1..2], wrong_for_b).map.size == 1
}

fn same_for_all(_key: [u8]) -> u64 { 0 }

test "if several stripes may have lost a key, the opened map names the one that the saved did" {
  // The long entry's stripe is numbered 1, but stripe 0 gains an entry after it.
  var saved = ParityMap.new(3, 8, same_for_all)
  saved.put("a", "1")
  saved.put("long", "value")
  saved.put("b", "2")
  for shard in 0..3 { saved.mark_lost(shard) }
  saved.mark_replaced(0)
  expect saved.lost_stripes().size == 2
  expect saved.get("a") fails PossiblyLost { stripe: 0 }
  opened = ParityMap.open("birds", saved.images(1), same_for_all)
  expect opened.map.get("a") fails PossiblyLost { stripe: 0 }
}
