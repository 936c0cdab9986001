// Maps to save, and ways to check them.

import ../../../paritymap { ParityMap }
import ../../storage/storage { device_count }

// Its one stripe has its parity on shard 0, "a" on shard 1, "b" on shard 2 and "c" on shard 3.
pub fn small_map() -> ParityMap {
  var map = ParityMap.new(device_count)
  for (key, value) in [("a", "1"), ("b", "2"), ("c", "3")] { map.put(key, value) }
  map
}

pub fn answer(map: ParityMap, key: Str) -> Text {
  value = map.get(key) catch _ { return "possibly lost" }
  value?.utf8_lossy() else "absent"
}

// What a map says of the keys of `small_map`.
pub fn answers(map: ParityMap) -> List<Text> { ["a", "b", "c"].map(key => answer(map, key)) }

// Each of its twelve values names the version.
pub fn map_of(version: Int) -> ParityMap {
  var map = ParityMap.new(device_count)
  for n in 0..12 { map.put("key {n}", "version {version}") }
  map
}

// Its keys have 16 bytes and its values 100, so 1,200 entries make images of about 61,200 bytes.
pub fn flock(entries: Int = 1200) -> ParityMap {
  var map = ParityMap.new(device_count)
  for n in 0..entries { map.put("key {n.zero_pad(12)}", n.zero_pad(100)) }
  map
}

pub fn check_flock(map: ParityMap, entries: Int = 1200) {
  expect map.size == entries
  expect every n in 0..entries { answer(map, "key {n.zero_pad(12)}") == n.zero_pad(100) }
}

pub fn shards_of(map: ParityMap) -> Int { map.usage().bytes_by_shard.size }

pub fn images_of(map: ParityMap) -> List<List<u8>> {
  var images = List<List<u8>>()
  map.save("birds", 0, (_, image) => images.push(copy image))
  images
}

pub fn room_for_two_images(map: ParityMap) -> Int {
  2 * (images_of(map).map(image => image.size).max() else 0)
}
