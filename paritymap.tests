fn key_of(n: Int) -> List<u8> { copy "key {n.zero_pad(4)}".bytes }

fn value_of(n: Int) -> List<u8> { copy "value {n.zero_pad(6)}".bytes }

// Each entry takes 20 bytes.
fn filled(shard_count: ShardCount, entries: Int, max_width: Width = 8) -> ParityMap {
  var map = ParityMap.new(shard_count, max_width)
  for n in 0..entries { map.put(key_of(n), value_of(n)) }
  map
}

test "a key can be stored, replaced and removed" {
  var map = ParityMap.new(3)
  expect map.get("a") is none and not map.remove("a")
  map.put("a", "one")
  map.put("a", "a longer value")
  expect map.get("a")?.utf8() == "a longer value" and map.size == 1
  expect map.remove("a") and map.get("a") is none and map.size == 0
  expect map.usage().stripes == 0
}

test "an empty key or value is like any other, and a key doesn't run into its value" {
  var map = ParityMap.new(3)
  map.put("", "")
  map.put("ab", "c")
  map.put("a", "bc")
  expect map.get("")?.utf8() == "" and map.get("abc") is none
  expect map.get("ab")?.utf8() == "c" and map.get("a")?.utf8() == "bc"
}

test "on five shards, parity adds a quarter, and the shards fill evenly" {
  expect filled(5, 100).usage() == Usage {
    stripes: 25,
    entry_bytes: 2000,
    parity_bytes: 500,
    bytes_by_shard: [500, 500, 500, 500, 500],
  }
}

test "narrow stripes are spread over all of the shards" {
  expect filled(5, 10, max_width: 2).usage().bytes_by_shard == [60, 60, 60, 60, 60]
}

test "long entries don't share a stripe with short ones" {
  var map = ParityMap.new(3)
  for n in 0..4 {
    map.put(key_of(n), List.filled(if n % 2 == 0 { 2 } else { 992 }, u8(7)))
  }

  expect map.usage().parity_bytes == 10 + 1000
}
