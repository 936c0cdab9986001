// Keeps sensor readings on four shards, and takes them through one loss and then two at once.

import ../paritymap { ParityMap, PossiblyLost }

fn show(map: ParityMap, key: Str) {
  value = map.get(key) catch PossiblyLost(lost) {
    Console.print("  {key}: {lost}")
    return
  }

  Console.print("  {key}: {value?.utf8_lossy() else "absent"}")
}

fn main() {
  var map = ParityMap.new(4)
  for n in 1..=9 { map.put("sensor-{n}", "{10 + n}.5 C") }
  usage = map.usage()
  Console.print("{usage.entry_bytes} bytes of entries need {usage.parity_bytes} bytes of parity.")

  map.mark_lost(1)
  Console.print("Shard 1 is lost, which leaves {map.usage().bytes_by_shard} bytes on the shards.")
  show(map, "sensor-1")

  map.mark_replaced(1)
  while not map.rebuild(1) {
    Console.print("  stripes left to rebuild: {map.unprotected_stripes()}")
  }

  Console.print("After the rebuild, they hold {map.usage().bytes_by_shard}.")

  map.mark_lost(1)
  map.mark_lost(2)
  Console.print("Shards 1 and 2 are lost together, and {map.size} entries are left.")
  for lost in map.lost_stripes() {
    Console.print("  stripe {lost.stripe} lost its entries on shards {lost.shards}")
  }

  for key in ["sensor-1", "sensor-3", "sensor-42"] { show(map, key) }
}
