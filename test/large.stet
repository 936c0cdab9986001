// Takes large maps through a loss, a copy and a rebuild, checks every byte, and prints the times.

import random
import ../paritymap { ParityMap, ShardCount, Width }
import ./helpers/checks { Wrong, timed }

data Load { shards: ShardCount, width: Width, entries: Size, max_value_size: Size }

fn key_of(n: Int) -> Text { "key {n}" }

fn Load.value_of(self, n: Int) -> List<u8> {
  var rng = random.new(n)
  rng.bytes(rng.below(@max_value_size + 1))
}

// The map should have just the entries whose numbers are multiples of `step`.
fn Load.check(self, map: ParityMap, step: Int) {
  for n in 0..@entries {
    expected = if n % step == 0 { some(@value_of(n)) } else { none }
    if map.get(key_of(n)) != expected { fail Wrong { what: "entry {n} is wrong" } }
  }
}

fn Load.check_listing(self, map: ParityMap) {
  var listed = 0
  map.each((key, value) => {
    if map.get(key) != value { fail Wrong { what: "a listed entry is wrong" } }
    listed += 1
  })

  if listed != @entries { fail Wrong { what: "{listed} entries were listed" } }
}

fn Load.check_copy(self, map: ParityMap) {
  var copied = timed("copy through the gap", () => map.copy_onto(@shards + 2))
  if not copied.rebuild(0) { fail Wrong { what: "the copy needs a rebuild" } }
  copied.mark_lost(0)
  @check(copied, 1)
}

fn Load.run(self) {
  Console.print("{@entries} values of up to {@max_value_size} bytes, on {@shards} shards")
  var map = ParityMap.new(@shards, @width)
  timed("put", () => for n in 0..@entries { map.put(key_of(n), @value_of(n)) })
  timed("get", () => @check(map, 1))
  usage = map.usage()
  Console.print("  {usage.entry_bytes} bytes of entries, and {usage.parity_bytes} of parity")

  timed("lose a shard", () => map.mark_lost(1))
  timed("get through the gap", () => @check(map, 1))
  timed("list and get through the gap", () => @check_listing(map))
  @check_copy(map)
  timed("rebuild without it", () => while not map.rebuild(100) {})
  map.mark_lost(0)
  map.mark_replaced(0)
  timed("rebuild onto a replacement", () => while not map.rebuild(100) {})
  map.mark_replaced(1)
  timed("merge thin stripes", () => while not map.rebuild(100) {})
  timed("remove half", () => for n in 1..@entries by 2 { _ = map.remove(key_of(n)) })
  map.mark_lost(2)
  @check(map, 2)
}

fn main() {
  Load { shards: 5, width: 4, entries: 1_000_000, max_value_size: 200 }.run()
  Load { shards: 5, width: 4, entries: 400, max_value_size: 2_000_000 }.run()
  Load { shards: 200, width: 8, entries: 100_000, max_value_size: 200 }.run()
}
