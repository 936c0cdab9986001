// Saves large maps, opens them without one image, and checks the space, the time and every byte.

import random
import ../paritymap { ParityMap }
import ./helpers/checks { Wrong, timed }

const time_limit = 10s

// The images may take `max_bytes` together.
data Load { entries: Size, value_size: Size, max_bytes: Size }

// It has 16 bytes.
fn key_of(n: Int) -> Text { "key {n.zero_pad(12)}" }

fn Load.value_of(self, n: Int) -> List<u8> {
  var rng = random.new(n)
  rng.bytes(@value_size)
}

fn Load.images(self) -> List<List<u8>> {
  var map = ParityMap.new(5), images = List<List<u8>>()
  for n in 0..@entries { map.put(key_of(n), @value_of(n)) }
  timed("save", time_limit, () => map.save("birds", 1, (_, image) => images.push(copy image)))
  images
}

fn Load.run(self) {
  Console.print("{@entries} values of {@value_size} bytes, on 5 shards")
  var images = @images()
  total = images.sum(image => image.size)
  Console.print("  {total} bytes of images")
  if total > @max_bytes { fail Wrong { what: "the images take {total} bytes" } }

  images.remove(2)
  opened = timed("open", time_limit, () => ParityMap.open("birds", images))
  if opened.lost_shards != [2] or opened.map.size != @entries {
    fail Wrong { what: "{opened.map.size} entries opened, without shards {opened.lost_shards}" }
  }

  for n in 0..@entries {
    if opened.map.get(key_of(n)) != @value_of(n) { fail Wrong { what: "entry {n} is wrong" } }
  }
}

fn main() {
  Load { entries: 100_000, value_size: 1000, max_bytes: 137_160_000 }.run()
  Load { entries: 1_000_000, value_size: 100, max_bytes: 232_000_000 - 1 }.run()
}
