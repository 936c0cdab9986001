// Times the loading of many unfinished saves from real files. test/large_load.sh runs it.

import io
import ../../demo/storage/storage { device_count, folder_of, load, save }
import ../../paritymap { ParityMap }

fn key_of(n: Int) -> Text { "key {n.zero_pad(12)}" }

// Device 3 dies unnoticed, and 400 saves each leave an image on the other three.
fn main() {
  for device in 0..device_count { io.make_folders(folder_of(device)) }
  var map = ParityMap.new(device_count)
  for n in 0..1000 { map.put(key_of(n), n.zero_pad(100)) }
  save(map)
  io.remove_tree(folder_of(3))
  for number in 2..=401 {
    map.save("birds", number, (shard, image) => {
      if shard < 3 {
        io.save("{folder_of(shard)}/{number}", image, durable: false)
      }
    })
  }

  start = Clock.monotonic()
  opened = load()
  taken = Clock.monotonic() - start
  Log.line("loading took {taken}")

  var right = 0
  for n in 0..1000 {
    right += Int(opened.map.get(key_of(n)) == n.zero_pad(100).bytes)
  }

  Console.print("save {opened.number}, {right} entries, {opened.lost_shards}, fast: {taken < 2s}")
}
