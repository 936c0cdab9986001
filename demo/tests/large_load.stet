// Times the loading of many unfinished saves from real files. test/large_load.sh runs it.

import io
import ../../paritymap { ParityMap }
import ../../test/helpers/checks { Wrong, timed }
import ../storage/storage { device_count, folder_of, load, save }

fn key_of(n: Int) -> Text { "key {n.zero_pad(12)}" }

// Device 3 dies unnoticed, and 400 saves each leave an image on the other three.
fn main() {
  for device in 0..device_count { io.make_folders(folder_of(device)) }
  var map = ParityMap.new(device_count)
  for n in 0..1000 { map.put(key_of(n), n.zero_pad(100)) }
  save(map)
  io.remove_tree(folder_of(3))
  for number in 2..=401 {
    map.save("birds", number, (shard, image) => {
      if shard < 3 {
        io.save("{folder_of(shard)}/{number}", image, durable: false)
      }
    })
  }

  opened = timed("load", limit: 2s, work: () => load())
  if opened.number != 401 or opened.lost_shards != [3] {
    fail Wrong { what: "save {opened.number} loaded, without shards {opened.lost_shards}" }
  }

  for n in 0..1000 {
    if opened.map.get(key_of(n)) != n.zero_pad(100).bytes {
      fail Wrong { what: "entry {n} is wrong" }
    }
  }
}
