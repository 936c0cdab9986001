// Saves a map to files, loses a device, and loads and rebuilds the map from what's left.

import io
import ../paritymap { ParityMap }
import ./storage/storage { device_count, folder_of, load, save }

fn main() {
  for device in 0..device_count { io.make_folders(folder_of(device)) }
  var map = ParityMap.new(device_count)
  map.put("gull", "grey")
  map.put("tern", "white")
  save(map)

  io.remove_tree(folder_of(1))  // A device dies.

  var opened = load()
  Console.print("save {opened.number} opened without shards {opened.lost_shards}")
  Console.print(opened.map.get("gull")?.utf8_lossy() else "absent")  // This prints "grey".

  for shard in opened.lost_shards {
    io.make_folders(folder_of(shard))
    opened.map.mark_replaced(shard)
  }

  while not opened.map.rebuild(100) {}
  save(opened.map)
}
