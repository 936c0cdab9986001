// Files that were stored without marks still load.

import io
import system { FakeDisk, FakeLog }
import ../../paritymap { ParityMap }
import ../storage/storage { device_count, load, save }
import ./helpers/devices { kill_device }
import ./helpers/maps { answers, small_map }
import ./helpers/saves { store_unmarked }

with Fs, Disk, FileInfo, FileControl = FakeDisk.new(), Log = FakeLog.new()

test "unmarked files load after a power cut in an outage, and the next save replaces them" {
  var map = small_map()
  store_unmarked(map, 1)
  dead = each(0..device_count)
  kill_device(dead)
  map.mark_lost(dead)
  is_replaced = each(false, true)
  if is_replaced { map.mark_replaced(dead) }
  store_unmarked(map, 2, each(0..=4))

  map = load().map
  expect answers(map) == ["1", "2", "3"]
  save(map)
  expect Fs.files.all((path, bytes) => path.ends_with(".done") or bytes.is_empty())
  expect answers(load().map) == ["1", "2", "3"]
}

test "among unmarked files, what a device that was away brings back is passed over" {
  store_unmarked(ParityMap.new(device_count), 1)
  for device in [0, 2, 3] { io.remove("shards/{device}/1") }
  var map = small_map()
  map.mark_lost(1)
  if each(false, true) { map.mark_replaced(1) }
  store_unmarked(map, 2)
  io.remove("shards/1/2")
  for device in [3, 2] {
    kill_device(device)
    expect load().number == 2
  }
}
