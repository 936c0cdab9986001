// What a device that was away brings back doesn't take the place of a later save.

import io
import system { FakeDisk, FakeLog }
import ../../paritymap { CannotOpen, ParityMap }
import ../storage/storage { device_count, folder_of, load, save }
import ./helpers/devices { kill_device, plug_back, plug_in, unplug }
import ./helpers/maps { answer, answers, small_map }
import ./helpers/saves { save_for_images, saved }

with Fs, Disk, FileInfo, FileControl = FakeDisk.new(), Log = FakeLog.new()

test "an empty save on a device that was away doesn't hide a later one's losses" {
  _ = saved(ParityMap.new(device_count))
  var map = small_map()
  unplug(1)
  map.mark_lost(1)
  save(map)
  plug_back(1)

  kill_device(3)
  expect load().number == 2 and answers(load().map) == ["possibly lost", "2", "possibly lost"]
  kill_device(2)
  expect load().number == 2 and answers(load().map).all(said => said == "possibly lost")
}

test "an old two-shard save on a device that was away doesn't win, though it has every entry" {
  var map = ParityMap.new(device_count)
  for shard in [2, 3] { map.mark_lost(shard) }
  map.put("a", "old")
  map = saved(map)

  for shard in [2, 3] { map.mark_replaced(shard) }
  unplug(1)
  map.mark_lost(1)
  map.put("a", "new")
  save(map)
  plug_back(1)

  for device in [2, 3] { kill_device(device) }
  expect load().number == 2 and answer(load().map, "a") != "old"
}

// The images are those that a power cut would leave if device 0 had been replaced, and only its
// image of save 2 had been stored. Then save 1 would be the one to load.
test "an old save doesn't win when its devices come back in place of their replacements" {
  map = saved(small_map())
  for device in 1..4 {
    unplug(device)
    plug_in(device)
  }

  save(map)
  for device in 1..4 {
    kill_device(device)
    plug_back(device)
  }

  expect load().number == 2
}

test "a device that was away with the only image of an interrupted save can come back" {
  map = saved(small_map())
  for _ in 0..each(1, 2) { save_for_images(map, 1) }
  unplug(0)
  var opened = load()
  opened.map.put("a", "new")
  save(opened.map)
  number = load().number
  plug_back(0)
  expect load().number == number and answers(load().map) == ["new", "2", "3"]
}

test "two saves that had no device in common can conflict" {
  var map = ParityMap.new(2)
  map.put("a", "1")
  map = saved(map)
  for device in 0..device_count { unplug(device) }
  map.put("a", "2")
  _ = saved(map)

  for (device, place) in [(0, 2), (1, 3)] {
    kill_device(place)
    io.rename("away/{device}-0", folder_of(place))
  }

  expect load() fails CannotOpen.conflict(_, _)
}
