// Which save is kept when room is made, and what becomes of the marks on the others.

import io
import system { FakeDisk, FakeLog }
import ../../paritymap { ParityMap }
import ../storage/storage { device_count, is_marked_done, load, save }
import ./helpers/devices { Devices, kill_device, plug_back, unplug }
import ./helpers/maps { check_flock, flock, map_of, room_for_two_images, small_map }
import ./helpers/saves {
  each_cut, loaded_version, save_for_changes, save_for_images, saved, store_unmarked,
}

with Fs, Disk, FileInfo, FileControl = FakeDisk.new(), Log = FakeLog.new()

// Leaves what save 2 would if the power were cut just after its first mark.
fn save_for_one_mark(map: ParityMap) {
  store_unmarked(map, 2)
  io.rename("shards/0/2", "shards/0/2.done")
}

test "a save whose only mark is on a device that's away outlasts a power cut in the next" {
  save_for_one_mark(saved(flock()))
  unplug(0)
  with Disk = Devices { room: each(130_000, 1_000_000) } {
    _ = save_for_changes(load().map, each_cut(), 0)
  }

  plug_back(0)
  expect load().number >= 2
  check_flock(load().map)
}

test "a dropped save's mark costs no entry when it comes back on a device that was away" {
  var map = map_of(1)
  map.mark_lost(0)
  expect map.rebuild(100)
  room = each(room_for_two_images(map), 1_000_000)
  _ = saved(map)
  save_for_one_mark(map_of(2))
  unplug(0)
  expect load().number == 1

  with Disk = Devices { room } {
    for step in [1, 10] { _ = save_for_changes(load().map, each_cut(step), 0) }
  }

  plug_back(0)
  expect loaded_version() >= 1
}

test "a dropped save that turns out to be whole can be kept after all, and is then marked" {
  save_for_one_mark(saved(map_of(1)))
  io.save("shards/1/2.back-to-1", "")
  expect load().number == 2 and not is_marked_done(2)
  save_for_images(load().map, 1)
  expect load().number == 2 and is_marked_done(2)
}

test "no image is dropped until every device says so, since another may be away next time" {
  // An old loss makes a save that misses an image look unsafe.
  var map = small_map()
  for shard in 0..device_count { map.mark_lost(shard) }
  for shard in 0..device_count { map.mark_replaced(shard) }
  for n in 0..12 { map.put("key {n}", "version 1") }
  store_unmarked(map, 1)
  for device in 0..device_count { io.rename("shards/{device}/1", "shards/{device}/1.done") }
  save_for_one_mark(map)

  with Disk = Devices { room: room_for_two_images(map) } {
    for (device, step) in [(0, 1), (1, 10)] {
      unplug(device)
      _ = save_for_changes(load().map, each_cut(step), 0, accept_loss: true)
      plug_back(device)
      expect loaded_version() == 1
      if load().number > 2 { return }  // It was saved in the outage, so it can't spare a device.
    }
  }
}

test "a kept save is marked on every device before the finished one is removed from any" {
  _ = saved(map_of(1))
  unplug(3)
  save(map_of(2).copy_onto(2))
  plug_back(3)

  // Save 3 is on devices 1 and 2, and an old loss makes it look the worse for a missing image.
  var map = small_map()
  for shard in [0, 3] { map.mark_lost(shard) }
  expect map.rebuild(100) and map.lost_stripes().size == 1
  store_unmarked(map, 3)

  _ = save_for_changes(map, each_cut(), 0, accept_loss: true)
  kill_device(1)
  expect load().number >= 2
}

// Save 2 loads, but needs all three of the other devices. Save 1 has an image on device 3 too.
fn unplug_after_unfinished_save() {
  _ = saved(map_of(1))
  var map = map_of(2)
  if each(false, true) { map.mark_lost(3) }
  store_unmarked(map, 2, 3)
  unplug(3)
  expect loaded_version() == 2
}

test "a power cut in an outage doesn't take back an unfinished save that has loaded" {
  unplug_after_unfinished_save()
  with Disk = Devices { room: each(room_for_two_images(map_of(1)), 1_000_000) } {
    _ = save_for_changes(load().map, each_cut(), 0)
    expect loaded_version() == 2
    save(load().map)
  }
}

test "given room, the finished save before the one that loads is kept for a device's return" {
  unplug_after_unfinished_save()
  var map = load().map
  expect map.rebuild(100)
  _ = save_for_changes(map, each_cut(), 0)
  plug_back(3)
  kill_device(each(0..3))
  expect loaded_version() >= 1
}
