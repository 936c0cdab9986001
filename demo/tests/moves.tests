// A saved map moves to more devices or to fewer.

import io
import system { FakeDisk, FakeLog }
import ../../paritymap { ParityMap }
import ../storage/storage { device_count, folder_of, load, save }
import ./helpers/devices { kill_device, plug_in, stored_images, unplug }
import ./helpers/maps { flock, map_of, shards_of }
import ./helpers/saves { each_cut, loaded_version, save_for_changes, saved }

with Fs, Disk, FileInfo, FileControl = FakeDisk.new(), Log = FakeLog.new()

fn saved_on(shards: Int) -> ParityMap { saved(map_of(1).copy_onto(shards)) }

test "a saved map moves to more devices or to fewer, and then outlasts the death of any one" {
  _ = saved_on(each(2..=4))
  shards = each(2..=4)
  save(load().map.copy_onto(shards))
  expect stored_images().size == shards
  for given_up in shards..device_count { kill_device(given_up) }
  expect shards_of(load().map) == shards and load().lost_shards.is_empty()

  kill_device(each(0..shards))
  expect loaded_version() == 1
}

test "any device can be given up, by numbering it last before the move" {
  _ = saved_on(4)
  unplug(1)
  io.rename(folder_of(3), folder_of(1))
  io.rename("away/1-0", folder_of(3))
  save(load().map.copy_onto(3))
  for device in [3, each(0..3)] { kill_device(device) }
  expect loaded_version() == 1
}

test "a power cut during a move, and then a dead device, cost nothing" {
  (before, after) = each((2, 4), (3, 4), (4, 3), (4, 2))
  _ = saved_on(before)
  is_finished = save_for_changes(load().map.copy_onto(after), each_cut(), 0)
  kill_device(each(0..device_count))
  expect loaded_version() == 1
  expect shards_of(load().map) == after or (shards_of(load().map) == before and not is_finished)
}

test "a map with more shards than there are devices is saved, but only their images load" {
  _ = saved(flock())
  for unlisted in [4, 5] { plug_in(unlisted) }
  save(load().map.copy_onto(6))
  expect stored_images().size == 6
  opened = load()
  expect opened.number == 2 and opened.lost_shards == [4, 5] and opened.map.size == 720
}
