// Where a save's images go when devices are dead, failing or in a new order.

import file_details
import io
import system { FakeDisk, FakeLog }
import ../storage/storage { device_count, folder_of, load, save }
import ./helpers/devices { Devices, images_on, kill_device, names_on, renumber }
import ./helpers/maps { answers, check_flock, flock, map_of, small_map }
import ./helpers/saves { loaded_version, save_for_images, saved }

with Fs, Disk, FileInfo, FileControl = FakeDisk.new(), Log = FakeLog.new()

test "a save finishes while a lost shard's device can be read but not changed" {
  var map = saved(small_map())
  failing = each(0..device_count)
  file_details.chmod(folder_of(failing), 0o555)
  map.mark_lost(failing)
  map.put("a", "new")
  save(map)
  expect Fs.files.size == device_count and answers(load().map) == ["new", "2", "3"]
}

test "a lost shard's device whose files can be listed and no more doesn't stop a save" {
  var map = saved(small_map())
  save_for_images(map, 2)
  file_details.chmod(folder_of(1), 0o444)
  map.mark_lost(1)
  save(map)
  expect load().number == 3 and answers(load().map) == ["1", "2", "3"]
}

test "a save finishes when one device has died and the others are renumbered" {
  _ = saved(flock())
  kill_device(1)
  if each(false, true) {
    renumber(2, 1)
    renumber(3, 2)
  } else {
    renumber(3, 1)
  }

  save(load().map)
  for device in 0..3 { expect images_on(device) == ["2.done"] }
  opened = load()
  expect opened.number == 2 and opened.lost_shards == [1]
  check_flock(opened.map)
}

test "a save fails if a live shard is left without a device" {
  _ = saved(flock())
  map = load().map
  kill_device(3)
  expect save(map) fails io.Error { reason: :missing, .. }
  check_flock(load().map)
}

type Condition = working | dead | read_only | worn

test "a save finishes just when as many devices work as there are live shards" {
  var map = saved(map_of(1)), worn = List<Int>(), working = List<Int>(), live = device_count
  for device in 0..device_count {
    match each(Condition.all) {
      :working => working.push(device)
      :dead => kill_device(device)
      :read_only => file_details.chmod(folder_of(device), 0o555)
      :worn => worn.push(device)
    }

    if live > 2 and each(false, true) {
      map.mark_lost(device)
      expect map.rebuild(100)
      live -= 1
    }
  }

  with Disk = Devices { worn } {
    if working.size < live {
      expect save(map) fails io.Error(_)
      return
    }

    save(map)
  }

  expect working.count(device => images_on(device) == ["2.done"]) == live
  expect load().number == 2 and load().missing_shards.is_empty() and loaded_version() == 1
}

test "a save keeps to its shards' own devices, and off those that a smaller map gives up" {
  var map = saved(map_of(1)).copy_onto(3)
  map.mark_lost(0)
  save(map)
  expect [0, 1, 2, 3].filter(device => not images_on(device).is_empty()) == [1, 2]

  for device in [0, 1] { kill_device(device) }
  expect save(map) fails io.Error(_)
}

test "a damaged image loses its shard, until that's marked as replaced and rebuilt" {
  _ = saved(flock())
  Fs.files["shards/2/1.done"][30_000] ^= 1
  damaged = load()
  expect damaged.lost_shards == [2]
  check_flock(damaged.map)

  save(damaged.map)
  for device in [0, 1, 3] { expect names_on(device) == ["2.done"] }
  expect names_on(2) == ["2"] and images_on(2).is_empty()

  var map = load().map
  map.mark_replaced(2)
  expect map.rebuild(10_000)
  save(map)
  for device in 0..device_count { expect names_on(device) == ["3.done"] }
  expect load().lost_shards.is_empty()
  check_flock(load().map)
}
