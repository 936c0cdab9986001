// A device needs room for just two images, however many saves were interrupted.

import io
import random
import system { FakeDisk, FakeLog }
import ../storage/storage { device_count, folder_of, load, save }
import ./helpers/devices { Devices, images_on, kill_device, plug_in, renumber, stored_images }
import ./helpers/maps { check_flock, flock, room_for_two_images, small_map }
import ./helpers/saves {
  each_cut, max_changes, save_for_changes, save_for_images, saved, store_unmarked,
}

with Fs, Disk, FileInfo, FileControl = FakeDisk.new(), Log = FakeLog.new()

test "a save finishes on small devices after a power cut" {
  with Disk = Devices { room: 160_000 } {
    save_for_images(saved(flock()), 2)
    save(load().map)
  }

  expect load().lost_shards.is_empty()
  check_flock(load().map)
}

test "two earlier saves don't stop one on small devices, whether or not the second finished" {
  map = saved(flock())
  store_unmarked(map, 2, each(1..=4))
  for device in 0..each(0, 1, 4) {
    if stored_images().size == 8 { io.rename("shards/{device}/2", "shards/{device}/2.done") }
  }

  with Disk = Devices { room: 130_000 } { save(load().map) }
  for device in 0..device_count { expect io.list_names(folder_of(device)) == ["3.done"] }
  check_flock(load().map)
}

test "with room for less than two images, a save says that the disk is full and costs nothing" {
  _ = saved(flock())
  for _ in 0..5 {
    with Disk = Devices { room: 100_000 } {
      expect save(load().map) fails io.Error { reason: :full, .. }
    }

    expect load().lost_shards.is_empty()
    check_flock(load().map)
  }
}

test "a save says that the disk is full if it's a lost shard's device that has no room" {
  _ = saved(flock())
  kill_device(1)
  renumber(3, 1)
  io.save("shards/1/ballast", List.filled(10_000, u8(0)))
  with Disk = Devices { room: 130_000 } {
    expect save(load().map) fails io.Error { reason: :full, .. }
  }

  check_flock(load().map)
}

// One save is interrupted for each of `steps`, which says how far apart its cuts are.
fn check_power_cuts(entries: Int, room: Int, steps: [Int]) {
  with Disk = Devices { room } {
    _ = saved(flock(entries))
    for step in steps {
      changes = each_cut(step)
      _ = save_for_changes(load().map, changes, changes % 3)
      opened = load()
      expect opened.lost_shards.is_empty()
      check_flock(opened.map, entries)
    }

    changes_before = Fs.changes_tried
    save(load().map)
    expect Fs.changes_tried - changes_before <= max_changes and Fs.files.size == device_count
  }
}

test "with room for two images, a save finishes after a power cut at any point of the last two" {
  set_time_limit(120s)
  check_power_cuts(12, room_for_two_images(flock(12)), steps: [1, 1])
}

test "on small devices, a save of 1,200 entries finishes after power cuts in the last two" {
  set_time_limit(120s)
  check_power_cuts(1200, 130_000, steps: [6, 10])
}

test "with room for two images, the first save finishes after three power cuts" {
  map = flock(12)
  for device in 0..device_count { plug_in(device) }
  with Disk = Devices { room: room_for_two_images(map) } {
    for _ in 0..3 { _ = save_for_changes(map, each_cut(step: 10), 0) }
    save(map)
  }

  check_flock(load().map, 12)
}

test "power cuts leave a device with two images at most, and few files" (seed: u32) {
  var rng = random.new(seed)
  map = saved(small_map())
  for _ in 0..40 {
    // Most of these cuts come before the save's end, since one that finishes clears the files away.
    _ = save_for_changes(map, rng.below(70), rng.below(100))
    for device in 0..device_count {
      expect images_on(device).size <= 2 and io.list_names(folder_of(device)).size <= 8
    }
  }
}

test "empty files don't pile up if power cuts all come at one point, even in the first save" {
  for device in 0..device_count { plug_in(device) }
  if each(false, true) { save(small_map()) }
  changes = each(0..=max_changes)
  for _ in 0..12 { _ = save_for_changes(small_map(), changes, 0) }
  expect io.list_names(folder_of(0)).size - images_on(0).size <= 4
}
