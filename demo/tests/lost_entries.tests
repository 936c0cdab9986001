// A map that has lost entries is saved only if the caller accepts the loss.

import system { FakeDisk, FakeLog }
import ../../paritymap { Incomplete }
import ../storage/storage { load, save }
import ./helpers/devices { plug_back, unplug }
import ./helpers/maps { check_flock, flock }
import ./helpers/saves { saved }

with Fs, Disk, FileInfo, FileControl = FakeDisk.new(), Log = FakeLog.new()

test "a map that has lost entries isn't saved, so they load once their devices are back" {
  _ = saved(flock())
  for device in [1, 2] { unplug(device) }
  map = load().map
  expect map.size == 400

  files = copy Fs.files
  expect save(map) fails Incomplete { lost_stripes: 400 }
  expect Fs.files == files

  for device in [1, 2] { plug_back(device) }
  check_flock(load().map)
}

test "a map that has lost entries is saved if the caller accepts the loss" {
  _ = saved(flock())
  for device in [1, 2] { unplug(device) }
  save(load().map, accept_loss: true)
  opened = load()
  expect opened.number == 2 and opened.map.size == 400 and opened.map.lost_stripes().size == 400
  expect save(opened.map) fails Incomplete { lost_stripes: 400 }
}
