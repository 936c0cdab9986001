// Files in the devices' folders that no save wrote.

import io
import sim
import system { FakeDisk, FakeLog }
import tasks
import ../storage/storage { device_count, load, save }
import ./helpers/devices { names_on }
import ./helpers/maps { answers, flock, small_map }
import ./helpers/saves { saved }

with Fs, Disk, FileInfo, FileControl = FakeDisk.new(), Log = FakeLog.new()

test "a stray file is left alone, unless its name is a number" {
  _ = saved(flock())
  io.save("shards/0/notes.txt", "feed the gulls")
  io.save("shards/1/2024", "a good year for terns")
  opened = load()
  expect opened.number == 1 and opened.lost_shards.is_empty()

  save(opened.map)
  expect names_on(0) == ["2025.done", "notes.txt"]
  for device in 1..device_count { expect names_on(device) == ["2025.done"] }
  expect io.read("shards/0/notes.txt").utf8() == "feed the gulls"
}

test "a stray file that's named the largest Int ends the program at the next save" {
  sim.allow_panics(1)
  _ = saved(small_map())
  io.save("shards/0/9223372036854775807", "stray")
  map = load().map
  expect tasks.isolated(f: () => save(map)) fails tasks.StopReport { reason: :panic, .. }
  expect answers(load().map) == ["1", "2", "3"]
}
