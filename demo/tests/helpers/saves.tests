// Makes saves that finish, and saves that a power cut interrupts.

import io
import system { FakeDisk }
import ../../../paritymap { ParityMap }
import ../../storage/storage { device_count, load, save }
import ./devices { number_of, plug_in, stored_images }

with Fs, Disk, FileInfo, FileControl = FakeDisk.new()

// The first save of a map, on new devices.
pub fn saved(take map: ParityMap) -> ParityMap {
  for device in 0..device_count { plug_in(device) }
  save(map)
  map
}

// Loads a save of `map_of`. It fails unless every entry is there, and all are of one version.
pub fn loaded_version() -> Int {
  map = load().map
  version = [1, 2, 3].first_where(n => map.get("key 0")?.utf8() == "version {n}") else 0
  for n in 0..12 { expect map.get("key {n}")?.utf8() == "version {version}" }
  version
}

// Stores a save's first few images, as the program did before it marked them as done.
pub fn store_unmarked(map: ParityMap, number: Int, images: Int = device_count) {
  var stored = 0
  map.save("birds", number, (shard, image) => {
    if stored < images { Fs.write_file("shards/{shard}/{number}", image) }
    stored += 1
  })
}

// The most changes to the disk that a save makes in these tests, and the most if it finds the files
// of just one save, and so has no room to make. `save_for_changes` checks both.
pub const max_changes = 110
const max_changes_after_one_save = 66

fn max_changes_of_next_save() -> Int {
  paths = Fs.files.keys().filter(path => path.starts_with("shards/"))
  numbers = paths.map(path => number_of(path))
  if numbers.all(number => number == numbers[0]) { max_changes_after_one_save } else { max_changes }
}

// Runs the test for every point at which the next save can be cut, or for every `step`th. They go
// from before its first change to after its last.
pub fn each_cut(step: Int = 1) -> Int { step * each(0..=max_changes_of_next_save().ceil_div(step)) }

// Cuts the power after some changes to the disk, and says whether the save had finished by then.
pub fn save_for_changes(
  map: ParityMap,
  changes: Int,
  seed: Int,
  accept_loss: Bool = false,
) -> Bool {
  is_after_end = changes >= max_changes_of_next_save()
  changes_before = Fs.changes_tried
  Fs.power_loss_after = changes
  var is_finished = true
  save(map, accept_loss) catch io.Error(_) { is_finished = false }
  if is_after_end { expect Fs.changes_tried - changes_before <= changes }
  Fs.restart(seed)
  is_finished
}

// Cuts the power as soon as this many of the save's images are stored.
pub fn save_for_images(map: ParityMap, images: Int) {
  files = copy Fs.files
  earlier = stored_images()
  for changes in 0..=max_changes {
    Fs.files = copy files
    _ = save_for_changes(map, changes, 0)
    if stored_images().count(image => not earlier.has(image)) == images { return }
  }

  panic("the save never had {images} images")
}
