// Which save loads, what makes a load fail, and how much memory it takes.

import io
import random
import system { FakeDisk, FakeLog, FsError }
import tasks
import ../../paritymap { CannotOpen, Opened, ParityMap }
import ../storage/storage { device_count, load }
import ./helpers/devices { SlowDevices, kill_device, names_on, plug_in }
import ./helpers/maps { check_flock, flock, images_of, map_of }
import ./helpers/saves { saved, store_unmarked }

with Fs, Disk, FileInfo, FileControl = FakeDisk.new(), Log = FakeLog.new()

test "loading from empty folders fails, and leaves them empty" {
  for device in 0..device_count { plug_in(device) }
  expect load() fails CannotOpen.no_image([])
  for device in 0..device_count { expect names_on(device).is_empty() }
}

// Leaves the files of many saves of any shape, with images missing, cut short or on other devices.
// Just the first `marked` saves may be marked as done, or have all of their images.
fn scatter_saves(edit rng: random.Rng, saves: Int, marked: Int) {
  for device in 0..device_count { plug_in(device) }
  for number in 1..=saves {
    shards = rng.between(2, device_count)
    var map = flock(rng.below(30)).copy_onto(shards), images = List<List<u8>>()
    if shards > 2 and rng.chance(0.3) {
      map.mark_lost(rng.below(shards))
      if rng.chance(0.5) { _ = map.rebuild(100) }
    }

    map.save("birds", number, (_, image) => images.push(copy image))
    rng.shuffle(edit images)
    images.truncate(rng.between(1, images.size - Int(number > marked)))
    for device, image in images {
      mark = if number <= marked and rng.chance(0.1) { ".done" } else { "" }
      size = if number > 1 and rng.chance(0.1) { rng.below(image.size) } else { image.size }
      Fs.write_file("shards/{device}/{number}{mark}", image[..size])
    }
  }
}

// README.md's steps for loading, word for word, whatever they cost.
fn load_plainly(images: [List<u8>], done: Set<Int>) -> Opened {
  newer = ParityMap.open("birds", images)
  older_images =
    newer.set_aside.filter(aside => aside.reason is :older(_)).map(aside => images[aside.input])
  if done.has(newer.number) or newer.missing_shards.is_empty() or older_images.is_empty() {
    return newer
  }

  // allow(may-not-terminate): each call leaves out the newest save's images.
  older = load_plainly(older_images, done)
  is_exception = done.is_empty() and older.missing_shards.size >= 2
  is_kept = newer.missing_shards.size <= older.missing_shards.size
    and (is_exception or newer.map.lost_stripes().is_empty())
  if is_kept { newer } else { older }
}

test "whatever the saves, loading gives what README.md's steps do" (seed: u32) {
  var rng = random.new(seed)
  saves = rng.between(1, 8)
  scatter_saves(edit rng, saves, rng.below(saves))

  paths = Fs.files.keys().sorted()
  done = paths.filter_map(path => path.cut_last('/').1?.strip_suffix(".done")?.to_int())
  expected = load_plainly(paths.map(path => Fs.files[path]), Set.of(done))
  opened = load()
  expect opened.number == expected.number and opened.set_aside == expected.set_aside
  expect images_of(opened.map) == images_of(expected.map)
}

// Each listing and each read takes `delay`.
fn load_within(limit: Duration, delay: Duration) -> Opened {
  with Fs = SlowDevices { delay } { tasks.limit_waits(limit, () => load()) }
}

test "a load that runs out of time after two of its four reads fails" {
  _ = saved(flock())
  expect load_within(6.5s, 1s) fails io.Error { reason: :busy, .. }
  check_flock(load_within(8.5s, 1s).map)
}

test "whenever its deadline passes, a load fails or gives every entry with no shard lost" {
  _ = saved(map_of(1))
  limit = Duration.from_ms(each(0..=120))
  opened = load_within(limit, 10ms) catch io.Error(_) {
    expect limit < 120ms
    return
  }

  expect opened.lost_shards.is_empty() and opened.map.size == 12 and limit >= 80ms
}

// The other calls get the disk's own answers.
fn answer_one_call(call: Int, reason: FsError) {
  for device in 0..device_count {
    if device == call {
      Fs.list.answer_next(:failed(reason))
    } else {
      Fs.list.answer_next(:ok(["1.done"]))
    }
  }

  for device in 0..device_count {
    if call < device_count { return }
    image = Fs.files["shards/{device}/1.done"]
    Fs.read.answer_next(if device_count + device == call { :failed(reason) } else { :ok(image) })
  }
}

test "a failure that's no fault of a device fails the load, and any other loses just its shard" {
  _ = saved(map_of(1))
  call = each(0..2 * device_count)
  reason = each(FsError.all)
  answer_one_call(call, reason)
  if reason is :canceled | :too_many {
    expect load() fails io.Error { reason, .. }
  } else {
    opened = load()
    expect opened.lost_shards == [call % device_count] and opened.map.size == 12
  }
}

// The test fails if this takes more than `memory` bytes.
fn load_in(memory: Int) -> Opened { tasks.isolated(tasks.Limits { memory }, f: () => load()) }

test "400 unfinished saves load in 300 MB" {
  set_time_limit(120s)
  map = saved(flock(1000))
  kill_device(3)
  for number in 2..=401 { store_unmarked(map, number, 3) }
  opened = load_in(300_000_000)
  expect opened.number == 401 and opened.lost_shards == [3]
  check_flock(opened.map, 1000)
}

test "whatever the saves, loading takes memory in step with their files" (seed: u32) {
  var rng = random.new(seed)
  saves = rng.between(1, 150)
  scatter_saves(edit rng, saves, rng.below(3))
  expect load_in(200_000 + 4 * Fs.files.values().sum(bytes => bytes.size)).number <= saves
}
