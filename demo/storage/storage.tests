import file_details
import random
import sim
import system { FakeDisk, FakeLog, FsError }
import ../tests/helpers/devices {
  Devices, SlowDevices, has_device, images_on, kill_device, names_on, plug_back, plug_in, renumber,
  stored_images, unplug,
}
import ../tests/helpers/maps {
  answer, answers, check_flock, flock, images_of, map_of, room_for_two_images, shards_of, small_map,
}
import ../tests/helpers/saves {
  loaded_version, max_changes, save_for_changes, save_for_images, saved, store_unmarked,
}

with Fs, Disk, FileInfo, FileControl = FakeDisk.new(), Log = FakeLog.new()

test "a save finishes while a lost shard's device can be read but not changed" {
  var map = saved(small_map())
  failing = each(0..device_count)
  file_details.chmod(folder_of(failing), 0o555)
  map.mark_lost(failing)
  map.put("a", "new")
  save(map)
  expect Fs.files.size == device_count and answers(load().map) == ["new", "2", "3"]
}

// Each listing and each read takes `delay`.
fn load_within(limit: Duration, delay: Duration) -> Opened {
  with Fs = SlowDevices { delay } { tasks.limit_waits(limit, () => load()) }
}

test "a load that runs out of time after two of its four reads fails" {
  _ = saved(flock())
  expect load_within(6.5s, 1s) fails io.Error { reason: :busy, .. }
  check_flock(load_within(8.5s, 1s).map)
}

test "whenever its deadline passes, a load fails or gives every entry with no shard lost" {
  _ = saved(map_of(1))
  limit = Duration.from_ms(each(0..=120))
  opened = load_within(limit, 10ms) catch io.Error(_) {
    expect limit < 120ms
    return
  }

  expect opened.lost_shards.is_empty() and opened.map.size == 12 and limit >= 80ms
}

// The other calls get the disk's own answers.
fn answer_one_call(call: Int, reason: FsError) {
  for device in 0..device_count {
    if device == call {
      Fs.list.answer_next(:failed(reason))
    } else {
      Fs.list.answer_next(:ok(["1.done"]))
    }
  }

  for device in 0..device_count {
    if call < device_count { return }
    image = Fs.files["shards/{device}/1.done"]
    Fs.read.answer_next(if device_count + device == call { :failed(reason) } else { :ok(image) })
  }
}

test "a failure that's no fault of a device fails the load, and any other loses just its shard" {
  _ = saved(map_of(1))
  call = each(0..2 * device_count)
  reason = each(FsError.all)
  answer_one_call(call, reason)
  if reason is :canceled | :too_many {
    expect load() fails io.Error { reason, .. }
  } else {
    opened = load()
    expect opened.lost_shards == [call % device_count] and opened.map.size == 12
  }
}

// The test fails if this takes more than `memory` bytes.
fn load_in(memory: Int) -> Opened { tasks.isolated(tasks.Limits { memory }, f: () => load()) }

test "400 unfinished saves load in 300 MB" {
  set_time_limit(120s)
  map = saved(flock(1000))
  kill_device(3)
  for number in 2..=401 { store_unmarked(map, number, 3) }
  opened = load_in(300_000_000)
  expect opened.number == 401 and opened.lost_shards == [3]
  check_flock(opened.map, 1000)
}

// Leaves the files of many saves of any shape, with images missing, cut short or on other devices.
// Just the first `marked` saves may be marked as done, or have all of their images.
fn scatter_saves(edit rng: random.Rng, saves: Int, marked: Int) {
  for device in 0..device_count { plug_in(device) }
  for number in 1..=saves {
    shards = rng.between(2, device_count)
    var map = flock(rng.below(30)).copy_onto(shards), images = List<List<u8>>()
    if shards > 2 and rng.chance(0.3) {
      map.mark_lost(rng.below(shards))
      if rng.chance(0.5) { _ = map.rebuild(100) }
    }

    map.save("birds", number, (_, image) => images.push(copy image))
    rng.shuffle(edit images)
    images.truncate(rng.between(1, images.size - Int(number > marked)))
    for device, image in images {
      mark = if number <= marked and rng.chance(0.1) { ".done" } else { "" }
      size = if number > 1 and rng.chance(0.1) { rng.below(image.size) } else { image.size }
      Fs.write_file("shards/{device}/{number}{mark}", image[..size])
    }
  }
}

test "whatever the saves, loading takes memory in step with their files" (seed: u32) {
  var rng = random.new(seed)
  saves = rng.between(1, 150)
  scatter_saves(edit rng, saves, rng.below(3))
  expect load_in(200_000 + 4 * Fs.files.values().sum(bytes => bytes.size)).number <= saves
}

// README.md's steps for loading, word for word, whatever they cost.
fn load_plainly(images: [List<u8>], done: Set<Int>) -> Opened {
  newer = ParityMap.open("birds", images)
  older_images =
    newer.set_aside.filter(aside => aside.reason is :older(_)).map(aside => images[aside.input])
  if done.has(newer.number) or newer.missing_shards.is_empty() or older_images.is_empty() {
    return newer
  }

  // allow(may-not-terminate): each call leaves out the newest save's images.
  older = load_plainly(older_images, done)
  is_exception = done.is_empty() and older.missing_shards.size >= 2
  is_kept = newer.missing_shards.size <= older.missing_shards.size
    and (is_exception or newer.map.lost_stripes().is_empty())
  if is_kept { newer } else { older }
}

test "whatever the saves, loading gives what README.md's steps do" (seed: u32) {
  var rng = random.new(seed)
  saves = rng.between(1, 8)
  scatter_saves(edit rng, saves, rng.below(saves))

  paths = Fs.files.keys().sorted()
  done = paths.filter_map(path => path.cut_last('/').1?.strip_suffix(".done")?.to_int())
  expected = load_plainly(paths.map(path => Fs.files[path]), Set.of(done))
  opened = load()
  expect opened.number == expected.number and opened.set_aside == expected.set_aside
  expect images_of(opened.map) == images_of(expected.map)
}

test "a save finishes when one device has died and the others are renumbered" {
  _ = saved(flock())
  kill_device(1)
  if each(false, true) {
    renumber(2, 1)
    renumber(3, 2)
  } else {
    renumber(3, 1)
  }

  save(load().map)
  for device in 0..3 { expect images_on(device) == ["2.done"] }
  opened = load()
  expect opened.number == 2 and opened.lost_shards == [1]
  check_flock(opened.map)
}

test "a save fails if a live shard is left without a device" {
  _ = saved(flock())
  map = load().map
  kill_device(3)
  expect save(map) fails io.Error { reason: :missing, .. }
  check_flock(load().map)
}

type Condition = working | dead | read_only | worn

test "a save finishes just when as many devices work as there are live shards" {
  var map = saved(map_of(1)), worn = List<Int>(), working = List<Int>(), live = device_count
  for device in 0..device_count {
    match each(Condition.all) {
      :working => working.push(device)
      :dead => kill_device(device)
      :read_only => file_details.chmod(folder_of(device), 0o555)
      :worn => worn.push(device)
    }

    if live > 2 and each(false, true) {
      map.mark_lost(device)
      expect map.rebuild(100)
      live -= 1
    }
  }

  with Disk = Devices { worn } {
    if working.size < live {
      expect save(map) fails io.Error(_)
      return
    }

    save(map)
  }

  expect working.count(device => images_on(device) == ["2.done"]) == live
  expect load().number == 2 and load().missing_shards.is_empty() and loaded_version() == 1
}

test "a save keeps to its shards' own devices, and off those that a smaller map gives up" {
  var map = saved(map_of(1)).copy_onto(3)
  map.mark_lost(0)
  save(map)
  expect [0, 1, 2, 3].filter(device => not images_on(device).is_empty()) == [1, 2]

  for device in [0, 1] { kill_device(device) }
  expect save(map) fails io.Error(_)
}

test "a save finishes on small devices after a power cut" {
  with Disk = Devices { room: 160_000 } {
    save_for_images(saved(flock()), 2)
    save(load().map)
  }

  expect load().lost_shards.is_empty()
  check_flock(load().map)
}

test "two earlier saves don't stop one on small devices, whether or not the second finished" {
  map = saved(flock())
  store_unmarked(map, 2, each(1..=4))
  for device in 0..each(0, 1, 4) {
    if stored_images().size == 8 { io.rename("shards/{device}/2", "shards/{device}/2.done") }
  }

  with Disk = Devices { room: 130_000 } { save(load().map) }
  for device in 0..device_count { expect io.list_names(folder_of(device)) == ["3.done"] }
  check_flock(load().map)
}

test "with room for less than two images, a save says that the disk is full and costs nothing" {
  _ = saved(flock())
  for _ in 0..5 {
    with Disk = Devices { room: 100_000 } {
      expect save(load().map) fails io.Error { reason: :full, .. }
    }

    expect load().lost_shards.is_empty()
    check_flock(load().map)
  }
}

test "a save says that the disk is full if it's a lost shard's device that has no room" {
  _ = saved(flock())
  kill_device(1)
  renumber(3, 1)
  io.save("shards/1/ballast", List.filled(10_000, u8(0)))
  with Disk = Devices { room: 130_000 } {
    expect save(load().map) fails io.Error { reason: :full, .. }
  }

  check_flock(load().map)
}

fn check_power_cuts(entries: Int, room: Int, cuts: [Int]) {
  with Disk = Devices { room } {
    _ = saved(flock(entries))
    for changes in cuts {
      _ = save_for_changes(load().map, changes, changes % 3)
      opened = load()
      expect opened.lost_shards.is_empty()
      check_flock(opened.map, entries)
    }

    changes_before = Fs.changes_tried
    save(load().map)
    expect Fs.changes_tried - changes_before <= max_changes and Fs.files.size == device_count
  }
}

test "with room for two images, a save finishes after a power cut at any point of the last two" {
  set_time_limit(120s)
  check_power_cuts(12, room_for_two_images(flock(12)), [each(0..=66), each(0..=max_changes)])
}

test "on small devices, a save of 1,200 entries finishes after power cuts in the last two" {
  set_time_limit(120s)
  check_power_cuts(1200, 130_000, [6 * each(0..=11), 10 * each(0..=max_changes / 10)])
}

test "with room for two images, the first save finishes after three power cuts" {
  map = flock(12)
  for device in 0..device_count { plug_in(device) }
  with Disk = Devices { room: room_for_two_images(map) } {
    for _ in 0..3 { _ = save_for_changes(map, 10 * each(2..=7), 0) }
    save(map)
  }

  check_flock(load().map, 12)
}

test "power cuts leave a device with two images at most, and few files" (seed: u32) {
  var rng = random.new(seed)
  map = saved(small_map())
  for _ in 0..40 {
    _ = save_for_changes(map, rng.below(70), rng.below(100))
    for device in 0..device_count {
      expect images_on(device).size <= 2 and io.list_names(folder_of(device)).size <= 8
    }
  }
}

test "empty files don't pile up if power cuts all come at one point, even in the first save" {
  for device in 0..device_count { plug_in(device) }
  if each(false, true) { save(small_map()) }
  changes = each(0..=max_changes)
  for _ in 0..12 { _ = save_for_changes(small_map(), changes, 0) }
  expect io.list_names(folder_of(0)).size - images_on(0).size <= 4
}

test "a lost shard's device whose files can be listed and no more doesn't stop a save" {
  var map = saved(small_map())
  save_for_images(map, 2)
  file_details.chmod(folder_of(1), 0o444)
  map.mark_lost(1)
  save(map)
  expect load().number == 3 and answers(load().map) == ["1", "2", "3"]
}

// Leaves what save 2 would if the power were cut just after its first mark.
fn save_for_one_mark(map: ParityMap) {
  store_unmarked(map, 2)
  io.rename("shards/0/2", "shards/0/2.done")
}

test "a save whose only mark is on a device that's away outlasts a power cut in the next" {
  save_for_one_mark(saved(flock()))
  unplug(0)
  with Disk = Devices { room: each(130_000, 1_000_000) } {
    _ = save_for_changes(load().map, each(0..=max_changes), 0)
  }

  plug_back(0)
  expect load().number >= 2
  check_flock(load().map)
}

test "a dropped save's mark costs no entry when it comes back on a device that was away" {
  var map = map_of(1)
  map.mark_lost(0)
  expect map.rebuild(100)
  room = each(room_for_two_images(map), 1_000_000)
  _ = saved(map)
  save_for_one_mark(map_of(2))
  unplug(0)
  expect load().number == 1

  with Disk = Devices { room } {
    for changes in [each(0..=70), 10 * each(0..=7)] { _ = save_for_changes(load().map, changes, 0) }
  }

  plug_back(0)
  expect loaded_version() >= 1
}

test "a dropped save that turns out to be whole can be kept after all, and is then marked" {
  save_for_one_mark(saved(map_of(1)))
  io.save("shards/1/2.back-to-1", "")
  expect load().number == 2 and not done_saves(saved_files()).has(2)
  save_for_images(load().map, 1)
  expect load().number == 2 and done_saves(saved_files()).has(2)
}

test "no image is dropped until every device says so, since another may be away next time" {
  // An old loss makes a save that misses an image look unsafe.
  var map = small_map()
  for shard in 0..device_count { map.mark_lost(shard) }
  for shard in 0..device_count { map.mark_replaced(shard) }
  for n in 0..12 { map.put("key {n}", "version 1") }
  store_unmarked(map, 1)
  for device in 0..device_count { mark_done(device, 1) }
  save_for_one_mark(map)

  with Disk = Devices { room: room_for_two_images(map) } {
    for (device, changes) in [(0, each(0..=70)), (1, 10 * each(0..=7))] {
      unplug(device)
      _ = save_for_changes(load().map, changes, 0, accept_loss: true)
      plug_back(device)
      expect loaded_version() == 1
      if load().number > 2 { return }  // It was saved in the outage, so it can't spare a device.
    }
  }
}

test "a kept save is marked on every device before the finished one is removed from any" {
  _ = saved(map_of(1))
  unplug(3)
  save(map_of(2).copy_onto(2))
  plug_back(3)

  // Save 3 is on devices 1 and 2, and an old loss makes it look the worse for a missing image.
  var map = small_map()
  for shard in [0, 3] { map.mark_lost(shard) }
  expect map.rebuild(100) and map.lost_stripes().size == 1
  store_unmarked(map, 3)

  _ = save_for_changes(map, each(0..=max_changes), 0, accept_loss: true)
  kill_device(1)
  expect load().number >= 2
}

// Save 2 loads, but needs all three of the other devices. Save 1 has an image on device 3 too.
fn unplug_after_unfinished_save() {
  _ = saved(map_of(1))
  var map = map_of(2)
  if each(false, true) { map.mark_lost(3) }
  store_unmarked(map, 2, 3)
  unplug(3)
  expect loaded_version() == 2
}

test "a power cut in an outage doesn't take back an unfinished save that has loaded" {
  unplug_after_unfinished_save()
  with Disk = Devices { room: each(room_for_two_images(map_of(1)), 1_000_000) } {
    _ = save_for_changes(load().map, each(0..=max_changes), 0)
    expect loaded_version() == 2
    save(load().map)
  }
}

test "given room, the finished save before the one that loads is kept for a device's return" {
  unplug_after_unfinished_save()
  var map = load().map
  expect map.rebuild(100)
  _ = save_for_changes(map, each(0..=max_changes), 0)
  plug_back(3)
  kill_device(each(0..3))
  expect loaded_version() >= 1
}

test "loading from empty folders fails, and leaves them empty" {
  for device in 0..device_count { plug_in(device) }
  expect load() fails CannotOpen.no_image([])
  for device in 0..device_count { expect names_on(device).is_empty() }
}

test "a stray file is left alone, unless its name is a number" {
  _ = saved(flock())
  io.save("shards/0/notes.txt", "feed the gulls")
  io.save("shards/1/2024", "a good year for terns")
  opened = load()
  expect opened.number == 1 and opened.lost_shards.is_empty()

  save(opened.map)
  expect names_on(0) == ["2025.done", "notes.txt"]
  for device in 1..device_count { expect names_on(device) == ["2025.done"] }
  expect io.read("shards/0/notes.txt").utf8() == "feed the gulls"
}

test "a damaged image loses its shard, until that's marked as replaced and rebuilt" {
  _ = saved(flock())
  Fs.files["shards/2/1.done"][30_000] ^= 1
  damaged = load()
  expect damaged.lost_shards == [2]
  check_flock(damaged.map)

  save(damaged.map)
  for device in [0, 1, 3] { expect names_on(device) == ["2.done"] }
  expect names_on(2) == ["2"] and images_on(2).is_empty()

  var map = load().map
  map.mark_replaced(2)
  expect map.rebuild(10_000)
  save(map)
  for device in 0..device_count { expect names_on(device) == ["3.done"] }
  expect load().lost_shards.is_empty()
  check_flock(load().map)
}

test "a stray file that's named the largest Int ends the program at the next save" {
  sim.allow_panics(1)
  _ = saved(small_map())
  io.save("shards/0/9223372036854775807", "stray")
  map = load().map
  expect tasks.isolated(f: () => save(map)) fails tasks.StopReport { reason: :panic, .. }
  expect answers(load().map) == ["1", "2", "3"]
}

// The rest of this file runs random histories of writes, saves, power cuts and failed devices.

// A map, and what a plain one would hold after the same calls.
type State { map: ParityMap, entries: Map<Text, Text>, lost_shards: Set<Int> }

type History {
  rng: random.Rng,
  state: State,
  // The last finished save, and each that was begun after it.
  saves: List<State> = [],
  // The devices that have failed since a protected map was last saved.
  failures: Int = 0,
  // The number and the label of each device that has failed and could come back.
  away: List<(Int, Int)> = [],
  next_label: Int = 0,
  // Whether the map is sometimes copied onto another number of the devices.
  has_moves: Bool = false,
  // Whether the devices sometimes come up in a new order.
  has_shuffles: Bool = false,
  // Whether each device has room for just two of the largest image so far.
  has_small_devices: Bool = false,
  room: Int = 0,
}

fn History.new(seed: u32) -> History {
  var history = History {
    rng: random.new(seed),
    state: State { map: ParityMap.new(device_count), entries: Map(), lost_shards: Set() },
  }

  // Some maps begin with entries that were lost long ago.
  if history.rng.chance(0.3) {
    history.state.map = small_map()
    for shard in 0..device_count { history.state.map.mark_lost(shard) }
    for shard in 0..device_count { history.state.map.mark_replaced(shard) }
  }

  for device in 0..device_count { plug_in(device) }
  history.save()
  history
}

fn History.live_shards(self) -> Int { shards_of(@state.map) - @state.lost_shards.size }

fn History.write(edit self) {
  if @live_shards() < 2 { return }
  key = "key {@rng.below(10)}"
  if @rng.chance(0.8) {
    value = "{@rng.below(1000)}"
    @state.map.put(key, value)
    @state.entries[key] = value
  } else if @state.map.remove(key) catch _ { false } {
    @state.entries.swap_remove(key)
  }
}

// This is how README.md says to be rid of a loss.
fn History.copy_to_new_map(edit self) {
  if @live_shards() < 2 { return }
  @state.map = ParityMap.new(shards_of(@state.map))
  for shard in @state.lost_shards { @state.map.mark_lost(shard) }
  for key, value in @state.entries { @state.map.put(key, value) }
}

// As README.md says, each of the copy's shards is given a working device.
fn History.move(edit self) {
  if not @state.map.lost_stripes().is_empty() { return }
  @state.map = @state.map.copy_onto(@rng.between(2, device_count), @rng.between(1, 3))
  @state.lost_shards.clear()
  for device in 0..shards_of(@state.map) { plug_in(device) }
}

fn History.rebuild(edit self) {
  if @live_shards() >= 2 {
    _ = @state.map.rebuild(if @rng.chance(0.5) { 1 } else { 100 })
  }
}

fn History.fail_device(edit self, device: Int) {
  if not has_device(device) { return }
  unplug(device, @next_label)
  @away.push((device, @next_label))
  @next_label += 1
  @failures += 1
  if device >= shards_of(@state.map) { return }
  @state.map.mark_lost(device)
  @state.lost_shards.add(device)
}

// It takes the place of any device that has replaced it. Its shard stays marked as lost.
fn History.bring_back_device(edit self, steady: Int? = none) {
  if @away.is_empty() { return }
  at = @rng.below(@away.size)
  if @away[at].0 == steady { return }  // After a shuffle, that device may be in its place.
  (device, label) = @away.remove(at)
  @fail_device(device)
  plug_back(device, label)
}

fn History.replace(edit self, device: Int) {
  plug_in(device)
  if device >= shards_of(@state.map) { return }
  @state.map.mark_replaced(device)
  @state.lost_shards.swap_remove(device)
}

// Returns the new number of each device, dead or not.
fn History.shuffle_devices(edit self) -> List<Int> {
  var order = List.filled_by(device_count, device => device)
  if not @has_shuffles or @rng.chance(0.5) { return order }
  @rng.shuffle(edit order)
  present = List.filled_by(device_count, device => has_device(device))
  for device, is_present in present {
    if is_present { unplug(device, -1) }
  }

  for device, is_present in present {
    if is_present { io.rename("away/{device}--1", folder_of(order[device])) }
  }

  order
}

// Adds devices only until there's one for each live shard, whatever their numbers are.
fn History.add_devices(self) {
  devices = List.filled_by(shards_of(@state.map), device => device)
  for device in devices {
    if devices.count(other => has_device(other)) < @live_shards() { plug_in(device) }
  }
}

fn History.note_finished_save(edit self) {
  @saves = [@state]
  if @state.map.unprotected_stripes() == 0 and @live_shards() >= 2 { @failures = 0 }
}

// A map that lacks an entry which was put in it, or reports a loss, mustn't touch the devices.
fn History.check_refusal(self) {
  if @state.map.size == @state.entries.size and @state.map.lost_stripes().is_empty() { return }
  changes = Fs.changes_tried
  expect save(@state.map) fails Incomplete(_)
  expect Fs.changes_tried == changes
}

fn History.devices_for_save(edit self) -> Devices {
  @add_devices()
  @check_refusal()

  // A later save's number can take one more byte.
  @room = max(@room, room_for_two_images(@state.map) + 2)
  if @has_small_devices { Devices { room: @room } } else { Devices {} }
}

fn History.save(edit self) {
  with Disk = @devices_for_save() { save(@state.map, accept_loss: true) }
  @note_finished_save()
}

fn History.save_until_power_cut(edit self) {
  is_finished = with Disk = @devices_for_save() {
    save_for_changes(@state.map, @rng.below(max_changes - 20), @rng.below(100), accept_loss: true)
  }

  if is_finished { @note_finished_save() } else { @saves.push(@state) }
}

fn State.is_opened_as(self, opened: Opened) -> Bool {
  if shards_of(@map) != shards_of(opened.map) { return false }
  var map = copy @map
  for shard in opened.lost_shards { map.mark_lost(shard) }
  (images_of(map) catch _ { [] }) == images_of(opened.map)
}

// Whatever has failed, what loads is the last finished save or a later one.
fn History.load(edit self) {
  opened = load()
  source = @saves.last_where(state => state.is_opened_as(opened))
  expect source is not none
  entries = (source else never).entries
  @state = State {
    map: opened.map,
    entries,
    lost_shards: Set.of(opened.lost_shards.map(n => Int(n))),
  }
}

fn History.check_every_entry(self) {
  expect @state.map.size == @state.entries.size
  for key, value in @state.entries { expect answer(@state.map, key) == value }
}

// Takes one step that fails no device.
fn History.go_on(edit self) {
  if @has_moves and @rng.chance(0.3) { @move() }
  match @rng.below(12) {
    0..=3 => for _ in 0..3 { @write() }
    4..=6 => @rebuild()
    7..=8 => @replace(@rng.below(device_count))
    9 => if @rng.chance(0.3) { @copy_to_new_map() }
    else => @save()
  }
}

fn History.run_with_one_failure(edit self) {
  for _ in 0..80 {
    is_cut = @rng.chance(0.3)
    if is_cut { @save_until_power_cut() } else { @go_on() }
    if @failures == 0 and @rng.chance(0.2) {
      @fail_device(@rng.below(device_count))
    } else if @failures == 0 and @rng.chance(0.1) {
      @bring_back_device()
    }

    if is_cut {
      _ = @shuffle_devices()
      @load()
    }

    @check_every_entry()
  }
}

test "with one failed device since a protected save, no power cuts cost an entry" (seed: u32) {
  var history = History.new(seed)
  history.run_with_one_failure()
}

test "no power cuts cost an entry when the map moves between numbers of devices" (seed: u32) {
  var history = History { ..History.new(seed), has_moves: true }
  history.run_with_one_failure()
}

test "no power cuts cost an entry when the devices come up in any order" (seed: u32) {
  var history = History { ..History.new(seed), has_shuffles: true }
  history.has_moves = history.rng.chance(0.5)
  history.run_with_one_failure()
}

test "no power cuts cost an entry on devices that have room for just two images" (seed: u32) {
  var history = History { ..History.new(seed), has_small_devices: true }
  history.has_moves = history.rng.chance(0.5)
  history.has_shuffles = history.rng.chance(0.5)
  history.run_with_one_failure()
}

// One device never fails, so every finished save still has a sound image.
fn History.run_with_steady_device(edit self, first_number: Int) {
  var steady = first_number
  for _ in 0..80 {
    is_cut = @rng.chance(0.3)
    if is_cut { @save_until_power_cut() } else { @go_on() }
    for device in 0..device_count {
      if device != steady and @rng.chance(0.1) { @fail_device(device) }
      if @rng.chance(0.05) { @bring_back_device(steady) }
    }

    if is_cut or @rng.chance(0.2) {
      steady = @shuffle_devices()[steady]
      @load()
    }

    @replace(steady)
  }
}

test "however the other devices come and go, no old save replaces a finished one" (seed: u32) {
  var history = History.new(seed)
  steady = history.rng.below(device_count)
  history.run_with_steady_device(steady)
}

// Every shape has shards 0 and 1.
test "no old save that has another number of shards replaces a finished one" (seed: u32) {
  var history = History { ..History.new(seed), has_moves: true }
  steady = history.rng.below(2)
  history.run_with_steady_device(steady)
}

test "no old save replaces a finished one when the devices come up in any order" (seed: u32) {
  var history = History { ..History.new(seed), has_shuffles: true }
  steady = history.rng.below(device_count)
  history.run_with_steady_device(steady)
}

test "no old save replaces a finished one on devices with room for just two images" (seed: u32) {
  var history = History { ..History.new(seed), has_small_devices: true }
  history.has_shuffles = history.rng.chance(0.5)
  steady = history.rng.below(device_count)
  history.run_with_steady_device(steady)
}

fn History.plug_back_last(edit self) {
  (device, label) = @away.pop() else return
  plug_back(device, label)
}

// No device dies, and the one that's numbered 3 is never away.
fn History.run_with_loose_cables(edit self) {
  for _ in 0..60 {
    @write()
    if @rng.chance(0.7) { @rebuild() }
    @save_until_power_cut()
    if @rng.chance(0.4) { @plug_back_last() }
    if @rng.chance(0.4) { @fail_device(@rng.below(3)) }
    @load()
    if @state.map.size < @state.entries.size {
      while not @away.is_empty() { @plug_back_last() }
      @load()
    }

    @check_every_entry()
    for device in 0..device_count {
      if has_device(device) { @replace(device) }
    }
  }
}

test "whatever was away during power cuts, every entry loads once it's all back" (seed: u32) {
  var history = History.new(seed)
  history.has_small_devices = history.rng.chance(0.5)
  history.run_with_loose_cables()
}
