// Runs random histories of writes, saves, power cuts and failed devices.

import io
import random
import system { FakeDisk, FakeLog }
import ../../paritymap { CannotOpen, Incomplete, Opened, ParityMap }
import ../storage/storage { device_count, folder_of, load, save }
import ./helpers/devices { Devices, has_device, number_of, plug_back, plug_in, unplug }
import ./helpers/maps { answer, images_of, room_for_two_images, shards_of, small_map }
import ./helpers/saves { save_for_changes }

with Fs, Disk, FileInfo, FileControl = FakeDisk.new(), Log = FakeLog.new()

// Random cuts come before this many changes. That's past the end of all but the longest saves, and
// a higher limit would only let more saves finish. Other tests cut long saves at every point.
const max_cut = 90

// A map, and what a plain one would hold after the same calls.
type State { map: ParityMap, entries: Map<Text, Text>, lost_shards: Set<Int> }

type History {
  rng: random.Rng,
  state: State,
  // The last finished save, and each that was begun after it.
  saves: List<State> = [],
  finished_number: Int = 0,
  // The devices that have failed since a protected map was last saved.
  failures: Int = 0,
  // The number and the label of each device that has failed and could come back.
  away: List<(Int, Int)> = [],
  next_label: Int = 0,
  // Whether the map is sometimes copied onto another number of the devices.
  has_moves: Bool = false,
  // Whether the devices sometimes come up in a new order.
  has_shuffles: Bool = false,
  // Whether each device has room for just two of the largest image so far.
  has_small_devices: Bool = false,
  room: Int = 0,
}

fn History.new(seed: u32) -> History {
  var history = History {
    rng: random.new(seed),
    state: State { map: ParityMap.new(device_count), entries: Map(), lost_shards: Set() },
  }

  // Some maps begin with entries that were lost long ago.
  if history.rng.chance(0.3) {
    history.state.map = small_map()
    for shard in 0..device_count { history.state.map.mark_lost(shard) }
    for shard in 0..device_count { history.state.map.mark_replaced(shard) }
  }

  for device in 0..device_count { plug_in(device) }
  history.save()
  history
}

fn History.live_shards(self) -> Int { shards_of(@state.map) - @state.lost_shards.size }

fn History.write(edit self) {
  if @live_shards() < 2 { return }
  key = "key {@rng.below(10)}"
  if @rng.chance(0.8) {
    value = "{@rng.below(1000)}"
    @state.map.put(key, value)
    @state.entries[key] = value
  } else if @state.map.remove(key) catch _ { false } {
    @state.entries.swap_remove(key)
  }
}

// This is how README.md says to be rid of a loss.
fn History.copy_to_new_map(edit self) {
  if @live_shards() < 2 { return }
  @state.map = ParityMap.new(shards_of(@state.map))
  for shard in @state.lost_shards { @state.map.mark_lost(shard) }
  for key, value in @state.entries { @state.map.put(key, value) }
}

// As README.md says, each of the copy's shards is given a working device.
fn History.move(edit self) {
  if not @state.map.lost_stripes().is_empty() { return }
  @state.map = @state.map.copy_onto(@rng.between(2, device_count), @rng.between(1, 3))
  @state.lost_shards.clear()
  for device in 0..shards_of(@state.map) { plug_in(device) }
}

fn History.rebuild(edit self) {
  if @live_shards() >= 2 {
    _ = @state.map.rebuild(if @rng.chance(0.5) { 1 } else { 100 })
  }
}

fn History.fail_device(edit self, device: Int) {
  if not has_device(device) { return }
  unplug(device, @next_label)
  @away.push((device, @next_label))
  @next_label += 1
  @failures += 1
  if device >= shards_of(@state.map) { return }
  @state.map.mark_lost(device)
  @state.lost_shards.add(device)
}

// It takes the place of any device that has replaced it. Its shard stays marked as lost.
fn History.bring_back_device(edit self, steady: Int? = none) {
  if @away.is_empty() { return }
  at = @rng.below(@away.size)
  if @away[at].0 == steady { return }  // After a shuffle, that device may be in its place.
  (device, label) = @away.remove(at)
  @fail_device(device)
  plug_back(device, label)
}

fn History.replace(edit self, device: Int) {
  plug_in(device)
  if device >= shards_of(@state.map) { return }
  @state.map.mark_replaced(device)
  @state.lost_shards.swap_remove(device)
}

// Returns the new number of each device, dead or not.
fn History.shuffle_devices(edit self) -> List<Int> {
  var order = List.filled_by(device_count, device => device)
  if not @has_shuffles or @rng.chance(0.5) { return order }
  @rng.shuffle(edit order)
  present = List.filled_by(device_count, device => has_device(device))
  for device, is_present in present {
    if is_present { unplug(device, -1) }
  }

  for device, is_present in present {
    if is_present { io.rename("away/{device}--1", folder_of(order[device])) }
  }

  order
}

// Adds devices only until there's one for each live shard, whatever their numbers are.
fn History.add_devices(self) {
  devices = List.filled_by(shards_of(@state.map), device => device)
  for device in devices {
    if devices.count(other => has_device(other)) < @live_shards() { plug_in(device) }
  }
}

// The numbers of the images whose paths begin and end so.
fn image_numbers(folder: Str, suffix: Str = "") -> List<Int> {
  Fs.files.filter_map((path, bytes) => {
    is_match = path.starts_with(folder) and path.ends_with(suffix) and not bytes.is_empty()
    if is_match { number_of(path) } else { none }
  })
}

fn History.note_finished_save(edit self) {
  @saves = [@state]
  @finished_number = image_numbers("shards/").max() else never
  if @state.map.unprotected_stripes() == 0 and @live_shards() >= 2 { @failures = 0 }
}

// A map that lacks an entry which was put in it, or reports a loss, mustn't touch the devices.
fn History.check_refusal(self) {
  if @state.map.size == @state.entries.size and @state.map.lost_stripes().is_empty() { return }
  changes = Fs.changes_tried
  expect save(@state.map) fails Incomplete(_)
  expect Fs.changes_tried == changes
}

fn History.devices_for_save(edit self) -> Devices {
  @add_devices()
  @check_refusal()

  // A later save's number can take one more byte.
  @room = max(@room, room_for_two_images(@state.map) + 2)
  if @has_small_devices { Devices { room: @room } } else { Devices {} }
}

fn History.save(edit self) {
  with Disk = @devices_for_save() { save(@state.map, accept_loss: true) }
  @note_finished_save()
}

fn History.save_until_power_cut(edit self) {
  is_finished = with Disk = @devices_for_save() {
    save_for_changes(@state.map, @rng.below(max_cut), @rng.below(100), accept_loss: true)
  }

  if is_finished { @note_finished_save() } else { @saves.push(@state) }
}

fn State.is_opened_as(self, opened: Opened) -> Bool {
  if shards_of(@map) != shards_of(opened.map) { return false }
  var map = copy @map
  for shard in opened.lost_shards { map.mark_lost(shard) }
  (images_of(map) catch _ { [] }) == images_of(opened.map)
}

// Whatever has failed, what loads is the last finished save or a later one.
fn History.load(edit self) {
  opened = load()
  source = @saves.last_where(state => state.is_opened_as(opened))
  expect source is not none
  entries = (source else never).entries
  @state = State {
    map: opened.map,
    entries,
    lost_shards: Set.of(opened.lost_shards.map(n => Int(n))),
  }
}

fn History.check_every_entry(self) {
  expect @state.map.size == @state.entries.size
  for key, value in @state.entries { expect answer(@state.map, key) == value }
}

// Takes one step that fails no device.
fn History.go_on(edit self) {
  if @has_moves and @rng.chance(0.3) { @move() }
  match @rng.below(12) {
    0..=3 => for _ in 0..3 { @write() }
    4..=6 => @rebuild()
    7..=8 => @replace(@rng.below(device_count))
    9 => if @rng.chance(0.3) { @copy_to_new_map() }
    else => @save()
  }
}

fn History.run_with_one_failure(edit self) {
  for _ in 0..80 {
    is_cut = @rng.chance(0.3)
    if is_cut { @save_until_power_cut() } else { @go_on() }
    if @failures == 0 and @rng.chance(0.2) {
      @fail_device(@rng.below(device_count))
    } else if @failures == 0 and @rng.chance(0.1) {
      @bring_back_device()
    }

    if is_cut {
      _ = @shuffle_devices()
      @load()
    }

    @check_every_entry()
  }
}

test "with one failed device since a protected save, no power cuts cost an entry" (seed: u32) {
  var history = History.new(seed)
  history.run_with_one_failure()
}

test "no power cuts cost an entry when the map moves between numbers of devices" (seed: u32) {
  var history = History { ..History.new(seed), has_moves: true }
  history.run_with_one_failure()
}

test "no power cuts cost an entry when the devices come up in any order" (seed: u32) {
  var history = History { ..History.new(seed), has_shuffles: true }
  history.has_moves = history.rng.chance(0.5)
  history.run_with_one_failure()
}

test "no power cuts cost an entry on devices that have room for just two images" (seed: u32) {
  var history = History { ..History.new(seed), has_small_devices: true }
  history.has_moves = history.rng.chance(0.5)
  history.has_shuffles = history.rng.chance(0.5)
  history.run_with_one_failure()
}

// A full device gives up the last finished save for a later one that loads, and marks that as done.
// If that one's devices then fail, neither has an image left, and no rule says what loads.
fn History.has_lost_kept_save(self) -> Bool {
  @has_small_devices
    and image_numbers("shards/").all(number => number < @finished_number)
    and image_numbers("away/", ".done").any(number => number > @finished_number)
}

// One device never fails, so unless it fills up, every finished save still has a sound image.
fn History.run_with_steady_device(edit self, first_number: Int) {
  var steady = first_number
  for _ in 0..80 {
    is_cut = @rng.chance(0.3)
    if is_cut { @save_until_power_cut() } else { @go_on() }
    for device in 0..device_count {
      if device != steady and @rng.chance(0.1) { @fail_device(device) }
      if @rng.chance(0.05) { @bring_back_device(steady) }
    }

    if is_cut or @rng.chance(0.2) {
      if @has_lost_kept_save() { return }
      steady = @shuffle_devices()[steady]
      @load()
    }

    @replace(steady)
  }
}

test "however the other devices come and go, no old save replaces a finished one" (seed: u32) {
  var history = History.new(seed)
  steady = history.rng.below(device_count)
  history.run_with_steady_device(steady)
}

// Every shape has shards 0 and 1.
test "no old save that has another number of shards replaces a finished one" (seed: u32) {
  var history = History { ..History.new(seed), has_moves: true }
  steady = history.rng.below(2)
  history.run_with_steady_device(steady)
}

test "no old save replaces a finished one when the devices come up in any order" (seed: u32) {
  var history = History { ..History.new(seed), has_shuffles: true }
  steady = history.rng.below(device_count)
  history.run_with_steady_device(steady)
}

fn run_on_small_devices(seed: u32) -> History {
  var history = History { ..History.new(seed), has_small_devices: true }
  history.has_shuffles = history.rng.chance(0.5)
  steady = history.rng.below(device_count)
  history.run_with_steady_device(steady)
  history
}

test "no old save replaces a finished one on devices with room for just two images" (seed: u32) {
  _ = run_on_small_devices(seed)
}

test "a history can leave no image, if a device fills up and the kept save's device then fails" {
  expect run_on_small_devices(976668961).has_lost_kept_save()
  expect load() fails CannotOpen.no_image(_)
}

fn History.plug_back_last(edit self) {
  (device, label) = @away.pop() else return
  plug_back(device, label)
}

// No device dies, and the one that's numbered 3 is never away.
fn History.run_with_loose_cables(edit self) {
  for _ in 0..60 {
    @write()
    if @rng.chance(0.7) { @rebuild() }
    @save_until_power_cut()
    if @rng.chance(0.4) { @plug_back_last() }
    if @rng.chance(0.4) { @fail_device(@rng.below(3)) }
    @load()
    if @state.map.size < @state.entries.size {
      while not @away.is_empty() { @plug_back_last() }
      @load()
    }

    @check_every_entry()
    for device in 0..device_count {
      if has_device(device) { @replace(device) }
    }
  }
}

test "whatever was away during power cuts, every entry loads once it's all back" (seed: u32) {
  var history = History.new(seed)
  history.has_small_devices = history.rng.chance(0.5)
  history.run_with_loose_cables()
}
