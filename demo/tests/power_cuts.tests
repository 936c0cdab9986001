// A power cut during a save costs nothing, even in an outage or a rebuild.

import io
import system { FakeDisk, FakeLog }
import ../../paritymap { ParityMap }
import ../storage/storage { device_count, folder_of, load, save }
import ./helpers/devices { kill_device, plug_in, stored_images }
import ./helpers/maps { answer, answers, map_of, small_map }
import ./helpers/saves { each_cut, loaded_version, save_for_changes, save_for_images, saved }

with Fs, Disk, FileInfo, FileControl = FakeDisk.new(), Log = FakeLog.new()

// Cuts the power after some syncs, and says whether the save had finished by then.
fn save_for_syncs(version: Int, syncs: Int) -> Bool {
  Fs.syncs_before_failure = syncs
  var is_finished = true
  save(map_of(version)) catch _ { is_finished = false }
  Disk.restart(syncs)
  Fs.syncs_before_failure = none
  is_finished
}

test "two power cuts during saves, and then a dead device, cost no finished save" {
  for device in 0..device_count { io.make_folders(folder_of(device)) }
  save(map_of(1))
  var last_finished = 1
  for version in 2..=3 {
    // These reach each save's end, as is checked below. The later one has to make room too.
    max_syncs = if version == 2 { 32 } else { 48 }
    syncs = each(0..=max_syncs)
    is_finished = save_for_syncs(version, syncs)
    if is_finished { last_finished = version }
    expect (is_finished or syncs < max_syncs) and (not is_finished or syncs > 0)
    expect loaded_version() >= last_finished
  }

  io.remove_tree(folder_of(each(0..device_count)))
  expect loaded_version() >= last_finished
}

test "a finished save clears away all that a power cut left" {
  map = saved(small_map())
  _ = save_for_changes(map, each_cut(), each(0..3))
  save(map)
  expect Fs.files.size == device_count
}

fn small_map_in_outage() -> ParityMap {
  var map = saved(small_map())
  kill_device(1)
  map.mark_lost(1)
  map
}

test "a power cut during an outage costs nothing" {
  images = each(0, 1, 2)
  save_for_images(small_map_in_outage(), images)
  opened = load()
  expect opened.number == 1 and opened.lost_shards == [1]
  expect answers(opened.map) == ["1", "2", "3"]

  if images == 2 {
    plain = ParityMap.open("birds", stored_images())
    expect stored_images().size == 5 and plain.number == 2
    expect plain.set_aside.map(aside => aside.reason) == [:older(1), :older(1), :older(1)]
  }
}

test "a save in an outage loads once all of its images are stored" {
  var map = small_map_in_outage()
  map.put("d", "4")
  save_for_images(map, 3)
  opened = load()
  expect stored_images().size == 6 and opened.number == 2
  expect answers(opened.map) == ["1", "2", "3"] and answer(opened.map, "d") == "4"
}

test "a power cut before a replaced shard is rebuilt costs nothing" {
  var map = small_map_in_outage()
  plug_in(1)
  map.mark_replaced(1)
  save_for_images(map, 3)
  opened = load()
  expect opened.number == 1 and answers(opened.map) == ["1", "2", "3"]
}

test "two power cuts in an outage cost nothing, and the next whole save is all that's left" {
  save_for_images(small_map_in_outage(), 2)
  save_for_images(load().map, 2)
  var map = load().map
  expect answers(map) == ["1", "2", "3"]

  plug_in(1)
  map.mark_replaced(1)
  expect map.rebuild(100)
  save(map)
  var images = stored_images()
  expect Fs.files.size == 4 and ParityMap.open("birds", images).lost_shards.is_empty()
  images.remove(each(0..4))
  expect answers(ParityMap.open("birds", images).map) == ["1", "2", "3"]
}

type Response = nothing | rebuild | replace | replace_and_start_rebuild | replace_and_rebuild

test "1,200 entries outlast a power cut at any stage of an outage" {
  var map = ParityMap.new(device_count)
  for n in 0..1200 { map.put("key {n}", "one") }
  map = saved(map)
  for n in 0..1200 by 100 { map.put("key {n}", "two") }
  dead = each(0..device_count)
  kill_device(dead)
  map.mark_lost(dead)

  response = each(Response.all)
  is_replaced = response is not (:nothing | :rebuild)
  if is_replaced {
    plug_in(dead)
    map.mark_replaced(dead)
  }

  match response {
    :nothing | :replace => {}
    :replace_and_start_rebuild => expect not map.rebuild(100)
    :rebuild | :replace_and_rebuild => expect map.rebuild(10_000)
  }

  save_for_images(map, each(0..=3 + Int(is_replaced)))
  loaded = load().map
  expect loaded.size == 1200 and loaded.lost_stripes().is_empty()
  changed = answer(loaded, "key 0")
  expect changed == "one" or changed == "two"
  for n in 0..1200 {
    expect answer(loaded, "key {n}") == if n % 100 == 0 { changed } else { "one" }
  }
}

test "whichever devices have died, a power cut costs no more than they did" {
  var map = saved(map_of(1))
  dead = [0, 1, 2, 3].filter(_ => each(false, true))
  if dead.size == device_count { return }
  for device in dead {
    kill_device(device)
    map.mark_lost(device)
    if each(false, true) {
      plug_in(device)
      map.mark_replaced(device)
    }
  }

  if dead.size <= 2 { _ = map.rebuild(each(0, 3, 100)) }
  _ = save_for_changes(map, each_cut(), 0, accept_loss: dead.size > 1)
  expect load().map.size == map.size
}
