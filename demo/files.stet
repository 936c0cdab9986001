// Saves a map to a file for each shard, and opens it with one of them missing. README.md shows it.

import file_changes
import io
import tasks
import ../paritymap { Incomplete, Opened, ParityMap }

const shard_count = 4

// Each of these folders would be on its own device.
fn folder_of(device: Int) -> Path { "shards/{device}" }

// A file is named by its save number, with ".done" added once every image of that save is stored.
data File { path: Path, number: Int, is_done: Bool }

// A failure counts against a device, unless it's the program that ran out of time or of open files.
fn pass_over(e: io.Error) {
  if tasks.is_canceled() or e.reason is :canceled | :too_many { fail e }
  Log.line("passing over {e}")
}

fn saved_files() -> List<File> {
  var files = List<File>()
  for device in 0..shard_count {
    names = io.list_names(folder_of(device)) catch e {
      pass_over(e)
      continue
    }

    for name in names {
      number = name.trim_suffix(".done").to_int() else continue
      is_done = name.ends_with(".done")
      files.push(File { path: "{folder_of(device)}/{name}", number, is_done })
    }
  }

  files
}

// Every device learns a save's number first, so it isn't used again while the first image is away.
fn prepare(device: Int, number: Int) {
  _ = file_changes.remove_temps(folder_of(device))  // A power cut can leave half an image.
  io.save("{folder_of(device)}/{number}", "")
}

// Returns the spares, which are the working devices of lost shards, or fails if there are too few.
fn prepare_all(map: ParityMap, number: Int) -> List<Int> {
  shards = map.usage().bytes_by_shard.size
  var spares = List<Int>(), failures = List<io.Error>()
  for device in 0..shard_count {
    prepare(device, number) catch e {
      pass_over(e)
      if device < shards and not map.is_lost(device) { failures.push(e) }
      continue
    }

    if map.is_lost(device) { spares.push(device) }
  }

  if failures.get(spares.size) is some(e) { fail e }
  spares
}

// Stores an image on its shard's device, or else on a spare, and returns the one that took it.
fn store(shard: Int, image: [u8], number: Int, edit spares: List<Int>) -> Int {
  var device = shard, failure: io.Error? = none
  loop {
    io.save("{folder_of(device)}/{number}", image) catch e {
      pass_over(e)

      // The failure names the shard's own folder, unless more room would have been enough.
      if failure is none or e.reason is :full { failure = e }
      device = spares.pop() else fail (failure else never)
      continue
    }

    return device
  }
}

// Each change is on its device before the next begins, since these io calls wait for that.
fn save(map: ParityMap, accept_loss: Bool = false) {
  // What the map has lost may still be in the earlier files, as when two devices are unplugged.
  lost_stripes = map.lost_stripes().size
  if lost_stripes > 0 and not accept_loss { fail Incomplete { lost_stripes } }

  earlier = saved_files()
  number = (earlier.map(file => file.number).max() else 0) + 1
  var spares = prepare_all(map, number), used = List<Int>()
  map.save("birds", number, (shard, image) => used.push(store(shard, image, number, edit spares)))
  for device in used {
    io.rename("{folder_of(device)}/{number}", "{folder_of(device)}/{number}.done")
  }

  for file in earlier {
    io.remove(file.path) catch e { Log.line("leaving an earlier file: {e}") }
  }
}

fn load() -> Opened {
  var images = List<List<u8>>(), done = Set<Int>()
  for file in saved_files() {
    if file.is_done { done.add(file.number) }
    image = io.read(file.path) catch e {
      pass_over(e)
      continue
    }

    images.push(image)
  }

  open_safest(images, done)
}

// What loading compares saves by, so that it needn't hold a map for each.
data Summary { number: Int, missing: Int, has_lost_stripes: Bool }

fn summarize(opened: Opened) -> Summary {
  has_lost_stripes = not opened.map.lost_stripes().is_empty()
  Summary { number: opened.number, missing: opened.missing_shards.size, has_lost_stripes }
}

// A save that lacks images may have been interrupted, unless its number is in `done`.
fn is_complete(opened: Opened, done: Set<Int>) -> Bool {
  done.has(opened.number) or opened.missing_shards.is_empty()
}

fn safer(newer: Summary, older: Summary, done: Set<Int>) -> Summary {
  if older.missing < newer.missing { return older }
  if not newer.has_lost_stripes { return newer }

  // With no marks, a save that misses several may be just what's left on a device that was away.
  if done.is_empty() and older.missing > 1 { newer } else { older }
}

fn open_safest(images: [List<u8>], done: Set<Int>) -> Opened {
  newest = ParityMap.open("birds", images)
  if is_complete(newest, done) { return newest }

  // Each older save is opened from just its own images, since there may be hundreds of saves.
  older = newest.set_aside.filter_map(aside => {
    if aside.reason is :older(number) { some((number, aside.input)) } else { none }
  })

  inputs_of = older.group_by(((number, _)) => number)
  var saves: List<Summary> = [summarize(newest)]
  for number in reverse inputs_of.keys().sorted() {
    opened = ParityMap.open("birds", inputs_of[number].map(((_, input)) => images[input]))
    saves.push(summarize(opened))
    if is_complete(opened, done) { break }
  }

  var safest = saves.pop() else never
  for newer in reverse saves { safest = safer(newer, safest, done) }
  if safest.number == newest.number { return newest }

  left = older.filter(((number, _)) => number <= safest.number)
  ParityMap.open("birds", left.map(((_, input)) => images[input]))
}

fn main() {
  for device in 0..shard_count { io.make_folders(folder_of(device)) }
  var map = ParityMap.new(shard_count)
  map.put("gull", "grey")
  map.put("tern", "white")
  save(map)

  io.remove_tree(folder_of(1))  // A device dies.

  var opened = load()
  Console.print("save {opened.number} opened without shards {opened.lost_shards}")
  Console.print(opened.map.get("gull")?.utf8_lossy() else "absent")  // This prints "grey".

  for shard in opened.lost_shards {
    io.make_folders(folder_of(shard))
    opened.map.mark_replaced(shard)
  }

  while not opened.map.rebuild(100) {}
  save(opened.map)
}
