// Saves a map as a file on each device, and loads it from the files that are left.

import file_changes
import io
import tasks
import ../../paritymap { CannotOpen, Incomplete, Opened, ParityMap }

pub const device_count = 4

// Each of these folders would be on its own device.
pub fn folder_of(device: Int) -> Path { "shards/{device}" }

// A file is named by its save number, with ".done" added once every image of that save is stored.
// An empty file such as "7.back-to-4" says that saves 5 to 7 were dropped to make room.
data File { path: Path, number: Int, is_done: Bool, back_to: Int? }

fn files_on(device: Int) -> List<File> {
  io.list_names(folder_of(device)).filter_map(name => {
    (front, back) = name.cut_text(".back-to-")
    number = try front.trim_suffix(".done").to_int()
    is_done = front.ends_with(".done")
    File { path: "{folder_of(device)}/{name}", number, is_done, back_to: back?.to_int() }
  })
}

// A failure counts against a device, unless it's the program that ran out of time or of open files.
fn pass_over(e: io.Error) {
  if tasks.is_canceled() or e.reason is :canceled | :too_many { fail e }
  Log.line("passing over {e}")
}

fn saved_files() -> List<File> {
  var files = List<File>()
  for device in 0..device_count {
    files.append(files_on(device)) catch e { pass_over(e) }
  }

  files
}

// A dropped save's mark doesn't count. It can come back on a device that was away.
fn done_saves(files: [File]) -> Set<Int> {
  var done = Set.of(files.filter(file => file.is_done).map(file => file.number))
  for file in files {
    if file.back_to is some(kept) { done.retain(number => not kept < number <= file.number) }
  }

  done
}

fn mark_done(device: Int, number: Int) {
  io.rename("{folder_of(device)}/{number}", "{folder_of(device)}/{number}.done")
}

fn is_empty(path: Path) -> Bool {
  (io.stat(path)?.size == 0) catch e {
    pass_over(e)
    false
  }
}

fn remove_all(files: [File]) {
  for file in files {
    io.remove(file.path) catch e { Log.line("leaving an earlier file: {e}") }
  }
}

// The save that loads now, which the next one keeps when it makes room. The saves after it are
// dropped, up to `last_dropped`.
data Kept { number: Int, is_protected: Bool, last_dropped: Int }

// Returns none if there's just one save, or if none opens.
fn save_to_keep(files: [File]) -> Kept? {
  if files.all(file => file.number == files[0].number) { return none }
  opened = load() catch CannotOpen(_) { return none }

  // A save that left only empty files doesn't count, since a later one may get its number.
  stored = files.filter(file => file.back_to is not none or not is_empty(file.path))
  Kept {
    number: opened.number,
    is_protected: opened.missing_shards.is_empty() and opened.map.unprotected_stripes() == 0,
    last_dropped: stored.map(file => file.number).max() else opened.number,
  }
}

// Says on a device which saves are dropped, in place of what it said of them before.
fn Kept.note_dropped(self, device: Int) {
  if @last_dropped > @number {
    io.save("{folder_of(device)}/{@last_dropped}.back-to-{@number}", "")
  }

  notes = files_on(device).filter(file => file.back_to is not none and file.number >= @number)
  remove_all(notes.filter(note => note.number != @last_dropped or note.back_to != @number))
}

// A save that's under way.
data Plan { number: Int, kept: Kept? }

// The saves before the kept one may be needed if a device comes back, so they stay unless it's
// protected or this device is full.
fn Plan.make_room(self, device: Int, is_full: Bool) {
  kept = @kept else return
  files = files_on(device)
  remove_all(files.filter(file => kept.number < file.number < @number and file.back_to is none))
  if not kept.is_protected and not is_full { return }

  // Before the kept save takes the place of a finished one, it's marked on every device.
  older = files.filter(file => file.number < kept.number)
  if older.any(file => file.is_done) {
    for other in 0..device_count {
      mark_done(other, kept.number) catch e {
        if e.reason is not :missing { pass_over(e) }
      }
    }
  }

  remove_all(older)
}

fn Plan.write_image(self, device: Int, image: [u8]) {
  @make_room(device, is_full: false)
  io.save("{folder_of(device)}/{@number}", image) catch io.Error { reason: :full, .. } {
    @make_room(device, is_full: true)
    io.save("{folder_of(device)}/{@number}", image)
  }
}

// Every device learns a save's number first, so it isn't used again while the first image is away.
fn Plan.prepare(self, device: Int) {
  folder = folder_of(device)
  _ = file_changes.remove_temps(folder)  // A power cut can leave half an image.

  // The last save's empty file is used again, so that they can't pile up.
  latest = files_on(device).map(file => file.number).max() else 0
  if latest < @number and is_empty("{folder}/{latest}") {
    io.rename("{folder}/{latest}", "{folder}/{@number}")
  } else {
    io.save("{folder}/{@number}", "")
  }

  if @kept is some(kept) { kept.note_dropped(device) }
}

// Returns the spares, which are the working devices of lost shards, or fails if there are too few.
fn Plan.prepare_all(self, map: ParityMap) -> List<Int> {
  shards = map.usage().bytes_by_shard.size
  var spares = List<Int>(), failures = List<io.Error>()
  for device in 0..device_count {
    @prepare(device) catch e {
      pass_over(e)
      if device < shards and not map.is_lost(device) { failures.push(e) }
      continue
    }

    if map.is_lost(device) { spares.push(device) }
  }

  if failures.get(spares.size) is some(e) { fail e }
  spares
}

// Stores an image on its shard's device, or else on a spare, and returns the one that took it.
fn Plan.store(self, shard: Int, image: [u8], edit spares: List<Int>) -> Int {
  var device = shard, failure: io.Error? = none
  loop {
    @write_image(device, image) catch e {
      pass_over(e)

      // The failure names the shard's own folder, unless more room would have been enough.
      if failure is none or e.reason is :full { failure = e }
      device = spares.pop() else fail (failure else never)
      continue
    }

    return device
  }
}

// Each change is on its device before the next begins, since these io calls wait for that.
pub fn save(map: ParityMap, accept_loss: Bool = false) {
  // What the map has lost may still be in the earlier files, as when two devices are unplugged.
  lost_stripes = map.lost_stripes().size
  if lost_stripes > 0 and not accept_loss { fail Incomplete { lost_stripes } }

  earlier = saved_files()
  number = (earlier.map(file => file.number).max() else 0) + 1
  plan = Plan { number, kept: save_to_keep(earlier) }
  var spares = plan.prepare_all(map), used = List<Int>()
  map.save("birds", number, (shard, image) => used.push(plan.store(shard, image, edit spares)))
  for device in used { mark_done(device, number) }

  remove_all(saved_files().filter(file => file.number < number)) catch e {
    Log.line("leaving the earlier files: {e}")
  }
}

pub fn load() -> Opened {
  files = saved_files()
  var images = List<List<u8>>()
  for file in files {
    images.push(io.read(file.path)) catch e { pass_over(e) }
  }

  open_safest(images, done_saves(files))
}

// What loading compares saves by, so that it needn't hold a map for each.
data Summary { number: Int, missing: Int, has_lost_stripes: Bool }

fn summarize(opened: Opened) -> Summary {
  has_lost_stripes = not opened.map.lost_stripes().is_empty()
  Summary { number: opened.number, missing: opened.missing_shards.size, has_lost_stripes }
}

// A save that lacks images may have been interrupted, unless its number is in `done`.
fn is_complete(opened: Opened, done: Set<Int>) -> Bool {
  done.has(opened.number) or opened.missing_shards.is_empty()
}

fn safer(newer: Summary, older: Summary, done: Set<Int>) -> Summary {
  if older.missing < newer.missing { return older }
  if not newer.has_lost_stripes { return newer }

  // With no marks, a save that misses several may be just what's left on a device that was away.
  if done.is_empty() and older.missing > 1 { newer } else { older }
}

fn open_safest(images: [List<u8>], done: Set<Int>) -> Opened {
  newest = ParityMap.open("birds", images)
  if is_complete(newest, done) { return newest }

  // Each older save is opened from just its own images, since there may be hundreds of saves.
  older = newest.set_aside.filter_map(aside => {
    if aside.reason is :older(number) { some((number, aside.input)) } else { none }
  })

  inputs_of = older.group_by(((number, _)) => number)
  var saves: List<Summary> = [summarize(newest)]
  for number in reverse inputs_of.keys().sorted() {
    opened = ParityMap.open("birds", inputs_of[number].map(((_, input)) => images[input]))
    saves.push(summarize(opened))
    if is_complete(opened, done) { break }
  }

  var safest = saves.pop() else never
  for newer in reverse saves { safest = safer(newer, safest, done) }
  if safest.number == newest.number { return newest }

  left = older.filter(((number, _)) => number <= safest.number)
  ParityMap.open("birds", left.map(((_, input)) => images[input]))
}
