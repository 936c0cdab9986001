// Loads the safest of the saves that the devices hold.

part of storage

pub fn load() -> Opened {
  files = saved_files()
  var images = List<List<u8>>()
  for file in files {
    images.push(io.read(file.path)) catch e { pass_over(e) }
  }

  open_safest(images, done_saves(files))
}

fn open_safest(images: [List<u8>], done: Set<Int>) -> Opened {
  newest = ParityMap.open(map_name, images)
  if is_complete(newest, done) { return newest }

  // Each older save is opened from just its own images, since there may be hundreds of saves.
  older = newest.set_aside.filter_map(aside => {
    if aside.reason is :older(number) { some((number, aside.input)) } else { none }
  })

  inputs_of = older.group_by(((number, _)) => number)
  var saves: List<Summary> = [summarize(newest)]
  for number in reverse inputs_of.keys().sorted() {
    opened = ParityMap.open(map_name, inputs_of[number].map(((_, input)) => images[input]))
    saves.push(summarize(opened))
    if is_complete(opened, done) { break }
  }

  var safest = saves.pop() else never
  for newer in reverse saves { safest = safer(newer, safest, done) }
  if safest.number == newest.number { return newest }

  left = older.filter(((number, _)) => number <= safest.number)
  ParityMap.open(map_name, left.map(((_, input)) => images[input]))
}

// A save that lacks images may have been interrupted, unless its number is in `done`.
fn is_complete(opened: Opened, done: Set<Int>) -> Bool {
  done.has(opened.number) or opened.missing_shards.is_empty()
}

// What loading compares saves by, so that it needn't hold a map for each.
data Summary { number: Int, missing: Int, has_lost_stripes: Bool }

fn summarize(opened: Opened) -> Summary {
  has_lost_stripes = not opened.map.lost_stripes().is_empty()
  Summary { number: opened.number, missing: opened.missing_shards.size, has_lost_stripes }
}

fn safer(newer: Summary, older: Summary, done: Set<Int>) -> Summary {
  if older.missing < newer.missing { return older }
  if not newer.has_lost_stripes { return newer }

  // With no marks, a save that misses several may be just what's left on a device that was away.
  if done.is_empty() and older.missing > 1 { newer } else { older }
}
