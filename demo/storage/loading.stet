// Loads the safest of the saves that the devices hold.

part of storage

pub fn load() -> Opened {
  files = saved_files()
  var images = List<List<u8>>()
  for file in files {
    images.push(io.read(file.path)) catch e { pass_over(e) }
  }

  open_safest(images, done_saves(files))
}

fn open_safest(images: [List<u8>], done: Set<Int>) -> Opened {
  newest = ParityMap.open(map_name, images)
  if is_complete(newest, done) { return newest }

  // Each older save is opened from just its own images, since there may be hundreds of saves.
  older = newest.set_aside.filter_map(aside => {
    if aside.reason is :older(number) { some((number, aside.input)) } else { none }
  })

  inputs_of = older.group_by(((number, _)) => number)
  var saves: List<Summary> = [summarize(newest, done)]
  for number in reverse inputs_of.keys().sorted() {
    opened = ParityMap.open(map_name, inputs_of[number].map(((_, input)) => images[input]))
    saves.push(summarize(opened, done))
    if is_complete(opened, done) { break }
  }

  var safest = saves.pop() else never
  for newer in reverse saves { safest = safer(newer, safest) }
  if safest.number == newest.number { return newest }

  left = older.filter(((number, _)) => number <= safest.number)
  ParityMap.open(map_name, left.map(((_, input)) => images[input]))
}

// A save that lacks images may have been interrupted, unless its number is in `done`.
fn is_complete(opened: Opened, done: Set<Int>) -> Bool {
  done.has(opened.number) or opened.missing_shards.is_empty()
}

// With no marks at all, nothing says which saves finished. Then one that misses several images may
// be just what's left on a device that was away.
fn may_be_leftover(opened: Opened, done: Set<Int>) -> Bool {
  done.is_empty() and opened.missing_shards.size > 1
}

// What loading compares saves by, so that it needn't hold a map for each.
data Summary { number: Int, missing: Int, has_lost_stripes: Bool, may_be_leftover: Bool }

fn summarize(opened: Opened, done: Set<Int>) -> Summary {
  Summary {
    number: opened.number,
    missing: opened.missing_shards.size,
    has_lost_stripes: not opened.map.lost_stripes().is_empty(),
    may_be_leftover: may_be_leftover(opened, done),
  }
}

// The newer save may have been interrupted, so it gives way if it's in worse shape.
fn safer(newer: Summary, older: Summary) -> Summary {
  if older.missing < newer.missing { return older }
  if newer.has_lost_stripes and not older.may_be_leftover { older } else { newer }
}
