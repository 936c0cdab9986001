// Saves a map to a file for each shard, and opens it with one of them missing. README.md shows it.

import io
import ../paritymap { Opened, ParityMap }

const shard_count = 4

// Each of these folders would be on its own device.
fn folder_of(shard: Int) -> Path { "shards/{shard}" }

// A file is named by its save number.
data File { path: Path, number: Int }

fn saved_files() -> List<File> {
  var files = List<File>()
  for shard in 0..shard_count {
    names = io.list_names(folder_of(shard)) catch e {
      Log.line("passing over shard {shard}: {e}")
      continue
    }

    for name in names {
      number = name.to_int() else continue
      files.push(File { path: "{folder_of(shard)}/{name}", number })
    }
  }

  files
}

// The earlier files stay until every new one is on its device, which `io.save` waits for.
fn save(map: ParityMap) {
  earlier = saved_files()
  number = (earlier.map(file => file.number).max() else 0) + 1
  map.save("birds", number, (shard, image) => io.save("{folder_of(shard)}/{number}", image))
  for file in earlier { io.remove(file.path) }
}

fn load() -> Opened {
  var images = List<List<u8>>()
  for file in saved_files() {
    image = io.read(file.path) catch e {
      Log.line("passing over an image: {e}")
      continue
    }

    images.push(image)
  }

  open_most_complete(images)
}

// If the newest save lacks images, it may have been interrupted.
fn open_most_complete(images: [List<u8>]) -> Opened {
  newest = ParityMap.open("birds", images)
  older = newest.set_aside.filter(aside => aside.reason is :older(_))
  if newest.missing_shards.is_empty() or older.is_empty() { return newest }

  // allow(may-not-terminate): each call leaves out the newest save's images.
  earlier = open_most_complete(older.map(aside => images[aside.input]))
  if is_safer(earlier, newest) { earlier } else { newest }
}

// In an outage both can miss one shard, and that costs entries only in the interrupted save.
fn is_safer(earlier: Opened, later: Opened) -> Bool {
  if later.map.lost_stripes().is_empty() {
    earlier.missing_shards.size < later.missing_shards.size
  } else {
    earlier.missing_shards.size <= later.missing_shards.size
  }
}

fn main() {
  for shard in 0..shard_count { io.make_folders(folder_of(shard)) }
  var map = ParityMap.new(shard_count)
  map.put("gull", "grey")
  map.put("tern", "white")
  save(map)

  io.remove_tree(folder_of(1))  // A device dies.

  var opened = load()
  Console.print("save {opened.number} opened without shards {opened.lost_shards}")
  Console.print(opened.map.get("gull")?.utf8_lossy() else "absent")  // This prints "grey".

  for shard in opened.lost_shards {
    io.make_folders(folder_of(shard))
    opened.map.mark_replaced(shard)
  }

  while not opened.map.rebuild(100) {}
  save(opened.map)
}
