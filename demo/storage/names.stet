// The files on the devices. Only this part reads or spells their names. There are four kinds:
//
//   7            An image of save 7, which may have been interrupted.
//   7.done       An image that's marked as done, since every image of save 7 was stored.
//   7, if empty  A reservation, which keeps a later save from using the number 7 again.
//   7.back-to-4  A note, which is empty too. It says that saves 5 to 7 were dropped to make room.

part of storage

const done_suffix = ".done"
const note_separator = ".back-to-"

// A reservation has this path too, until the image takes its place.
fn image_path(device: Int, number: Int) -> Path { "{folder_of(device)}/{number}" }

fn done_path(device: Int, number: Int) -> Path { "{folder_of(device)}/{number}{done_suffix}" }

fn note_path(device: Int, last_dropped: Int, back_to: Int) -> Path {
  "{folder_of(device)}/{last_dropped}{note_separator}{back_to}"
}

// A file, with what its name says. Only a note has `back_to`.
data File { path: Path, number: Int, is_done: Bool, back_to: Int? }

// Returns none for a name that isn't any save's.
fn File.named(device: Int, name: Str) -> File? {
  (front, back) = name.cut_text(note_separator)
  number = try front.trim_suffix(done_suffix).to_int()
  is_done = front.ends_with(done_suffix)
  File { path: "{folder_of(device)}/{name}", number, is_done, back_to: back?.to_int() }
}

fn File.is_note(self) -> Bool { @back_to is not none }

// A name can't tell a reservation from an image, so this asks the device.
fn is_reservation(path: Path) -> Bool {
  (io.stat(path)?.size == 0) catch e {
    pass_over(e)
    false
  }
}

fn files_on(device: Int) -> List<File> {
  io.list_names(folder_of(device)).filter_map(name => File.named(device, name))
}

fn saved_files() -> List<File> {
  var files = List<File>()
  for device in 0..device_count {
    files.append(files_on(device)) catch e { pass_over(e) }
  }

  files
}

// Returns 0 if there are no files.
fn highest_number(files: [File]) -> Int { files.map(file => file.number).max() else 0 }

// A dropped save's mark doesn't count. It can come back on a device that was away.
fn done_saves(files: [File]) -> Set<Int> {
  var done = Set.of(files.filter(file => file.is_done).map(file => file.number))
  for file in files {
    if file.back_to is some(kept) { done.retain(number => not kept < number <= file.number) }
  }

  done
}

// The last save's reservation is used again, so that they can't pile up.
fn reserve(device: Int, number: Int) {
  latest = highest_number(files_on(device))
  if latest < number and is_reservation(image_path(device, latest)) {
    io.rename(image_path(device, latest), image_path(device, number))
  } else {
    io.save(image_path(device, number), "")
  }
}

fn mark_done(device: Int, number: Int) {
  io.rename(image_path(device, number), done_path(device, number))
}

fn remove_all(files: [File]) {
  for file in files {
    io.remove(file.path) catch e { Log.line("leaving an earlier file: {e}") }
  }
}
