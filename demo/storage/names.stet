// The files on the devices, and what their names mean.

part of storage

// A file is named by its save number, with ".done" added once every image of that save is stored.
// An empty file such as "7.back-to-4" says that saves 5 to 7 were dropped to make room.
data File { path: Path, number: Int, is_done: Bool, back_to: Int? }

fn files_on(device: Int) -> List<File> {
  io.list_names(folder_of(device)).filter_map(name => {
    (front, back) = name.cut_text(".back-to-")
    number = try front.trim_suffix(".done").to_int()
    is_done = front.ends_with(".done")
    File { path: "{folder_of(device)}/{name}", number, is_done, back_to: back?.to_int() }
  })
}

fn saved_files() -> List<File> {
  var files = List<File>()
  for device in 0..device_count {
    files.append(files_on(device)) catch e { pass_over(e) }
  }

  files
}

// A dropped save's mark doesn't count. It can come back on a device that was away.
fn done_saves(files: [File]) -> Set<Int> {
  var done = Set.of(files.filter(file => file.is_done).map(file => file.number))
  for file in files {
    if file.back_to is some(kept) { done.retain(number => not kept < number <= file.number) }
  }

  done
}

fn mark_done(device: Int, number: Int) {
  io.rename("{folder_of(device)}/{number}", "{folder_of(device)}/{number}.done")
}

fn is_empty(path: Path) -> Bool {
  (io.stat(path)?.size == 0) catch e {
    pass_over(e)
    false
  }
}

fn remove_all(files: [File]) {
  for file in files {
    io.remove(file.path) catch e { Log.line("leaving an earlier file: {e}") }
  }
}
