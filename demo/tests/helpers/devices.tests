// Makes the fake disk's folders behave like devices, which come and go, fill up and are slow.

import io
import system { At, FakeDisk, OpenFile }
import tasks
import ../../storage/storage { folder_of }

with Fs, Disk, FileInfo, FileControl = FakeDisk.new()

// Gives a folder a working device, which is empty unless it already had one.
pub fn plug_in(device: Int) { io.make_folders(folder_of(device)) }

pub fn has_device(device: Int) -> Bool { Fs.is_folder("shards/{device}") }

pub fn kill_device(device: Int) { io.remove_tree(folder_of(device)) }

// Takes a device away. The label tells it from others that were taken from the same folder.
pub fn unplug(device: Int, label: Int = 0) {
  io.make_folders("away")
  io.rename(folder_of(device), "away/{device}-{label}")
}

pub fn plug_back(device: Int, label: Int = 0) {
  io.rename("away/{device}-{label}", folder_of(device))
}

pub fn renumber(from: Int, to: Int) { io.rename(folder_of(from), folder_of(to)) }

pub fn names_on(device: Int) -> List<Text> { io.list_names(folder_of(device)) }

// The names of the files that aren't empty.
pub fn images_on(device: Int) -> List<Text> {
  io.list(folder_of(device)).filter(entry => entry.stat.size > 0).map(entry => entry.name)
}

// The save number that a file's name begins with. A half-written file has none.
pub fn number_of(path: Str) -> Int? { path.cut_last('/').1?.cut('.').0.to_int() }

// The images on every device, without the empty files and the half-written ones.
pub fn stored_images() -> List<List<u8>> {
  Fs.files.filter_map((path, bytes) => {
    is_stored = path.starts_with("shards/") and not path.contains("/.") and not bytes.is_empty()
    if is_stored { some(copy bytes) } else { none }
  })
}

// Each listing and each read takes this long.
pub data SlowDevices { delay: Duration }

// A call that begins too late is passed on, for the disk to refuse.
fn SlowDevices.times_out(self) -> Bool {
  not tasks.is_canceled() and tasks.sleep(@delay) is not :woke
}

pub SlowDevices is Fs {
  fn list(self, at: At) -> Fs.list {
    if @times_out() { :timed_out } else { Fs.list(at) }
  }

  fn read(self, at: At, max_bytes: Int) -> Fs.read {
    if @times_out() { :timed_out } else { Fs.read(at, max_bytes) }
  }

  forward begin, write, list_with_stat, stat_path, prefetch, mkdir, mkdir_above, rename, remove
}

// Each device holds `room` bytes. Those in `worn` take an empty file, but fail any write of bytes.
pub data Devices { room: Int = Int.max_value(), worn: List<Int> = [], saving_to: Int = 0 }

fn bytes_on(device: Int) -> Int {
  folder = "shards/{device}/"
  Fs.files.map((path, bytes) => if path.starts_with(folder) { bytes.size } else { 0 }).sum()
}

pub Devices is Disk {
  // Each `io.save` begins with this, and its path is "shards/DEVICE/NAME".
  fn open_to_change(edit self, at: At) -> Disk.open_to_change {
    if at is :path(path) and "{path}".split('/').get(1)?.to_int() is some(device) {
      @saving_to = device
    }

    Disk.open_to_change(at)
  }

  fn write_at(self, file: OpenFile, at: Int, bytes: [u8]) -> Disk.write_at {
    if @worn.has(@saving_to) and not bytes.is_empty() { return :failed(:other) }
    if bytes.size > max(@room - bytes_on(@saving_to), 0) { return :failed(:full) }
    Disk.write_at(file, at, bytes)
  }

  forward open, open_like, open_above, save_target, draft, draft_in_turn, draft_like
  forward create_to_replace, publish, copy_range, read_at, read_at_yielding, sync, sync_yielding
  forward resize, reserve, truncate_and_reopen, size, stat_file, lock, is_locked, sync_parent
  forward unlink, keep_open, free_space, close, real_path
}
