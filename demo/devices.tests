// Wrappers that make the fake disk's folders behave more like devices.

import system { At }
import tasks

// Each listing and each read takes this long.
pub data SlowDevices { delay: Duration }

// A call that begins too late is passed on, for the disk to refuse.
fn SlowDevices.times_out(self) -> Bool {
  not tasks.is_canceled() and tasks.sleep(@delay) is not :woke
}

pub SlowDevices is Fs {
  fn list(self, at: At) -> Fs.list {
    if @times_out() { :timed_out } else { Fs.list(at) }
  }

  fn read(self, at: At, max_bytes: Int) -> Fs.read {
    if @times_out() { :timed_out } else { Fs.read(at, max_bytes) }
  }

  forward begin, write, list_with_stat, stat_path, prefetch, mkdir, mkdir_above, rename, remove
}
