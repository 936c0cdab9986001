// Saves a map as a file on each device, and loads it from the files that are left. `save` is in
// storing.stet and `load` is in loading.stet, and the package's README.md gives their steps.
//
// To use it, copy this folder into your program. This is the only file that you need to change:
// import the package by the name that you gave it, name your map, and say where your devices are.

part names, room, storing, loading

import file_changes
import io
import tasks
import ../../paritymap { CannotOpen, Incomplete, Opened, ParityMap }

// Every image carries this name, and loading passes over those that have another.
const map_name = "birds"

pub const device_count = 4

// Each of these folders would be on its own device.
pub fn folder_of(device: Int) -> Path { "shards/{device}" }

// A failure counts against a device, unless it's the program that ran out of time or of open files.
fn pass_over(e: io.Error) {
  if tasks.is_canceled() or e.reason is :canceled | :too_many { fail e }
  Log.line("passing over {e}")
}
