// Makes room for a save's images, so that each device needs room for just two.

part of storage

// The save that loads now, which the next one keeps when it makes room.
data Kept {
  number: Int,
  can_spare_a_device: Bool,  // It misses no image, and its map is protected.
  last_dropped: Int,         // The saves after it are dropped, up to this one.
}

// Returns none if there's just one save, or if none opens.
fn save_to_keep(files: [File]) -> Kept? {
  if files.all(file => file.number == files[0].number) { return none }
  opened = load() catch CannotOpen(_) { return none }

  // A save that left only reservations doesn't count, since a later one may get its number.
  stored = files.filter(file => file.is_note() or not is_reservation(file.path))
  Kept {
    number: opened.number,
    can_spare_a_device: opened.missing_shards.is_empty() and opened.map.unprotected_stripes() == 0,
    last_dropped: stored.map(file => file.number).max() else opened.number,
  }
}

// Says on a device which saves are dropped, in place of what it said of them before.
fn Kept.note_dropped(self, device: Int) {
  if @last_dropped > @number { io.save(note_path(device, @last_dropped, @number), "") }
  notes = files_on(device).filter(file => file.is_note() and file.number >= @number)
  remove_all(notes.filter(note => note.number != @last_dropped or note.back_to != @number))
}

// The saves before the kept one may be needed if a device comes back, so they stay if it can't
// spare a device.
fn Plan.make_room(self, device: Int) {
  kept = @kept else return
  files = files_on(device)
  kept.remove_later_saves(files, @number)
  if kept.can_spare_a_device { kept.remove_earlier_saves(files) }
}

// A full device keeps just the save that loads. README.md says what that can cost in an outage.
fn Plan.clear_full_device(self, device: Int) {
  kept = @kept else return
  files = files_on(device)
  kept.remove_later_saves(files, @number)
  kept.remove_earlier_saves(files)
}

// The notes about those saves stay, and so does the new save's reservation.
fn Kept.remove_later_saves(self, files: [File], new_number: Int) {
  remove_all(files.filter(file => @number < file.number < new_number and not file.is_note()))
}

// Before the kept save takes the place of a finished one, it's marked on every device.
fn Kept.remove_earlier_saves(self, files: [File]) {
  earlier = files.filter(file => file.number < @number)
  if earlier.any(file => file.is_done) { @mark_on_every_device() }
  remove_all(earlier)
}

// A device may have no image of it, or one that's already marked.
fn Kept.mark_on_every_device(self) {
  for device in 0..device_count {
    mark_done(device, @number) catch e {
      if e.reason is not :missing { pass_over(e) }
    }
  }
}
