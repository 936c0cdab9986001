// Makes room for a save's images, so that each device needs room for just two.

part of storage

// The save that loads now, which the next one keeps when it makes room. The saves after it are
// dropped, up to `last_dropped`.
data Kept { number: Int, is_protected: Bool, last_dropped: Int }

// Returns none if there's just one save, or if none opens.
fn save_to_keep(files: [File]) -> Kept? {
  if files.all(file => file.number == files[0].number) { return none }
  opened = load() catch CannotOpen(_) { return none }

  // A save that left only reservations doesn't count, since a later one may get its number.
  stored = files.filter(file => file.is_note() or not is_reservation(file.path))
  Kept {
    number: opened.number,
    is_protected: opened.missing_shards.is_empty() and opened.map.unprotected_stripes() == 0,
    last_dropped: stored.map(file => file.number).max() else opened.number,
  }
}

// Says on a device which saves are dropped, in place of what it said of them before.
fn Kept.note_dropped(self, device: Int) {
  if @last_dropped > @number { io.save(note_path(device, @last_dropped, @number), "") }
  notes = files_on(device).filter(file => file.is_note() and file.number >= @number)
  remove_all(notes.filter(note => note.number != @last_dropped or note.back_to != @number))
}

// The saves before the kept one may be needed if a device comes back, so they stay unless it's
// protected or this device is full.
fn Plan.make_room(self, device: Int, is_full: Bool) {
  kept = @kept else return
  files = files_on(device)
  remove_all(files.filter(file => kept.number < file.number < @number and not file.is_note()))
  if not kept.is_protected and not is_full { return }

  // Before the kept save takes the place of a finished one, it's marked on every device.
  older = files.filter(file => file.number < kept.number)
  if older.any(file => file.is_done) {
    for other in 0..device_count {
      mark_done(other, kept.number) catch e {
        if e.reason is not :missing { pass_over(e) }
      }
    }
  }

  remove_all(older)
}
