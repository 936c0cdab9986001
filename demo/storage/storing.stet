// Stores a save's images on the devices, in an order that's safe to cut off at any point.

part of storage

// Each change is on its device before the next begins, since these io calls wait for that.
pub fn save(map: ParityMap, accept_loss: Bool = false) {
  // What the map has lost may still be in the earlier files, as when two devices are unplugged.
  lost_stripes = map.lost_stripes().size
  if lost_stripes > 0 and not accept_loss { fail Incomplete { lost_stripes } }

  earlier = saved_files()
  number = highest_number(earlier) + 1
  plan = Plan { number, kept: save_to_keep(earlier) }
  var spares = plan.prepare_all(map), used = List<Int>()
  map.save(map_name, number, (shard, image) => used.push(plan.store(shard, image, edit spares)))
  for device in used { mark_done(device, number) }

  remove_all(saved_files().filter(file => file.number < number)) catch e {
    Log.line("leaving the earlier files: {e}")
  }
}

// A save that's under way.
data Plan { number: Int, kept: Kept? }

// Returns the spares, which are the working devices of lost shards, or fails if there are too few.
fn Plan.prepare_all(self, map: ParityMap) -> List<Int> {
  shards = map.usage().bytes_by_shard.size
  var spares = List<Int>(), failures = List<io.Error>()
  for device in 0..device_count {
    @prepare(device) catch e {
      pass_over(e)
      if device < shards and not map.is_lost(device) { failures.push(e) }
      continue
    }

    if map.is_lost(device) { spares.push(device) }
  }

  if failures.get(spares.size) is some(e) { fail e }
  spares
}

// Every device learns a save's number first, so it isn't used again while the first image is away.
fn Plan.prepare(self, device: Int) {
  _ = file_changes.remove_temps(folder_of(device))  // A power cut can leave half an image.
  reserve(device, @number)
  if @kept is some(kept) { kept.note_dropped(device) }
}

// Stores an image on its shard's device, or else on a spare, and returns the one that took it.
fn Plan.store(self, shard: Int, image: [u8], edit spares: List<Int>) -> Int {
  var device = shard, failure: io.Error? = none
  loop {
    @write_image(device, image) catch e {
      pass_over(e)

      // The failure names the shard's own folder, unless more room would have been enough.
      if failure is none or e.reason is :full { failure = e }
      device = spares.pop() else fail (failure else never)
      continue
    }

    return device
  }
}

fn Plan.write_image(self, device: Int, image: [u8]) {
  @make_room(device)
  io.save(image_path(device, @number), image) catch io.Error { reason: :full, .. } {
    @clear_full_device(device)
    io.save(image_path(device, @number), image)
  }
}
