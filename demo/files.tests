import system { FakeDisk, FakeLog, FakeStdout }

with Fs, Disk, FileInfo, FileControl = FakeDisk.new(), Log = FakeLog.new()

test "the demo opens its map without one file, and leaves a whole save behind" {
  var stdout = FakeStdout.new()
  code = with Console = edit stdout { main() }
  expect code == 0
  expect stdout.out.utf8_lossy() == "save 1 opened without shards [1]\ngrey\n"
  expect Fs.files.keys().sorted() == ["shards/0/2", "shards/1/2", "shards/2/2", "shards/3/2"]
}

fn map_of(version: Int) -> ParityMap {
  var map = ParityMap.new(shard_count)
  for n in 0..12 { map.put("key {n}", "version {version}") }
  map
}

// Cuts the power after some syncs, and says whether the save had finished by then.
fn save_until_power_cut(version: Int, syncs: Int) -> Bool {
  Fs.syncs_before_failure = syncs
  var is_finished = true
  save(map_of(version)) catch _ { is_finished = false }
  Disk.restart(syncs)
  Fs.syncs_before_failure = none
  is_finished
}

// It fails unless every entry is there, and all are of one version.
fn loaded_version() -> Int {
  map = load().map
  version = [1, 2, 3].first_where(n => map.get("key 0")?.utf8() == "version {n}") else 0
  for n in 0..12 { expect map.get("key {n}")?.utf8() == "version {version}" }
  version
}

test "two power cuts during saves, and then a dead device, cost no finished save" {
  for shard in 0..shard_count { io.make_folders(folder_of(shard)) }
  save(map_of(1))
  var last_finished = 1
  for version in 2..=3 {
    syncs = each(0..=16)
    is_finished = save_until_power_cut(version, syncs)
    if is_finished { last_finished = version }
    expect (is_finished or syncs < 16) and (not is_finished or syncs > 0)
    expect loaded_version() >= last_finished
  }

  io.remove_tree(folder_of(each(0..shard_count)))
  expect loaded_version() >= last_finished
}
