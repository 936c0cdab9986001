import system { FakeDisk, FakeLog, FakeStdout }

with Fs, Disk, FileInfo, FileControl = FakeDisk.new(), Log = FakeLog.new()

test "the demo opens its map without one file, and leaves a whole save behind" {
  var stdout = FakeStdout.new()
  code = with Console = edit stdout { main() }
  expect code == 0
  expect stdout.out.utf8_lossy() == "save 1 opened without shards [1]\ngrey\n"
  expect Fs.files.keys().sorted()
    == ["shards/0/2.done", "shards/1/2.done", "shards/2/2.done", "shards/3/2.done"]
}
