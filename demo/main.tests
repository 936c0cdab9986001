import system { FakeLog, FakeStdout }

test "the demo reads through one loss, and reports two" {
  var stdout = FakeStdout.new()
  code = with Console = edit stdout, Log = FakeLog.new() { main() }
  expect code == 0
  expect stdout.out.utf8_lossy() == """
    126 bytes of entries need 42 bytes of parity.
    Shard 1 is lost, which leaves [42, 0, 42, 42] bytes on the shards.
      sensor-1: 11.5 C
      stripes left to rebuild: 2
      stripes left to rebuild: 1
    After the rebuild, they hold [42, 42, 42, 42].
    Shards 1 and 2 are lost together, and 3 entries are left.
      stripe 0 lost its entries on shards [1, 2]
      stripe 1 lost its entries on shards [1, 2]
      stripe 2 lost its entries on shards [1, 2]
      sensor-1: the key may have been lost with stripe 0
      sensor-3: 13.5 C
      sensor-42: absent

    """
}
