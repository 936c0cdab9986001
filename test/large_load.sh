#!/bin/sh
# Builds demo/files.stet with another main, and times it on real files.
set -eu

mkdir -p tmp
folder=$(mktemp -d "$PWD/tmp/load.XXXXXX")
trap 'rm -rf "$folder"' EXIT

sed -e 's|\.\./paritymap|../../paritymap|' -e '/^fn main/,$d' demo/files.stet > "$folder/main.stet"
cat >> "$folder/main.stet" <<'STET'
fn key_of(n: Int) -> Text { "key {n.zero_pad(12)}" }

// Device 3 dies unnoticed, and 400 saves each leave an image on the other three.
fn main() {
  for device in 0..shard_count { io.make_folders(folder_of(device)) }
  var map = ParityMap.new(shard_count)
  for n in 0..1000 { map.put(key_of(n), n.zero_pad(100)) }
  save(map)
  io.remove_tree(folder_of(3))
  for number in 2..=401 {
    map.save("birds", number, (shard, image) => {
      if shard < 3 { io.save("{folder_of(shard)}/{number}", image, durable: false) }
    })
  }

  start = Clock.monotonic()
  opened = load()
  taken = Clock.monotonic() - start
  Log.line("loading took {taken}")

  var right = 0
  for n in 0..1000 { right += Int(opened.map.get(key_of(n)) == n.zero_pad(100).bytes) }
  Console.print("save {opened.number}, {right} entries, {opened.lost_shards}, fast: {taken < 2s}")
}
STET

stet build "$folder/main.stet" -o "$folder/main"
cd "$folder"
test "$(./main)" = "save 401, 1000 entries, [3], fast: true"
