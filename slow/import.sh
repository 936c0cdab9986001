#!/bin/sh
# Adds the package to a new program, and runs README.md's programs and the saving program there.
# Then it releases and runs one that makes every call. Run it from the project's top.
#
# An importer's release proves the package's guards again, with its own hash and closures and
# without proofs/found, so it can fail where the package's own proofs pass.
set -eu

package=$PWD
program=$(mktemp -d)
trap 'rm -rf "$program"' EXIT
cd "$program"

stet new . tool empty
stet add "$package" local/paritymap
rm -f src/main.tests

mkdir -p tmp
awk -v folder=tmp -f "$package/test/helpers/examples.awk" "$package/README.md"
for example in tmp/*.example; do
  cp "$example" src/main.stet
  stet run > tmp/printed
  diff "$example.output" tmp/printed
done

# The saving program is copied as README.md says, and the demo then runs on it.
cp -r "$package/demo/storage" src/storage
sed -i 's|^import ../../paritymap|import local/paritymap|' src/storage/storage.stet
sed 's|^import ../paritymap|import local/paritymap|' "$package/demo/files.stet" > src/main.stet
cp package.stet tmp/package.saved
stet needs --fix
test "$(stet run)" = "save 1 opened without shards [1]
grey"
rm -r src/storage shards
mv tmp/package.saved package.stet

cat > src/main.stet <<'STET'
must only panic explicitly

import local/paritymap { ParityMap }

fn poor_hash(key: [u8]) -> u64 { u64(key.first() else panic("no key is empty")) }

fn use_every_call(take map: ParityMap) {
  var ours = map
  for key in ["gull", "tern", "skua"] { ours.put(key, "grey") }
  Console.print("{ours.copy_onto(6, 2).get("tern")?.utf8_lossy() else "absent"}")
  ours.mark_lost(1)
  if ours.is_lost(1) { ours.mark_replaced(1) }
  while not ours.rebuild(100) {}
  _ = ours.remove("skua")
  _ = ours.remove("tern")
  ours.each((key, _) => ours.each_readable((_, value) => {
    Console.print("{key.utf8_lossy()} {value.utf8_lossy()} {ours.get(key) == value}")
  }))

  Console.print("{ours.usage().stripes} {ours.lost_stripes().size} {ours.unprotected_stripes()}")
}

fn images_of(map: ParityMap) -> List<List<u8>> {
  var images = List<List<u8>>()
  map.save("birds", 1, (shard, image) => if shard != 2 { images.push(copy image) })
  images
}

// An importer's own claims can use the package's terms.
fn lose_first(edit map: ParityMap) {
  claim if succeeds { map.lost_shards() == (old map).lost_shards().with_item_at(0, true) }

  map.mark_lost(0)
}

fn main() {
  use_every_call(ParityMap.new(4))
  use_every_call(ParityMap.new(4, 8, poor_hash))

  var map = ParityMap.new(4, 8, poor_hash)
  map.put("gull", "white")
  var opened = ParityMap.open("birds", images_of(map), poor_hash)
  opened.map.mark_replaced(2)
  use_every_call(opened.map)
  _ = ParityMap.open("birds", images_of(map)) catch e { Console.print("{e}") }
  lose_first(edit map)
}
STET

stet release --fresh
test "$(out/main)" = "grey
gull grey true
1 0 0
grey
gull grey true
1 0 0
grey
gull grey true
1 0 0
the map was saved with another hash"
echo "import: passed"
