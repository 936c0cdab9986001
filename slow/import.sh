#!/bin/sh
# Adds the package to a new program, releases that, and runs it. Run it from the project's top.
#
# An importer's release proves the package's guards again, with its own hash and closures and
# without proofs/found, so it can fail where the package's own proofs pass.
set -eu

package=$PWD
program=$(mktemp -d)
trap 'rm -rf "$program"' EXIT
cd "$program"

stet new . tool empty
stet add "$package" local/paritymap
rm -f src/main.tests
cat > src/main.stet <<'STET'
must only panic explicitly

import local/paritymap { ParityMap }

fn poor_hash(key: [u8]) -> u64 { u64(key.first() else panic("no key is empty")) }

fn use_every_call(take map: ParityMap) {
  var ours = map
  for key in ["gull", "tern", "skua"] { ours.put(key, "grey") }
  ours.mark_lost(1)
  ours.mark_replaced(1)
  while not ours.rebuild(100) {}
  _ = ours.remove("skua")
  _ = ours.remove("tern")
  ours.each((key, _) => ours.each_readable((_, value) => {
    Console.print("{key.utf8_lossy()} {value.utf8_lossy()} {ours.get(key) == value}")
  }))

  Console.print("{ours.usage().stripes} {ours.lost_stripes().size} {ours.unprotected_stripes()}")
}

fn main() {
  use_every_call(ParityMap.new(4))
  use_every_call(ParityMap.new(4, 8, poor_hash))
}
STET

stet release --fresh
test "$(out/main)" = "gull grey true
1 0 0
gull grey true
1 0 0"
echo "import: passed"
