# paritymap
A map of byte keys and values that survives the loss of any one of its shards, without keeping full
copies. Entries of similar length are gathered into *stripes*. Each entry of a stripe is on a
different shard, and their exclusive-or, the *parity*, is on yet another. The shards are held in
memory, and marking one as lost erases its bytes.

Add it to a program with `stet add PATH/TO/THIS/FOLDER local/paritymap`.

```stet
import local/paritymap { ParityMap }

fn main() {
  var map = ParityMap.new(4)  // The shards are numbered 0 to 3.
  map.put("gull", "grey")
  map.put("tern", "white")

  map.mark_lost(1)
  Console.print(map.get("gull")?.utf8_lossy() else "absent")  // This prints "grey".

  map.mark_replaced(1)
  while not map.rebuild(100) {
    // Reads and writes can go on here.
  }

  for lost in map.lost_stripes() { Log.line("stripe {lost.stripe} can't be recovered") }
}
```
demo/main.stet is a longer program, which goes on to lose two shards at once.

| Call | What it does |
|-|-|
| `ParityMap.new(shard_count, max_width = 8, hash = …)` | Makes a map on two or more shards. A stripe has up to `max_width` entries, and at most one fewer than there are live shards. |
| `put(key, value)` | Stores a value, which is protected at once. It fails with `TooFewShards` unless two shards are live. |
| `get(key)` | Returns a copy of the value, or none if the key is absent. If it can't tell, it fails with `PossiblyLost`. |
| `remove(key)` | Removes a key and says whether it was there, or fails with `PossiblyLost`. |
| `each(visit)` | Visits every key and value, or fails with `Incomplete` if any was lost for good. `each_readable` visits what's left. |
| `mark_lost(shard)` | Erases a shard, and stops using it. |
| `mark_replaced(shard)` | Starts using an empty shard in its place. Both fail with `NoSuchShard` for a wrong number. |
| `rebuild(max_steps)` | Restores or moves up to that many pieces, and returns true once it has finished. It needn't wait for a replacement, but fails with `TooFewShards` if there's work and only one shard is live. |
| `lost_stripes()` | Lists the stripes that can't be recovered, and the shards that their lost entries were on. |
| `size`, `unprotected_stripes()`, `usage()` | Count the readable entries, the stripes that wait for a rebuild, and the bytes on the shards. |

## Costs
With stripes of four entries, parity adds a little over a quarter. A parity record is at most a
quarter longer than its stripe's shortest entry, so an entry with no others of similar length is in
effect copied. A removal moves up to one entry to fill the gap, and `rebuild` merges what an outage
left thin.

There are also about 120 bytes of bookkeeping for each entry. On five shards, a million 16-byte keys
with 1,000-byte values took 1.4 GB, where two plain Maps took 2.2 GB. With 100-byte values it was
0.27 GB against 0.39 GB, and a `put`, a `get` or a rebuild step took one or two microseconds at most,
on average. `mark_lost`, `lost_stripes` and `usage` look at every stripe.

## What's proved
These hold for calls that return. The code isn't proved free of panics.
- No stripe has two pieces on one shard, and marking a shard as lost leaves no piece on it.
- Whatever has been lost, if `get` answers, it gives what a plain map would: the last value that was
  put, byte for byte, or none for a key that was never put or was removed. So a lost key is never
  called absent.
- A new map is protected, and so is one whose rebuild has finished. Puts and removals keep it so.
  When a protected map loses a shard, every key that could be read still can be. proved.stet puts
  these together, for any number of losses with a rebuild after each.
- `get` and `remove` fail only if some stripe is unrecoverable, and never for a key whose entry is
  on a live shard or can be worked out from its stripe.
- Rebuilding and consolidating lose no entry and change no value.
- `lost_stripes` names exactly the stripes that are unrecoverable.
- A call that fails leaves the map as it was.

That a new entry goes in a stripe with all of its pieces is checked on every call.

## What's only tested
Random runs of writes, losses, replacements and rebuilds are compared with a plain map, with a good
hash and a very bad one. They and the examples check that:
- a rebuild finishes, and does no more steps than it was given
- nothing is written to a lost shard, and calls are refused only for the reasons above
- a second loss costs only the entries whose stripes lost two pieces
- listings and counts are right
- a stripe's entries are of similar length, thin stripes are merged, and the shards fill evenly

test/large.stet takes a million entries through losses and rebuilds, and checks every byte.
