# paritymap
A map of byte keys and values that survives the loss of any one of its shards, without keeping full
copies. Entries of similar length are gathered into *stripes*. Each entry of a stripe is on a
different shard, and their exclusive-or, the *parity*, is on yet another. The shards are held in
memory, and marking one as lost erases its bytes.

Add it to a program with `stet add PATH/TO/THIS/FOLDER local/paritymap`.

```stet
import local/paritymap { ParityMap }

fn main() {
  var map = ParityMap.new(4)  // The shards are numbered 0 to 3.
  map.put("gull", "grey")
  map.put("tern", "white")

  map.mark_lost(1)
  Console.print(map.get("gull")?.utf8_lossy() else "absent")  // This prints "grey".

  map.mark_replaced(1)
  while not map.rebuild(100) {
    // Reads and writes can go on here.
  }

  for lost in map.lost_stripes() { Log.line("stripe {lost.stripe} can't be recovered") }
}
```
demo/main.stet is a longer program, which goes on to lose two shards at once.

| Call | What it does |
|-|-|
| `ParityMap.new(shard_count, max_width = 8, hash = …)` | Makes an empty map. A stripe has up to `max_width` entries, and at most one fewer than there are live shards. Fewer than two shards, or a width below 1, is a panic, so check those first if they come from outside. |
| `put(key, value)` | Stores a value, which is protected at once. It fails with `TooFewShards` unless two shards are live. |
| `get(key)` | Returns a copy of the value, or none if the key is absent. If it can't tell, it fails with `PossiblyLost`. |
| `remove(key)` | Removes a key and says whether it was there, or fails with `PossiblyLost`. |
| `each(visit)` | Visits every key and value, or fails with `Incomplete` if any was lost for good. `each_readable` visits what's left. |
| `mark_lost(shard)` | Erases a shard, and stops using it. |
| `mark_replaced(shard)` | Starts using an empty shard in its place. Both fail with `NoSuchShard` for a wrong number. |
| `rebuild(max_steps)` | Restores or moves up to that many pieces, and returns true once it has finished. Given 0 or less, it only says whether it has, so a loop has to give at least 1. It needn't wait for a replacement, but fails with `TooFewShards` if there's work and only one shard is live. |
| `lost_stripes()` | Lists the stripes that can't be recovered, and the shards that their lost entries were on. |
| `size`, `unprotected_stripes()`, `usage()` | Count the readable entries, the stripes that wait for a rebuild, and the bytes on the shards. |

## Costs
With stripes of four entries, parity adds a little over a quarter. A parity record is at most a
quarter longer than its stripe's shortest entry, so an entry with no others of similar length is in
effect copied. That matters most in a small map: for values of up to 1 MB on nine shards, parity
added 59% to 20 of them, and 13% to 1,000. A removal moves up to one entry to fill the gap, and
`rebuild` merges what an outage left thin.

There's also bookkeeping for each entry: about 120 bytes on five shards, 150 on three and 200 on two.
On five shards, a million 16-byte keys with 1,000-byte values took 1.4 GB, where two plain Maps took
2.2 GB. With 100-byte values it was 0.27 GB against 0.39 GB. On two shards, or with a `max_width` of
1, every entry is copied, and the map is larger than two plain Maps.

With those 100-byte values, a call or a rebuild step took up to three microseconds on average. A
write looks at every shard, so on 10,000 shards it took 20 to 40. `mark_lost`, `lost_stripes` and
`usage` look at every stripe.

A program that imports the package proves some of it again, which adds about a minute to its first
release.

## What's proved
**Where the pieces are**
- No stripe has two pieces on one shard, and no piece is on a shard that's marked as lost.

**Reads**
- Whatever has been lost, if `get` answers, it gives what a plain map would: the last value that was
  put, byte for byte, or none for a key that was never put or was removed. So a lost key is never
  called absent.
- `each_readable` visits every key that can be read, once and with its value, and nothing else.
  `size` is how many those are. `each` visits every key that a plain map would have, or, just when
  some stripe is unrecoverable, fails before its first visit.
- `usage` and `unprotected_stripes` count what the stripes hold.

**Losses**
- A new map is protected, and so is one whose rebuild has finished. Puts and removals keep it so.
  When a protected map loses a shard, every key that could be read still can be. proved.stet puts
  these together, for any number of losses with a rebuild after each.
- On any map, a new entry survives the next loss. A key stays readable after a loss just when its
  own piece is left, or all the other pieces of its stripe are.
- `lost_stripes` names exactly the stripes that are unrecoverable, each with the shards of its lost
  entries. Every key that's lost is in one of them.

**Rebuilds**
- Rebuilding and consolidating lose no entry and change no value.
- Repairs come before merging: a call that leaves the map unprotected spent every step on them.
- `rebuild` does no more steps than it was given, and returns true just when the map is protected
  and its thin stripes are merged. On two or more live shards, calls of one step or more always get
  there, and `max_width * size + 1` steps are always enough.

**Space**
- A parity record is at most a quarter longer than any entry of its stripe, and no stripe is empty
  or wider than `max_width`.
- There are at most four classes of length for each doubling. From the end of a rebuild until a
  shard is next lost or replaced, each class has at most one whole stripe with room for another
  entry, whatever is put or removed. The same is true of a new map.

**Refusals and panics**
- A call fails just when the table above says, and then leaves the map as it was. `get` and `remove`
  fail just when the key can't be read and an entry with its fingerprint was lost for good, and they
  name a stripe that lost one.
- No call on a map panics, whatever its arguments are, unless a count of entries, bytes or stripes
  passes 2^48.

### Where the proofs stop
- They don't cover running out of memory, or of room in Stet's Map, which holds about four billion
  entries. Nor do they cover a panic in your own `hash` or `visit`. They're made for the default hash.
- They're about shards in memory, and take the bookkeeping to survive.
- They say what a whole, damaged or unrecoverable stripe is by the code's own few lines in
  stripe.stet, and see a listing's visits as calls of the one-line `hand_over`.
- The space rule is proved for each stripe and class. No claim adds it up for a whole map.

Only the limit on counts relies on a check at run time.

## What's only tested
- A rebuild takes at most three steps for each entry, plus one.
- A new piece goes on the emptiest shard, so the shards fill evenly. A shard that's replaced after
  the rebuild has finished may stay empty until there are new writes.
- An unrecoverable stripe keeps its number and its report through later calls.
- The default width is 8, and the classes of length begin where NOTES.md says.
- The wording of the failures, and that a listing passes on its closure's failure.

Random runs of writes, losses, replacements and rebuilds are compared with a plain map, on up to 14
shards, with stripes of up to 12 entries, keys of 0 to 10 bytes, and a good hash and a very bad one.
Another test loses every pair of shards, and checks the cost by a caller's view alone.

test/large.stet takes a million entries through losses and rebuilds, and checks every byte.
slow/import.sh, which `stet test` doesn't run, releases a program that imports the package.
