# paritymap
This package is a map of byte keys and values that survives the loss of any one of its shards. It's
for small clusters and devices that can't afford to keep two copies of everything.

The map gathers entries of similar length into *stripes*. Each entry of a stripe is on a different
shard, and their exclusive-or, which is called the *parity*, is on yet another. When a shard is
lost, the map works out its entries from the rest of their stripes. With four entries to a stripe,
the parity adds a little over a quarter to the space.

## How to use it
Add the package to your program with `stet add PATH/TO/THIS/FOLDER local/paritymap`. This program
loses a shard, reads through the gap, and rebuilds the shard:

```stet
import local/paritymap { ParityMap }

fn main() {
  var map = ParityMap.new(4)  // The shards are numbered 0 to 3.
  map.put("gull", "grey")
  map.put("tern", "white")

  map.mark_lost(1)  // This erases shard 1.
  Console.print(map.get("gull")?.utf8_lossy() else "absent")

  map.mark_replaced(1)
  while not map.rebuild(100) {
    // Reads and writes can go on here.
  }

  Console.print("{map.size} entries are left, and {map.lost_stripes().size} stripes are lost")
}
```
It prints this:
```text
grey
2 entries are left, and 0 stripes are lost
```
demo/main.stet is a longer program, which goes on to lose two shards at once.

The shards are held in memory, and the package reads and writes no files. To keep a map, save an
*image* of each shard on its own device. You can then open the map from the images that are left:

```stet
import local/paritymap { ParityMap }

fn main() {
  var map = ParityMap.new(4), images = List<List<u8>>()
  map.put("gull", "grey")
  map.save("birds", 1, (_, image) => images.push(copy image))

  images.remove(1)  // The device that had shard 1's image dies.

  opened = ParityMap.open("birds", images)
  Console.print("save {opened.number} opened without shards {opened.lost_shards}")
  Console.print(opened.map.get("gull")?.utf8_lossy() else "absent")
}
```
It prints this:
```text
save 1 opened without shards [1]
grey
```
It takes care to store images so that a power cut costs nothing. So copy
[the saving program](#the-saving-program) in demo/storage/, which does that for you.

## What's proved
A stripe's *pieces* are its entries and its parity. A stripe is *whole* if it has all of them, and
*thin* if it has room for another entry. A map is *protected* if every entry that can still be read
is in a whole stripe. A protected map may have lost entries earlier, so ask `lost_stripes` about
those.

**Losses**
- No stripe has two pieces on one shard, and no piece is on a shard that's marked as lost.
- When a protected map loses a shard, every key that could be read still can be. A new map is
  protected, and so is one whose rebuild has finished. Puts and removals keep it so. proved.stet
  puts these together, for any number of losses with a rebuild after each.
- On any map, a new entry survives the next loss. A key stays readable after a loss just when its
  own piece is left, or all the other pieces of its stripe are.
- `lost_stripes` names exactly the stripes that are unrecoverable, each with the shards of its lost
  entries. Every key that's lost is in one of them.

**Reads**
- Whatever has been lost, if `get` answers, it gives what a plain map would. That's the last value
  that was put, byte for byte, or none for a key that was never put or was removed. So a lost key is
  never called absent.
- `get` and `remove` fail just when the key can't be read, and an entry whose key had the same hash
  was lost for good. They name a stripe that lost such an entry.
- `each_readable` visits every key that can be read, once and with its value, and nothing else.
  `size` is how many those are. `each` visits every key that a plain map would have, or, just when
  some stripe is unrecoverable, fails before its first visit.
- `usage` gives the true numbers of stripes and bytes. `unprotected_stripes` is how many stripes
  lack a piece and still have an entry to protect. `is_lost` is true of just the lost shards.

**Rebuilds**
- Rebuilding and merging thin stripes lose no entry and change no value.
- Repairs come before merging, so a call that leaves the map unprotected spent every step on them.
- `rebuild` does no more steps than it was given, and returns true just when the map is protected
  and its thin stripes are merged. On two or more live shards, calls of one step or more always get
  there, and `max_width * size + 1` steps are always enough.

**Space**
- A parity record is at most a quarter longer than any entry of its stripe, and no stripe is empty
  or wider than `max_width`.
- Entries are grouped into classes by length, with at most four classes for each doubling. In a new
  or fully rebuilt map, each class has at most one whole stripe that's thin. Puts and removals keep
  it so, until a shard is next lost or replaced.

**Copies**
- A copy has just the original's keys and values, and the number of shards and the width that were
  asked for, with the width cut down to fit the shards. Every shard is live, it's protected, and a
  rebuild has nothing to do.
- After any one of its shards is lost, `get` still answers for every key, as the original would.
- Copying can't change the original, since the compiler only lets it read that.

**Images**
- A save that succeeds has called `store` once for each live shard, and for no other. It fails with
  `NoLiveShard` just when none is live.
- Of the images that pass their check and have the right name, those with the highest number win.
  Every other input is set aside, for a reason that's true of it. `:no_image` comes just when
  there's no winner. `:conflict` comes just when two winners carry different digests of the map's
  state, and it names those two.
- A shard of the opened map is lost, and is in `lost_shards`, just when it has no winning image.
- Whatever bytes it came from, an opened map keeps the rules above for the entries that could be
  read on opening, and for those that are put later. Opening checks each stripe for that, and
  refuses the images if one is wrong.

**Refusals and panics**
- A map refuses a call just when [the table of calls](#the-calls) says, and is then left as it was.
- No call on a map panics, whatever its arguments are, and no bytes make opening panic or run
  forever. The exception is a count of entries, bytes or stripes that passes 2^48. That's the limit
  of Stet's SortedMap, which the package uses, though its own counts could go on to 2^56.
- `ParityMap.new` isn't covered by that. It panics on a bad shape, and with billions of shards it
  can use up the memory, which ends the program.

### Where the proofs stop
- They don't cover running out of memory, or of room in Stet's Map, which holds about four billion
  entries. Nor do they cover a panic in your own `hash`, `visit` or `store`.
- They're made for the default hash. With a hash of your own, the rules are only tested.
- They're about a map in memory, and say nothing of what an image holds.
- They take a few lines of the code on trust. Those are the lines in stripe.stet that say which
  stripes are whole, damaged or unrecoverable, and the two that call your `visit` and `store`.
- Which images win and which shards are lost are proved of opening's two halves, `choose` and
  `assemble`. That `open` joins them rightly is only tested.
- The space rule is proved for each stripe and class. No claim adds it up for a whole map.

Apart from opening's checks, only the limit on counts relies on a check at run time.

## What's only tested
- An opened map is the saved one less its lost shards, with the same values, counts, reports and
  stripe numbers. So all but one image of a protected map give back every entry. No mix of images
  gives a value that the winning save didn't hold, or calls one of its keys absent, even a key that
  was already lost when the map was opened.
- Damage to an image is noticed, two states of a map have different digests, a wrong hash is refused
  as such, and a map's own images are never called inconsistent.
- `missing_shards` is right, and the images keep to the sizes in NOTES.md.
- The saving program does all that this page says. None of it is proved.
- A save or a listing stops and fails when your `store` or `visit` fails.
- A copy has the original's hash.
- A rebuild takes at most three steps for each entry, plus one.
- A new piece goes on the live shard that has the fewest bytes and no piece of its stripe, so the
  shards fill evenly. A rebuild doesn't move full stripes to even them out, so a shard that's
  replaced after the rebuild has finished may stay empty until there are new writes.
- An unrecoverable stripe keeps its number and its report through later calls.
- The default width is 8, the classes of length begin where NOTES.md says, and each failure's
  message says what went wrong.

The package's tests compare random runs of writes, losses, rebuilds and copies with a plain map, on
up to 14 shards, with a good hash and a very bad one. Some runs are saved along the way, and go on
from a random mix of missing, repeated, damaged, older and foreign images.

The tests in demo/tests/ run the saving program on a simulated disk. They cut the power at any
write, and devices fail, fill up, change order and come back.

The scripts in test/ run the programs on this page, take a million entries through losses, a copy
and a save, and load 400 unfinished saves from real files. slow/import.sh releases a program that
imports the package, and `stet test` doesn't run that one.

## The calls
| Call | What it does |
|-|-|
| `ParityMap.new(shard_count, max_width = 8, hash = …)` | It makes an empty map. A stripe has up to `max_width` entries, and at most one fewer than there are live shards. Fewer than two shards, or a width below 1, is a panic, so check those first if they come from outside. |
| `put(key, value)` | It stores a value, which is protected at once. It fails with `TooFewShards` unless two shards are live. |
| `get(key)` | It returns a copy of the value, or none if the key is absent. If it can't tell, it fails with `PossiblyLost`. |
| `remove(key)` | It removes a key and says whether it was there, or fails with `PossiblyLost`. |
| `each(visit)` | It visits every key and value, or fails with `Incomplete` if any was lost for good. `each_readable` visits what's left. |
| `mark_lost(shard)` | It erases a shard and stops using it, and does nothing to one that's already lost. It fails with `NoSuchShard` for a wrong number. |
| `mark_replaced(shard)` | It starts using an empty shard in place of a lost one, and does nothing to a live one. It fails with `NoSuchShard` for a wrong number. |
| `is_lost(shard)` | It says whether the map has that shard, and it's marked as lost. |
| `rebuild(max_steps)` | It restores or moves up to that many pieces, and returns true once it has finished. Given 0 or less, it only says whether it has, so a loop has to give at least 1. It needn't wait for a replacement, but fails with `TooFewShards` if there's work and only one shard is live. |
| `lost_stripes()` | It lists the stripes that can't be recovered, and the shards that their lost entries were on. |
| `size`, `unprotected_stripes()`, `usage()` | They count the readable entries, the stripes that wait for a rebuild, and the bytes on the shards. |
| `copy_onto(shard_count, max_width = 8)` | It returns a new map of that shape, with the same entries and hash, and changes nothing. All of the copy's shards are live and it's protected at once, even if the original is in an outage or a rebuild. It fails with `BadShape` for fewer than two shards, more than 1,000,000 or a width below 1. Otherwise it fails with `Incomplete` if any entry was lost for good, since the copy would call that key absent. |
| `save(name, number, store)` | It calls `store(shard, image)` for each live shard, one at a time, and changes nothing. Give a later save a higher number. It fails with `NoLiveShard` if no shard is live, and stops if `store` fails. |
| `ParityMap.open(name, images, hash = …)` | It opens the highest-numbered save among the images, and marks each shard that has no image of it as lost. It returns an `Opened`, or fails with `CannotOpen`. |

An `Opened` has these fields:
- `map` is the saved map, less the lost shards. Every call works on it.
- `number` is the save number that won.
- `lost_shards` lists the shards that have no winning image.
- `missing_shards` lists those of them that were live at the save, so that their images were lost or
  never stored.
- `set_aside` lists the inputs that weren't used. Each has its position, `input`, and a `reason`,
  which is `:damaged`, `:foreign` or `:older(number)`.

`CannotOpen` has these cases:
- `:no_image(set_aside)` means that every input was set aside, or that there were none.
- `:conflict(a, b)` means that inputs `a` and `b` have the winning number, but are of different
  states of the map.
- `:wrong_hash` means that the hash disagrees with the saved one on a key that can be read.
- `:inconsistent` means that the checksums are right, but no map could have written the images. That
  takes forgery.

There are some things that opening can't tell:
- It can't know of a newer save that it has no sound image of. Given only older images, it opens
  them, and they look current.
- It can check the hash only on the keys that can be read. With a hash that's wrong just for keys
  that were lost, the map opens and calls those keys absent. If no key can be read, any hash passes.
- It doesn't detect deliberate forgery. An image ends with a SHA-256, which anyone can work out
  again. Nor is an image encrypted.

## The saving program
[demo/storage/](demo/storage/) has a `save(map)` and a `load()` that keep a map's images in a folder
on each device. [demo/files.stet](demo/files.stet) shows how to call them.

To use them, copy that folder into your program, and edit the top of its storage.stet. Change the
import to `local/paritymap`, and give your map's name, the number of devices and their folders.
`stet needs --fix` then lets your program edit those folders. They're for one map and one program at
a time, and a save may remove any file there that has a number for its name.

If at most one device has died since you last finished saving a protected map, no number of power
cuts costs you anything. You load every entry of the last finished save, or every entry of a later
one. And what's left of an old save, on a device that was away, never takes the place of a later
finished save that still has a sound image.

The devices may come up in any order, so a lost shard's number needn't be that of the dead device.
Put a replacement in the folder that has no device, and then mark the lost shard as replaced.

A map that has an unrecoverable stripe may just be missing devices that will come back, and saving
it would lose those entries for good. So `save` refuses it, with `Incomplete`, before it changes any
file. If they really are gone, call `save(map, accept_loss: true)`. Every later save of that map
needs that too, until you put what `each_readable` gives in a new one.

### Its steps
To save, even during an outage or a rebuild:
1. Number the save above every file that you find, even an interrupted save's. On each device that
   works, remove any half-written file, and *reserve* the number. To do that, sync an empty file
   that has the new number, by renaming the last save's if it left one.
2. Make room for each image, as below, and store and sync it in place of its empty file. If a
   shard's device doesn't work, use a lost shard's that does, and if there's none, fail. Never put
   two images of one save on a device, or write over an earlier save.
3. Once every image is synced, mark each one as done, by renaming it, and sync that.
4. The save has now finished. Remove the earlier files, and pass over any that you can't.

If a save fails because a shard has no device that works, first finish a rebuild, and only then mark
that shard as lost and save again. Marking a second shard before that would lose entries. **A full
device isn't a lost shard,** and nor is one that you ran out of time for. Just free some space, or
allow more time, and save again.

Each device needs room for just two images, an earlier save's and the new one's, and for a few empty
files, however many saves were interrupted. If you find files of more than one save, load them, and
*keep* the save that loads. Then make room:
1. If a later save has an image, sync an empty file on every device that says which saves are
   dropped, in place of any that said so before. One may be marked as done on a device that's away.
2. Just before a device gets its new image, remove its files of the saves after the kept one.
3. Remove those of the saves before it too, if it misses no shard and has no unprotected stripe, or
   else once the device turns out to be full. If any is marked as done, first mark the kept save as
   done on every device.

To load:
1. Open every image that you find. Pass over a device or a file that can't be read, but fail if you
   run out of time or of open files, since that's no fault of the device. Keep the save that opens
   if any of its files is marked as done and none says that it was dropped, if it has no
   `missing_shards`, or if no older image was set aside.
2. Otherwise it may have been interrupted, so load the older images too, by these same steps. Keep
   the newer save only if it has no lost stripes, and misses no more shards than the older.
3. There's one exception. If no file at all is marked as done, and the older save misses two or more
   shards, keep the one that misses fewer, or the newer if they tie.

To compare the saves, open each from just its own images. Then loading's time and memory grow only
in step with the files.

### Its limits
- **When more than one device has failed,** both saves may have lost entries, and the files can't
  show which ones you'd miss more. Loading's step 2 is still the rule, so you get the older. You
  lose the changes in the unfinished save, even if more of it could be read, and your next save
  removes it.
- **Only the numbers put saves in order.** A save that's made with none of the previous save's
  devices there can get the same number or a lower one. So empty those devices before they come
  back, or loading may give the old save, or fail with `:conflict`.
- **Files that were stored without marks** still load, and outlast a power cut with one dead device.
  But until a save has finished by these steps, nothing says which of them were finished. So an old
  save on a device that was away wins if it misses fewer shards, and can if both miss one.
- **A full device in an outage** gives up the last finished save for an unfinished one that loads in
  its place. If another device dies before a save finishes, that can cost entries which the finished
  save had, even if the first has come back. Until a device is full, it keeps both.
- **The first save** has none to fall back on, so make it while the map is empty if that matters.
- **A stray file named 9223372036854775807** ends the program at the next save, since no save number
  is higher.
- **A map that has more shards than `device_count`** is saved if their folders are there, but only
  the listed devices' images are then loaded. The other shards count as lost.

### Moving to more devices or to fewer
Load the map, copy it, and save the copy under the same name by the steps above, as in
`save(load().map.copy_onto(6))`. From then on, use the copy. Until that save has finished, have the
program look at every device, old and new, so set its `device_count` to the larger number. After a
power cut you load the map in one shape or the other, and can just start again.

To move to more devices, first add the new ones, empty. Each of the copy's shards needs one that
works.

To move to fewer, number those that you're giving up last, since the copy goes on the first devices.
Loading doesn't mind which device an image is on. Take them away and lower `device_count` only once
the save has finished, since until then they may hold entries that you need.

## Costs
A parity record is at most a quarter longer than its stripe's shortest entry, so an entry with no
others of similar length is in effect copied. That matters most in a small map. For values of up to
1 MB on nine shards, parity added 59% to 20 of them, and 13% to 1,000. A removal moves up to one
entry to fill the gap, and `rebuild` merges what an outage left thin.

There's also bookkeeping for each entry: about 120 bytes on five shards, 150 on three and 200 on
two. On five shards, a million 16-byte keys with 1,000-byte values took 1.4 GB, where two plain Maps
took 2.2 GB. With 100-byte values it was 0.27 GB against 0.39 GB. On two shards, or with a
`max_width` of 1, every entry is copied, and the map is larger than two plain Maps.

With those 100-byte values, a call or a rebuild step took up to three microseconds on average. A
write looks at every shard, so on 10,000 shards it took 20 to 40. `mark_lost`, `lost_stripes` and
`usage` look at every stripe.

`copy_onto` writes every entry once, and needs room for both maps. A million of those entries took
0.7 seconds to copy onto six shards, and 23 onto 10,000. A shard takes 9 bytes even when it's empty,
which is why a copy has at most a million. `ParityMap.new` has no such limit, and billions of shards
can use up the memory, which ends the program. So check a count that comes from outside.

A program that imports the package proves some of it again, which adds one or two minutes to its
first release.

### The images' size
An image has its shard's pieces, about 100 bytes of its own, and all of the map's bookkeeping, so
that even one image alone knows what's lost. That's 11 to 17 bytes for each entry of the map, *on
every shard*, and up to 3 more for a key that shares its fingerprint. With 100,000 entries and
16-byte keys, the images together took this many times the keys and values:

| Shards | 10-byte values | 100-byte | 1,000-byte | Two plain copies are cheaper for entries below about |
|-:|-:|-:|-:|-|
| 2 | 3.22 | 2.27 | 2.03 | any size |
| 3 | 3.04 | 1.85 | 1.54 | 80 bytes |
| 5 | 3.57 | 1.77 | 1.31 | 80 bytes |
| 9 | 5.11 | 2.02 | 1.24 | 120 bytes |
| 20 | 9.97 | 3.11 | 1.37 | 260 bytes |
| 100 | 46.92 | 11.39 | 2.40 | 1,500 bytes |

Two copies are also cheaper with a `max_width` of 1, and for a map of just a few entries. Five
shards that were rebuilt without a lost one cost what four do, which is 1.39 for 1,000-byte values.

On five shards, a million entries with 100-byte values made 206 MB of images. Saving them took 0.6
seconds and 46 MB of spare memory, and opening four of them took 0.6 seconds. Opening needs room for
the images and the map together.
