# Reviews

## 2027-01-09, at e70d624
One bug, in README.md's program. I found none in the package itself.

### What I tried
- 20,000 random runs of 600 calls from a caller, against a plain map. They had up to 200 shards,
  empty and all-zero keys and values, four hashes (one of them constant), 232,000 copies, and
  355,000 openings of shuffled and cut images with extreme save numbers. No answer was wrong.
- Times for 500,000 entries, 50 MB values, stripes of 299 entries, and a hash whose low bits are all
  zero. No stage took 2 seconds. A hash with only three values is quadratic, as in any map.
- README.md's program on real files: moves from 4 to 6 to 2 devices with dead ones, killed and
  failing saves, cut files, linked folders, foreign files, and two programs at once.
- The project's random histories of power cuts and moves, on seven devices. They passed.

### Bugs
**1. Loading takes gigabytes after many unfinished saves.** README.md's `load` (demo/files.stet)
needs time and memory that grow with the square of their number.

- **Input A:** with README.md's program, save 100,000 entries with 16-byte keys and 100-byte values
  on four devices. Save them 40 more times, and kill the program each time once shard 1's image is
  stored. No device fails. Then call `load()`.
- **Input B:** save 1,000 such entries, and remove shards/3. Call `save(map)` 400 times and catch
  each failure, as a program that saves every minute would in a night before anyone marks the shard
  as lost. Then call `load()`.
- **The right answer:** the map, in a second or so, and in about the memory that the files and a map
  or two take. README.md says that "no number of power cuts costs you anything", and NOTES.md's rule
  14 says "however many there are". Reading the same files and giving them all to `ParityMap.open`
  took 0.5 s and 436 MB for A, and 0.1 s and 60 MB for B.
- **What it did:** it gave the right map, at the costs below. A small device hasn't the memory, so
  it couldn't load its map, or go on to make the save that clears the files away.

| Input | Unfinished saves | Files | Time | Peak memory |
|-|-:|-:|-:|-:|
| A | 0 | 20 MB | 0.1 s | 49 MB |
| A | 10 | 118 MB | 1.9 s | 1.0 GB |
| A | 40 | 411 MB | 11 to 18 s | 9.7 GB |
| B | 100 | 16 MB | 1.5 s | 0.8 GB |
| B | 200 | 31 MB | 6.3 s | 3.0 GB |
| B | 400 | 62 MB | 22 s | 11.9 GB |

### For the owner to decide
I saw each of these. README.md doesn't warn of the first three, which are about its program.

1. **May two programs use the folders at once?** In one of 300 trials with two saves at once, one
   reported success, and loading then failed with `:conflict`. Of 500 loads during another
   program's saves, 10 gave just 334 of 1,000 entries and called the rest lost.
2. **Should a save remove files that aren't this map's?** Saving a map named "fish" in the folders
   of "birds" removed every image of "birds", and a text file named 2024.
3. **Should a save give up entries whose devices may come back?** With two of four devices unplugged,
   `save(load().map)` succeeded. With both back and sound, 400 of 1,200 entries loaded.

README.md or NOTES.md names the rest.

4. **Should a save refuse a map that has more shards than `shard_count`?** With that left at 4,
   `save(load().map.copy_onto(6))` succeeded, and 720 of 1,200 entries then loaded. Replacing the
   lost shards and saving, as `main` does, made the loss permanent, though no device had failed.
   Lowering the count too early hid entries too, but the copy was then refused.
5. **Should `copy_onto` refuse a count that can't fit in memory?** `copy_onto(1 << 40)` ends the
   program, and takes the original with it. So does a panic from `ParityMap.new(1)`.
6. **Should a map whose lost keys have all been put again be copied?** It's refused for good, with
   `Incomplete`, so the call can't move it to new devices.
7. **Should opening notice every wrong hash?** An image with no readable key opened under another
   hash, and the map called a lost key absent.
8. **Should loading say when it may have gone back to an old save?** It gave old values as current
   for two saves with no device in common, for files without marks, and when every image of a newer
   save was cut short, though their names were marked as done.
9. **Should loading prefer the older save when more has failed?** With two dead devices it gave the
   older save, with 400 of 1,200 entries, as README.md says. An unfinished first save gave none.

## 2027-01-09, at f895b71
Three bugs, all in README.md's program and its steps for saving. Each can lose entries for good. I
found none in the package itself. The code hasn't changed since the review above, so its bug and its
questions still stand.

### What I tried
- README.md's program on real files, with devices that fill up, devices in another order, a
  deadline, few file descriptors, and odd names in the folders. A device's size was simulated, by
  failing a write with ENOSPC if its folder would pass that size.
- 1,664 runs of `save(load().map)`, with and without a dead device, each with a kill or one EIO at a
  different system call. No kill cost an entry, and nor did an error in the save. For errors in the
  load, see question 1.
- 300,000 rebuilds of random maps on up to 16 shards. The worst took 1.6 steps for each entry.
- Space after two million writes to a queue, after removing seven entries in eight, and with values
  that keep growing, on 3 to 20 shards. Parity stayed within two points of what full stripes need.
- A value of just over 2 GiB, read back through a loss, a save and an opening.
- slow/import.sh, and the release of another importer, with a hash that carries a salt, copies from
  several tasks at once, and a `visit` and a `store` that fail with the package's own failures.

### Bugs
Unless it says otherwise, the map has 1,200 entries with 16-byte keys and 100-byte values, and has
been saved on four devices by README.md's program. Each image is 61,179 bytes.

**1. One power cut stops all later saves on small devices, and README.md's step 3 then loses
entries.**

- **Input:** give each device room for 160,000 bytes, which is 2.6 images. Saving works, time after
  time. Kill one save once shard 1's image is stored. No device fails. Then load, and save.
- **The right answer:** the save finishes, and all 1,200 entries load. README.md says that "no
  number of power cuts costs you anything", as does NOTES.md's rule 14, and neither says how much
  room a device needs.
- **What it did:** every save failed with `"shards/0/6": the disk is full` or the like, though all
  1,200 entries still loaded. Step 3 says "If a device fails in this step or the last, mark its
  shard as lost and save again". Doing so for shard 0 made the save fail on shard 1, and doing so
  for that one let it succeed. Then 800 entries loaded, and the files that had the rest were gone.
- With the kill after shard 2's image, 400 were left. With room for five images, four kills did the
  same as one did above.

**2. With one dead device and the others in a new order, step 3 loses two thirds of the entries.**

- **Input:** remove shards/1, and rename shards/2 to shards/1 and shards/3 to shards/2, as happens
  when drives are numbered in the order they're found. Load, which gives all 1,200 entries and
  `lost_shards` of [1]. Save during the outage, by README.md's steps.
- **The right answer:** all 1,200 entries still load, since only one device has died. README.md says
  that "Loading doesn't mind which device an image is on", and that its steps hold "even during an
  outage". It also tells users to renumber their devices before a move.
- **What it did:** the save failed with `"shards/3/2": no such file or folder`. After
  `mark_lost(3)`, as step 3 says, it succeeded. Then 400 entries loaded, and the earlier files were
  gone.
- Renaming just shards/3 to shards/1, so that the dead device is last, did the same. Saving
  `copy_onto(3)` in place of the loaded map kept every entry.

**3. A load that runs out of time succeeds, and calls sound devices lost.**

- **Input:** save 100,000 entries with 1,000-byte values. With every device sound, call `opened =
  tasks.limit_waits(8ms, () => load())`, and then `save(opened.map)`. Any deadline that passes after
  the first file is read and before the third is will do.
- **The right answer:** the whole map, or a failure. No device failed, and the caller only asked to
  stop waiting.
- **What it did:** it logged "passing over an image" twice, and returned a map of 33,334 entries
  with `lost_shards` of [2, 3]. The save succeeded, and a load with no deadline then gave those
  33,334. With 4 ms, one entry was left.

### For the owner to decide
1. **Should one passing read error count as a dead device?** This is question 3 above, but nothing
   has to be unplugged. With one device dead, a single EIO while `load` listed or read another made
   `save(load().map)` succeed and leave 400 or 800 of 1,200 entries. With none dead, it left a sound
   device without an image.
2. **Should a stray file's name be able to stop every save?** With a file named 9223372036854775807
   in a shard's folder, `save` ended the program with an overflow. The saved map still loaded.
