# Reviews

## 2027-01-09, at e70d624
One bug, in README.md's program. I found none in the package itself.

### What I tried
- 20,000 random runs of 600 calls from a caller, against a plain map. They had up to 200 shards,
  empty and all-zero keys and values, four hashes (one of them constant), 232,000 copies, and
  355,000 openings of shuffled and cut images with extreme save numbers. No answer was wrong.
- Times for 500,000 entries, 50 MB values, stripes of 299 entries, and a hash whose low bits are all
  zero. No stage took 2 seconds. A hash with only three values is quadratic, as in any map.
- README.md's program on real files: moves from 4 to 6 to 2 devices with dead ones, killed and
  failing saves, cut files, linked folders, foreign files, and two programs at once.
- The project's random histories of power cuts and moves, on seven devices. They passed.

### Bugs
**1. Loading takes gigabytes after many unfinished saves.** README.md's `load` (demo/files.stet)
needs time and memory that grow with the square of their number.

- **Input A:** with README.md's program, save 100,000 entries with 16-byte keys and 100-byte values
  on four devices. Save them 40 more times, and kill the program each time once shard 1's image is
  stored. No device fails. Then call `load()`.
- **Input B:** save 1,000 such entries, and remove shards/3. Call `save(map)` 400 times and catch
  each failure, as a program that saves every minute would in a night before anyone marks the shard
  as lost. Then call `load()`.
- **The right answer:** the map, in a second or so, and in about the memory that the files and a map
  or two take. README.md says that "no number of power cuts costs you anything", and NOTES.md's rule
  14 says "however many there are". Reading the same files and giving them all to `ParityMap.open`
  took 0.5 s and 436 MB for A, and 0.1 s and 60 MB for B.
- **What it did:** it gave the right map, at the costs below. A small device hasn't the memory, so
  it couldn't load its map, or go on to make the save that clears the files away.

| Input | Unfinished saves | Files | Time | Peak memory |
|-|-:|-:|-:|-:|
| A | 0 | 20 MB | 0.1 s | 49 MB |
| A | 10 | 118 MB | 1.9 s | 1.0 GB |
| A | 40 | 411 MB | 11 to 18 s | 9.7 GB |
| B | 100 | 16 MB | 1.5 s | 0.8 GB |
| B | 200 | 31 MB | 6.3 s | 3.0 GB |
| B | 400 | 62 MB | 22 s | 11.9 GB |

### For the owner to decide
I saw each of these. README.md doesn't warn of the first three, which are about its program.

1. **May two programs use the folders at once?** In one of 300 trials with two saves at once, one
   reported success, and loading then failed with `:conflict`. Of 500 loads during another
   program's saves, 10 gave just 334 of 1,000 entries and called the rest lost.
2. **Should a save remove files that aren't this map's?** Saving a map named "fish" in the folders
   of "birds" removed every image of "birds", and a text file named 2024.
3. **Should a save give up entries whose devices may come back?** With two of four devices unplugged,
   `save(load().map)` succeeded. With both back and sound, 400 of 1,200 entries loaded.

README.md or NOTES.md names the rest.

4. **Should a save refuse a map that has more shards than `shard_count`?** With that left at 4,
   `save(load().map.copy_onto(6))` succeeded, and 720 of 1,200 entries then loaded. Replacing the
   lost shards and saving, as `main` does, made the loss permanent, though no device had failed.
   Lowering the count too early hid entries too, but the copy was then refused.
5. **Should `copy_onto` refuse a count that can't fit in memory?** `copy_onto(1 << 40)` ends the
   program, and takes the original with it. So does a panic from `ParityMap.new(1)`.
6. **Should a map whose lost keys have all been put again be copied?** It's refused for good, with
   `Incomplete`, so the call can't move it to new devices.
7. **Should opening notice every wrong hash?** An image with no readable key opened under another
   hash, and the map called a lost key absent.
8. **Should loading say when it may have gone back to an old save?** It gave old values as current
   for two saves with no device in common, for files without marks, and when every image of a newer
   save was cut short, though their names were marked as done.
9. **Should loading prefer the older save when more has failed?** With two dead devices it gave the
   older save, with 400 of 1,200 entries, as README.md says. An unfinished first save gave none.
