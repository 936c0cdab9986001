# Notes

## Open questions about the spec
- **Which save should a full device keep in an outage?** An unfinished save can load in place of the
  last finished one, though it can't spare another device, and with room for two images only one of
  them can stay. It's taken to be the one that loads, so that a power cut doesn't take back what has
  been loaded. The price comes if a device then returns and another dies before a save finishes,
  which the finished save would have outlasted. Keeping both would stop every save in that outage.

## Rules that must always hold
1. No stripe has two pieces on one shard.
2. If I lose any one shard, I can still read every key and value, byte for byte.
3. Whatever is lost, a read never gives me a wrong, stale or removed value.
4. A key that may have been lost is never called absent, and I'm told of every stripe that can't be
   recovered.
5. Once a rebuild has finished, everything that I can read survives the loss of another shard.
6. A call that fails changes nothing.
7. Parity costs me far less than a second copy: a stripe's entries are of similar length, and thin
   stripes don't pile up.
8. No piece is on a shard that's marked as lost.
9. A rebuild that I leave to run finishes, as long as two shards are live.
10. No call on a map panics, whatever I pass it, since that would cost me every shard at once.
11. If the map was protected when I saved it, all of its images but any one give back every key and
    value that I could read, byte for byte.
12. Whatever mix of missing, damaged, older and foreign images I give, I get a refusal or the map of
    one save. It never gives a value which that save didn't hold, or calls one of its keys absent.
    (That takes the map's own hash, which opening can check only on the keys that can be read.)
13. No bytes make opening panic.
14. If I store saves as README.md says, and at most one device has died since I last finished saving
    a protected map, then no power cut costs me anything, however many there are. I load every entry
    of the last finished save, or every entry of a later one.
15. What's left of an old save on a device that was away never takes the place of a later finished
    save that still has a sound image. (That needn't hold for two saves that had no device in
    common, or for files that were stored without marks.)
16. Making a copy never changes the original.
17. A copy survives the loss of any one of its shards.
18. Unless I accept the loss, a map that has lost entries is never saved over my earlier files.
19. Rules 14 and 15 hold whatever order the devices are in, and while a save makes room. (On a full
    device, rule 14 counts one that was away as having died. See the question above.)
20. If each device works and has room for two images, no number of power cuts stops my next save
    from finishing.

## Other rules that a user would notice
- An open map is all in memory, and marking a shard as lost erases every byte that's on it. The
  bookkeeping holds each piece's shard and sizes, and a 64-bit fingerprint of each key, but no bytes
  of any key or value. Every image carries all of it.
- A key is possibly lost if it can't be read and has the fingerprint of an entry that was lost for
  good. Other missing keys are still called absent.
- A lost key can be put again, and then reads normally. Its stripe is still reported, `each` still
  fails, and if the key is then removed, it goes back to being possibly lost. A loss can't be
  written off, even by saving and opening, and `copy_onto` refuses the map even once every lost key
  has been put again. To be rid of one, put what `each_readable` gives in a new map.
- A copy has the original's keys, values and hash, and nothing else of it: its shards are all live,
  its width is 8 unless one is given, and its stripes are numbered afresh. If both the shape and the
  map would be refused, the failure is the shape's.
- An unrecoverable stripe keeps its number. Its surviving entries stay readable, and a rebuild moves
  them to other stripes.
- An entry's length is its key's plus its value's. Lengths are similar if they agree in their top
  three bits and their number of bits. After a rebuild, each such class has at most one thin stripe.
- A new piece goes on the live shard that has the fewest bytes and no piece of its stripe.
- A rebuild doesn't even out the shards: full stripes stay where they are.
- Marking a lost shard as lost, or a live one as replaced, does nothing.
- Keys and values may be empty, and have no limit on their size.
- A save number is any Int. Images come in the order of their shards.
- A damaged image is called damaged whatever name or number it seems to have, and a foreign one is
  called foreign whatever its number is. A repeat of a winning image isn't set aside.
- Two states of a map are different if their images would be, so moving an entry or losing a shard
  makes a new state. Two states under a number that doesn't win are just older.
- An opened map may rebuild its stripes in another order than the saved one would have.
- Winning images whose checksums are right, but which no map could have written, are refused as
  inconsistent. It takes forgery to make them.
- On five live shards, the images of many entries with 16-byte keys take at most 1.35 times the keys
  and values if the values have 1,000 bytes, and less than twice if they have 100.
- In README.md's program, a device that works and gets no image is left with an empty file that has
  the save's number. Loading sets an empty file aside as damaged.
- That program stores no image if it can tell at the start that a live shard will have no device.
  Its failure names that shard's folder. It never uses a device beyond the map's own shards, since
  that may be one that a move is giving up.
- In that program, a device that times out by itself, before any deadline of the caller's, is passed
  over as a dead one is.
- A save that finds files of more than one save loads them first, so it needs the time and memory of
  a load too. If none of them opens, it removes no numbered file until it has finished.
