# Notes

## Rules that must always hold
1. No stripe has two pieces on one shard, and no piece is on a shard that's marked as lost.
2. If I lose any one shard of a protected map, I can still read every key and value, byte for byte.
   A new map is protected, and so are a copy and a map whose rebuild has finished.
3. Whatever is lost, a read never gives me a wrong, stale or removed value. A key that may have been
   lost is never called absent, and I'm told of every stripe that can't be recovered.
4. A rebuild that I leave to run finishes, as long as two shards are live.
5. Parity costs me far less than a second copy: a stripe's entries are of similar length, and thin
   stripes don't pile up.
6. A call that fails changes nothing, and making a copy never changes the original.
7. No call on a map panics, whatever I pass it, since that would cost me every shard at once. Nor do
   any bytes make opening panic.
8. If the map was protected when I saved it, all of its images but any one give back every key and
   value that I could read, byte for byte.
9. Whatever mix of missing, damaged, older and foreign images I give, I get a refusal or the map of
   one save. It never gives a value which that save didn't hold, or calls one of its keys absent.
   (That takes the map's own hash, which opening can check only on the keys that can be read.)

The rest hold if I store saves as README.md says, as the saving program does.

10. If at most one device has died since I last finished saving a protected map, then no power cut
    costs me anything, however many there are. I load every entry of the last finished save, or
    every entry of a later one. That holds whatever order the devices are in, and while a save makes
    room. (A full device keeps just the save that loads, so a device that was away then counts as
    having died.)
11. What's left of an old save on a device that was away never takes the place of a later finished
    save that still has a sound image, whatever order the devices are in, and even while a save
    makes room. (That needn't hold for two saves that had no device in common, or for files that
    were stored without marks.)
12. Unless I accept the loss, a map that has lost entries is never saved over my earlier files.
13. If each device works and has room for two images, no number of power cuts stops my next save
    from finishing.

## Other rules that a user would notice

### The map
- Keys and values may be empty, and have no limit on their size.
- An entry's length is its key's plus its value's. Lengths are similar if they agree in their top
  three bits and their number of bits.
- The bookkeeping holds each piece's shard and sizes, and a 64-bit fingerprint of each key, but no
  bytes of any key or value.
- A lost key can be put again, and then reads normally. If it's then removed, it goes back to being
  possibly lost.
- A loss can't be written off, even by saving and opening. Even once every lost key has been put
  again, the stripe is still reported, and `each` and `copy_onto` still fail.
- A rebuild moves the surviving entries of an unrecoverable stripe to other stripes.
- A copy's stripes are numbered afresh.

### Images
- A save number is any Int. Images come in the order of their shards.
- A damaged image is called damaged whatever name or number it seems to have, and a foreign one is
  called foreign whatever its number is. A repeat of a winning image isn't set aside.
- Two states of a map are different if their images would be, so moving an entry or losing a shard
  makes a new state. Two states under a number that doesn't win are just older.
- An opened map may rebuild its stripes in another order than the saved one would have.
- On five live shards, the images of many entries with 16-byte keys take at most 1.35 times the keys
  and values if the values have 1,000 bytes, and less than twice if they have 100.

### The saving program
- A device that works and gets no image is left with an empty file that has the save's number.
  Loading sets an empty file aside as damaged.
- A save stores no image if it can tell at the start that a live shard will have no device. Its
  failure names that shard's folder. It never uses a device beyond the map's own shards, since that
  may be one that a move is giving up.
- A device that times out by itself, before any deadline of the caller's, is passed over as a dead
  one is.
- A save that finds files of more than one save needs the time and memory of a load too. If none of
  them opens, it removes no numbered file until it has finished.
