# Notes

## Open questions about the spec
- **Where do the shards live?** The spec doesn't mention disks or a network, so they're all in the
  memory of the program that holds the map. Marking one as lost erases every byte that's on it.
- **Can the map's own bookkeeping be lost?** It's taken to survive. It holds each piece's shard and
  sizes, and a 64-bit fingerprint of each key, but no bytes of any key or value.
- **May a caller write off a loss?** The spec says that a possibly lost key is *never* called
  absent, so there's no call that forgets an unrecoverable stripe, and `each` fails even after every
  lost key has been put again. To be rid of one, copy the readable entries to a new map.
- **Should a rebuild even out the shards?** The spec doesn't ask for it, so full stripes stay where
  they are. If a shard is replaced only after the rebuild, and the stripes are already as wide as
  `max_width`, it stays empty until there are new writes.

## Rules that must always hold
1. No stripe has two pieces on one shard.
2. If I lose any one shard, I can still read every key and value, byte for byte.
3. Whatever is lost, a read never gives me a wrong, stale or removed value.
4. A key that may have been lost is never called absent, and I'm told of every stripe that can't be
   recovered.
5. Once a rebuild has finished, everything that I can read survives the loss of another shard.
6. A call that fails changes nothing.
7. Parity costs me far less than a second copy: a stripe's entries are of similar length, and thin
   stripes don't pile up.
8. No piece is on a shard that's marked as lost.
9. A rebuild that I leave to run finishes, as long as two shards are live.
10. No call on a map panics, whatever I pass it, since that would cost me every shard at once.

## Other rules that a user would notice
- A key is possibly lost if it can't be read and has the fingerprint of an entry that was lost for
  good. Other missing keys are still called absent.
- A lost key can be put again, and then reads normally. Its stripe is still reported, `each` still
  fails, and if the key is then removed, it goes back to being possibly lost.
- An unrecoverable stripe keeps its number. Its surviving entries stay readable, and a rebuild moves
  them to other stripes.
- An entry's length is its key's plus its value's. Lengths are similar if they agree in their top
  three bits and their number of bits. After a rebuild, each such class has at most one thin stripe.
- A new piece goes on the live shard that has the fewest bytes and no piece of its stripe.
- Marking a lost shard as lost, or a live one as replaced, does nothing.
- Keys and values may be empty, and have no limit on their size.
