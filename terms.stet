// The terms that paritymap.stet's claims are written in, and what follows from them. None of this
// is compiled.

part of paritymap

// The last value that was put under a key and not removed, even if it has since been lost.
pub spec fn ParityMap.stored(self, key: [u8]) -> List<u8>? { @contents.get(key) }

// Whether the key's entry is on a live shard, or can be worked out from its stripe.
pub spec fn ParityMap.is_readable(self, key: [u8]) -> Bool {
  @homes.get(key) is some(id) and @stripes.has(id) and @stripes[id].has_readable(key)
}

// Whether the key's entry is in a stripe that has all of its pieces.
pub spec fn ParityMap.protects(self, key: [u8]) -> Bool {
  @homes.get(key) is some(id)
    and @stripes.has(id)
    and @stripes[id].has_readable(key)
    and @stripes[id].is_whole()
}

// Whether the key could still be read if this shard were lost. It could if its own piece is on
// another shard, or its stripe would lack no other piece.
pub spec fn ParityMap.survives(self, key: [u8], shard: Size) -> Bool {
  @homes.get(key) is some(id) and @stripes.has(id) and @stripes[id].survives(key, shard)
}

// Whether a stripe has lost an entry for good that had the key's fingerprint.
pub spec fn ParityMap.may_have_lost(self, id: StripeId, key: [u8]) -> Bool {
  @stripes.get(id) is some(stripe) and stripe.has_lost(@hash(key))
}

// Whether the key can't be read, and may have been lost.
pub spec fn ParityMap.is_in_doubt(self, key: [u8]) -> Bool {
  not @is_readable(key) and any id: StripeId { @may_have_lost(id, key) }
}

// Whether no entry has been lost for good.
pub spec fn ParityMap.is_recoverable(self) -> Bool {
  every _, stripe in @stripes { not stripe.is_unrecoverable() }
}

// Whether every entry that can be read is in a stripe that has all of its pieces.
pub spec fn ParityMap.is_protected(self) -> Bool {
  every _, stripe in @stripes { not stripe.is_damaged() }
}

// Says for each shard whether it's marked as lost.
internal spec fn ParityMap.lost_flags(self) -> [Bool] { @tally.shards.is_lost }

// The same flags, by the name that importers' claims use. `Opened.lost_shards` isn't like this: it
// lists the shards' numbers.
pub spec fn ParityMap.lost_shards(self) -> [Bool] { @lost_flags() }

pub spec fn ParityMap.live_shards(self) -> Int { @lost_flags().count(is_lost => not is_lost) }

// The most entries that a stripe may have while every shard is live.
pub spec fn ParityMap.max_width(self) -> Int { @tally.max_width }

// Whether each class of lengths has at most one thin stripe. `thin_stripes_are_few` spells that
// out.
pub spec fn ParityMap.is_compact(self) -> Bool {
  every class: Size { @tally.thin.is_merged(class, @tally.width()) }
}

// No rebuild takes more steps than this, unless other calls change the map on the way.
pub spec fn ParityMap.work_left(self) -> Int {
  claim 0 <= result <= @max_width() * @size

  proof progress_is_bounded(@stripes.values(), @max_width())

  @max_width() * @size - @progress()
}

// Each step of a rebuild adds to this. It makes a stripe whole, or moves an entry to a whole stripe
// from one that's damaged or no fuller.
spec fn ParityMap.progress(self) -> Int { @stripes.values().sum(stripe => stripe.weight()) }

// Whether it's compact, except that one class may need an entry moved or added.
spec fn ParityMap.is_nearly_compact(self, changed: Size) -> Bool {
  @tally.thin.is_nearly_merged(changed, @tally.width()) and every class: Size {
    class == changed or @tally.thin.is_merged(class, @tally.width())
  }
}

spec fn ParityMap.can_read(self, member: MemberRef) -> Bool {
  @stripes.get(member.id) is some(stripe)
    and member.at < stripe.members.size
    and stripe.can_read(member.at)
}

spec fn ParityMap.has_key_at(self, member: MemberRef, key: [u8]) -> Bool {
  @stripes.get(member.id) is some(stripe)
    and member.at < stripe.members.size
    and stripe.can_read(member.at)
    and stripe.written[member.at].key() == key
    and stripe.has_readable(key)
    and stripe.holds(key, stripe.written[member.at].value())
}

// Whether a saved stripe can join the map, and leave all of the map's claims true.
spec fn ParityMap.can_adopt(self, id: StripeId, stripe: Stripe) -> Bool {
  id < @next_id
    and not @stripes.has(id)
    and 0 < stripe.members.size <= @max_width()
    and stripe.is_in_class(stripe.class())
    and (every entry: Entry {
      if stripe.has_entry(entry) { entry.fingerprint == @hash(entry.key()) }
    })
    and every key: List<u8> { not (stripe.has_readable(key) and @is_readable(key)) }
}

spec fn is_erased(before: Stripe, after: Stripe, shard: Size) -> Bool {
  not after.has_piece_on(shard)
    and (every key: List<u8> { after.has_readable(key) == before.survives(key, shard) })
    and (before.is_damaged()
      or (after.is_unrecoverable() == before.is_unrecoverable()
        and every key: List<u8> { after.has_readable(key) == before.has_readable(key) }))
}

spec fn loses_nothing(before: ParityMap, after: ParityMap) -> Bool {
  after.is_recoverable() == before.is_recoverable()
    and every key: List<u8> { after.is_readable(key) == before.is_readable(key) }
}

spec fn keeps_all(before: ParityMap, after: ParityMap) -> Bool {
  after.lost_flags() == before.lost_flags()
    and after.max_width() == before.max_width()
    and after.size == before.size
    and is_as_safe(before, after)
    and every key: List<u8> { keeps(before, after, key) }
}

spec fn keeps_others(before: ParityMap, after: ParityMap, changed: [u8]) -> Bool {
  after.lost_flags() == before.lost_flags()
    and after.max_width() == before.max_width()
    and is_as_safe(before, after)
    and every key: List<u8> { key == changed or keeps(before, after, key) }
}

spec fn keeps(before: ParityMap, after: ParityMap, key: [u8]) -> Bool {
  after.stored(key) == before.stored(key)
    and after.is_readable(key) == before.is_readable(key)
    and (after.protects(key) or not before.protects(key))
}

spec fn is_as_safe(before: ParityMap, after: ParityMap) -> Bool {
  (after.is_recoverable() or not before.is_recoverable())
    and (after.is_protected() or not before.is_protected())
}

// Whether it has the same shape, and is no more in need of a rebuild.
spec fn stays_sound(before: ParityMap, after: ParityMap) -> Bool {
  after.lost_flags() == before.lost_flags()
    and after.max_width() == before.max_width()
    and is_as_safe(before, after)
    and (after.is_compact() or not before.is_compact())
}

// A parity record is at most a quarter longer than any entry of its stripe.
pub proof fn parity_is_short(map: ParityMap) {
  claim every _, stripe in map.stripes {
    every member in stripe.members { 4 * stripe.parity_size() <= 5 * member.size }
  }
}

// In a compact map, no two whole stripes of one class both have room for another entry.
pub proof fn thin_stripes_are_few(map: ParityMap, a: StripeId, b: StripeId) {
  require map.is_compact(), a != b, map.stripes.has(a), map.stripes.has(b)

  spec first = map.stripes[a]
  spec second = map.stripes[b]
  claim if first.is_whole() and second.is_whole() and first.class() == second.class() {
    max(first.members.size, second.members.size) >= min(map.max_width(), map.live_shards() - 1)
  }

  prove map.tally.thin.is_merged(first.class(), map.tally.width())
  prove not (map.tally.thin.is_thin(listing_of(a, first), first.class(), map.tally.width())
    and map.tally.thin.is_thin(listing_of(b, second), first.class(), map.tally.width()))
}

proof fn progress_is_bounded(stripes: [Stripe], max_width: Int) {
  require every stripe in stripes { stripe.members.size <= max_width }
  claim 0
    <= stripes.sum(stripe => stripe.weight())
    <= max_width * stripes.sum(stripe => stripe.readable_members())

  if stripes.last() is some(last) {
    progress_is_bounded(stripes[..stripes.size - 1], max_width)
    prove last.weight() <= max_width * last.readable_members()
  }
}
