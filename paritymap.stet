// A map of byte keys and values that survives the loss of any one of its shards.
//
// Entries of similar length are gathered into stripes. Each member of a stripe is on a different
// shard, and their exclusive-or is on yet another.

pub module

part copying, opening, saving, terms

// A panic would cost the caller every shard at once.
must only panic explicitly

import cursor
import sha256
import siphash
import sorted
import ./bookkeeping
import ./choice
import ./image
import ./count { add_to_count }
import ./index { Index }
import ./stripe { Entry, Stripe, StripeId, length_class }
import ./tally { Tally, listing_of }
import ./thin { Listing }

// An entry and its parity need a shard each.
pub type ShardCount = Size where it >= 2

// The most entries that share one parity record.
pub type Width = Size where it >= 1

const default_width = 8

// The key isn't among the entries that can be read, but it may have been in this stripe, which
// can't be recovered.
pub data PossiblyLost { stripe: Size }

PossiblyLost is Shown {
  fn text(self) -> Text { "the key may have been lost with stripe {@stripe}" }
}

// This many stripes have lost entries for good, so whatever needs every entry, as a listing or a
// copy does, would leave those out.
pub data Incomplete { lost_stripes: Size }

Incomplete is Shown {
  fn text(self) -> Text {
    "{@lost_stripes.with_noun("stripe", "stripes")} can't be recovered"
  }
}

pub data TooFewShards {}

TooFewShards is Shown {
  fn text(self) -> Text { "an entry and its parity need two shards that aren't lost" }
}

pub data NoSuchShard { shard: Int }

NoSuchShard is Shown {
  fn text(self) -> Text { "the map has no shard {@shard}" }
}

// A stripe that can't be recovered. It lost one entry on each of these shards.
pub data LostStripe { stripe: Size, shards: List<Size> }

pub data Usage { stripes: Size, entry_bytes: Size, parity_bytes: Size, bytes_by_shard: List<Size> }

pub type ParityMap {
  pub readonly size: Size,  // The number of entries that can be read.
  hash: fn([u8]) -> u64,
  stripes: Map<StripeId, Stripe>,
  next_id: StripeId,
  index: Index,
  tally: Tally,
  // These two are only for the proofs, and are never stored. They're what a plain map would hold
  // after the same calls, and the stripe that each of its entries was last put in.
  contents: ProofOnly<SpecMap<List<u8>, List<u8>>>,
  homes: ProofOnly<SpecMap<List<u8>, StripeId>>,
}
  claim every id, _ in @stripes { id < @next_id }
  // A stripe is never empty or too wide, and its entries are of similar length.
  claim every _, stripe in @stripes {
    0 < stripe.members.size <= @tally.max_width and stripe.is_in_class(stripe.class())
  }
  claim every id: StripeId { identical(@tally.counted.get(id), @stripes.get(id)) }
  // The running totals are right.
  claim @size == @stripes.values().sum(stripe => stripe.readable_members())
  claim every shard, bytes in @tally.shards.bytes {
    bytes == @stripes.values().sum(stripe => stripe.bytes_on(shard))
  }
  claim @tally.shards.bytes.sum()
    == @stripes.values().sum(stripe => stripe.member_bytes() + stripe.parity_size())
  claim @tally.damaged.size == @stripes.values().count(stripe => stripe.is_damaged())
  // No piece is on a shard that's marked as lost.
  claim every _, stripe in @stripes { stripe.avoids(@tally.shards.is_lost) }
  // The index leads to every entry, even a lost one, and to nothing else. The key of one that was
  // lost for good before the map was opened isn't known, so its fingerprint is taken as saved.
  claim every _, stripe in @stripes {
    every entry: Entry {
      if stripe.has_entry(entry) { entry.fingerprint == @hash(entry.key()) }
    }
  }
  claim every id: StripeId {
    every fingerprint: u64 {
      @index.count(fingerprint, id)
        == if @stripes.get(id) is some(stripe) { stripe.count_with(fingerprint) } else { 0 }
    }
  }
  // Every entry that can be read is current, and every current entry is in a stripe.
  claim every id, stripe in @stripes {
    every key: List<u8> {
      if stripe.has_readable(key) { @homes.get(key) == id }
    }
  }
  claim every _, stripe in @stripes {
    every key: List<u8> {
      every value: List<u8> {
        if stripe.holds(key, value) { @contents.get(key) == value }
      }
    }
  }
  claim every key: List<u8> {
    if @contents.has(key) {
      @homes.get(key) is some(id) and @stripes.has(id) and @stripes[id].has_written(key)
    }
  }

// Picks out one member, by its stripe and its position there.
data MemberRef { id: StripeId, at: Size }

type Lookup = found(MemberRef) | absent | possibly_lost(StripeId)

// A wider stripe spends less on parity, but is slower to recover and likelier to be hit by two
// losses. A stripe never has more than `shard_count - 1` entries, whatever `max_width` is.
//
// `hash` makes the fingerprint of a key. Keys that share one are slower to find, and if one of them
// is lost for good, none of the others is called absent.
pub fn ParityMap.new(
  shard_count: ShardCount,
  max_width: Width = default_width,
  take hash: fn([u8]) -> u64 = default_hash,
) -> ParityMap {
  claim every key: List<u8> { result.stored(key) is none }
  claim result.is_protected() and result.is_recoverable() and result.is_compact()
  claim result.size == 0 and result.max_width() == min(max_width, shard_count - 1)
  claim result.lost_flags().size == shard_count and not result.lost_flags().has(true)
  claim never panics

  ParityMap {
    size: 0,
    hash,
    stripes: Map(),
    next_id: 0,
    index: Index.new(),
    tally: Tally.new(shard_count, min(max_width, shard_count - 1)),
    contents: proof_only(SpecMap<List<u8>, List<u8>>()),
    homes: proof_only(SpecMap<List<u8>, StripeId>()),
  }
}

fn default_hash(key: [u8]) -> u64 { siphash.siphash13([0; 16], 0, key) }

// Returns a copy of the key's value, which is recovered from its stripe if its shard was lost.
// It returns none only if the key is certain to be absent.
pub fn ParityMap.get(self, key: [u8]) -> List<u8>? fails PossiblyLost {
  claim if succeeds { result == @stored(key) }
  claim if @is_readable(key) or @is_recoverable() { succeeds }
  claim fails == @is_in_doubt(key)
  claim if fails PossiblyLost { stripe } { @may_have_lost(stripe, key) }
  claim never panics

  @value_at(try @locate(key))
}

// Stores a value, in place of any that the key had, even one that was lost. The new entry goes in
// a stripe that has all of its pieces, so it's protected at once.
pub fn ParityMap.put(edit self, key: [u8], value: [u8]) fails TooFewShards {
  claim fails == ((old self).live_shards() < 2)
  claim if succeeds {
    @stored(key) == value
      and @is_readable(key)
      and @protects(key)
      and @size == old @size + Int(not (old self).is_readable(key))
  } else {
    identical(self, old self)
  }

  claim keeps_others(old self, self, key)
  claim if (old self).is_protected() and (old self).is_compact() { @is_compact() }
  claim never panics except [add_to_count, sorted.SortedMap.count_one_more]

  if @tally.width() == 0 { fail TooFewShards {} }

  fingerprint = @hash(key)
  replaced = if @find(key, fingerprint) is :found(member) { some(@detach(member)) } else { none }
  @attach(Entry.of(fingerprint, key, value))
  if replaced is some(entry) { @fill_gap_left_by(entry) }
}

// Removes a key, and says whether it was there.
pub fn ParityMap.remove(edit self, key: [u8]) -> Bool fails PossiblyLost {
  claim if succeeds {
    result == ((old self).stored(key) is not none)
      and @stored(key) is none
      and @size == old @size - Int(result)
  } else {
    identical(self, old self)
  }

  claim if (old self).is_readable(key) or (old self).is_recoverable() { succeeds }
  claim fails == (old self).is_in_doubt(key)
  claim if fails PossiblyLost { stripe } { @may_have_lost(stripe, key) }
  claim keeps_others(old self, self, key)
  claim if (old self).is_protected() and (old self).is_compact() { @is_compact() }
  claim never panics except [add_to_count, sorted.SortedMap.count_one_more]

  member = @locate(key) else return false
  @fill_gap_left_by(@detach(member))
  true
}

// Calls `visit` with each key and value, in no particular order. If any entry has been lost for
// good, it fails before the first call, so that a partial listing isn't taken for a whole one.
pub fn ParityMap.each<E>(self, visit: fn([u8], [u8]) fails E) fails Incomplete | E {
  claim before hand_over(key, value, _) { @is_recoverable() and @stored(key) == value } except [
    visit,
  ]
  claim before hand_over(key, _, _) { hand_over(key) never called } except [visit]
  claim if succeeds { hand_over.calls.size == @size } except [visit]
  claim if succeeds {
    every key: List<u8> {
      if @stored(key) is not none { hand_over(key) called }
    }
  } except [visit]

  claim (fails Incomplete(_)) == not @is_recoverable()
  claim if fails Incomplete { lost_stripes } {
    lost_stripes == @stripes.values().count(stripe => stripe.is_unrecoverable())
  }

  @check_complete()
  @each_readable(visit)
}

// The same, but it passes over the entries that have been lost for good.
pub fn ParityMap.each_readable<E>(self, visit: fn([u8], [u8]) fails E) fails E {
  claim before hand_over(key, value, _) { @is_readable(key) and @stored(key) == value } except [
    visit,
  ]
  claim before hand_over(key, _, _) { hand_over(key) never called } except [visit]
  claim if succeeds { hand_over.calls.size == @size } except [visit]
  claim if succeeds {
    every key: List<u8> {
      if @is_readable(key) { hand_over(key) called }
    }
  } except [visit]

  for _, stripe in @stripes {
    invariant every key: List<u8> {
      if hand_over(key) called { @homes.get(key) is some(home) and not _rest.has(home) }
    }

    invariant hand_over.calls.size + _rest.entry_list().sum(left => left.value.readable_members())
      == @size
    invariant every other, done in @stripes {
      _rest.has(other) or every key: List<u8> {
        if done.has_readable(key) { hand_over(key) called }
      }
    }

    hand_over_stripe(stripe, visit)
  }
}

fn hand_over_stripe<E>(stripe: Stripe, visit: fn([u8], [u8]) fails E) fails E {
  claim before hand_over(key, value, _) {
    stripe.holds(key, value) and hand_over(key) never called
  } except [visit]

  claim if succeeds { hand_over.calls.size == stripe.readable_members() } except [visit]
  claim if succeeds {
    every key: List<u8> { (hand_over(key) called) == stripe.has_readable(key) }
  } except [visit]

  for at in 0..stripe.members.size {
    invariant hand_over.calls.size
      == stripe.members[..at].count(member => not member.is_lost() or stripe.has_parity())
    invariant every key: List<u8> {
      (hand_over(key) called)
        == any i in 0..at { stripe.can_read(i) and stripe.written[i].key() == key }
    }

    if stripe.can_read(at) { hand_over(stripe.key(at), stripe.value(at), visit) }
  }
}

// A claim can't name the calls of a closure, so it names the calls of this.
fn hand_over<E>(key: [u8], value: [u8], visit: fn([u8], [u8]) fails E) fails E { visit(key, value) }

// Erases everything on a shard, and stops using it until `mark_replaced`. Shards are numbered
// from 0. It looks at every stripe.
pub fn ParityMap.mark_lost(edit self, shard: Int) fails NoSuchShard {
  claim fails == not 0 <= shard < (old self).lost_flags().size
  claim if succeeds {
    @lost_flags() == (old self).lost_flags().with_item_at(shard, true)
      and every _, stripe in @stripes { not stripe.has_piece_on(shard) }
  } else {
    identical(self, old self)
  }

  claim every key: List<u8> { @stored(key) == (old self).stored(key) }
  claim if (old self).is_protected() { loses_nothing(old self, self) }
  claim if succeeds {
    every key: List<u8> { @is_readable(key) == (old self).survives(key, shard) }
  }

  claim @max_width() == (old self).max_width()
  claim never panics except [add_to_count, sorted.SortedMap.count_one_more]

  @check_shard(shard)
  ids = @stripes.keys()
  for done, id in ids {
    invariant every other: StripeId { @stripes.has(other) == (old @stripes).has(other) }
    invariant every other, stripe in @stripes {
      if ids[..done].has(other) {
        is_erased((old @stripes)[other], stripe, shard)
      } else {
        identical(stripe, (old @stripes)[other])
      }
    }

    @erase(id, shard)
  }

  @tally.set_lost(shard, true)
}

// Says that an empty shard has taken the place of a lost one. It does nothing to a shard that isn't
// lost.
pub fn ParityMap.mark_replaced(edit self, shard: Int) fails NoSuchShard {
  claim fails == not 0 <= shard < (old self).lost_flags().size
  claim if succeeds {
    @lost_flags() == (old self).lost_flags().with_item_at(shard, false)
  } else {
    identical(self, old self)
  }

  claim is_as_safe(old self, self) and every key: List<u8> { keeps(old self, self, key) }
  claim @size == old @size and @max_width() == (old self).max_width()
  claim never panics

  @check_shard(shard)
  @tally.set_lost(shard, false)
}

// Says whether a shard is marked as lost. One that the map doesn't have isn't.
pub fn ParityMap.is_lost(self, shard: Int) -> Bool {
  claim result == (0 <= shard < @lost_flags().size and @lost_flags()[shard])
  claim never panics

  @tally.shards.is_lost.get(shard) == true
}

// Does up to `max_steps` steps of work, and says whether the rebuild has finished. A step restores
// one piece or moves one entry. Protection comes first, and then merging thin stripes. With a
// `max_steps` of 0 or less it only says whether it has finished, so a loop has to give at least 1.
//
// It uses the shards that are live, so it needn't wait for a replacement. Other calls may come
// between its calls. It finishes even if some entries are lost for good: see `lost_stripes`.
pub fn ParityMap.rebuild(edit self, max_steps: Int) -> Bool fails TooFewShards {
  claim keeps_all(old self, self)
  claim if succeeds { result == (@is_protected() and @is_compact()) }
  claim fails == ((old self).live_shards() < 2 and not (old self).is_protected())
  claim if fails { identical(self, old self) }

  // It finishes, since each step leaves less to do.
  claim if succeeds and not result { @work_left() <= (old self).work_left() - max_steps }
  claim terminates

  // Until the map is protected, no step goes to merging.
  claim if succeeds and not @is_protected() { ParityMap.repair.calls.size >= max_steps }

  // An entry is moved by detaching it, and a piece is restored by its stripe.
  claim ParityMap.detach.calls.size + Stripe.restore.calls.size <= max(max_steps, 0)
  claim never panics except [add_to_count, sorted.SortedMap.count_one_more]

  if @tally.width() == 0 and @unprotected_stripes() > 0 { fail TooFewShards {} }

  for done in 0..max_steps {
    invariant keeps_all(old self, self)
    invariant @progress() >= (old self).progress() + done
    invariant ParityMap.detach.calls.size + Stripe.restore.calls.size <= done
    invariant @unprotected_stripes() == 0 or ParityMap.repair.calls.size >= done

    if @unprotected_stripes() > 0 {
      @repair(@tally.damaged.key_at(@tally.damaged.size - 1))
    } else if @tally.thin.any_to_empty(@tally.width()) is some(thinnest) {
      prove thinnest == listing_of(thinnest.id, @stripes[thinnest.id])
      @move(MemberRef { id: thinnest.id, at: 0 })
    } else {
      return true
    }
  }

  @unprotected_stripes() == 0 and @tally.thin.any_to_empty(@tally.width()) is none
}

// The number of stripes that another loss could cost an entry, until they're rebuilt.
pub fn ParityMap.unprotected_stripes(self) -> Size {
  claim result == @stripes.values().count(stripe => stripe.is_damaged())
  claim (result == 0) == @is_protected()

  @tally.damaged.size
}

// Lists the stripes that have lost entries for good. It looks at every stripe.
pub fn ParityMap.lost_stripes(self) -> List<LostStripe> {
  claim every id, stripe in @stripes {
    if stripe.is_unrecoverable() {
      any lost in result { lost.stripe == id }
    }
  }

  claim every lost in result {
    @stripes.get(lost.stripe) is some(stripe)
      and stripe.is_unrecoverable()
      and lost.shards
        == stripe.members.filter(member => member.is_lost()).map(member => member.shard)
  }

  claim result.size == @stripes.values().count(stripe => stripe.is_unrecoverable())

  // No key is lost without a report of the stripe that it was in.
  claim every key: List<u8> {
    if @stored(key) is not none and not @is_readable(key) {
      any lost in result { @homes.get(key) == lost.stripe }
    }
  }

  claim never panics

  var lost = List<LostStripe>()
  for id, stripe in @stripes {
    if stripe.is_unrecoverable() { lost.push(LostStripe { stripe: id, shards: stripe.gaps() }) }
  }

  lost
}

// Counts the bytes that the shards hold. It looks at every stripe.
pub fn ParityMap.usage(self) -> Usage {
  claim result.stripes == @stripes.size
  claim result.entry_bytes == @stripes.values().sum(stripe => stripe.member_bytes())
  claim result.parity_bytes == @stripes.values().sum(stripe => stripe.parity_size())
  claim result.bytes_by_shard.size == @lost_flags().size
  claim every shard, bytes in result.bytes_by_shard {
    bytes == @stripes.values().sum(stripe => stripe.bytes_on(shard))
  }

  claim never panics except [add_to_count]

  var parity_bytes: Size = 0, all_bytes: Size = 0
  for _, stripe in @stripes { add_to_count(edit parity_bytes, stripe.parity_size()) }
  prove parity_bytes == @stripes.values().sum(stripe => stripe.parity_size())
  bytes_by_shard = copy @tally.shards.bytes
  for done, bytes in bytes_by_shard {
    invariant all_bytes == bytes_by_shard[..done].sum()

    add_to_count(edit all_bytes, bytes)
  }

  prove all_bytes == @stripes.values().sum(stripe => stripe.member_bytes()) + parity_bytes
  entry_bytes = all_bytes - parity_bytes
  Usage { stripes: @stripes.size, entry_bytes, parity_bytes, bytes_by_shard }
}

fn ParityMap.check_shard(self, shard: Int) fails NoSuchShard {
  if not 0 <= shard < @tally.shards.count() { fail NoSuchShard { shard } }
}

fn ParityMap.check_complete(self) fails Incomplete {
  claim fails == not @is_recoverable()
  claim if fails Incomplete { lost_stripes } {
    lost_stripes == @stripes.values().count(stripe => stripe.is_unrecoverable())
  }

  lost_stripes = @lost_stripes().size
  if lost_stripes > 0 { fail Incomplete { lost_stripes } }
}

fn ParityMap.locate(self, key: [u8]) -> MemberRef? fails PossiblyLost {
  claim fails == @is_in_doubt(key)
  claim if fails PossiblyLost { stripe } { @may_have_lost(stripe, key) and not @is_recoverable() }
  claim if succeeds {
    if result is some(member) {
      @has_key_at(member, key) and @is_readable(key)
    } else {
      @stored(key) is none
    }
  }

  match @find(key, @hash(key)) {
    :found(member) => member
    :absent => none
    :possibly_lost(stripe) => fail PossiblyLost { stripe }
  }
}

// This is apart from `get` so that an importer's release can prove its guards (slow/import.sh).
fn ParityMap.value_at(self, member: MemberRef) -> List<u8> {
  proved require @can_read(member)

  @stripes[member.id].value(member.at)
}

// An entry that can be read wins over a lost one, since that's either another key's or older.
fn ParityMap.find(self, key: [u8], fingerprint: u64) -> Lookup {
  proved require fingerprint == @hash(key)
  claim match result {
    :found(member) => @has_key_at(member, key)
    :absent => @stored(key) is none and not @is_readable(key) and not @is_in_doubt(key)
    :possibly_lost(id) => not @is_readable(key) and @may_have_lost(id, key)
  }

  var otherwise = Lookup.absent
  ids = @index.stripes_with(fingerprint)
  prove every id, stripe in @stripes {
    if stripe.has_written(key) { ids.has(id) }
  } by {
    if stripe.written.first_where(entry => entry.is_known and entry.key() == key) is some(entry) {
      prove stripe.has_entry(entry)
      prove @index.count(fingerprint, id) > 0
    }
  }

  for done, id in ids {
    invariant otherwise is :absent
      or (otherwise is :possibly_lost(lost) and @may_have_lost(lost, key))
    invariant every seen in ids[..done] {
      otherwise is not :absent or not @may_have_lost(seen, key)
    }

    invariant every seen in ids[..done] {
      @stripes.has(seen)
        and not @stripes[seen].has_readable(key)
        and (otherwise is not :absent or not @stripes[seen].has_written(key))
    }

    stripe = @stripes[id]
    spec before = otherwise
    for at, member in stripe.members {
      invariant otherwise == before
        or (otherwise == :possibly_lost(id) and stripe.has_lost(fingerprint))
      invariant every i in 0..at {
        otherwise is not :absent
          or stripe.members[i].fingerprint != fingerprint
          or stripe.can_read(i)
      }

      invariant every i in 0..at {
        if stripe.written[i].is_known and stripe.written[i].key() == key {
          not stripe.can_read(i) and otherwise is not :absent
        }
      }

      if member.fingerprint != fingerprint { continue }
      if not stripe.can_read(at) {
        otherwise = :possibly_lost(id)
      } else if stripe.has_key_at(at, key) {
        return :found(MemberRef { id, at })
      }
    }
  }

  otherwise
}

// Puts an entry in the fullest stripe of its class that has room, or else in a new one.
fn ParityMap.attach(edit self, take entry: Entry) {
  proved require entry.fingerprint == @hash(entry.key()) and not @is_readable(entry.key())
  proved require entry.is_known and @live_shards() >= 2
  claim @stored((old entry).key()) == (old entry).value() and @protects((old entry).key())
  claim keeps_others(old self, self, (old entry).key())
  spec class = length_class((old entry).bytes.size)
  claim @size == old @size + 1 and @progress() > (old self).progress()
  claim every other: Listing {
    if (old @tally).thin.is_thin(other, class, @tally.width()) {
      @progress() > (old self).progress() + 2 * other.members
    }
  }

  claim if (old self).is_compact() or (old self).is_nearly_compact(class) { @is_compact() }
  claim every changed: Size {
    if (old self).is_nearly_compact(changed) { @is_nearly_compact(changed) }
  }

  prove every _, stripe in @stripes { not stripe.has_readable(entry.key()) }
  fullest = @tally.thin.fullest(length_class(entry.bytes.size), @tally.width())
  id = fullest?.id else @next_id
  if fullest is none {
    add_to_count(edit @next_id, 1)
    @stripes[id] = Stripe.new(@tally.shards.emptiest() else never)
  } else {
    @tally.remove(id, @stripes[id])
  }

  add_to_count(edit @size, 1)
  @contents = proof_only(@contents.with_entry(entry.key(), entry.value()))
  @homes = proof_only(@homes.with_entry(entry.key(), id))
  @index.add(entry.fingerprint, id)
  edit stripe = @stripes[id]
  shard = @tally.shards.emptiest_outside(stripe) else never
  stripe.add(shard, entry)
  @tally.add(id, stripe)

  // This step keeps the search short, for importers who have to prove it again.
  prove @stripes[id].weight()
    == 1 + if fullest is some(was) { (old @stripes)[id].weight() + 2 * was.members } else { 0 }
  proof thin.after_adding_one(
    old @tally.thin,
    @tally.thin,
    fullest else Listing { class, members: 0, id },
    @tally.width(),
  )
}

fn ParityMap.detach(edit self, member: MemberRef) -> Entry {
  proved require @can_read(member)
  claim result == (old @stripes)[member.id].written[member.at] and result.is_known
  claim (old self).is_readable(result.key()) and result.fingerprint == @hash(result.key())
  claim (old self).stored(result.key()) == result.value() and @stored(result.key()) is none
  claim not @is_readable(result.key()) and keeps_others(old self, self, result.key())
  spec was = listing_of(member.id, (old @stripes)[member.id])
  claim length_class(result.bytes.size) == was.class and @size == old @size - 1
  claim @progress()
    >= (old self).progress()
      - if (old @stripes)[member.id].is_whole() { 2 * was.members - 1 } else { 0 }
  claim every other: Listing {
    if other != was and (old @tally).thin.has(other) { @tally.thin.has(other) }
  }

  claim if (old self).is_protected()
      and ((old self).is_compact()
        or ((old self).is_nearly_compact(was.class)
          and (old @tally).thin.can_merge(was, @tally.width()))) {
    @is_nearly_compact(was.class)
  } by {
    thin.after_taking_one(old @tally.thin, @tally.thin, was, @tally.width())
  }

  prove @size >= @stripes[member.id].readable_members() >= 1
  edit stripe = @stripes[member.id]
  @tally.remove(member.id, stripe)
  entry = stripe.remove(member.at)
  if stripe.members.is_empty() {
    @stripes.swap_remove(member.id)
  } else {
    @tally.add(member.id, stripe)
  }

  // These steps keep the search short, for importers who have to prove it again.
  spec weight_left = if @stripes.get(member.id) is some(rest) { rest.weight() } else { 0 }
  prove weight_left
    >= (old @stripes)[member.id].weight()
      - if (old @stripes)[member.id].is_whole() { 2 * was.members - 1 } else { 0 }
  prove @stripes.values().sum(each => each.weight())
    == (old self).progress() - (old @stripes)[member.id].weight() + weight_left
  prove every fingerprint: u64 {
    (old @stripes)[member.id].count_with(fingerprint) - Int(fingerprint == entry.fingerprint)
      == if @stripes.get(member.id) is some(rest) { rest.count_with(fingerprint) } else { 0 }
  }

  @index.remove(entry.fingerprint, member.id)
  @size -= 1
  @contents = proof_only(@contents.without(entry.key()))
  entry
}

fn ParityMap.erase(edit self, id: StripeId, shard: Size) {
  proved require @stripes.has(id)
  claim identical(@contents, old @contents) and identical(@homes, old @homes)
  claim @lost_flags() == (old self).lost_flags()
  claim @stripes.has(id) and is_erased((old @stripes)[id], @stripes[id], shard)
  claim every other: StripeId {
    other == id or identical(@stripes.get(other), (old @stripes).get(other))
  }

  edit stripe = @stripes[id]
  if not stripe.has_piece_on(shard) { return }
  readable_before = stripe.readable_count()
  @tally.remove(id, stripe)
  stripe.erase(shard)
  @tally.add(id, stripe)
  @size -= readable_before - stripe.readable_count()
}

// Moving one entry for each that leaves is enough to keep each class down to one thin stripe.
fn ParityMap.fill_gap_left_by(edit self, entry: Entry) {
  claim keeps_all(old self, self)
  claim if (old self).is_protected()
      and (old self).is_nearly_compact(length_class(entry.bytes.size)) {
    @is_compact()
  }

  thinnest = @tally.thin.to_empty(length_class(entry.bytes.size), @tally.width()) else return
  @move(MemberRef { id: thinnest.id, at: 0 })
}

// Takes one step toward protecting a damaged stripe's entries.
fn ParityMap.repair(edit self, id: StripeId) {
  proved require @stripes.has(id) and @stripes[id].is_damaged() and @live_shards() >= 2
  claim keeps_all(old self, self) and @progress() > (old self).progress()
  claim ParityMap.detach.calls.size + Stripe.restore.calls.size <= 1

  edit stripe = @stripes[id]
  if stripe.is_unrecoverable() {
    // The survivors leave, and the stripe stays behind as the record of what was lost.
    @move(MemberRef { id, at: stripe.held_member() else never })
  } else if @tally.shards.emptiest_outside(stripe) is some(shard) {
    @tally.remove(id, stripe)
    stripe.restore(shard)
    @tally.add(id, stripe)
  } else {
    // It's on every live shard, so it has to get narrower. If the parity is what's lost, any
    // member will do, and the next step puts the parity on that member's shard.
    @move(MemberRef { id, at: stripe.lost_member() else 0 })
  }
}

fn ParityMap.move(edit self, member: MemberRef) {
  proved require @can_read(member) and @live_shards() >= 2
  claim keeps_all(old self, self)
  spec was = listing_of(member.id, (old @stripes)[member.id])
  claim if not (old @stripes)[member.id].is_whole()
      or (old @tally).thin.can_merge(was, @tally.width()) {
    @progress() > (old self).progress()
  }

  claim if (old self).is_protected()
      and (old self).is_nearly_compact(was.class)
      and (old @tally).thin.can_merge(was, @tally.width()) {
    @is_compact()
  }

  @attach(@detach(member))
}
