// A stripe is a few entries and their parity record, each on a different shard. Those are its
// pieces, and any one of them can be worked out from the others.

part proofs/stripe

import ./parity { byte_at, xor_into }

pub type StripeId = Size

// No list is longer than this.
pub const max_entry_size = 1 << 48

// Entries share a stripe only if their sizes are in one class. A class is named by its smallest
// size, and there are four of them for each doubling.
pub fn length_class(size: Size) -> Size {
  claim result <= size and 4 * size <= 5 * result
  claim any shift in 0..55 { result >> shift < 8 and (result >> shift) << shift == result }

  dropped_bits = max(u64(size).bit_width() - 3, 0)
  (size >> dropped_bits) << dropped_bits
}

// A key followed by its value.
pub data Entry {
  fingerprint: u64,
  key_size: Size,
  bytes: List<u8>,
  // Only for the proofs. It's false if the entry was lost for good before its map was opened, so
  // that its bytes only stand in for the real ones.
  is_known: ProofOnly<Bool> = proof_only(true),
} where key_size <= bytes.size

pub fn Entry.of(fingerprint: u64, key: [u8], value: [u8]) -> Entry {
  claim result.fingerprint == fingerprint and result.is_known
  claim result.bytes[..result.key_size] == key and result.bytes[result.key_size..] == value

  var bytes = List<u8>()
  bytes.reserve_exact(key.size + value.size)
  bytes.extend(key)
  bytes.extend(value)
  Entry { fingerprint, key_size: key.size, bytes }
}

// An entry in a stripe. Only `bytes` is on the shard, and it's none once that has been lost.
pub type Member {
  pub readonly shard: Size,
  pub readonly fingerprint: u64,
  pub readonly key_size: Size,
  pub readonly size: Size,
  bytes: List<u8>?,
}
  claim @key_size <= @size <= max_entry_size
  claim if @bytes is some(bytes) { bytes.size == @size }

pub fn Member.new(
  shard: Size,
  fingerprint: u64,
  key_size: Size,
  size: Size,
  take bytes: List<u8>?,
) -> Member {
  proved require key_size <= size <= max_entry_size
  proved require if bytes is some(held) { held.size == size }

  Member { shard, fingerprint, key_size, size, bytes }
}

pub fn Member.is_lost(self) -> Bool { @bytes is none }

pub fn Member.is_on(self, shard: Size) -> Bool { @shard == shard and not @is_lost() }

// The parity is as long as the longest member. It's none if its shard was lost, and also once two
// members have been, since it's then of no use.
pub type Stripe {
  pub readonly members: List<Member>,
  pub readonly parity_shard: Size,
  parity: List<u8>?,
  // The entries as they were added, lost or not. It's only for the proofs, and is never stored.
  pub readonly written: ProofOnly<List<Entry>>,
}
  // No two pieces are on one shard.
  claim every i, member in @members {
    every j in 0..i {
      not (@members[j].is_on(member.shard) and not member.is_lost())
    }
  }
  claim if @parity is not none {
    every member in @members { not member.is_on(@parity_shard) }
  }
  // Each member is what was written, and the parity is the exclusive-or of all that was.
  claim match_written(@members, @written)
  claim if @parity is some(parity) {
    is_parity_of(parity, @written) and one_lost_at_most(@members)
  }
  claim @parity_size() == 0 or @members.any(member => member.size == @parity_size())
  claim every at, entry in @written { entry.is_known or not @can_read(at) }
  // No key can be read from it twice.
  claim @has_distinct_keys()

pub fn Stripe.new(parity_shard: Size) -> Stripe {
  claim result.written.is_empty() and result.is_whole() and result.parity_size() == 0
  claim every key: List<u8> { not result.has_written(key) }
  claim every class: Size { result.is_in_class(class) }
  claim every entry: Entry { not result.has_entry(entry) }
  claim every shard: Size { result.has_piece_on(shard) == (shard == parity_shard) }

  Stripe { members: [], parity_shard, parity: some([]), written: proof_only([]) }
}

// Puts a saved stripe together from the pieces that are left. It returns none if they couldn't have
// been one stripe's.
pub fn Stripe.from_pieces(
  take members: List<Member>,
  parity_shard: Size,
  parity: [u8]?,
) -> Stripe? {
  claim if result is some(stripe) { stripe.knows_only_readable() }
  claim if result is some(stripe) {
    every shard: Size {
      if stripe.has_piece_on(shard) {
        (shard == parity_shard and parity is not none)
          or any member in old members { member.is_on(shard) }
      }
    }
  }

  saved_parity = parity else return Stripe.without_parity(members, parity_shard)
  if members.count(member => member.is_lost()) > 1 {
    return Stripe.without_parity(members, parity_shard)
  }

  // To check the pieces against each other, it makes the whole stripe and then loses one again.
  gap = members.find_where(member => member.is_lost())
  if gap is some(at) {
    var bytes = copy try saved_parity.slice(0, members[at].size)
    xor_held_members(edit bytes, members, 0)
    members[at].bytes = bytes
  }

  var stripe = try Stripe.without_parity(members, parity_shard)
  if stripe.has_piece_on(parity_shard) { return none }
  stripe.restore(parity_shard)
  if stripe.piece_on(parity_shard) != saved_parity { return none }
  if gap is some(at) { stripe.erase(stripe.members[at].shard) }
  stripe
}

fn Stripe.without_parity(take members: List<Member>, parity_shard: Size) -> Stripe? {
  claim if result is some(stripe) {
    stripe.members == old members and not stripe.has_parity() and stripe.knows_only_readable()
  }

  for at, member in members {
    if members[..at].any(earlier => member.clashes_with(earlier)) { return none }
  }

  spec written = members.map(member => member.entry())
  Stripe { members, parity_shard, parity: none, written: proof_only(written) }
}

// Whether both are held, and on one shard or with one key.
fn Member.clashes_with(self, other: Member) -> Bool {
  ours = @bytes else return false
  theirs = other.bytes else return false
  @shard == other.shard or ours[..@key_size] == theirs[..other.key_size]
}

// A piece that's lost isn't on any shard.
pub fn Stripe.has_piece_on(self, shard: Size) -> Bool {
  (@parity_shard == shard and @parity is not none) or @members.any(member => member.is_on(shard))
}

pub fn Stripe.has_parity(self) -> Bool { @parity is not none }

pub fn Stripe.class(self) -> Size {
  require @members.size > 0

  length_class(@members[0].size)
}

pub fn Stripe.parity_size(self) -> Size {
  if @parity is some(parity) { parity.size } else { 0 }
}

// The bytes that it has on a shard, if any.
pub fn Stripe.piece_on(self, shard: Size) -> [u8] {
  if @parity_shard == shard and @parity is some(parity) { return parity }
  for member in @members {
    if member.shard == shard and member.bytes is some(bytes) { return bytes }
  }

  []
}

// Says for each shard whether it holds a piece.
pub fn Stripe.shards_in_use(self, shard_count: Size) -> List<Bool> {
  proved require every shard: Size {
    if @has_piece_on(shard) { shard < shard_count }
  }

  claim result.size == shard_count
  claim every shard in 0..shard_count { result[shard] == @has_piece_on(shard) }

  var in_use = List.filled(shard_count, false)
  if @parity is not none { in_use[@parity_shard] = true }
  for member in @members {
    if not member.is_lost() { in_use[member.shard] = true }
  }

  in_use
}

// Whether no piece is lost.
pub fn Stripe.is_whole(self) -> Bool { @parity is not none and not @has_lost_member() }

// Whether some member is gone for good.
pub fn Stripe.is_unrecoverable(self) -> Bool { @parity is none and @has_lost_member() }

// Whether it lacks a piece, and still has an entry to protect.
pub fn Stripe.is_damaged(self) -> Bool {
  if @parity is none { @held_member() is not none } else { @has_lost_member() }
}

fn Stripe.has_lost_member(self) -> Bool { @members.any(member => member.is_lost()) }

pub fn Stripe.lost_member(self) -> Size? { @members.find_where(member => member.is_lost()) }

pub fn Stripe.held_member(self) -> Size? { @members.find_where(member => not member.is_lost()) }

pub fn Stripe.can_read(self, at: Size) -> Bool {
  require at < @members.size

  not @members[at].is_lost() or @parity is not none
}

// The shards that its unrecoverable members were on.
pub fn Stripe.gaps(self) -> List<Size> {
  claim if @is_unrecoverable() {
    result == @members.filter(member => member.is_lost()).map(member => member.shard)
  }

  if @parity is not none { return [] }
  @members.filter_map(member => if member.is_lost() { member.shard } else { none })
}

pub fn Stripe.readable_count(self) -> Size {
  claim result == @readable_members()

  if @parity is none { @members.count(member => not member.is_lost()) } else { @members.size }
}

pub fn Stripe.has_key_at(self, at: Size, key: [u8]) -> Bool {
  require at < @members.size, @can_read(at)
  claim result == (@written[at].key() == key)

  member = @members[at]
  if member.bytes is some(bytes) { bytes[..member.key_size] == key } else { @key(at) == key }
}

pub fn Stripe.key(self, at: Size) -> List<u8> {
  require at < @members.size, @can_read(at)
  claim result == @written[at].key()
  claim never panics

  @read(at, 0, @members[at].key_size)
}

pub fn Stripe.value(self, at: Size) -> List<u8> {
  require at < @members.size, @can_read(at)
  claim result == @written[at].value()
  claim never panics

  @read(at, @members[at].key_size, @members[at].size)
}

// Returns part of a member. If the member is lost, that's worked out from the other pieces.
fn Stripe.read(self, at: Size, from: Size, to: Size) -> List<u8> {
  require at < @members.size, from <= to <= @members[at].size, @can_read(at)
  claim result == @written[at].bytes[from..to]
  claim never panics

  if @members[at].bytes is some(bytes) { return copy bytes[from..to] }

  parity = @parity else never
  var part = copy parity[from..to]
  xor_held_members(edit part, @members, from)
  prove every i in 0..part.size { part[i] == @written[at].bytes[from + i] } by {
    held_xor_with_one_lost(@members, @written, at, from + i)
  }

  part
}

pub fn Stripe.add(edit self, shard: Size, take entry: Entry) {
  proved require @is_whole() and not @has_piece_on(shard) and not @has_readable(entry.key())
  proved require entry.is_known
  claim @is_whole() and @members.size == old @members.size + 1
  claim @readable_members() == (old self).readable_members() + 1
  claim every other: Entry {
    if @has_entry(other) { other == old entry or (old self).has_entry(other) }
  }

  claim every fingerprint: u64 {
    @count_with(fingerprint)
      == (old self).count_with(fingerprint) + Int(fingerprint == (old entry).fingerprint)
  }

  claim @weight() == (old self).weight() + 2 * old @members.size + 1
  spec class = length_class((old entry).bytes.size)
  claim if (old self).is_in_class(class) { @is_in_class(class) }
  claim every other: Size {
    @has_piece_on(other) == (other == shard or (old self).has_piece_on(other))
  }

  claim every key: List<u8> {
    @has_readable(key) == ((old self).has_readable(key) or key == (old entry).key())
      and @has_written(key) == ((old self).has_written(key) or key == (old entry).key())
  }

  claim every key: List<u8> {
    every value: List<u8> {
      if @holds(key, value) {
        (old self).holds(key, value) or (key == (old entry).key() and value == (old entry).value())
      }
    }
  }

  @written = proof_only(@written + [entry])
  Entry { fingerprint, key_size, bytes, .. } = take entry
  edit parity = @parity else never
  if bytes.size > parity.size {
    parity.reserve_exact(bytes.size - parity.size)
    parity.grow_to(bytes.size, 0)
  }

  prove every i in 0..parity.size { parity[i] == xor_at(old @written, i) } by {
    if i >= (old self).parity_size() { xor_past_the_end(old @written, i) }
  }

  xor_into(edit parity, bytes, 0)
  @members.push(Member { shard, fingerprint, key_size, size: bytes.size, bytes })
}

// Takes a member out, after recovering it if it's lost.
pub fn Stripe.remove(edit self, at: Size) -> Entry {
  require at < @members.size, @can_read(at)
  claim result.is_known
  claim result == (old @written)[at] and @members.size == old @members.size - 1
  claim @is_unrecoverable() == (old self).is_unrecoverable()
  claim if (old self).is_whole() {
    @is_whole() and @weight() == (old self).weight() - 2 * @members.size - 1
  }

  claim if @is_damaged() { (old self).is_damaged() }
  claim @readable_members() == (old self).readable_members() - 1
  claim (old self).has_entry(result) and every other: Entry {
    if @has_entry(other) { (old self).has_entry(other) }
  }

  claim every class: Size {
    if (old self).is_in_class(class) {
      @is_in_class(class) and length_class(result.bytes.size) == class
    }
  }

  claim every fingerprint: u64 {
    @count_with(fingerprint)
      == (old self).count_with(fingerprint) - Int(fingerprint == result.fingerprint)
  }

  claim every shard: Size {
    if @has_piece_on(shard) { (old self).has_piece_on(shard) }
  }

  claim every key: List<u8> {
    @has_readable(key) == ((old self).has_readable(key) and key != result.key())
      and (key == result.key() or @has_written(key) == (old self).has_written(key))
  }

  claim (old self).holds(result.key(), result.value()) and @holds_no_more_than(old self)
  claim if @members.is_empty() {
    every key: List<u8> { not @has_written(key) }
  }

  if @members[at].is_lost() { @members[at].bytes = @read(at, 0, @members[at].size) }
  Member { fingerprint, key_size, bytes: held, .. } = @members.remove(at)
  bytes = held else never
  @written = proof_only(@written.without(at))
  if edit @parity is some(parity) {
    xor_into(edit parity, bytes, 0)
    parity.truncate(longest(@members))
    prove every i in 0..parity.size { parity[i] == xor_at(@written, i) } by {
      xor_without(old @written, at, i)
    }
  }

  Entry { fingerprint, key_size, bytes }
}

// Throws away the piece that's on a shard, if there is one.
pub fn Stripe.erase(edit self, shard: Size) {
  claim not @has_piece_on(shard)
    and @has_same_entries_as(old self)
    and @holds_no_more_than(old self)
  claim every other: Size {
    if @has_piece_on(other) { (old self).has_piece_on(other) }
  }

  claim if (old self).is_whole() { not @is_unrecoverable() }
  claim @readable_members() <= (old self).readable_members()
  claim every key: List<u8> { @has_readable(key) == (old self).survives(key, shard) }

  // A lost member still says which shard it was on.
  claim @members.size == old @members.size and every at, was in old @members {
    @members[at].shard == was.shard
      and @members[at].is_lost() == (was.is_lost() or was.shard == shard)
  }

  claim if not (old self).is_damaged() {
    every key: List<u8> { @has_readable(key) == (old self).has_readable(key) }
  }

  if @parity_shard == shard { @parity = none }
  at = @members.find_where(member => member.is_on(shard)) else return
  if @members.any(member => member.is_lost()) { @parity = none }
  @members[at].bytes = none
}

// Works out the one lost piece, and puts it on a shard that holds none of the others.
pub fn Stripe.restore(edit self, shard: Size) {
  proved require not @is_unrecoverable() and not @has_piece_on(shard)
  claim @readable_members() == (old self).readable_members() and @weight() >= @members.size
  claim @is_whole() and @has_same_entries_as(old self) and @holds_no_more_than(old self)
  claim every key: List<u8> { @has_readable(key) == (old self).has_readable(key) }
  claim every other: Size {
    if @has_piece_on(other) { other == shard or (old self).has_piece_on(other) }
  }

  if @lost_member() is some(at) {
    @members[at].bytes = @read(at, 0, @members[at].size)
    @members[at].shard = shard
  } else {
    var parity = List.filled(longest(@members), u8(0))
    xor_held_members(edit parity, @members, 0)
    prove every i in 0..parity.size { parity[i] == xor_at(@written, i) } by {
      held_xor_with_none_lost(@members, @written, i)
    }

    @parity = parity
    @parity_shard = shard
  }
}

fn xor_held_members(edit target: [u8], members: [Member], from: Size) {
  claim every i in 0..target.size { target[i] == (old target)[i] ^ held_xor(members, from + i) }

  for at, member in members {
    invariant every i in 0..target.size {
      target[i] == (old target)[i] ^ held_xor(members[..at], from + i)
    }

    if member.bytes is some(bytes) { xor_into(edit target, bytes, from) }
  }
}

pub fn longest(members: [Member]) -> Size {
  claim every member in members { member.size <= result }
  claim result == 0 or members.any(member => member.size == result)

  var size: Size = 0
  for member in members { size = max(size, member.size) }
  size
}

// If the member is lost, its bytes aren't known, and zeros stand in for them.
spec fn Member.entry(self) -> Entry {
  bytes = @bytes else repeated_byte(0, @size)
  Entry {
    fingerprint: @fingerprint,
    key_size: @key_size,
    bytes,
    is_known: proof_only(not @is_lost()),
  }
}

pub spec fn Entry.key(self) -> [u8] { @bytes[..@key_size] }

pub spec fn Entry.value(self) -> [u8] { @bytes[@key_size..] }

// Whether each piece that isn't lost is on a shard that exists, and isn't marked as lost.
pub spec fn Stripe.avoids(self, is_lost: [Bool]) -> Bool {
  every shard: Size {
    if @has_piece_on(shard) { shard < is_lost.size and not is_lost[shard] }
  }
}

pub spec fn Stripe.has_entry(self, entry: Entry) -> Bool {
  opaque

  claim if result { @count_with(entry.fingerprint) > 0 }

  entry.is_known and @written.has(entry)
}

// Whether it's without the keys of any entries that it has lost for good, as a saved stripe is.
pub spec fn Stripe.knows_only_readable(self) -> Bool {
  every at, entry in @written { entry.is_known == @can_read(at) }
}

pub spec fn Stripe.has_written(self, key: [u8]) -> Bool {
  opaque
  any entry in @written { entry.is_known and entry.key() == key }
}

pub spec fn Stripe.has_readable(self, key: [u8]) -> Bool {
  opaque

  claim if result { @has_written(key) }

  any at, entry in @written { entry.key() == key and @can_read(at) }
}

// Whether a key could still be read after losing a shard. That takes its own piece, or else all of
// the others.
pub spec fn Stripe.survives(self, key: [u8], shard: Size) -> Bool {
  opaque

  claim if result { @has_readable(key) }
  claim if @is_whole() and @has_readable(key) { result }

  any at, member in @members {
    @written[at].key() == key
      and ((not member.is_lost() and member.shard != shard)
        or @is_whole()
        or (@has_parity() and not @has_piece_on(shard)))
  }
}

// Whether an entry with this fingerprint has been lost for good.
pub spec fn Stripe.has_lost(self, fingerprint: u64) -> Bool {
  opaque

  claim if result { @is_unrecoverable() and @count_with(fingerprint) > 0 }

  any at, member in @members { member.fingerprint == fingerprint and not @can_read(at) }
}

// Whether this key can be read from it, and has this value.
pub spec fn Stripe.holds(self, key: [u8], value: [u8]) -> Bool {
  opaque

  claim if result { @has_readable(key) }

  any at, entry in @written {
    entry.key() == key and entry.value() == value and @can_read(at)
  }
}

pub spec fn Stripe.readable_members(self) -> Int {
  opaque

  claim 0 <= result <= @members.size

  @members.count(member => not member.is_lost() or @parity is not none)
}

// This grows when a stripe becomes whole, and the more for each entry the fuller it is.
pub spec fn Stripe.weight(self) -> Int {
  opaque

  claim result >= 0 and (result == 0 or (@is_whole() and @members.size > 0))

  if @is_whole() { @members.size * @members.size } else { 0 }
}

// The size of the members that aren't lost.
pub spec fn Stripe.member_bytes(self) -> Int {
  opaque

  claim result >= 0

  @members.sum(member => member.held_bytes())
}

// The size of the piece that's on a shard, or 0 if there's none.
pub spec fn Stripe.bytes_on(self, shard: Int) -> Int {
  opaque

  claim result >= 0

  (if @parity_shard == shard { @parity_size() } else { 0 })
    + @members.sum(member => member.bytes_on(shard))
}

pub spec fn Member.held_bytes(self) -> Int {
  if @is_lost() { 0 } else { @size }
}

pub spec fn Member.bytes_on(self, shard: Int) -> Int {
  if @shard == shard { @held_bytes() } else { 0 }
}

// Whether all of its members, lost or not, are in this class of lengths.
pub spec fn Stripe.is_in_class(self, class: Size) -> Bool {
  opaque

  claim if result and @members.size > 0 { length_class(@members[0].size) == class }

  every entry in @written { length_class(entry.bytes.size) == class }
}

pub spec fn Stripe.count_with(self, fingerprint: u64) -> Int {
  opaque

  claim 0 <= result <= @members.size

  @written.count(entry => entry.fingerprint == fingerprint)
}

// Whether all that can be read from it could be read from `before`.
spec fn Stripe.holds_no_more_than(self, before: Stripe) -> Bool {
  every key: List<u8> {
    every value: List<u8> {
      if @holds(key, value) { before.holds(key, value) }
    }
  }
}

spec fn Stripe.has_same_entries_as(self, before: Stripe) -> Bool {
  @written == before.written
    and (every fingerprint: u64 { @count_with(fingerprint) == before.count_with(fingerprint) })
    and (every entry: Entry { @has_entry(entry) == before.has_entry(entry) })
    and (every class: Size { @is_in_class(class) == before.is_in_class(class) })
    and every key: List<u8> { @has_written(key) == before.has_written(key) }
}

spec fn Stripe.has_distinct_keys(self) -> Bool {
  every i, entry in @written {
    every j in 0..i {
      if @can_read(i) and @can_read(j) { entry.key() != @written[j].key() }
    }
  }
}

spec fn match_written(members: [Member], written: [Entry]) -> Bool {
  members.size == written.size and every i, member in members {
    member.fingerprint == written[i].fingerprint
      and member.key_size == written[i].key_size
      and member.size == written[i].bytes.size
      and (if member.bytes is some(bytes) { bytes == written[i].bytes } else { true })
  }
}

spec fn is_parity_of(parity: [u8], written: [Entry]) -> Bool {
  (every entry in written { entry.bytes.size <= parity.size })
    and every i in 0..parity.size { parity[i] == xor_at(written, i) }
}

spec fn one_lost_at_most(members: [Member]) -> Bool {
  every i, member in members {
    every j in 0..i { not (member.is_lost() and members[j].is_lost()) }
  }
}
