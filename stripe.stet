// A stripe is a few entries and their parity record, each on a different shard. Those are its
// pieces, and any one of them can be worked out from the others.

import ./parity { xor_into }

pub type StripeId = Size

// A key followed by its value.
pub data Entry { fingerprint: u64, key_size: Size, bytes: List<u8> } where key_size <= bytes.size

pub fn Entry.of(fingerprint: u64, key: [u8], value: [u8]) -> Entry {
  var bytes = List<u8>()
  bytes.reserve_exact(key.size + value.size)
  bytes.extend(key)
  bytes.extend(value)
  Entry { fingerprint, key_size: key.size, bytes }
}

// An entry in a stripe. Only `bytes` is on the shard, and it's none once that has been lost.
pub type Member {
  pub readonly shard: Size,
  pub readonly fingerprint: u64,
  pub readonly key_size: Size,
  pub readonly size: Size,
  bytes: List<u8>?,
}

pub fn Member.is_lost(self) -> Bool { @bytes is none }

// The parity is as long as the longest member. It's none if its shard was lost, and also once two
// members have been, since it's then of no use.
pub type Stripe {
  pub readonly members: List<Member>,
  pub readonly parity_shard: Size,
  parity: List<u8>?,
}

pub fn Stripe.new(parity_shard: Size) -> Stripe {
  Stripe { members: [], parity_shard, parity: some([]) }
}

pub fn Stripe.has_piece_on(self, shard: Size) -> Bool {
  @parity_shard == shard or @members.any(member => member.shard == shard)
}

// The same, but leaving out lost pieces.
fn Stripe.holds_piece_on(self, shard: Size) -> Bool {
  (@parity_shard == shard and @parity is not none)
    or @members.any(member => member.shard == shard and not member.is_lost())
}

pub fn Stripe.parity_size(self) -> Size {
  if @parity is some(parity) { parity.size } else { 0 }
}

// Calls `visit` with the shard and the size of each piece that isn't lost.
pub fn Stripe.each_held_piece(self, visit: fn(Size, Size)) {
  if @parity is some(parity) { visit(@parity_shard, parity.size) }
  for member in @members {
    if not member.is_lost() { visit(member.shard, member.size) }
  }
}

// Whether no piece is lost.
pub fn Stripe.is_whole(self) -> Bool { @parity is not none and not @has_lost_member() }

// Whether some member is gone for good.
pub fn Stripe.is_unrecoverable(self) -> Bool { @parity is none and @has_lost_member() }

fn Stripe.has_lost_member(self) -> Bool { @members.any(member => member.is_lost()) }

pub fn Stripe.lost_member(self) -> Size? { @members.find_where(member => member.is_lost()) }

pub fn Stripe.held_member(self) -> Size? { @members.find_where(member => not member.is_lost()) }

pub fn Stripe.can_read(self, at: Size) -> Bool {
  require at < @members.size

  not @members[at].is_lost() or @parity is not none
}

// The shards that its unrecoverable members were on.
pub fn Stripe.gaps(self) -> List<Size> {
  if @parity is not none { return [] }
  @members.filter_map(member => if member.is_lost() { member.shard } else { none })
}

pub fn Stripe.readable_count(self) -> Size { @members.size - @gaps().size }

pub fn Stripe.has_key_at(self, at: Size, key: [u8]) -> Bool {
  member = @members[at]
  if member.bytes is some(bytes) { bytes[..member.key_size] == key } else { @key(at) == key }
}

pub fn Stripe.key(self, at: Size) -> List<u8> { @read(at, 0, @members[at].key_size) }

pub fn Stripe.value(self, at: Size) -> List<u8> {
  @read(at, @members[at].key_size, @members[at].size)
}

// Returns part of a member. If the member is lost, that's worked out from the other pieces.
fn Stripe.read(self, at: Size, from: Size, to: Size) -> List<u8> {
  require at < @members.size, from <= to <= @members[at].size

  if @members[at].bytes is some(bytes) { return copy bytes[from..to] }

  parity = @parity else panic("the member can't be recovered")
  var part = copy parity[from..to]
  xor_held_members(edit part, @members, from)
  part
}

pub fn Stripe.add(edit self, shard: Size, take entry: Entry) {
  require not @has_piece_on(shard)

  Entry { fingerprint, key_size, bytes } = take entry
  if edit @parity is some(parity) {
    if bytes.size > parity.size {
      parity.reserve_exact(bytes.size - parity.size)
      parity.grow_to(bytes.size, 0)
    }

    xor_into(edit parity, bytes, 0)
  }

  @members.push(Member { shard, fingerprint, key_size, size: bytes.size, bytes })
}

// Takes a member out, after recovering it if it's lost.
pub fn Stripe.remove(edit self, at: Size) -> Entry {
  require at < @members.size, @can_read(at)

  if @members[at].is_lost() { @members[at].bytes = @read(at, 0, @members[at].size) }
  Member { fingerprint, key_size, bytes: held, .. } = @members.remove(at)
  bytes = held else panic("the member was just recovered")
  if edit @parity is some(parity) {
    xor_into(edit parity, bytes, 0)
    parity.truncate(longest(@members))
  }

  Entry { fingerprint, key_size, bytes }
}

// Throws away the piece that's on a shard, if there is one.
pub fn Stripe.erase(edit self, shard: Size) {
  if @parity_shard == shard { @parity = none }
  at = @members.find_where(member => member.shard == shard) else return
  if @members[at].is_lost() { return }
  if @has_lost_member() { @parity = none }
  @members[at].bytes = none
}

// Works out the one lost piece, and puts it on a shard that holds none of the others.
pub fn Stripe.restore(edit self, shard: Size) {
  require not @is_whole(), not @is_unrecoverable(), not @holds_piece_on(shard)

  if @lost_member() is some(at) {
    @members[at].bytes = @read(at, 0, @members[at].size)
    @members[at].shard = shard
  } else {
    var parity = List.filled(longest(@members), u8(0))
    xor_held_members(edit parity, @members, 0)
    @parity = parity
    @parity_shard = shard
  }
}

fn xor_held_members(edit target: [u8], members: [Member], from: Size) {
  for member in members {
    if member.bytes is some(bytes) { xor_into(edit target, bytes, from) }
  }
}

fn longest(members: [Member]) -> Size {
  var size: Size = 0
  for member in members { size = max(size, member.size) }
  size
}
