// Makes a map from whatever images of it are left.

part of paritymap

pub type SetAside = choice.SetAside
pub type Reason = choice.Reason
pub type CannotOpen = choice.CannotOpen

pub data Opened {
  map: ParityMap,
  number: Int,              // The save number that won.
  lost_shards: List<Size>,  // Those that have no winning image.
  // The lost shards that were live at the save. Their images were lost, or never stored.
  missing_shards: List<Size>,
  set_aside: List<SetAside>,
}

// Opens the highest-numbered save of this name that has a sound image among `images`, with each
// shard that has none marked as lost. `hash` has to be the one that the map was made with.
pub fn ParityMap.open(
  name: [u8],
  images: [List<u8>],
  take hash: fn([u8]) -> u64 = default_hash,
) -> Opened fails CannotOpen {
  chosen = choice.choose(name, images.map(bytes => image.Image.read(bytes)))
  assemble(chosen, hash) catch e {
    match e {
      CannotOpen(refusal) => fail refusal
      bookkeeping.Malformed(_) | cursor.Error(_) => fail CannotOpen.inconsistent
    }
  }
}

fn assemble(chosen: choice.Choice, take hash: fn([u8]) -> u64) -> Opened {
  var books = cursor.new(chosen.winners[0].bookkeeping)
  outline = bookkeeping.read_outline(edit books)
  var pieces = List<cursor.Cursor?>.filled(outline.is_lost.size, none)
  for winner in chosen.winners {
    if outline.is_lost.get(winner.shard) != false { fail CannotOpen.inconsistent }
    pieces[winner.shard] = cursor.new(winner.pieces)
  }

  var map = ParityMap.new(pieces.size, outline.max_width, hash), lost_shards = List<Size>()
  map.next_id = outline.next_id
  for shard, unread in pieces {
    if unread is none {
      map.tally.set_lost(shard, true)
      lost_shards.push(shard)
    }
  }

  for _ in 0..outline.stripe_count {
    (id, stripe) = take bookkeeping.read_stripe(edit books, edit pieces)
    map.check_saved(id, stripe)
    map.adopt(id, stripe)
  }

  bookkeeping.read_index_order(edit books, edit map.index)
  if not books.is_at_end() or pieces.any(unread => unread?.is_at_end() == false) {
    fail CannotOpen.inconsistent
  }

  missing_shards = lost_shards.filter(shard => not outline.is_lost[shard])
  Opened { map, number: chosen.number, lost_shards, missing_shards, set_aside: chosen.set_aside }
}

// Anyone can work out a checksum, so this checks all that the map's other calls rely on.
fn ParityMap.check_saved(self, id: StripeId, stripe: Stripe) fails CannotOpen {
  if id >= @next_id or @stripes.has(id) or not 1 <= stripe.members.size <= @tally.max_width {
    fail :inconsistent
  }

  for at, member in stripe.members {
    if length_class(member.size) != stripe.class() { fail :inconsistent }
    if not stripe.can_read(at) { continue }
    key = stripe.key(at)
    if @hash(key) != member.fingerprint { fail :wrong_hash }
    if @find(key, member.fingerprint) is :found(_) { fail :inconsistent }
  }
}

fn ParityMap.adopt(edit self, id: StripeId, take stripe: Stripe) {
  for member in stripe.members { @index.add(member.fingerprint, id) }
  add_to_count(edit @size, stripe.readable_count())
  @tally.add(id, stripe)
  @stripes[id] = stripe
}
