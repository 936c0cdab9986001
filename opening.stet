// Makes a map from whatever images of it are left.

part of paritymap

pub type SetAside = choice.SetAside
pub type Reason = choice.Reason
pub type CannotOpen = choice.CannotOpen

pub data Opened {
  map: ParityMap,
  number: Int,              // The save number that won.
  lost_shards: List<Size>,  // Those that have no winning image.
  // The lost shards that were live at the save. Their images were lost, or never stored.
  missing_shards: List<Size>,
  set_aside: List<SetAside>,
}

// Opens the highest-numbered save of this name that has a sound image among `images`, with each
// shard that has none marked as lost. `hash` has to be the one that the map was made with.
pub fn ParityMap.open(
  name: [u8],
  images: [List<u8>],
  take hash: fn([u8]) -> u64 = default_hash,
) -> Opened fails CannotOpen {
  claim never panics except [add_to_count, sorted.SortedMap.count_one_more]
  claim terminates

  chosen = choice.choose(name, images.map(bytes => image.Image.read(bytes)))
  assemble(chosen, hash) catch e {
    match e {
      CannotOpen(refusal) => fail refusal
      bookkeeping.Malformed(_) | cursor.Error(_) => fail CannotOpen.inconsistent
    }
  }
}

fn assemble(chosen: choice.Choice, take hash: fn([u8]) -> u64) -> Opened {
  // A shard is lost, and is said to be, just when it has no winning image.
  claim if succeeds {
    every shard, is_lost in result.map.lost_flags() {
      is_lost == not chosen.winners.any(winner => winner.shard == shard)
        and is_lost == result.lost_shards.has(shard)
    }
  }

  claim if succeeds {
    result.number == chosen.number and result.set_aside == chosen.set_aside
  }

  var books = cursor.new(chosen.winners[0].bookkeeping)
  outline = bookkeeping.read_outline(edit books)
  var pieces = List<cursor.Cursor?>.filled(outline.is_lost.size, none)
  for done, winner in chosen.winners {
    invariant pieces.size == outline.is_lost.size
    invariant every shard, unread in pieces {
      (unread is none) == not chosen.winners[..done].any(seen => seen.shard == shard)
    }

    if outline.is_lost.get(winner.shard) != false { fail CannotOpen.inconsistent }
    pieces[winner.shard] = cursor.new(winner.pieces)
  }

  var map = ParityMap.new(pieces.size, outline.max_width, hash), lost_shards = List<Size>()
  map.next_id = outline.next_id
  for shard, unread in pieces {
    invariant map.stripes.is_empty() and map.lost_flags().size == pieces.size
    invariant every other, is_lost in map.lost_flags() {
      is_lost == (other < shard and pieces[other] is none)
    }

    invariant every other: Size {
      lost_shards.has(other) == (other < shard and pieces[other] is none)
    }

    if unread is none {
      map.tally.set_lost(shard, true)
      lost_shards.push(shard)
    }
  }

  spec is_lost_at_start = map.lost_flags()
  for _ in 0..outline.stripe_count {
    invariant map.lost_flags() == is_lost_at_start
    invariant map.lost_flags().size == pieces.size
    invariant every shard, is_lost in map.lost_flags() { is_lost == (pieces[shard] is none) }

    (id, stripe) = take bookkeeping.read_stripe(edit books, edit pieces)
    map.check_saved(id, stripe)
    map.adopt(id, stripe)
  }

  bookkeeping.read_index_order(edit books, edit map.index)
  if not books.is_at_end() or pieces.any(unread => unread?.is_at_end() == false) {
    fail CannotOpen.inconsistent
  }

  missing_shards = lost_shards.filter(shard => not outline.is_lost[shard])
  Opened { map, number: chosen.number, lost_shards, missing_shards, set_aside: chosen.set_aside }
}

// Anyone can work out a checksum, so this checks all that the map's other calls rely on.
fn ParityMap.check_saved(self, id: StripeId, stripe: Stripe) fails CannotOpen {
  proved require stripe.knows_only_readable()
  claim if succeeds { @can_adopt(id, stripe) }

  if id >= @next_id or @stripes.has(id) or not 1 <= stripe.members.size <= @tally.max_width {
    fail :inconsistent
  }

  for at, member in stripe.members {
    invariant every i in 0..at {
      length_class(stripe.members[i].size) == stripe.class()
        and (not stripe.can_read(i)
          or (stripe.written[i].fingerprint == @hash(stripe.written[i].key())
            and not @is_readable(stripe.written[i].key())))
    }

    if length_class(member.size) != stripe.class() { fail :inconsistent }
    if not stripe.can_read(at) { continue }
    key = stripe.key(at)
    if @hash(key) != member.fingerprint { fail :wrong_hash }
    if @find(key, member.fingerprint) is :found(_) { fail :inconsistent }
  }
}

fn ParityMap.adopt(edit self, id: StripeId, take stripe: Stripe) {
  proved require @can_adopt(id, stripe) and stripe.avoids(@lost_flags())
  claim @lost_flags() == (old self).lost_flags()

  for at, member in stripe.members {
    invariant every fingerprint: u64 {
      every other: StripeId {
        @index.count(fingerprint, other)
          == (old @index).count(fingerprint, other)
            + if other == id {
              stripe.written[..at].count(entry => entry.fingerprint == fingerprint)
            } else {
              0
            }
      }
    }

    @index.add(member.fingerprint, id)
  }

  for at in 0..stripe.members.size {
    invariant every key: List<u8> {
      if any i in 0..at { stripe.can_read(i) and stripe.written[i].key() == key } {
        @homes.get(key) == id
      } else {
        @homes.get(key) == (old @homes).get(key) and @contents.get(key) == (old @contents).get(key)
      }
    }

    invariant every i in 0..at {
      if stripe.can_read(i) {
        @contents.get(stripe.written[i].key()) == stripe.written[i].value()
      }
    }

    if stripe.can_read(at) {
      spec entry = stripe.written[at]
      @contents = proof_only(@contents.with_entry(entry.key(), entry.value()))
      @homes = proof_only(@homes.with_entry(entry.key(), id))
    }
  }

  prove every key: List<u8> {
    if stripe.has_readable(key) {
      @homes.get(key) == id
    } else {
      @homes.get(key) == (old @homes).get(key) and @contents.get(key) == (old @contents).get(key)
    }
  }

  add_to_count(edit @size, stripe.readable_count())
  @tally.add(id, stripe)
  @stripes[id] = stripe
}
