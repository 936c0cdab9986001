// Saves a map as an image for each shard. image.stet and bookkeeping.stet have the format.

part of paritymap

pub data NoLiveShard {}

NoLiveShard is Shown {
  fn text(self) -> Text { "every shard is lost, so there's nothing to save" }
}

// Calls `store` with the number and the image of each live shard, lowest first. Give a later save a
// higher `number`. If `store` fails, the save stops there.
pub fn ParityMap.save<E>(self, name: [u8], number: Int, store: fn(Size, [u8]) fails E)
    fails NoLiveShard | E {
  claim (fails NoLiveShard(_)) == (@live_shards() == 0)
  claim before hand_over_image(shard, _, _) {
    @tally.shards.is_live(shard) and hand_over_image(shard) never called
  } except [store]

  claim if succeeds {
    every shard: Size {
      if @tally.shards.is_live(shard) { hand_over_image(shard) called }
    }
  } except [store]

  shards = @tally.shards
  if shards.live_count() == 0 { fail NoLiveShard {} }

  // One buffer holds each image in turn, and its room is reserved so that it never doubles.
  var out = image.header(name, number)
  @put_bookkeeping(edit out)
  pieces_start = out.size
  state = @digest_of_state(out)
  out.reserve_exact((shards.bytes.max() else 0) + image.trailer_size)
  for shard, is_lost in shards.is_lost {
    invariant every other: Size {
      (hand_over_image(other) called) == (other < shard and shards.is_live(other))
    }

    if is_lost { continue }
    out.truncate(pieces_start)
    for _, stripe in @stripes { out.extend(stripe.piece_on(shard)) }
    image.seal(edit out, pieces_start, shard, state)
    hand_over_image(shard, out, store)
  }
}

// A claim can't name the calls of a closure, so it names the calls of this.
fn hand_over_image<E>(shard: Size, bytes: [u8], store: fn(Size, [u8]) fails E) fails E {
  store(shard, bytes)
}

fn ParityMap.put_bookkeeping(self, edit out: List<u8>) {
  bookkeeping.put_outline(edit out, bookkeeping.Outline {
    is_lost: @tally.shards.is_lost,
    max_width: @tally.max_width,
    next_id: @next_id,
    stripe_count: @stripes.size,
  })

  for id, stripe in @stripes { bookkeeping.put_stripe(edit out, id, stripe) }
  bookkeeping.put_index_order(edit out, @index)
}

// It covers the pieces too, since a value can change and leave the bookkeeping as it was.
fn ParityMap.digest_of_state(self, before_pieces: [u8]) -> image.Digest {
  var digest = sha256.Sha256.new()
  digest.add(before_pieces)
  for shard in 0..@tally.shards.count() {
    for _, stripe in @stripes { digest.add(stripe.piece_on(shard)) }
  }

  digest.digest()
}
