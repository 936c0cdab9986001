// Copies a map onto another number of shards.

part of paritymap

// Even an empty shard takes memory, and running out of that would cost the caller the original too.
const max_shard_count = 1_000_000

// No copy can have this number of shards and this width.
pub data BadShape { shard_count: Int, max_width: Int }

BadShape is Shown {
  fn text(self) -> Text {
    "a copy needs 2 to {max_shard_count.with_commas()} shards and a width of 1 or more, "
      + "not {@shard_count} and {@max_width}"
  }
}

// Returns a new map with the same entries and hash. All of its shards are live, and it's protected
// at once, even if this one is in an outage or a rebuild.
//
// It fails if any entry has been lost for good, since the copy would call that key absent.
pub fn ParityMap.copy_onto(self, shard_count: Int, max_width: Int = default_width) -> ParityMap
    fails BadShape | Incomplete {
  spec is_shape = 2 <= shard_count <= 1_000_000 and max_width >= 1
  claim (fails BadShape(_)) == not is_shape
  claim (fails Incomplete(_)) == (is_shape and not @is_recoverable())
  claim if succeeds {
    result.size == @size and every key: List<u8> { result.stored(key) == @stored(key) }
  }

  claim if succeeds {
    result.is_recoverable() and result.is_protected() and result.is_compact()
  }

  claim if succeeds {
    result.lost_flags().size == shard_count
      and not result.lost_flags().has(true)
      and result.max_width() == min(max_width, shard_count - 1)
  }

  claim never panics except [add_to_count, sorted.SortedMap.count_one_more]
  claim terminates

  if not 2 <= shard_count <= max_shard_count or max_width < 1 {
    fail BadShape { shard_count, max_width }
  }

  @check_complete()

  var map = ParityMap.new(shard_count, min(max_width, shard_count - 1), @hash)
  spec empty = map
  for _, stripe in @stripes {
    invariant stays_sound(empty, map)
    invariant map.size + _rest.entry_list().sum(left => left.value.readable_members()) == @size
    invariant every key: List<u8> {
      if @homes.get(key) is some(home) and not _rest.has(home) and @is_readable(key) {
        map.stored(key) == @stored(key)
      } else {
        map.stored(key) is none and not map.is_readable(key)
      }
    }

    map.attach_entries_of(stripe)
  }

  map
}

// The keys are known to be new and already have their fingerprints, so this needn't look them up as
// `put` would.
fn ParityMap.attach_entries_of(edit self, stripe: Stripe) {
  proved require not stripe.is_unrecoverable() and @live_shards() >= 2
  proved require every entry: Entry {
    if stripe.has_entry(entry) { entry.fingerprint == @hash(entry.key()) }
  }

  proved require every key: List<u8> {
    if stripe.has_readable(key) { not @is_readable(key) }
  }

  claim stays_sound(old self, self) and @size == old @size + stripe.readable_members()
  claim every key: List<u8> {
    if stripe.has_readable(key) {
      @stored(key) is some(value) and stripe.holds(key, value)
    } else {
      keeps(old self, self, key)
    }
  }

  for at, member in stripe.members {
    invariant every i in 0..at {
      @stored(stripe.written[i].key()) == stripe.written[i].value()
    }

    invariant every key: List<u8> {
      keeps(old self, self, key) or any i in 0..at { stripe.written[i].key() == key }
    }

    // The key is new, since no earlier member of the stripe has it.
    spec entry = stripe.written[at]
    prove stripe.has_entry(entry) and stripe.has_readable(entry.key())
    prove every i in 0..at {
      stripe.can_read(i) and stripe.written[i].key() != entry.key()
    }

    @attach(Entry.of(member.fingerprint, stripe.key(at), stripe.value(at)))
  }
}
