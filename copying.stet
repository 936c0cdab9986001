// Copies a map onto another number of shards.

part of paritymap

// No list is longer than this, so asking for more shards would be a panic on any machine.
const max_shard_count = 1 << 48

// No map can have this number of shards and this width.
pub data BadShape { shard_count: Int, max_width: Int }

BadShape is Shown {
  fn text(self) -> Text {
    "a map needs 2 to 2^48 shards and a width of 1 or more, not {@shard_count} and {@max_width}"
  }
}

// Returns a new map with the same entries and hash. All of its shards are live, and it's protected
// at once, even if this one is in an outage or a rebuild.
//
// It fails if any entry has been lost for good, since the copy would call that key absent.
pub fn ParityMap.copy_onto(self, shard_count: Int, max_width: Int = default_width) -> ParityMap
    fails BadShape | Incomplete {
  if not 2 <= shard_count <= max_shard_count or max_width < 1 {
    fail BadShape { shard_count, max_width }
  }

  lost_stripes = @lost_stripes().size
  if lost_stripes > 0 { fail Incomplete { lost_stripes } }

  var map = ParityMap.new(shard_count, min(max_width, shard_count - 1), @hash)
  for _, stripe in @stripes { map.attach_entries_of(stripe) }
  map
}

// The keys are known to be new and already have their fingerprints, so this needn't look them up as
// `put` would.
fn ParityMap.attach_entries_of(edit self, stripe: Stripe) {
  for at, member in stripe.members {
    @attach(Entry.of(member.fingerprint, stripe.key(at), stripe.value(at)))
  }
}
