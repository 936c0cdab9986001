// Finds the stripes that may hold a key, by the key's fingerprint. It doesn't keep the keys, since
// that would be a second copy of them.

import ./stripe { StripeId }

// A stripe is listed once for each of its members. Keys rarely share a fingerprint, so only those
// that do pay for a list.
pub type Index { first: Map<u64, StripeId>, others: Map<u64, List<StripeId>> }
  claim every fingerprint, _ in @others { @first.has(fingerprint) }

// How many times a stripe is listed under a fingerprint.
pub spec fn Index.count(self, fingerprint: u64, id: StripeId) -> Int {
  in_first = if @first.get(fingerprint) == some(id) { 1 } else { 0 }
  in_first + if @others.get(fingerprint) is some(others) { others.count_of(id) } else { 0 }
}

pub fn Index.new() -> Index {
  claim every fingerprint: u64 {
    every id: StripeId { result.count(fingerprint, id) == 0 }
  }

  Index { first: Map(), others: Map() }
}

pub fn Index.stripes_with(self, fingerprint: u64) -> List<StripeId> {
  claim every id: StripeId { result.count_of(id) == @count(fingerprint, id) }

  first = @first.get(fingerprint) else return []
  var ids: List<StripeId> = [first]
  if @others.get(fingerprint) is some(others) { ids.extend(others) }
  ids
}

pub fn Index.add(edit self, fingerprint: u64, id: StripeId) {
  claim is_changed_by(old self, self, fingerprint, id, 1)

  if @first.has(fingerprint) {
    @others.get_or_insert(fingerprint, []).push(id)
  } else {
    @first[fingerprint] = id
  }
}

pub fn Index.remove(edit self, fingerprint: u64, id: StripeId) {
  proved require @count(fingerprint, id) > 0
  claim is_changed_by(old self, self, fingerprint, id, -1)

  var ids = @stripes_with(fingerprint)
  ids.remove(ids.find(id) else never)
  @first.swap_remove(fingerprint)
  @others.swap_remove(fingerprint)
  if ids.size > 0 { @first[fingerprint] = ids.remove(0) }
  if ids.size > 0 { @others[fingerprint] = ids }
}

// The fingerprints that are listed more than once, in ascending order.
pub fn Index.shared_fingerprints(self) -> List<u64> { @others.keys().sorted() }

// Changes the order of a fingerprint's stripes. It returns false if `ids` aren't those stripes.
pub fn Index.reorder(edit self, fingerprint: u64, ids: [StripeId]) -> Bool {
  claim every any_fingerprint: u64 {
    every id: StripeId {
      @count(any_fingerprint, id) == (old self).count(any_fingerprint, id)
    }
  }

  if ids.sorted() != @stripes_with(fingerprint).sorted() { return false }
  if ids.size > 1 {
    @first[fingerprint] = ids[0]
    @others[fingerprint] = ids[1..]
  }

  true
}

spec fn is_changed_by(
  before: Index,
  after: Index,
  fingerprint: u64,
  id: StripeId,
  change: Int,
) -> Bool {
  every any_fingerprint: u64 {
    every any_id: StripeId {
      difference = after.count(any_fingerprint, any_id) - before.count(any_fingerprint, any_id)
      difference == if any_fingerprint == fingerprint and any_id == id { change } else { 0 }
    }
  }
}
