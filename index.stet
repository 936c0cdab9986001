// Finds the stripes that may hold a key, by the key's fingerprint. It doesn't keep the keys, since
// that would be a second copy of them.

import ./stripe { StripeId }

// A stripe is listed once for each of its members. Keys rarely share a fingerprint, so only those
// that do pay for a list.
pub type Index { first: Map<u64, StripeId>, others: Map<u64, List<StripeId>> }

pub fn Index.new() -> Index { Index { first: Map(), others: Map() } }

pub fn Index.stripes_with(self, fingerprint: u64) -> List<StripeId> {
  first = @first.get(fingerprint) else return []
  var ids: List<StripeId> = [first]
  if @others.get(fingerprint) is some(others) { ids.extend(others) }
  ids
}

pub fn Index.add(edit self, fingerprint: u64, id: StripeId) {
  if @first.has(fingerprint) {
    @others.get_or_insert(fingerprint, []).push(id)
  } else {
    @first[fingerprint] = id
  }
}

pub fn Index.remove(edit self, fingerprint: u64, id: StripeId) {
  var ids = @stripes_with(fingerprint)
  ids.remove(ids.find(id) else panic("the stripe is listed under this fingerprint"))
  @first.swap_remove(fingerprint)
  @others.swap_remove(fingerprint)
  if ids.size > 0 { @first[fingerprint] = ids.remove(0) }
  if ids.size > 0 { @others[fingerprint] = ids }
}
