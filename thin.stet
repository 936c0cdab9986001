// Keeps track of the whole stripes that have room for another entry, by length and by how full they
// are.

import sorted { SortedSet }
import ./stripe { Stripe, StripeId }

// Entries share a stripe only if their sizes are in one class. A class is named by its smallest
// size, and there are four of them for each doubling.
pub fn length_class(size: Size) -> Size {
  dropped_bits = max(u64(size).bit_width() - 3, 0)
  (size >> dropped_bits) << dropped_bits
}

// Each set holds pairs of a member count and an id.
pub type ThinStripes { by_class: Map<Size, SortedSet<(Size, StripeId)>> }

pub fn ThinStripes.new() -> ThinStripes { ThinStripes { by_class: Map() } }

pub fn ThinStripes.add(edit self, id: StripeId, stripe: Stripe) {
  edit stripes = @by_class.get_or_insert_by(class_of(stripe), () => SortedSet.new())
  _ = stripes.add((stripe.members.size, id))
}

// The stripe has to be as it was when it was added. If it wasn't added, this does nothing.
pub fn ThinStripes.remove(edit self, id: StripeId, stripe: Stripe) {
  edit stripes = @by_class.get(class_of(stripe)) else return
  _ = stripes.remove((stripe.members.size, id))
}

// Returns the fullest stripe of a class that has fewer than `width` members.
pub fn ThinStripes.fullest(self, class: Size, width: Size) -> StripeId? {
  stripes = try @by_class.get(class)
  for (_, id) in stripes.iter().less_than((width, 0)).descending() { return id }
  none
}

// Returns the thinnest stripe of a class, if another one has room for one of its entries.
pub fn ThinStripes.to_empty(self, class: Size, width: Size) -> StripeId? {
  fullest = try @fullest(class, width)
  (_, thinnest) = try @by_class[class].first()
  if thinnest != fullest { thinnest } else { none }
}

// The same, for any class.
pub fn ThinStripes.any_to_empty(self, width: Size) -> StripeId? {
  for class, _ in @by_class {
    if @to_empty(class, width) is some(id) { return id }
  }

  none
}

fn class_of(stripe: Stripe) -> Size { length_class(stripe.members[0].size) }
