// Keeps track of the whole stripes that have room for another entry, by length and by how full they
// are.

part proofs/thin

import sorted { SortedMap }
import ./stripe { StripeId }

// A stripe, with the class and the number of its members.
pub data Listing { class: Size, members: Size, id: StripeId }

// The keys of each inner map are pairs of a member count and an id.
pub type ThinStripes { by_class: Map<Size, SortedMap<(Size, StripeId), ()>> }
  claim every _, stripes in @by_class { stripes.is_valid() }

pub spec fn ThinStripes.has(self, listing: Listing) -> Bool {
  opaque
  @by_class.get(listing.class) is some(stripes)
    and sorted.index_of(stripes.entries(), (listing.members, listing.id)) >= 0
}

pub fn ThinStripes.new() -> ThinStripes {
  claim every listing: Listing { not result.has(listing) }

  ThinStripes { by_class: Map() }
}

pub fn ThinStripes.add(edit self, listing: Listing) {
  claim every other: Listing { @has(other) == (other == listing or (old self).has(other)) }

  edit stripes = @by_class.get_or_insert_by(listing.class, () => SortedMap.new())
  _ = stripes.put((listing.members, listing.id), ())
}

// If the stripe wasn't added, this does nothing.
pub fn ThinStripes.remove(edit self, listing: Listing) {
  claim every other: Listing { @has(other) == (other != listing and (old self).has(other)) }

  edit stripes = @by_class.get(listing.class) else return
  _ = stripes.remove((listing.members, listing.id))
}

// Returns the fullest stripe of a class that has fewer than `width` members.
pub fn ThinStripes.fullest(self, class: Size, width: Size) -> Listing? {
  claim if result is some(best) { @is_thin(best, class, width) }
  claim every other: Listing {
    if @is_thin(other, class, width) {
      result is some(best) and (other.members, other.id) <= (best.members, best.id)
    }
  }

  stripes = try @by_class.get(class)
  for entry in stripes.iter().less_than((width, 0)).descending() {
    return Listing { class, members: entry.key.0, id: entry.key.1 }
  }

  none
}

// Returns the thinnest stripe of a class, if another one has room for one of its entries.
pub fn ThinStripes.to_empty(self, class: Size, width: Size) -> Listing? {
  claim if result is some(thinnest) { thinnest.class == class and @can_merge(thinnest, width) }
  claim if result is none { @is_merged(class, width) }

  fullest = try @fullest(class, width)
  (members, id) = (try @by_class[class].first()).key
  thinnest = Listing { class, members, id }
  if thinnest != fullest { thinnest } else { none }
}

// The same, for any class.
pub fn ThinStripes.any_to_empty(self, width: Size) -> Listing? {
  claim if result is some(thinnest) {
    @can_merge(thinnest, width) and not @is_merged(thinnest.class, width)
  }

  claim if result is none {
    every class: Size { @is_merged(class, width) }
  }

  for class, _ in @by_class {
    if @to_empty(class, width) is some(thinnest) { return thinnest }
  }

  none
}

pub spec fn ThinStripes.is_thin(self, listing: Listing, class: Size, width: Size) -> Bool {
  @has(listing) and listing.class == class and listing.members < width
}

// Whether another stripe of the class has room, and is at least as full.
pub spec fn ThinStripes.can_merge(self, listing: Listing, width: Size) -> Bool {
  @has(listing) and any other: Listing {
    @is_thin(other, listing.class, width) and other != listing and other.members >= listing.members
  }
}

// Whether at most one stripe of a class has fewer than `width` members.
pub spec fn ThinStripes.is_merged(self, class: Size, width: Size) -> Bool {
  opaque

  every a: Listing {
    every b: Listing {
      if @is_thin(a, class, width) and @is_thin(b, class, width) { a == b }
    }
  }
}
