// Why one move for each entry that leaves is enough to keep a class down to one thin stripe.

part of thin

// Whether a class has at most two thin stripes, and if it has two, one more entry would fill one.
pub spec fn ThinStripes.is_nearly_merged(self, class: Size, width: Size) -> Bool {
  opaque

  claim if @is_merged(class, width) { result }

  every a: Listing {
    every b: Listing {
      if @is_thin(a, class, width) and @is_thin(b, class, width) and a != b {
        (a.members == width - 1 or b.members == width - 1)
          and every c: Listing { not @is_thin(c, class, width) or c == a or c == b }
      }
    }
  }
}

// Whether the only change to the thin stripes is that `was` gained some members, or lost them.
pub spec fn is_resized(
  before: ThinStripes,
  after: ThinStripes,
  was: Listing,
  change: Int,
  width: Size,
) -> Bool {
  every listing: Listing {
    if listing.members < width {
      after.has(listing)
        == ((before.has(listing) and listing != was)
          or (listing.class == was.class
            and listing.id == was.id
            and listing.members == was.members + change > 0))
    }
  }
}

pub spec fn keeps_other_classes(
  before: ThinStripes,
  after: ThinStripes,
  changed: Size,
  width: Size,
) -> Bool {
  every class: Size {
    class == changed
      or (after.is_merged(class, width) == before.is_merged(class, width)
        and after.is_nearly_merged(class, width) == before.is_nearly_merged(class, width))
  }
}

pub proof fn after_taking_one(before: ThinStripes, after: ThinStripes, was: Listing, width: Size) {
  require is_resized(before, after, was, -1, width), was.members >= width or before.has(was)
  claim keeps_other_classes(before, after, was.class, width)
  claim if before.is_merged(was.class, width) { after.is_nearly_merged(was.class, width) }
  claim if before.is_nearly_merged(was.class, width) and before.can_merge(was, width) {
    after.is_nearly_merged(was.class, width)
  }
}

// `was` is the fullest thin stripe of its class, or a new one if there's none.
pub proof fn after_adding_one(before: ThinStripes, after: ThinStripes, was: Listing, width: Size) {
  require is_resized(before, after, was, 1, width), was.members < width
  require every other: Listing {
    if before.is_thin(other, was.class, width) { before.has(was) and other.members <= was.members }
  }

  claim keeps_other_classes(before, after, was.class, width)
  claim if before.is_nearly_merged(was.class, width) { after.is_merged(was.class, width) }
}
