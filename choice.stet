// Decides which of the images that a caller has are those of the save to open.

import ./image { Image }

// An older image comes with its save number.
pub type Reason = damaged | foreign | older(Int)

Reason is Shown {
  fn text(self) -> Text {
    match self {
      :damaged => "it's damaged, or isn't an image"
      :foreign => "it's from a map with another name"
      :older(number) => "it's from the older save {number}"
    }
  }
}

// `input` is a position in the caller's list of images.
pub data SetAside { input: Size, reason: Reason }

pub type CannotOpen =
  // Every input was set aside, or there were none.
  | no_image(List<SetAside>)
  // These two inputs have the winning number, but are of different states of the map.
  | conflict(Size, Size)
  // The hash doesn't give some readable key the fingerprint that was saved.
  | wrong_hash
  // The checksums are right, but no map could have written these images.
  | inconsistent

CannotOpen is Shown {
  fn text(self) -> Text {
    match self {
      :no_image(_) => "there's no sound image of a map with that name"
      :conflict(a, b) => "inputs {a} and {b} have one save number, but are of different states"
      :wrong_hash => "the map was saved with another hash"
      :inconsistent => "the images have the right checksums, but don't make up a map"
    }
  }
}

pub data Choice { number: Int, winners: List<Image>, set_aside: List<SetAside> }
  where winners.size > 0

// An input is none if it's damaged.
pub fn choose(name: [u8], inputs: [Image?]) -> Choice fails CannotOpen {
  claim (fails CannotOpen.no_image(_)) == every read in inputs { not is_named(read, name) }
  claim if fails CannotOpen.conflict(a, b) {
    is_newest(inputs, a, name)
      and is_newest(inputs, b, name)
      and inputs[a]?.state != inputs[b]?.state
  }

  claim succeeds or (fails CannotOpen.no_image(_)) or (fails CannotOpen.conflict(_, _))

  // The winners are all of the newest images, and nothing else. They're of one state of one map.
  claim if succeeds {
    every read in inputs {
      if read is some(image) and image.name == name {
        image.number < result.number or result.winners.has(image)
      }
    }
  }

  claim if succeeds {
    every winner in result.winners {
      inputs.has(winner)
        and winner.name == name
        and winner.number == result.number
        and winner.state == result.winners[0].state
    }
  }

  // Every other input is set aside, for a reason that's true of it.
  claim if succeeds {
    every input in 0..inputs.size {
      is_newest(inputs, input, name) or any aside in result.set_aside { aside.input == input }
    }
  }

  claim if succeeds {
    every aside in result.set_aside {
      aside.input < inputs.size
        and is_true_of(aside.reason, inputs[aside.input], name, result.number)
    }
  }

  first =
    newest(name, inputs) else fail CannotOpen.no_image(set_aside(name, inputs, Int.min_value()))

  leader = inputs[first] else never
  var winners = List<Image>()
  for input, read in inputs {
    invariant input <= first or winners.size > 0

    invariant every winner in winners {
      inputs.has(winner)
        and winner.name == name
        and winner.number == leader.number
        and winner.state == leader.state
    }

    image = read else continue
    if image.name != name or image.number != leader.number { continue }
    if image.state != leader.state { fail CannotOpen.conflict(first, input) }
    winners.push(image)
  }

  Choice { number: leader.number, winners, set_aside: set_aside(name, inputs, leader.number) }
}

// Finds the first of this map's images that has the highest number.
fn newest(name: [u8], inputs: [Image?]) -> Size? {
  claim if result is some(first) {
    is_newest(inputs, first, name)
  } else {
    every read in inputs { not is_named(read, name) }
  }

  var best: Size? = none, highest = 0
  for input, read in inputs {
    invariant if best is some(first) {
      is_newest(inputs[..input], first, name) and inputs[first]?.number == highest
    } else {
      every seen in inputs[..input] { not is_named(seen, name) }
    }

    if read is some(image) and image.name == name and (best is none or image.number > highest) {
      best = input
      highest = image.number
    }
  }

  best
}

fn set_aside(name: [u8], inputs: [Image?], winning_number: Int) -> List<SetAside> {
  claim every aside in result {
    aside.input < inputs.size
      and is_true_of(aside.reason, inputs[aside.input], name, winning_number)
  }

  claim every input, read in inputs {
    (read is some(image) and image.name == name and image.number >= winning_number)
      or any aside in result { aside.input == input }
  }

  var all = List<SetAside>()
  for input, read in inputs {
    if reason_to_set_aside(name, read, winning_number) is some(reason) {
      all.push(SetAside { input, reason })
    }
  }

  all
}

fn reason_to_set_aside(name: [u8], read: Image?, winning_number: Int) -> Reason? {
  image = read else return :damaged
  if image.name != name { return :foreign }
  if image.number < winning_number { :older(image.number) } else { none }
}

spec fn is_named(read: Image?, name: [u8]) -> Bool { read is some(image) and image.name == name }

// Whether an input is a sound image with this name, and no other such has a higher number.
spec fn is_newest(inputs: [Image?], input: Int, name: [u8]) -> Bool {
  0 <= input < inputs.size
    and inputs[input] is some(image)
    and image.name == name
    and every read in inputs {
      if read is some(other) and other.name == name { other.number <= image.number }
    }
}

spec fn is_true_of(reason: Reason, read: Image?, name: [u8], winning_number: Int) -> Bool {
  match reason {
    :damaged => read is none
    :foreign => read is some(image) and image.name != name
    :older(number) =>
      read is some(image) and image.name == name and image.number == number < winning_number
  }
}
