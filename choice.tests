fn image_of(name: [u8], number: Int, state: [u8], shard: Size = 0) -> Image? {
  Image { name, number, bookkeeping: [], pieces: [], shard, state }
}

test "the highest number wins, and each other input is set aside with its reason" {
  choice = choose("birds", [
    image_of("birds", -1, "a"),
    none,
    image_of("birds", 2, "b", shard: 4),
    image_of("fish", 9, "c"),
    image_of("birds", -1, "d"),
    image_of("birds", 2, "b", shard: 4),
    image_of("bird", 2, "e"),
  ])

  expect choice.number == 2 and choice.winners.map(image => image.shard) == [4, 4]
  expect choice.set_aside == [
    SetAside { input: 0, reason: :older(-1) },
    SetAside { input: 1, reason: :damaged },
    SetAside { input: 3, reason: :foreign },
    SetAside { input: 4, reason: :older(-1) },
    SetAside { input: 6, reason: :foreign },
  ]
}

test "any Int can win" {
  number = each(Int.min_value(), -1, 0, Int.max_value())
  choice = choose("", [image_of("", number, "a")])
  expect choice.number == number and choice.set_aside.is_empty()
}

test "with nothing to open, the refusal says why each input was set aside" {
  expect choose("birds", []) fails :no_image([])
  expect choose("birds", [image_of("fish", 1, "a"), none]) fails :no_image([
    SetAside { input: 0, reason: :foreign },
    SetAside { input: 1, reason: :damaged },
  ])
}

test "two states under the winning number are refused, even on one shard" {
  inputs = [image_of("birds", 1, "a"), image_of("birds", 2, "b"), image_of("birds", 2, "c")]
  expect choose("birds", inputs) fails :conflict(1, 2)
}

test "each reason and refusal says what went wrong" {
  expect Reason.damaged.text() == "it's damaged, or isn't an image"
  expect Reason.foreign.text() == "it's from a map with another name"
  expect Reason.older(3).text() == "it's from the older save 3"
  expect CannotOpen.no_image([]).text() == "there's no sound image of a map with that name"
  expect CannotOpen.conflict(0, 2).text()
    == "inputs 0 and 2 have one save number, but are of different states"
  expect CannotOpen.wrong_hash.text() == "the map was saved with another hash"
  expect CannotOpen.inconsistent.text()
    == "the images have the right checksums, but don't make up a map"
}
