import codec

test "a save gives an image for each live shard, even an empty one, until none is live" {
  var map = filled(4, 1)
  expect map.saved_shards() == [0, 1, 2, 3]
  map.mark_lost(1)
  expect map.saved_shards() == [0, 2, 3]
  expect [-1, 0, 1, 2, 3, 4].filter(shard => map.is_lost(shard)) == [1]
  map.mark_lost(0)
  map.mark_lost(2)
  expect map.saved_shards() == [3]
  map.mark_lost(3)
  expect map.saved_shards() fails NoLiveShard {}
  expect NoLiveShard {}.text() == "every shard is lost, so there's nothing to save"
}

test "a save stops at its closure's failure" {
  var calls = 0
  expect small_map().save("birds", 1, (_, _) => {
    calls += 1
    fail Stop {}
  }) fails Stop {}

  expect calls == 1
}

// Users have stored these bytes, so a change to them, or to the default hash, needs a new version.
test "the format stays as it is" {
  expect codec.hex(small_map().images(1)[1])
    == [
      "7061726974796d617001" + "056269726473" + "02",  // The signature, "birds" and save 1.
      "03000000" + "020101",  // Three live shards, a width of 2, and one stripe so far.
      "000002",  // Stripe 0 has its parity on shard 0, and two members.
      "02" + "11d7547e2772990c" + "0101",
      "04" + "e7e2437fe90bcaea" + "0101",
      "6131",  // "a" is "1".
      "3100000000000000" + "0100000000000000",
      "ca928ce08ece01cb7a1ed15197e391f2cd16fbc30b1117f55060253d478fe08a",
      "298be9aaa7fd9b7c213250d0990fe4c06bcb18c9bb00c1317c6ea6567c4c2a46",
    ].join("")
}
