type Small = Int where 0 <= it <= 2
type Step = add(Small, Small) | remove(Small, Small)

test "it lists each stripe as often as it was added and not removed" (steps: List<Step>) {
  var index = Index.new(), model = List<(Int, StripeId)>()
  for step in steps {
    match step {
      :add(fingerprint, id) => {
        index.add(u64(fingerprint), id)
        model.push((fingerprint, id))
      }
      :remove(fingerprint, id) => if model.find((fingerprint, id)) is some(at) {
        index.remove(u64(fingerprint), id)
        model.remove(at)
      }
    }

    for fingerprint in 0..=2 {
      expected = model.filter(pair => pair.0 == fingerprint).map(pair => pair.1)
      expect index.stripes_with(u64(fingerprint)).sorted() == expected.sorted()
    }
  }
}
