test "bytes past the end of a record count as zeros" (start: List<u8>, bytes: List<u8>, from: u8) {
  var target = copy start
  xor_into(edit target, bytes, from)
  expect target == List.filled_by(start.size, i => start[i] ^ (bytes.get(from + i) else 0))
}
