// The exclusive-or of records of different lengths. A short record counts as padded with zeros.

// Xors `bytes[from..]` into `target`, as far as both of them go.
pub fn xor_into(edit target: [u8], bytes: [u8], from: Size) {
  if from >= bytes.size { return }
  count = min(target.size, bytes.size - from)
  xor_equal_sizes(edit target[..count], bytes[from..from + count])
}

simd fn xor_equal_sizes(edit target: [u8], bytes: [u8]) {
  require target.size == bytes.size

  for i in 0..target.size { target[i] ^= bytes[i] }
}
