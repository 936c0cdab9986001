// The exclusive-or of records of different lengths. A short record counts as padded with zeros.

// Xors `bytes[from..]` into `target`, as far as both of them go.
pub fn xor_into(edit target: [u8], bytes: [u8], from: Size) {
  claim every i in 0..target.size { target[i] == (old target)[i] ^ byte_at(bytes, from + i) }

  if from >= bytes.size { return }
  count = min(target.size, bytes.size - from)
  xor_equal_sizes(edit target[..count], bytes[from..from + count])
}

simd fn xor_equal_sizes(edit target: [u8], bytes: [u8]) {
  require target.size == bytes.size
  claim every i in 0..target.size { target[i] == (old target)[i] ^ bytes[i] }

  for i in 0..target.size { target[i] ^= bytes[i] }
}

pub spec fn byte_at(bytes: [u8], i: Int) -> u8 { bytes.get(i) else 0 }
