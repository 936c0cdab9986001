fn sealed(name: [u8], number: Int, bookkeeping: [u8], pieces: [u8], shard: Size) -> List<u8> {
  var out = header(name, number)
  out.extend(bookkeeping)
  pieces_start = out.size
  out.extend(pieces)
  seal(edit out, pieces_start, shard, [7; 32])
  out
}

test "an image reads back" (name: List<u8>, number: Int, books: List<u8>, pieces: List<u8>) {
  bytes = sealed(name, number, books, pieces, 3)
  state: Digest = [7; 32]
  expect Image.read(bytes) == Image { name, number, bookkeeping: books, pieces, shard: 3, state }
}

test "an image that's altered, cut short or lengthened isn't read" {
  sound = sealed("birds", 1, "books", "pieces", 3)
  for bit in 0..8 * sound.size {
    var altered = copy sound
    altered[bit / 8] ^= 1 << (bit % 8)
    expect Image.read(altered) is none
  }

  for size in 0..sound.size { expect Image.read(sound[..size]) is none }
  expect Image.read(sound + [0]) is none and Image.read(sound + sound) is none
}

test "a right checksum doesn't help an image whose pieces start out of place" {
  var out = header("birds", 1)
  seal(edit out, each(0, out.size - 1, out.size + 1, Size.largest()), 0, [7; 32])
  expect Image.read(out) is none
}
