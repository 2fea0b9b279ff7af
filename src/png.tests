expect adler32("Wikipedia") == 0x11e6_0398

test "the Huffman code is complete, as a decoder demands" {
  expect codes.sum(code => 1 << (15 - code.length)) == 1 << 15
}

test "no code begins another" {
  for symbol, code in codes {
    mask = (1 << code.length) - 1
    for other, longer in codes {
      expect other == symbol or longer.length < code.length or (longer.bits & mask) != code.bits
    }
  }
}

test "a row is stored as differences, which wrap" {
  image = Image { width: 2, height: 1, pixels: [10, 20, 30, 11, 20, 29] }
  expect filter_rows(image) == [1, 10, 20, 30, 1, 0, 255]
}

test "each pixel is compared with the one to its left, and each row starts again" {
  row: List<u8> = [1, 2, 3, 11, 22, 33, 12, 24, 36]
  filtered: List<u8> = [1, 1, 2, 3, 10, 20, 30, 1, 2, 3]
  expect filter_rows(Image { width: 3, height: 2, pixels: row + row }) == filtered + filtered
}

test "a file has its size at the front, and the standard ending" {
  file = encode(Image { width: 2, height: 1, pixels: [10, 20, 30, 11, 20, 29] })
  expect file[1..4] == "PNG" and file.be32(16) == 2 and file.be32(20) == 1
  expect file.ends_with([0, 0, 0, 0, 'I', 'E', 'N', 'D', 0xae, 0x42, 0x60, 0x82])
}
