// Reads back a file that has one chunk of pixels, and fails the test if any of it is wrong.
pub fn decode(file: [u8]) -> Pixels {
  expect file[..8] == [137, 80, 78, 71, 13, 10, 26, 10]
  var at = 8
  header = read_chunk(file, "IHDR", edit at)
  packed = read_chunk(file, "IDAT", edit at)
  expect read_chunk(file, "IEND", edit at).is_empty() and at == file.size
  expect header[8..] == [8, 2, 0, 0, 0]

  (width, height) = (number_at(header, 0), number_at(header, 4))
  bytes = gzip.decompress(packed, format: :zlib)
  expect bytes.size == height * (1 + 3 * width)
  bytes.chunks(1 + 3 * width).map(read_scanline)
}

fn number_at(bytes: [u8], at: Int) -> Int {
  Int(bytes.be32(at) else panic("the file is cut short"))
}

fn read_chunk(file: [u8], kind: Str, edit at: Int) -> List<u8> {
  end = at + 8 + number_at(file, at)
  expect file[at + 4..at + 8] == kind.bytes
  expect number_at(file, end) == crc.crc32(0, file[at + 4..end])
  contents = copy file[at + 8..end]
  at = end + 4
  contents
}

fn read_scanline(line: [u8]) -> List<Color> {
  expect line[0] == 1
  var levels = copy line[1..]
  for at in 3..levels.size { levels[at] = levels[at] +% levels[at - 3] }
  levels.chunks(3).map(pixel => Color { red: pixel[0], green: pixel[1], blue: pixel[2] })
}

test "a file begins and ends as the standard says" {
  file = encode([[Color { red: 255, green: 0, blue: 0 }]])
  expect file[8..33] == concat([
    [0, 0, 0, 13],
    "IHDR",
    [0, 0, 0, 1, 0, 0, 0, 1, 8, 2, 0, 0, 0, 0x90, 0x77, 0x53, 0xde],
  ])
  expect file.last_items(12) == concat([[0, 0, 0, 0], "IEND", [0xae, 0x42, 0x60, 0x82]])
}

type Extent = Int where 1 <= it <= 20
type Colors = List<Color> where it.size >= 1

test "any pixels are read back as they were" (width: Extent, height: Extent, colors: Colors) {
  pixels =
    List.filled_by(height, y => List.filled_by(width, x => colors[(y * width + x) % colors.size]))
  expect decode(encode(pixels)) == pixels
}
