// Encodes pixels as a PNG file, in 24-bit color.
import crc
import gzip
import ./picture { Color }

// Rows of pixels, from the top.
pub type Pixels = List<List<Color>>

const signature: [u8; 8] = [0x89, 'P', 'N', 'G', '\r', '\n', 0x1a, '\n']

// 8 bits each of red, green and blue, the standard compression and filters, and no interlacing.
const pixel_format: [u8; 5] = [8, 2, 0, 0, 0]

// Each level is stored as its difference from the pixel on its left, which suits soft washes.
const sub_filter: u8 = 1

pub fn encode(pixels: Pixels) -> List<u8> {
  require pixels.size >= 1 and pixels[0].size >= 1
  require every row in pixels { row.size == pixels[0].size }

  header = concat([u32(pixels[0].size).be_bytes(), u32(pixels.size).be_bytes(), pixel_format])
  var file = copy signature[..]
  add_chunk(edit file, "IHDR", header)
  add_chunk(edit file, "IDAT", gzip.compress(scanlines(pixels), format: :zlib))
  add_chunk(edit file, "IEND", [])
  file
}

fn scanlines(pixels: Pixels) -> List<u8> {
  var bytes = List<u8>()
  for row in pixels {
    bytes.push(sub_filter)
    var left = Color { red: 0, green: 0, blue: 0 }
    for pixel in row {
      bytes.extend([pixel.red -% left.red, pixel.green -% left.green, pixel.blue -% left.blue])
      left = pixel
    }
  }

  bytes
}

fn add_chunk(edit file: List<u8>, kind: Str, contents: [u8]) {
  file.put_be32(u32(contents.size))
  file.extend(kind)
  file.extend(contents)
  file.put_be32(crc.crc32(crc.crc32(0, kind), contents))
}
