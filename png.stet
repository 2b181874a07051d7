// Writes pictures as a PNG file, without compression.

pub module

import crc
import ./seatback { Picture, screen_height, screen_width }

// The board's sixteen colors, as 0xRRGGBB.
pub const palette: [u32; 16] = [
  0x10121c, 0x23305e, 0x6b2d6b, 0x1f7a4d, 0x9a5b34, 0x555b6e, 0xb8c2d0, 0xffffff,
  0xe8394a, 0xf79232, 0xfbe24a, 0x5bd45b, 0x4fb0f0, 0x2f6fd0, 0xf58cb4, 0xf8d3ae,
]

// The pictures are framed in gray.
const border = 4
const border_color = 5

// Lays the pictures out in rows, from left to right.
pub fn encode(pictures: [Picture], columns: Size = 1) -> List<u8> {
  require pictures.size > 0, columns > 0

  width = border + min(columns, pictures.size) * (screen_width + border)
  height = border + pictures.size.ceil_div(columns) * (screen_height + border)

  // Each line has a byte that says it's unfiltered, and then a byte for each pixel.
  stride = 1 + width
  var lines = List.filled(height * stride, u8(border_color))
  for y in 0..height { lines[y * stride] = 0 }
  for index, picture in pictures {
    left = border + index % columns * (screen_width + border)
    top = border + index / columns * (screen_height + border)
    for y in 0..screen_height {
      for x in 0..screen_width {
        lines[(top + y) * stride + 1 + left + x] = u8(picture.color_at(x, y))
      }
    }
  }

  var file: List<u8> = [0x89, 'P', 'N', 'G', '\r', '\n', 0x1a, '\n']
  eight_bit_palette: [u8; 5] = [8, 3, 0, 0, 0]
  put_chunk(edit file, "IHDR", concat([
    u32(width).be_bytes(),
    u32(height).be_bytes(),
    eight_bit_palette,
  ]))
  put_chunk(edit file, "PLTE", palette.flat_map(color => copy color.be_bytes()[1..]))
  put_chunk(edit file, "IDAT", zlib_stored(lines))
  put_chunk(edit file, "IEND", [])
  file
}

fn put_chunk(edit file: List<u8>, kind: Str, contents: [u8]) {
  file.put_be32(u32(contents.size))
  file.extend(kind)
  file.extend(contents)
  file.put_be32(crc.crc32(crc.crc32(0, kind), contents))
}

fn zlib_stored(bytes: [u8]) -> List<u8> {
  var stream: List<u8> = [0x78, 0x01]
  for start in 0..bytes.size by 0xffff {
    block = bytes[start..].first_items(0xffff)
    is_last = start + block.size == bytes.size
    stream.push(if is_last { 1 } else { 0 })
    stream.put_le16(u16(block.size))
    stream.put_le16(~u16(block.size))
    stream.extend(block)
  }

  stream.put_be32(adler32(bytes))
  stream
}

fn adler32(bytes: [u8]) -> u32 {
  var low = u32(1), high = u32(0)
  for byte in bytes {
    low = (low + byte) % 65521
    high = (high + low) % 65521
  }

  (high << 16) | low
}
