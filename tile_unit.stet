// The one tile unit. It draws a screen straight from a seat's memory: a scrolling map of tiles, and
// sprites over it.
//
// A pixel is four bits, so a line of a tile is one 32-bit word, with its leftmost pixel in the
// lowest bits. A Picture is kept in upright strips of such words, so a whole tile moves as one
// vector.

import ./plain_tile_unit { color_from_sprite, map_color, sprite_color, tile_color }
import ./processor { Memory }

pub const screen_width = 128
pub const screen_height = 96

// The map has a tile's number in each byte, row by row, and wraps around at its edges.
pub const map_address = 0x1c00
const map_columns = 32
const map_rows = 16

// A sprite is four bytes: x + 8, y + 8, its tile and its flips. So one that's all zeros is just off
// the screen.
pub const sprites_address = 0x1e00
const sprite_count = 32
pub const flip_x = 1
pub const flip_y = 2

// The pixel of the map that's at the top left of the screen.
pub const scroll_x_address = 0x1e80
pub const scroll_y_address = 0x1e81

// There are 256 tiles of 8 by 8 pixels.
pub const tiles_address = 0x2000
const tile_bytes = 32

const strip_count = screen_width / 8

type Strip = [u32; screen_height]

// A position in the board's palette. In a sprite, color 0 is transparent.
pub type Color = Int where 0 <= it < 16

pub type Picture { strips: [Strip; strip_count] }

Picture is Equal

pub fn Picture.blank() -> Picture { Picture { strips: [[0; screen_height]; strip_count] } }

pub fn Picture.color_at(self, x: Int, y: Int) -> Color {
  require 0 <= x < screen_width, 0 <= y < screen_height

  pixel(@strips[x / 8][y], x % 8)
}

fn pixel(pixels: u32, x: Int) -> Color {
  require 0 <= x < 8

  Int((pixels >> (x * 4)) & 15)
}

internal fn draw(memory: Memory, edit picture: Picture) {
  claim picture.shows(memory)
  claim never panics
  claim never allocates
  claim terminates

  draw_map(memory, edit picture)

  // The first sprite is drawn last, so it's in front.
  for sprite in reverse 0..sprite_count {
    invariant every x in 0..screen_width {
      every y in 0..screen_height {
        picture.color_at(x, y) == color_from_sprite(memory, sprite, x, y)
      }
    }

    draw_sprite(memory, sprite, edit picture)
  }
}

simd fn draw_map(memory: Memory, edit picture: Picture) {
  claim every x in 0..screen_width {
    every y in 0..screen_height { picture.color_at(x, y) == map_color(memory, x, y) }
  }

  scroll_x = Int(memory[scroll_x_address])
  scroll_y = Int(memory[scroll_y_address])
  skipped_lines = scroll_y % 8

  // A scrolled screen crosses one more column and row of tiles than it has room for.
  var columns = [[u32(0); screen_height + 8]; strip_count + 1]
  for row in 0..screen_height / 8 + 1 {
    row_address = map_address + (scroll_y / 8 + row) % map_rows * map_columns
    for column in 0..strip_count + 1 {
      tile = memory[row_address + (scroll_x / 8 + column) % map_columns]
      for line in 0..8 {
        invariant every c in 0..strip_count + 1 {
          every y in 0..row * 8 + 8 {
            if y < row * 8 or c < column or (c == column and y < row * 8 + line) {
              columns[c][y] == map_line(memory, c, y)
            }
          }
        }

        columns[column][row * 8 + line] = tile_line(memory, tile, line)
      }
    }
  }

  for strip in 0..strip_count {
    invariant every s in 0..strip {
      every down in 0..screen_height { picture.strips[s][down] == map_strip(memory, s, down) }
    }

    for y in 0..screen_height {
      invariant every s in 0..strip + 1 {
        every down in 0..screen_height {
          if s < strip or down < y { picture.strips[s][down] == map_strip(memory, s, down) }
        }
      }

      left = columns[strip][skipped_lines + y]
      right = columns[strip + 1][skipped_lines + y]
      picture.strips[strip][y] = scrolled(left, right, scroll_x % 8)
    }
  }

  prove every x in 0..screen_width {
    every y in 0..screen_height {
      pixel(map_strip(memory, x / 8, y), x % 8) == map_color(memory, x, y)
    }
  } by {
    strips_show_the_map(memory, x, y)
  }
}

// Eight of two words' sixteen pixels, after skipping the first few.
inline fn scrolled(left: u32, right: u32, skipped: Int) -> u32 {
  require 0 <= skipped < 8
  claim every x in 0..8 {
    pixel(result, x)
      == if x + skipped < 8 { pixel(left, x + skipped) } else { pixel(right, x + skipped - 8) }
  }

  // The left shift is in two parts because it's 32 when the map isn't scrolled.
  shift = skipped * 4
  (left >> shift) | ((right <<% 1) <<% (31 - shift))
}

fn draw_sprite(memory: Memory, sprite: Int, edit picture: Picture) {
  require 0 <= sprite < sprite_count
  claim every x in 0..screen_width {
    every y in 0..screen_height {
      picture.color_at(x, y)
        == over(sprite_color(memory, sprite, x, y), (old picture).color_at(x, y))
    }
  }

  at = sprites_address + 4 * sprite
  (x, y, tile, flips) = (memory[at], memory[at + 1], memory[at + 2], memory[at + 3])
  if x == 0 or x >= screen_width + 8 { return }

  // The sprite straddles this strip and the one before.
  right = Int(x) / 8
  top = Int(y) - 8
  for screen_y in max(top, 0)..min(top + 8, screen_height) {
    invariant every across in 0..screen_width {
      every down in 0..screen_height {
        color = if down < screen_y { sprite_color(memory, sprite, across, down) } else { 0 }
        picture.color_at(across, down) == over(color, (old picture).color_at(across, down))
      }
    }

    line = screen_y - top
    word = tile_line(memory, tile, if flips & flip_y == 0 { line } else { 7 - line })
    pixels = if flips & flip_x == 0 { word } else { mirrored(word) }
    (left_part, right_part) = straddling(pixels, Int(x) % 8)
    prove every i in 0..8 {
      pixel(pixels, i) == tile_color(
        memory,
        tile,
        if flips % 2 == 1 { 7 - i } else { i },
        if flips / 2 % 2 == 1 { 7 - line } else { line },
      )
    }

    if right > 0 { overlay(edit picture.strips[right - 1][screen_y], left_part) }

    if right < strip_count { overlay(edit picture.strips[right][screen_y], right_part) }
  }
}

// Moves eight pixels to the right, so that they lie across two words.
inline fn straddling(pixels: u32, offset: Int) -> (u32, u32) {
  require 0 <= offset < 8
  claim every x in 0..8 {
    if x < offset {
      pixel(result.0, x) == 0 and pixel(result.1, x) == pixel(pixels, x + 8 - offset)
    } else {
      pixel(result.0, x) == pixel(pixels, x - offset) and pixel(result.1, x) == 0
    }
  }

  both = u64(pixels) <<% (offset * 4)
  (u32.wrap(both), u32(both >> 32))
}

inline fn tile_line(memory: Memory, tile: u8, line: Int) -> u32 {
  require 0 <= line < 8
  claim every x in 0..8 { pixel(result, x) == tile_color(memory, tile, x, line) }

  memory.load_le32(tiles_address + Int(tile) * tile_bytes + line * 4)
}

fn mirrored(pixels: u32) -> u32 {
  claim every x in 0..8 { pixel(result, x) == pixel(pixels, 7 - x) }

  swapped = pixels.swap_bytes()
  ((swapped & 0x0f0f_0f0f) <<% 4) | ((swapped >> 4) & 0x0f0f_0f0f)
}

// Draws the pixels that aren't transparent.
fn overlay(edit behind: u32, pixels: u32) {
  claim every x in 0..8 {
    pixel(behind, x) == over(pixel(pixels, x), pixel(old behind, x))
  }

  pairs = pixels | (pixels >> 2)
  opaque = ((pairs | (pairs >> 1)) & 0x1111_1111) *% 15
  behind = (behind & ~opaque) | pixels
}

// The claims above are written in terms of these definitions.

// Every pixel is as the plain tile unit would draw it from this memory.
pub spec fn Picture.shows(self, memory: Memory) -> Bool {
  every x in 0..screen_width {
    every y in 0..screen_height { @color_at(x, y) == color_from_sprite(memory, 0, x, y) }
  }
}

spec fn over(front: Int, behind: Int) -> Int {
  if front != 0 { front } else { behind }
}

// A line of a tile, counting from the tile that's at the top left of the screen.
spec fn map_line(memory: Memory, column: Int, y: Int) -> u32 {
  require column >= 0, y >= 0

  map_row = (memory[scroll_y_address] / 8 + y / 8) % map_rows
  map_column = (memory[scroll_x_address] / 8 + column) % map_columns
  tile_line(memory, memory[map_address + map_row * map_columns + map_column], y % 8)
}

// A line of one of the screen's strips, before any sprite is drawn.
spec fn map_strip(memory: Memory, strip: Int, y: Int) -> u32 {
  require strip >= 0, y >= 0

  line = memory[scroll_y_address] % 8 + y
  scrolled(
    map_line(memory, strip, line),
    map_line(memory, strip + 1, line),
    memory[scroll_x_address] % 8,
  )
}

proof fn strips_show_the_map(memory: Memory, x: Int, y: Int) {
  require 0 <= x < screen_width, 0 <= y < screen_height
  claim pixel(map_strip(memory, x / 8, y), x % 8) == map_color(memory, x, y)

  across = memory[scroll_x_address] % 8 + x
  down = memory[scroll_y_address] % 8 + y
  prove pixel(map_strip(memory, x / 8, y), x % 8)
    == pixel(map_line(memory, across / 8, down), across % 8)
}
