// The one tile unit. It draws a screen straight from a seat's memory: a scrolling map of tiles, and
// sprites over it.
//
// A pixel is four bits, so a line of a tile is one 32-bit word, with its leftmost pixel in the
// lowest bits. A Picture is kept in upright strips of such words, so a whole tile moves as one
// vector.

import cost
import ./processor { Memory }

pub const screen_width = 128
pub const screen_height = 96

// The map has a tile's number in each byte, row by row, and wraps around at its edges.
pub const map_address = 0x1c00
const map_columns = 32
const map_rows = 16

// A sprite is four bytes: x + 8, y + 8, its tile and its flips. So one that's all zeros is just off
// the screen.
pub const sprites_address = 0x1e00
const sprite_count = 32
pub const flip_x = 1
pub const flip_y = 2

// The pixel of the map that's at the top left of the screen.
pub const scroll_x_address = 0x1e80
pub const scroll_y_address = 0x1e81

// There are 256 tiles of 8 by 8 pixels.
pub const tiles_address = 0x2000
const tile_bytes = 32

const strip_count = screen_width / 8

type Strip = [u32; screen_height]

// A position in the board's palette. In a sprite, color 0 is transparent.
pub type Color = Int where 0 <= it < 16

pub type Picture { strips: [Strip; strip_count] }

Picture is Equal

pub fn Picture.blank() -> Picture { Picture { strips: [[0; screen_height]; strip_count] } }

pub fn Picture.color_at(self, x: Int, y: Int) -> Color {
  require 0 <= x < screen_width, 0 <= y < screen_height

  Int((@strips[x / 8][y] >> (x % 8 * 4)) & 15)
}

// The most work that a screen takes, as `cost.steps` counts it.
pub const draw_steps = 4400

internal fn draw(memory: Memory, edit picture: Picture) {
  claim never panics
  claim cost.steps() <= draw_steps
  claim never allocates
  claim terminates

  draw_map(memory, edit picture)

  // The first sprite is drawn last, so it's in front.
  for sprite in reverse 0..sprite_count {
    at = sprites_address + 4 * sprite
    draw_sprite(memory, memory[at], memory[at + 1], memory[at + 2], memory[at + 3], edit picture)
  }
}

simd fn draw_map(memory: Memory, edit picture: Picture) {
  scroll_x = Int(memory[scroll_x_address])
  scroll_y = Int(memory[scroll_y_address])
  shift = scroll_x % 8 * 4
  skipped_lines = scroll_y % 8

  // A scrolled screen crosses one more column and row of tiles than it has room for.
  var columns = [[u32(0); screen_height + 8]; strip_count + 1]
  for row in 0..screen_height / 8 + 1 {
    row_address = map_address + (scroll_y / 8 + row) % map_rows * map_columns
    for column in 0..strip_count + 1 {
      tile = memory[row_address + (scroll_x / 8 + column) % map_columns]
      for line in 0..8 {
        columns[column][row * 8 + line] = tile_line(memory, tile, line)
      }
    }
  }

  for strip in 0..strip_count {
    for y in 0..screen_height {
      left = columns[strip][skipped_lines + y]
      right = columns[strip + 1][skipped_lines + y]

      // The left shift is in two parts because it's 32 when the map isn't scrolled.
      picture.strips[strip][y] = (left >> shift) | ((right <<% 1) <<% (31 - shift))
    }
  }
}

fn draw_sprite(memory: Memory, x: u8, y: u8, tile: u8, flips: u8, edit picture: Picture) {
  if x == 0 or x >= screen_width + 8 { return }

  // The sprite straddles this strip and the one before.
  right = Int(x) / 8
  shift = Int(x) % 8 * 4
  top = Int(y) - 8
  for screen_y in max(top, 0)..min(top + 8, screen_height) {
    line = screen_y - top
    word = tile_line(memory, tile, if flips & flip_y == 0 { line } else { 7 - line })
    pixels = u64(if flips & flip_x == 0 { word } else { mirrored(word) }) <<% shift
    if right > 0 {
      overlay(edit picture.strips[right - 1][screen_y], u32.wrap(pixels))
    }

    if right < strip_count {
      overlay(edit picture.strips[right][screen_y], u32(pixels >> 32))
    }
  }
}

inline fn tile_line(memory: Memory, tile: u8, line: Int) -> u32 {
  require 0 <= line < 8

  memory.load_le32(tiles_address + Int(tile) * tile_bytes + line * 4)
}

fn mirrored(pixels: u32) -> u32 {
  swapped = pixels.swap_bytes()
  ((swapped & 0x0f0f_0f0f) <<% 4) | ((swapped >> 4) & 0x0f0f_0f0f)
}

// Draws the pixels that aren't transparent.
fn overlay(edit behind: u32, pixels: u32) {
  pairs = pixels | (pixels >> 2)
  opaque = ((pairs | (pairs >> 1)) & 0x1111_1111) *% 15
  behind = (behind & ~opaque) | pixels
}
