// A plain tile unit, which works out one pixel at a time and shares no code with the real one. The
// claims use it to say what a seat's memory looks like.

import ./processor { Memory }

pub fn color_at(memory: Memory, x: Int, y: Int) -> Int {
  require 0 <= x < 128, 0 <= y < 96
  claim result == color_from_sprite(memory, 0, x, y)

  for sprite in 0..32 {
    color = sprite_color(memory, sprite, x, y)
    if color != 0 { return color }
  }

  map_color(memory, x, y)
}

// The color without the sprites that are in front of this one.
pub spec fn color_from_sprite(memory: Memory, sprite: Int, x: Int, y: Int) -> Int {
  require 0 <= sprite <= 32, 0 <= x < 128, 0 <= y < 96
  decreases 32 - sprite

  if sprite == 32 { return map_color(memory, x, y) }
  color = sprite_color(memory, sprite, x, y)
  if color != 0 { color } else { color_from_sprite(memory, sprite + 1, x, y) }
}

// This is 0 where the sprite doesn't reach.
pub fn sprite_color(memory: Memory, sprite: Int, x: Int, y: Int) -> Int {
  require 0 <= sprite < 32, 0 <= x < 128, 0 <= y < 96

  at = 0x1e00 + 4 * sprite
  across = x + 8 - Int(memory[at])
  down = y + 8 - Int(memory[at + 1])
  if not (0 <= across < 8 and 0 <= down < 8) { return 0 }
  tile_x = if memory[at + 3] % 2 == 1 { 7 - across } else { across }
  tile_y = if memory[at + 3] / 2 % 2 == 1 { 7 - down } else { down }
  tile_color(memory, memory[at + 2], tile_x, tile_y)
}

pub fn map_color(memory: Memory, x: Int, y: Int) -> Int {
  require 0 <= x < 128, 0 <= y < 96

  map_x = (x + Int(memory[0x1e80])) % 256
  map_y = (y + Int(memory[0x1e81])) % 128
  tile_color(memory, memory[0x1c00 + map_y / 8 * 32 + map_x / 8], map_x % 8, map_y % 8)
}

pub fn tile_color(memory: Memory, tile: u8, x: Int, y: Int) -> Int {
  require 0 <= x < 8, 0 <= y < 8

  pair = Int(memory[0x2000 + 32 * Int(tile) + 4 * y + x / 2])
  if x % 2 == 0 { pair % 16 } else { pair / 16 }
}
