import random
import ./plain_tile_unit
import ./processor { memory_size }

fn drawn(memory: Memory) -> Picture {
  var picture = Picture.blank()
  draw(memory, edit picture)
  picture
}

// Tile 1 has color 5 at its top left, tile 2 is all color 9, and the rest are all color 0.
fn memory_with_tiles() -> Memory {
  var memory = [u8(0); memory_size]
  memory[0x2020] = 0x05
  memory[0x2040..0x2060].fill(0x99)
  memory
}

test "the map scrolls, and wraps around at its edges" {
  var memory = memory_with_tiles()
  memory[0x1c00] = 1
  expect drawn(memory).color_at(0, 0) == 5 and drawn(memory).color_at(1, 0) == 0

  memory[0x1e80] = 253
  memory[0x1e81] = 126
  expect drawn(memory).color_at(3, 2) == 5 and drawn(memory).color_at(0, 0) == 0
}

test "the first sprite is in front, and the second shows through its color 0" {
  var memory = memory_with_tiles()
  memory[0x1e00..0x1e08].copy_from([18, 28, 1, 3, 18, 28, 2, 0])
  picture = drawn(memory)
  expect picture.color_at(17, 27) == 5
  expect picture.color_at(10, 20) == 9 and picture.color_at(9, 20) == 0
}

test "any memory is drawn as the plain tile unit draws it" {
  var rng = random.new(1), memory = [u8(0); memory_size], picture = Picture.blank()

  // Every fine scroll comes up, and four sprites cross the four edges a pixel at a time.
  for step in 0..10 {
    for edit byte in memory { byte = u8(rng.below(256)) }
    memory[0x1e80] = (memory[0x1e80] & 0xf8) | u8(step % 8)
    memory[0x1e81] = (memory[0x1e81] & 0xf8) | u8(step % 8)
    for sprite, (x, y) in [(step, 40), (127 + step, 40), (60, step), (60, 95 + step)] {
      memory[0x1e00 + 4 * sprite] = u8(x)
      memory[0x1e01 + 4 * sprite] = u8(y)
    }

    draw(memory, edit picture)
    for y in 0..96 {
      for x in 0..128 {
        expect picture.color_at(x, y) == plain_tile_unit.color_at(memory, x, y)
      }
    }
  }
}
