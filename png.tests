import ./programs { assembled }
import ./seatback { Board, Game, Hardware }

expect adler32("Wikipedia") == 0x11e6_0398

test "long data is cut into blocks, and only the last is marked" {
  stream = zlib_stored(List.filled(0xffff + 2, 7))
  expect stream[2..7] == [0, 0xff, 0xff, 0, 0]
  expect stream[7 + 0xffff..][..7] == [1, 2, 0, 0xfd, 0xff, 7, 7]
}

test "pictures are laid out in rows, inside a border" {
  var board = Board(Hardware {}, [Game { program: assembled(".org tiles\n.pixels 9a......") }])
  board.tick()
  file = encode([Picture.blank(), Picture.blank(), board.picture(0)], columns: 2)
  expect file.be32(16) == 268 and file.be32(20) == 204

  pixels = file[(file.find_bytes("IDAT") else panic("no pixels")) + 11..]
  expect pixels[104 * 269..][..8] == [0, 5, 5, 5, 5, 9, 10, 0]
  expect file.last_items(8) == ['I', 'E', 'N', 'D', 0xae, 0x42, 0x60, 0x82]
}

// The expected file was put together from the PNG standard, with Python's zlib.
test "a whole file is what another writer makes of the same picture" {
  var board =
    Board(Hardware {}, [Game { program: assembled(".org tiles\n.pixels 01234567, 89abcdef") }])
  board.tick()
  file = encode([board.picture(0)], columns: each(1, 3))
  expect file.size == 14376 and adler32(file) == 0x9dfeac1b
}
