// A grid of characters to draw on. Row 0 is at the top.

pub type Canvas { rows: List<List<Char>> }

pub fn Canvas.new(width: Size, height: Size) -> Canvas {
  Canvas { rows: List.filled(height, List.filled(width, Char(' '))) }
}

pub fn Canvas.write(edit self, column: Int, row: Int, text: Str) {
  require 0 <= row < @rows.size, 0 <= column <= @rows[row].size - text.char_count()

  for offset, char in text.char_list() { @rows[row][column + offset] = char }
}

// Whether a word this wide would fit on the canvas here, without touching anything in its row.
pub fn Canvas.has_room(self, column: Int, row: Int, width: Size) -> Bool {
  cells = @rows.get(row) else return false
  if column < 0 or column + width > cells.size { return false }

  cells[max(column - 1, 0)..min(column + width + 1, cells.size)].all(cell => cell == ' ')
}

// A Braille character has two columns of four dots, each with a bit of its own.
pub const dots_across = 2
pub const dots_down = 4
const no_dots: u32 = 0x2800
const dot_bits: [[u32; 4]; 2] = [[0x01, 0x02, 0x04, 0x40], [0x08, 0x10, 0x20, 0x80]]

// Adds a dot, unless its cell has text. `x` and `y` count dots, not cells.
pub fn Canvas.add_dot(edit self, x: Size, y: Size) {
  edit cell = @rows[y / dots_down][x / dots_across]
  pattern = if cell == ' ' { no_dots } else { u32(Int(cell)) }
  if (pattern & ~0xFF) != no_dots { return }

  cell = Char.of(pattern | dot_bits[x % dots_across][y % dots_down]) else panic("it's Braille")
}

pub fn Canvas.line(self, row: Int) -> Text {
  var line = ""
  for cell in @rows[row] { line.push_char(cell) }
  line
}

test "a word needs a gap on each side, or the edge" {
  var canvas = Canvas.new(8, 1)
  canvas.write(3, 0, "●a")
  expect canvas.line(0) == "   ●a   "
  expect canvas.has_room(0, 0, 2) and canvas.has_room(6, 0, 2)
  expect not canvas.has_room(0, 0, 3) and not canvas.has_room(5, 0, 2)
  expect not canvas.has_room(-1, 0, 1) and not canvas.has_room(6, 0, 3)
  expect not canvas.has_room(0, 1, 1)
}

test "dots share a cell, and leave text alone" {
  var canvas = Canvas.new(3, 1)
  canvas.write(2, 0, "●")
  for (x, y) in [(0, 0), (1, 1), (2, 2), (3, 3), (4, 3)] { canvas.add_dot(x, y) }
  expect canvas.line(0) == "⠑⢄●"
}
