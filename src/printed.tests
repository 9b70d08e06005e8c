// Reads a printed chart by its axes, as a person would. It shares no code with the chart.

pub data Cell { column: Int, row: Int }

// A row's part of the frame. `tick` is the error that's written to its left, in percent, and `note`
// is all that's to its right. `left` and `right` are where its edges are in the line.
pub data Edges { tick: F64?, left: Int, right: Int, note: Text }

// `key` is the line above the frame, and `rows` is what's inside it. `rule` is its bottom line,
// and `numbers` is the words under that. `top` and `bottom` are the errors at the ends of the axis.
pub data Chart {
  key: Text,
  rows: List<List<Char>>,
  edges: List<Edges>,
  rule: List<Char>,
  numbers: List<Text>,
  top: F64,
  bottom: F64,
}

pub fn Chart.found_in(report: Str) -> Chart {
  lines = report.lines()
  first = lines.find_where(line => line.contains("┃")) else panic("there's no chart")
  end = lines.find_where(line => line.contains("└")) else panic("the chart has no bottom line")

  var rows = List<List<Char>>(), edges = List<Edges>()
  for line in lines[first..end] {
    (framed, some(note)) = line.cut_text("┃") else panic("a row has no right edge")
    (margin, some(inside)) = framed.cut_text(if framed.contains("┤") { "┤" } else { "│" }) else {
      panic("a row has no left edge")
    }

    tick = if framed.contains("% ┤") { margin.trim_suffix("% ").trim().to_float() } else { none }
    rows.push(inside.char_list())
    edges.push(Edges { tick, left: margin.char_count(), right: framed.char_count(), note })
  }

  top = edges[0].tick else panic("the top row has no tick")
  bottom = edges[edges.size - 1].tick else panic("the bottom row has no tick")
  rule = lines[end].char_list()
  numbers = lines[end + 1].words().map(word => "{word}")
  Chart { key: lines[first - 1], rows, edges, rule, numbers, top, bottom }
}

pub fn Chart.has_straight_frame(self) -> Bool {
  @edges.all(edges => edges.left == @rule.find('└') and edges.right == @rule.find('┚'))
}

// The lines to the right of the frame.
pub fn Chart.beside(self) -> List<Text> {
  @edges.filter(edges => not edges.note.is_blank()).map(edges => "{edges.note.trim()}")
}

// The cell that's above this number of erasures, and level with this error, going by the ticks.
pub fn Chart.cell_at_ticks(self, erasures: Int, error: F64) -> Cell {
  marks = List.filled_by(@rule.size, at => at).filter(at => @rule[at] == '┬')
  number = @numbers.find("{erasures}") else panic("no tick has these erasures")
  row = @edges.find_where(edges => edges.tick == error) else panic("no tick has this error")
  Cell { column: marks[number] - @edges[row].left - 1, row }
}

pub fn Chart.points(self) -> List<Cell> { @marked_with(['●', '★']) }

pub fn Chart.dots(self) -> List<Cell> { @marked_with(['●']) }

pub fn Chart.stars(self) -> List<Cell> { @marked_with(['★']) }

fn Chart.marked_with(self, marks: [Char]) -> List<Cell> {
  var points = List<Cell>()
  for row, cells in @rows {
    for column, cell in cells {
      if marks.has(cell) { points.push(Cell { column, row }) }
    }
  }

  points
}

// Whether no other cell is nearer to these erasures and this error, which is a fraction.
pub fn Chart.stands_for(self, cell: Cell, erasures: F64, error: F64) -> Bool {
  across = erasures / 100.0 * F64(@rows[0].size - 1)
  height = (100.0 * error / @bottom).log10() / (@top / @bottom).log10()
  down = (1.0 - height) * F64(@rows.size - 1)
  (F64(cell.column) - across).abs() < 0.501 and (F64(cell.row) - down).abs() < 0.501
}

// The characters in a row and its neighbors, up to `reach` columns to each side.
fn Chart.around(self, cell: Cell, reach: Int) -> List<List<Char>> {
  @rows[max(cell.row - 1, 0)..min(cell.row + 2, @rows.size)].map(cells => {
    copy cells[max(cell.column - reach, 0)..min(cell.column + reach + 1, cells.size)]
  })
}

fn has_word(rows: [List<Char>], word: Str) -> Bool {
  rows.any(cells => cells.map(char => "{char}").join("").words().has(word))
}

pub fn Chart.has_word(self, word: Str) -> Bool { has_word(@rows, word) }

// Whether the label starts or ends within two columns and one row of the cell.
pub fn Chart.has_label(self, cell: Cell, label: Str) -> Bool {
  has_word(@around(cell, label.size + 1), label)
}

pub fn Chart.is_beside_curve(self, cell: Cell) -> Bool {
  @around(cell, 1).any(cells => cells.any(char => char is '⠁'..='⣿'))
}

// A label, and the cell of its first character.
pub data Label { text: Text, start: Cell }

pub fn Chart.labels(self) -> List<Label> {
  var labels = List<Label>()
  for row, cells in @rows {
    for end, cell in cells {
      if cell != '%' { continue }
      column = 1 + (cells[..end].find_last_where(char => char == ' ') else -1)
      text = cells[column..=end].map(char => "{char}").join("")
      labels.push(Label { text, start: Cell { column, row } })
    }
  }

  labels
}

// The labels that have a character within two columns and one row of the cell.
pub fn Chart.labels_beside(self, cell: Cell) -> List<Text> {
  @labels()
    .filter(label => {
      label.columns_to(cell) <= 2 and (cell.row - label.start.row).abs() <= 1
    })
    .map(label => label.text)
}

fn Label.columns_to(self, cell: Cell) -> Int {
  (cell.column - cell.column.clamp(@start.column, @start.column + @text.size - 1)).abs()
}

// From the label's nearest character, in columns. A row is about twice as tall as a column is wide.
fn Label.distance_to(self, cell: Cell) -> F64 {
  F64(@columns_to(cell)).hypot(2.0 * F64(cell.row - @start.row))
}

// The point that a reader would take a label to name, or none if two are equally near.
pub fn Chart.point_named_by(self, label: Label) -> Cell? {
  points = @points()
  nearest = try points.min_by(cell => label.distance_to(cell))
  as_near = points.count(cell => label.distance_to(cell) == label.distance_to(nearest))
  if as_near == 1 { nearest } else { none }
}
