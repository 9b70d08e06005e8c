// Charts error against erasures. The right edge is the flash's limit, and the rates that wore out
// are listed beyond it.
import ./canvas { Canvas, dots_across, dots_down }
import ./experiment { Setup }
import ./flash { max_erasures }
import ./morris
import ./ranking
import ./tally
import ./trial { Trial }

const last_column = 60
const last_row = 16
const erasures_per_tick = 20

data Cell { column: Int, row: Int }

// A rate as it's drawn: a dot, or the star if it's the best.
data Point { cell: Cell, label: Text, is_star: Bool }

// A logarithmic axis, which runs from its first tick to its last.
data ErrorAxis { ticks: List<F64> }

// The shortest axis that has room for these errors.
fn ErrorAxis.around(errors: [F64]) -> ErrorAxis {
  // An error of zero has no logarithm. It's drawn on the bottom row.
  positive = errors.filter(error => error > 0.0)
  low = positive.min_by(error => error) else panic("theory's error is above 0")
  high = positive.max_by(error => error) else panic("theory's error is above 0")

  leading_digits: List<Int> = if high / low > 100.0 { [1] } else { [1, 2, 3, 5] }
  var ticks = List<F64>()
  for exponent in decade_of(low) - 1..=decade_of(high) + 1 {
    for digit in leading_digits { ticks.push(F64.from_decimal(digit, exponent)) }
  }

  first = ticks.partition_point(tick => tick < low) - 1
  last = ticks.partition_point(tick => tick < high)
  ErrorAxis { ticks: ticks[first..=last] }
}

fn decade_of(error: F64) -> Int {
  error.log10().floor().to_int() else panic("errors are finite")
}

// How many rows below the top this error is.
fn ErrorAxis.depth(self, error: F64) -> F64 {
  top = @ticks[@ticks.size - 1]
  F64(last_row) * (top / error).ln() / (top / @ticks[0]).ln()
}

fn ErrorAxis.row(self, error: F64) -> Int { @depth(error).round().to_int_clamped(0, last_row) }

fn column_of(erasures: F64) -> Int {
  (erasures * F64(last_column) / F64(max_erasures)).round().to_int_clamped(0, last_column)
}

pub fn render(setup: Setup, trials: [Trial]) -> Text {
  axis = axis_for(setup, trials)
  points = points_of(trials, axis)

  // The curve goes around the points, and the labels go where there's still room.
  var plot = Canvas.new(last_column + 1, last_row + 1)
  for point in points { add_point(edit plot, point) }
  add_curve(edit plot, axis, setup)
  for point in points { add_label(edit plot, point, points) }

  frame(plot, axis, beyond_the_limit(trials))
}

// The typical error in percent, or none for a rate that wore out.
fn measured_error(tried: Trial) -> F64? {
  :lasted(errors) = tried.outcome else return none
  100.0 * errors.typical
}

fn label_of(tried: Trial) -> Text { "{tried.growth}%" }

// The axis has room for most of theory's curve, whichever rates were tried.
fn axis_for(setup: Setup, trials: [Trial]) -> ErrorAxis {
  curve_ends = [5, max_erasures].map(erasures => predicted_error(setup, F64(erasures)))
  ErrorAxis.around(trials.filter_map(measured_error) + curve_ends)
}

// Returns none for a rate that wore out, which isn't on the plot.
fn cell_of(tried: Trial, axis: ErrorAxis) -> Cell? {
  Cell { column: column_of(tried.mean_erasures), row: axis.row(try measured_error(tried)) }
}

// The rates that lasted, in their order. Any other rate in the star's cell is left to the table,
// since its dot would hide the star, and its label would be read as the best rate's.
fn points_of(trials: [Trial], axis: ErrorAxis) -> List<Point> {
  best = ranking.best(trials) else return []
  star_cell = cell_of(trials[best], axis)

  var points = List<Point>()
  for at, tried in trials {
    cell = cell_of(tried, axis) else continue
    is_star = at == best
    if is_star or cell != star_cell { points.push(Point { cell, label: label_of(tried), is_star }) }
  }

  points
}

fn add_point(edit plot: Canvas, point: Point) {
  plot.write(point.cell.column, point.cell.row, if point.is_star { "★" } else { "●" })
}

// The error, in percent, that theory gives for the growth rate that costs this many erasures. Such
// a counter ends halfway through its next lap, on average.
fn predicted_error(setup: Setup, erasures: F64) -> F64 {
  steps = (erasures + 0.5) * F64(tally.steps_per_lap(setup.flash_size))
  final_value = steps.to_int() else panic("the flash is small")
  100.0 * morris.expected_error(morris.growth_to_reach(final_value, setup.turns))
}

// A cell's coordinates are those of its middle, as they are for the points. The curve is steep at
// the left, so it takes several samples for each column of dots.
fn add_curve(edit plot: Canvas, axis: ErrorAxis, setup: Setup) {
  samples = 8 * dots_across * last_column
  for sample in 0..=samples {
    share = F64(sample) / F64(samples)
    depth = axis.depth(predicted_error(setup, share * F64(max_erasures)))
    x = dot_at(share * F64(last_column), dots_across, last_column) else continue
    y = dot_at(depth, dots_down, last_row) else continue
    plot.add_dot(x, y)
  }
}

// Returns none for a position that's off the plot.
fn dot_at(position: F64, dots_per_cell: Size, last_cell: Size) -> Int? {
  ((position + 0.5) * F64(dots_per_cell)).floor().to_int(0, (last_cell + 1) * dots_per_cell - 1)
}

// Writes a point's label beside it, and beside no point in another cell. So the star, which has its
// cell to itself, gets no label but its own. If the chart is too crowded, the table has the rate.
fn add_label(edit plot: Canvas, own: Point, points: [Point]) {
  Cell { column, row } = own.cell
  width = own.label.size
  left = column + 1 - width
  for (start, line) in [(column, row - 1), (left, row - 1), (column + 2, row), (left, row + 1)] {
    if not plot.has_room(start, line, width) { continue }
    if points.any(other => other.cell != own.cell and other.cell.is_beside(start, line, width)) {
      continue
    }

    plot.write(start, line, own.label)
    return
  }
}

// Whether a word this wide, written here, would be within one row and two columns of the cell.
fn Cell.is_beside(self, column: Int, row: Int, width: Size) -> Bool {
  (@row - row).abs() <= 1 and column - 2 <= @column < column + width + 2
}

// The lines to the right of the plot, from the top down.
fn beyond_the_limit(trials: [Trial]) -> List<Text> {
  labels = trials.filter(tried => tried.outcome is :wore_out(_)).map(label_of)
  var lines: List<Text> = ["worn out"]
  shown = if labels.size <= last_row { labels.size } else { last_row - 1 }
  for label in labels[..shown] { lines.push("× {label}") }
  if shown < labels.size { lines.push("and {labels.size - shown} more") }
  lines
}

fn frame(plot: Canvas, axis: ErrorAxis, notes: [Text]) -> Text {
  margin = axis.ticks.map(error => "{error}% ".size).max() else panic("an axis has ticks")
  var out = "Typical error     ● a growth rate, as measured     ★ the best     ⠤⠤ theory\n"
  for row in 0..=last_row {
    tick = axis.ticks.first_where(error => axis.row(error) == row)
    left = if tick is some(error) { "{error}% ┤" } else { "│" }
    note = if row < notes.size { " {notes[row]}" } else { "" }
    out.add("{left.pad_start(margin + 1)}{plot.line(row)}┃{note}\n")
  }

  var rule = Canvas.new(last_column + 1, 1), numbers = Canvas.new(last_column + 2, 1)
  rule.write(0, 0, "─".repeat(last_column + 1))
  for erasures in 0..=max_erasures by erasures_per_tick {
    column = column_of(F64(erasures))
    number = "{erasures}"
    rule.write(column, 0, "┬")
    numbers.write(column - number.size / 2, 0, number)
  }

  indent = " ".repeat(margin)
  out + "{indent}└{rule.line(0)}┚\n{indent} {numbers.line(0)} erasures\n"
}
