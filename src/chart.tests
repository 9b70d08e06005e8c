import ./printed
import ./totals { Losses }
import ./trial { Errors }

const setup = Setup { turns: 15_778_800_000, flash_size: 16, lifetimes: 400, seed: 1 }

// The figures all differ, so that plotting the wrong one shows.
fn lasting(growth: F64, erasures: F64, typical: F64) -> Trial {
  errors = Errors { typical, bias: typical / 4.0, worst: 3.0 * typical }
  Trial { growth, mean_erasures: erasures, most_erasures: 100, outcome: :lasted(errors) }
}

fn worn(growth: F64) -> Trial {
  losses = Losses { count: 1, earliest_turn: 1 }
  Trial { growth, mean_erasures: 100.0, most_erasures: 100, outcome: :wore_out(losses) }
}

fn chart_of(trials: [Trial]) -> printed.Chart { printed.Chart.found_in(render(setup, trials)) }

test "a point is level with its error, and above its erasures" {
  chart = chart_of([lasting(2.0, 20.0, 0.1), lasting(0.5, 80.0, 0.05), worn(0.1)])
  expect chart.numbers == ["0", "20", "40", "60", "80", "100", "erasures"]
  expect chart.dots() == [chart.cell_at_ticks(20, 10.0)]
  expect chart.stars() == [chart.cell_at_ticks(80, 5.0)]
  expect chart.edges.map(edges => edges.note).starts_with([" worn out", " × 0.1%"])
}

test "the axis is logarithmic, and no longer than it has to be" {
  axis = ErrorAxis.around([2.6, 21.0])
  expect axis.ticks == [2.0, 3.0, 5.0, 10.0, 20.0, 30.0]
  expect [30.0, 60.0.sqrt(), 2.0].map(error => axis.row(error)) == [0, 8, 16]
  expect ErrorAxis.around([0.02, 40.0]).ticks == [0.01, 0.1, 1.0, 10.0, 100.0]
}

test "a lone point is drawn inside the frame, wherever it is" {
  error = each(0.0, 1e-16, 0.000_004, 0.01, 0.05, 1.0, 3000.0)
  chart = chart_of([lasting(1.0, each(0.0, 50.0, 100.0), error)])
  expect chart.stars().size == 1 and chart.dots().is_empty()
  expect chart.has_straight_frame()
}

test "any crowd of points keeps the frame straight" (points: List<(u8, u16)>) {
  trials = points.map(((wear, error)) => lasting(0.125, F64(wear) / 2.55, F64(error) / 1000.0))
  text = render(setup, trials)
  expect text.lines().size == 20 and not text.contains("%0")

  chart = printed.Chart.found_in(text)
  expect chart.rows.size == 17 and chart.has_straight_frame()
}

test "every trial has a point, and each point and label is a trial's" (points: List<(u8, u16)>) {
  // Each rate is its own position, so no two labels are alike.
  figures = points.map(((wear, error)) => (F64(wear) / 2.55, (F64(error) + 1.0) / 1000.0))
  trials = List.filled_by(figures.size, at => lasting(F64(at), figures[at].0, figures[at].1))
  chart = chart_of(trials)
  cells = chart.points()
  expect cells.all(cell => figures.any(((wear, error)) => chart.stands_for(cell, wear, error)))

  for at, (wear, error) in figures {
    own = cells.filter(cell => chart.stands_for(cell, wear, error))
    expect not own.is_empty()
    if chart.has_word("{at}%") { expect own.any(cell => chart.has_label(cell, "{at}%")) }
  }
}

test "in any cluster, a label is nearer to its own point than to any other" (
  corner: u8,
  offsets: List<(u8, u8)>,
) {
  // The points share a patch of about 15 columns and 6 rows, which can be at either edge.
  figures = offsets.first_items(6).map(((across, up)) => {
    (F64(corner % 4) * 25.0 + F64(across % 26), 0.03 + F64(up % 32) / 1000.0)
  })

  // The labels differ in width too.
  rates = [1.0, 20.0, 0.3, 0.45, 0.555, 0.000_625]
  trials = List.filled_by(figures.size, at => lasting(rates[at], figures[at].0, figures[at].1))
  chart = chart_of(trials)
  for label in chart.labels() {
    at = rates.find_where(rate => "{rate}%" == label.text) else panic("no rate has this label")
    expect chart.point_named_by(label) is some(cell)
      and chart.stands_for(cell, figures[at].0, figures[at].1)
  }
}

test "just the slowest rate that lasted has a star" (picks: List<(u8, u8, Bool)>) {
  // There are few rates and few places, so rates often tie, and points often share a cell.
  trials = picks.map(((rate, place, lasted)) => {
    growth = F64(rate % 16)
    if not lasted { return worn(growth) }
    lasting(growth, [0.0, 98.0, 99.5, 100.0][place % 4], [0.03, 0.034, 2.0][place % 3])
  })

  chart = chart_of(trials)
  survivors = trials.filter(tried => tried.outcome is :lasted(_))
  slowest = survivors.min_by(tried => tried.growth) else {
    expect chart.stars().is_empty()
    return
  }

  :lasted(errors) = slowest.outcome else panic("it's a survivor")
  expect chart.stars() is [star] and chart.stands_for(star, slowest.mean_erasures, errors.typical)
}

// A few rates in a few neighboring cells, so that rates often repeat and points often share a cell.
// The errors are within theory's curve, so the axis is the same for any of them.
fn crowd(corner: u8, picks: [(u8, u8)]) -> List<Trial> {
  picks.first_items(8).map(
    ((rate, place)) => lasting(
      [20.0, 1.0, 0.45, 0.3, 0.000_625][rate % 5],
      F64(corner % 4) * 30.0 + [0.0, 0.5, 4.0, 10.0][place % 4],
      [0.04, 0.045, 0.05][place % 3],
    )
  )
}

test "in any crowd, the star has no label but the best rate's, and that just once" (
  corner: u8,
  picks: List<(u8, u8)>,
) {
  trials = crowd(corner, picks)
  slowest = trials.min_by(tried => tried.growth) else return
  chart = chart_of([worn(0.0)] + trials)
  [star] = chart.stars() else panic("a rate lasted, so there's one star")
  labels = chart.labels_beside(star)
  if not labels.is_empty() { expect labels == ["{slowest.growth}%"] }
}

test "in any crowd, one more rate in the star's cell changes nothing, wherever it's named" (
  corner: u8,
  picks: List<(u8, u8)>,
  position: u8,
) {
  trials = crowd(corner, picks)
  best = trials.find_min_by(tried => tried.growth) else return
  faster = Trial { ..trials[best], growth: 33.0 }
  at = Int(position) % (trials.size + 1)
  chart = render(setup, trials)
  expect render(setup, trials[..at] + [faster] + trials[at..]) == chart
  expect render(setup, trials + [trials[best]]) == chart
}

test "the first line explains the star, even if the plot has none" {
  expect chart_of([each(lasting(2.0, 20.0, 0.1), worn(0.1))]).key
    == "Typical error     ● a growth rate, as measured     ★ the best     ⠤⠤ theory"
}

test "two labels never run together" {
  chart = render(setup, [lasting(0.5, 50.0, 0.1), lasting(0.25, F64(each(30..70)), 0.1)])
  expect not chart.contains("%0")
}

test "worn-out rates that don't fit beside the chart are counted" {
  expect render(setup, List.filled(16, worn(0.1))).count("× 0.1%") == 16

  crowded = render(setup, List.filled(17, worn(0.1)))
  expect crowded.count("× 0.1%") == 15 and crowded.contains("┃ and 2 more")
}

test "the worn-out rates that are listed are the first ones given" {
  chart = chart_of(List.filled_by(20, at => worn(F64(at))))
  expect chart.beside()[1..16] == List.filled_by(15, at => "× {at}%")
}

test "theory's curve goes by the wheel and the flash" {
  turns = each(525_960_000, 8_941_320_000_000_000)
  (flash_size, steps_per_lap, rate) = each((2, 9.0, 0.2), (16, 121.0, 0.01), (4096, 32_761.0, 1e-5))
  final_value = (F64(turns) * rate).log1p() / rate.log1p()
  erasures = final_value / steps_per_lap - 0.5
  predicted = predicted_error(Setup { ..setup, turns, flash_size }, erasures)

  // The curve goes by whole values, so it can be off by one part in the final value.
  expect (predicted / (100.0 * (rate / 2.0).sqrt()) - 1.0).abs() < 1.0 / final_value
}

test "theory's curve passes close to what's measured" {
  measured = trial.run(setup, each(3.3, 0.76, 0.19))
  :lasted(errors) = measured.outcome else panic("these rates fit in 16 bytes")
  expect (predicted_error(setup, measured.mean_erasures) / errors.typical - 100.0).abs() < 15.0
}

test "the curve runs into a point that agrees with theory" {
  chart = chart_of([lasting(0.25, 60.0, predicted_error(setup, 60.0) / 100.0)])
  [star] = chart.stars() else panic("there's no point")
  cells = chart.rows[star.row]
  expect cells[star.column - 1] is '⠁'..='⣿' or cells[star.column + 1] is '⠁'..='⣿'
}
