// Draws whole posters, reads them back with the viewer, and compares them with the referee.
import ./color { Color, gold }
import ./examples { Season, daily }
import ./logbook { read_log }
import ./palette
import ./poster
import ./referee { Ruling, rulings_of, scores_at }
import ./rivalry { Rivalry }
import ./viewer { Cell, is_shade_of, picture_of }

// One column as it was drawn, with the seam before it if there is one.
data Drawn { ruling: Ruling, cells: List<Cell>, seam: List<Cell>? }

fn is_gold(cells: [Cell]) -> Bool {
  cells.all(cell => is_shade_of(cell.color, gold) and cell.chip is none)
}

// Pairs the strips with the rulings. There has to be a seam wherever the lead changed, and nowhere
// else.
fn columns_of(strips: [List<Cell>], rulings: [Ruling]) -> List<Drawn> {
  var columns = List<Drawn>(), seam: List<Cell>? = none
  for cells in strips {
    if seam is none and is_gold(cells) {
      seam = cells
      continue
    }

    ruling = rulings[columns.size]
    expect (seam is not none) == (ruling.passes > 0)
    columns.push(Drawn { ruling, cells, seam: seam.take() })
  }

  expect columns.size == rulings.size and seam is none
  columns
}

fn expect_a_grid(strips: [List<Cell>]) {
  for i, cells in strips {
    expect cells.size == 48
    for row, cell in cells {
      expect row == 0 or cell.center.y < cells[row - 1].center.y
      expect i == 0 or cell.center.x > strips[i - 1][row].center.x
    }
  }
}

fn expect_true_bands(columns: [Drawn], colors: [Color]) {
  for column in columns {
    for row, cell in column.cells {
      expect is_shade_of(cell.color, colors[column.ruling.owners[row]])
    }
  }
}

// How many tiles a rival gained at a column. It's negative for a loss.
fn gain(columns: [Drawn], at: Int, rival: Int) -> Int {
  columns[at].ruling.tiles[rival] - columns[max(at - 1, 0)].ruling.tiles[rival]
}

fn expect_true_chips(columns: [Drawn], colors: [Color]) {
  for at, column in columns {
    lately = List.filled_by(min(at, 12), age => at - age)
    var chipped = List.filled(colors.size, 0)
    for row, cell in column.cells {
      chip = cell.chip else continue
      thief = column.ruling.owners[row]
      chipped[thief] += 1
      expect lately.any(
        then => gain(columns, then, thief) > 0 and is_of_a_loser(chip, columns, then, colors)
      )
    }

    for rival, color in colors {
      expect gain(columns, at, rival)
        <= chipped[rival]
        <= lately.sum(then => max(gain(columns, then, rival), 0))
      if gain(columns, at, rival) < 0 {
        expect column.cells.count(cell => cell.chip is some(chip) and is_shade_of(chip, color))
          >= -gain(columns, at, rival)
      }
    }
  }
}

fn is_of_a_loser(chip: Color, columns: [Drawn], at: Int, colors: [Color]) -> Bool {
  for rival, color in colors {
    if gain(columns, at, rival) < 0 and is_shade_of(chip, color) { return true }
  }

  false
}

fn expect_a_true_poster(rivalry: Rivalry) {
  picture = picture_of(poster.draw(rivalry, "Dishes"))
  colors = palette.colors_of(scores_at(rivalry, rivalry.whistles.size))
  curtain = picture.curtain()
  expect_a_grid(curtain.strips)
  columns = columns_of(curtain.strips, rulings_of(rivalry))
  expect_true_bands(columns, colors)
  expect_true_chips(columns, colors)
}

const sample_log: [u8] = embed "../samples/dishes.csv"

test "the sample's poster is true to its log" {
  set_time_limit(120s)
  expect_a_true_poster(read_log(sample_log))
}

test "so is that of one whistle, of a dead heat, and of three dozen changes of leader or a thousand" {
  set_time_limit(120s)
  expect_a_true_poster(
    daily(each("A", "ABBCCAD", "AB" + "BAAB".repeat(18), "AB" + "BAAB".repeat(500)))
  )
}

test "so is that of more rivals than the lake holds, or than a column has tiles" {
  set_time_limit(120s)
  expect_a_true_poster(
    each(
      Season { rivals: 14, events: 90, scoring: :handfuls, pace: :steady },
      Season { rivals: 70, events: 400, scoring: :scramble, pace: :all_at_once },
      Season { rivals: 60, events: 200, scoring: :windfalls, pace: :bursts },
    ).rivalry()
  )
}

test "so is that of any season" (season: Season) {
  set_time_limit(120s)
  expect_a_true_poster(season.rivalry())
}
