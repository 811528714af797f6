// Marks around the curtain that help to read it: who scored, when, and where each caption points.
import ./aurora { Aurora }
import ./captions
import ./color { Color, gold, ivory }
import ./contour { Contour }
import ./curtain { row_count }
import ./emblem { Emblem }
import ./figures
import ./layout
import ./lettering { Style, width_of, write }
import ./mason { Mason }
import ./rivalry { Rival, Rivalry, Whistle }
import ./shape { Point, Shape, point, respaced }
import ./story { Story }
import ./timeline

const emblem_size = 50.0
const date_height = 19.0

// The place on a row's edge that stands for a round.
fn x_of(aurora: Aurora, round: Size, row: Size) -> F64 {
  column = timeline.column_of(aurora.columns.map(each => each.heard), round)
  aurora.drape.middle_of(column, row).x
}

// A bead hangs below each column in which somebody scored, in the color of whoever scored most.
pub fn lay_beads(edit mason: Mason, aurora: Aurora, rivalry: Rivalry) {
  below = aurora.hem().offset(20)
  for i, column in aurora.columns {
    if top_scorer(column.new_whistles(rivalry)) is some(rival) {
      x = aurora.drape.middle_of(i, 0).x
      bead = [(0.0, -9.0), (6.5, 0.0), (0.0, 9.0), (-6.5, 0.0)].map(
        ((dx, dy)) => point(x + dx, below.at(x) + dy)
      )
      mason.fit(Shape.of(bead), aurora.colors[rival].lit(1.2))
    }
  }
}

fn top_scorer(whistles: [Whistle]) -> Rival? {
  var points = Map<Rival, Int>()
  for whistle in whistles { points.get_or_insert(whistle.rival, 0) += whistle.points }
  points.entry_list().max_by(entry => entry.value)?.key
}

const count_style = Style { height: 19, max_width: 84, color: gold }

data FoldCount { text: Text, center: Point }

// A seam that's shared says how many changes of leader it holds.
fn fold_counts(aurora: Aurora) -> List<FoldCount> {
  top = aurora.drape.line(row_count)
  above = aurora.top().offset(-38)
  var counts = List<FoldCount>()
  for i, strip in aurora.drape.strips {
    folds = aurora.columns[strip.column].folds
    if not strip.is_seam or folds == 1 { continue }
    x = inside_frame(top[i].x, 40)
    counts.push(FoldCount { text: "×{figures.brief(folds)}", center: point(x, above.at(x)) })
  }

  counts
}

pub fn lay_fold_counts(edit mason: Mason, aurora: Aurora) {
  for count in fold_counts(aurora) { write(edit mason, count.text, count.center, count_style) }
}

fn inside_frame(x: F64, half_width: F64) -> F64 {
  x.clamp(layout.left + half_width + 8, layout.right - half_width - 8)
}

// Each caption's emblem is repeated beside the curtain, with a dotted line for as long as it
// lasted.
pub fn lay_emblems(edit mason: Mason, aurora: Aurora, story: Story) {
  above = aurora.top().offset(-72)
  star_x = inside_frame(x_of(aurora, story.decider.round, row_count), emblem_size / 2)
  counts = fold_counts(aurora)
  star = perch(star_x, above, counts)
  Emblem.star.lay(edit mason, star, emblem_size, aurora.colors[story.decider.rival].lit(1.3))

  reign = story.reign
  from = x_of(aurora, reign.first, row_count)
  is_unbeaten = reign.first + reign.rounds == story.changes.size
  to = if is_unbeaten { layout.right } else { x_of(aurora, reign.last, row_count) }
  var crown = perch(crown_x(from, to, star_x), above, counts)
  if (crown.x - star.x).abs() < emblem_size + 4 { crown.y = min(crown.y, star.y - emblem_size) }
  Emblem.crown.lay(edit mason, crown, emblem_size, aurora.colors[reign.rival].lit(1.3))
  lay_dots(edit mason, above, from, to, [star, crown], aurora.colors[reign.rival].lit(1.3))

  fall = story.collapse else return
  below = aurora.hem().offset(60)
  end = inside_frame(x_of(aurora, fall.last, 0), emblem_size / 2)
  arrow = point(end, below.at(end))
  Emblem.arrow.lay(edit mason, arrow, emblem_size, aurora.colors[fall.rival].lit(1.3))
  lay_dots(
    edit mason,
    below,
    x_of(aurora, fall.first, 0),
    end,
    [arrow],
    aurora.colors[fall.rival].lit(1.3),
  )
}

// A place for an emblem on this line. It's lower if the subtitle is in the way, and higher if a
// seam's count is.
fn perch(x: F64, line: Contour, counts: [FoldCount]) -> Point {
  clearance = emblem_size / 2 + 3
  var y = max(line.at(x), layout.subtitle_middle + 13 + clearance)
  for count in counts {
    if (count.center.x - x).abs() < width_of(count.text, count_style.height) / 2 + clearance {
      y = min(y, count.center.y - count_style.height / 2 - clearance)
    }
  }

  point(x, y)
}

// The crown steps aside from the star, but never out of its reign.
fn crown_x(from: F64, to: F64, star_x: F64) -> F64 {
  middle = inside_frame((from + to) / 2, emblem_size / 2)
  if (middle - star_x).abs() >= 60 { return middle }

  step = if star_x < layout.width / 2 { 60.0 } else { -60.0 }
  for x in [star_x + step, star_x - step] {
    if from <= x <= to and x == inside_frame(x, emblem_size / 2) { return x }
  }

  middle
}

fn lay_dots(edit mason: Mason, line: Contour, from: F64, to: F64, emblems: [Point], color: Color) {
  path = respaced([point(from, 0), point(to, 0)], 4).map(at => point(at.x, line.at(at.x)))
  for at in respaced(path, 19) {
    if emblems.all(emblem => (emblem - at).length() > 0.7 * emblem_size) {
      mason.fit(Shape.regular(at, 4.6, 6), color)
    }
  }
}

// A date on the far shore, with its tick below the column where that round sounded.
data DateMark { text: Text, tick: F64, middle: F64 }

// Works from left to right, and marks a round whenever there's room to say something new.
fn date_marks(aurora: Aurora, rivalry: Rivalry) -> List<DateMark> {
  var marks = List<DateMark>(), free_from = 0.0
  for i, column in aurora.columns {
    if column.heard == column.heard_before { continue }
    text = captions.stamp(rivalry, column.heard_before)
    half_width = width_of(text, date_height) / 2
    tick = aurora.drape.middle_of(i, 0).x
    middle = inside_frame(tick, half_width)
    if middle - half_width < free_from or marks.last()?.text == text { continue }
    marks.push(DateMark { text, tick, middle })
    free_from = middle + half_width + 90
  }

  marks
}

pub fn lay_dates(edit mason: Mason, aurora: Aurora, rivalry: Rivalry) {
  style = Style { height: date_height, max_width: layout.width, color: ivory }
  for mark in date_marks(aurora, rivalry) {
    write(edit mason, mark.text, point(mark.middle, layout.dates_middle), style)
    foot = point(mark.tick, layout.dates_middle - 17)
    mason.fit(Shape.of([foot - point(6, 0), foot - point(0, 17), foot + point(6, 0)]), ivory)
  }
}
