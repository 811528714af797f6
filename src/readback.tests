// Draws whole posters, reads them back with the viewer, and compares them with the referee.
import time { Date }
import ./alphabet
import ./captions
import ./color { Color, gold, ivory, rgb }
import ./emblem { Emblem }
import ./examples { Season, daily, five_nights, five_on_a_sheet, logged, nightly, ten_lookalikes }
import ./lettering { width_of }
import ./logbook { ReadOptions, read_log }
import ./palette
import ./period { Period }
import ./poster
import ./referee { Ruling, rulings_of, scores_at }
import ./report
import ./rivalry { Rival, Rivalry }
import ./shape { Point, point }
import ./viewer {
  Box, Cell, Picture, Piece, box_of, ink_in, is_plainly, is_shade_of, picture_of, sightings_of,
  spells, spells_to_fit, spells_whole,
}
import ./story { Story, story_of }

// One column as it was drawn, with the seam before it if there is one.
data Drawn { ruling: Ruling, cells: List<Cell>, seam: List<Cell>? }

fn is_gold(cells: [Cell]) -> Bool {
  cells.all(cell => is_shade_of(cell.color, gold) and cell.chip is none)
}

// Pairs the strips with the rulings. There has to be a seam wherever the lead changed, and nowhere
// else.
fn columns_of(strips: [List<Cell>], rulings: [Ruling]) -> List<Drawn> {
  var columns = List<Drawn>(), seam: List<Cell>? = none
  for cells in strips {
    if seam is none and is_gold(cells) {
      seam = cells
      continue
    }

    ruling = rulings[columns.size]
    expect (seam is not none) == (ruling.passes > 0)
    columns.push(Drawn { ruling, cells, seam: seam.take() })
  }

  expect columns.size == rulings.size and seam is none
  columns
}

fn expect_a_grid(strips: [List<Cell>]) {
  for i, cells in strips {
    expect cells.size == 48
    for row, cell in cells {
      expect row == 0 or cell.center.y < cells[row - 1].center.y
      expect i == 0 or cell.center.x > strips[i - 1][row].center.x
    }
  }
}

fn expect_true_bands(columns: [Drawn], colors: [Color]) {
  for column in columns {
    for row, cell in column.cells {
      expect is_shade_of(cell.color, colors[column.ruling.owners[row]])
    }
  }
}

// How many tiles a rival gained at a column. It's negative for a loss.
fn gain(columns: [Drawn], at: Int, rival: Int) -> Int {
  columns[at].ruling.tiles[rival] - columns[max(at - 1, 0)].ruling.tiles[rival]
}

fn expect_true_chips(columns: [Drawn], colors: [Color]) {
  for at, column in columns {
    lately = List.filled_by(min(at, 12), age => at - age)
    var chipped = List.filled(colors.size, 0)
    for row, cell in column.cells {
      chip = cell.chip else continue
      thief = column.ruling.owners[row]
      chipped[thief] += 1
      expect lately.any(
        then => gain(columns, then, thief) > 0 and is_of_a_loser(chip, columns, then, colors)
      )
    }

    for rival, color in colors {
      expect gain(columns, at, rival)
        <= chipped[rival]
        <= lately.sum(then => max(gain(columns, then, rival), 0))
      if gain(columns, at, rival) < 0 {
        expect column.cells.count(cell => cell.chip is some(chip) and is_shade_of(chip, color))
          >= -gain(columns, at, rival)
      }
    }
  }
}

fn is_of_a_loser(chip: Color, columns: [Drawn], at: Int, colors: [Color]) -> Bool {
  for rival, color in colors {
    if gain(columns, at, rival) < 0 and is_shade_of(chip, color) { return true }
  }

  false
}

// Returns the ten top scorers in the order of the log. In a tie, whoever came first stays.
fn top_ten(scores: [Int]) -> List<Int> {
  List.filled_by(scores.size, rival => rival).filter(rival => {
    scores.count(score => score > scores[rival])
        + scores[..rival].count(score => score == scores[rival])
      < 10
  })
}

// A score is exact if there's room. If not, it's rounded down and keeps four figures or more.
fn shows_score(ink: [Piece], score: Int, room: F64) -> Bool {
  exact = score.with_commas()
  if width_of(exact, 16) <= room { return spells_whole(ink, exact, 26, room) }
  [(6, "M"), (9, "B"), (12, "T")].any(((zeros, unit)) => {
    figures = score / (10).pow(zeros)
    figures >= 1000 and spells_whole(ink, "{figures.with_commas()}{unit}", 26, room)
  })
}

// A name loses the symbols that can't be tiled.
fn without_symbols(name: Str) -> Text {
  name.char_list().map(letter => "{letter}").filter(it => alphabet.can_spell(it)).join("").trim()
}

// What follows a rival's name, given the numbers that have to be shown.
fn number_of(rival: Int, numbers: [Int]) -> Text {
  if numbers.has(rival + 1) { " #{rival + 1}" } else { "" }
}

// Each rival has a parka in their band's color, with their name and score below it. Only the
// winners have crowns.
fn expect_a_true_lake(pieces: [Piece], rivalry: Rivalry, colors: [Color], numbers: [Int]) {
  scores = scores_at(rivalry, rivalry.rounds.size)
  lake = pieces.filter(piece => 1195 < piece.center.y < 1655)
  crowns = sightings_of(lake, :crown)
  rivals = top_ten(scores)
  room = min(2252 / F64(rivals.size), 540)
  for place, rival in rivals {
    x = 1200 + room * (F64(place) - F64(rivals.size - 1) / 2)
    name = ink_in(
      lake,
      Box { left: x - room / 2, top: 1552, right: x + room / 2, bottom: 1610 },
      colors[rival].lit(1.2),
    )
    score =
      ink_in(lake, Box { left: x - room / 2, top: 1610, right: x + room / 2, bottom: 1655 }, ivory)
    text = without_symbols(rivalry.names[rival])
    expect spells_to_fit(name, text, 30, room - 34, ending: number_of(rival, numbers))
    expect shows_score(score, scores[rival], room - 34)

    chest = lake
        .filter(piece => (piece.center - point(x, 1420)).length() < 14)
        .max_by(piece => piece.outline.area())
      else panic("there's ice")
    expect is_shade_of(chest.color, colors[rival])
    expect crowns.count(crown => (crown.center.x - x).abs() < 10 and is_plainly(crown.color, gold))
      == Int(scores[rival] == scores.max())
  }

  expect crowns.size == min(scores.count(score => score == scores.max()), 10)
}

const pale_blue = rgb(0xa8c8ec)

// Each panel has its emblem and its three lines of the description, in the color of the rival that
// it's about.
fn expect_true_captions(
  picture: Picture,
  story: Story,
  rivalry: Rivalry,
  colors: [Color],
  numbers: [Int],
) {
  sentences = picture.description.trim_suffix(".").split_text(". ").list()
  scores = scores_at(rivalry, rivalry.rounds.size)
  results = List.filled_by(scores.size, rival => "{rivalry.names[rival]} {scores[rival]}")
  expect sentences.size == 8 and sentences[1] == "Final score: {results.join(", ")}"

  subjects: List<(Emblem, Rival?)> = [
    (:crown, story.reign.rival),
    (:arrow, story.collapse?.rival),
    (:star, story.decider.rival),
  ]
  for i, (emblem, rival) in subjects {
    left = 44 + 2312 * F64(i) / 3
    panel = picture.pieces.filter(
      piece => left < piece.center.x < left + 2312.0 / 3 and piece.center.y > 1665
    )
    color = rival.map(it => colors[it].lit(1.2)) else pale_blue
    [sign] = sightings_of(panel, emblem) else panic("a panel has one emblem")
    expect is_plainly(sign.color, color)

    (heading, some(headline)) = sentences[2 + 2 * i].cut_text(": ") else panic("it has a heading")
    subject = rival.map(it => without_symbols(rivalry.names[it])) else "Nobody"
    number = rival.map(it => number_of(it, numbers)) else ""
    expect headline.strip_prefix("{subject}{number} ") is some(verb) and not verb.has('#')

    // Only a name may be cut short.
    (box, room) =
      (Box { left: left + 130, top: 1680, right: left + 762, bottom: 1865 }, 2312.0 / 3 - 175)
    expect spells_whole(ink_in(panel, Box { ..box, bottom: 1728 }, pale_blue), heading, 22, room)
    expect spells_whole(
      ink_in(panel, Box { ..box, top: 1808 }, ivory),
      sentences[3 + 2 * i],
      25,
      room,
    )
    ink = ink_in(panel, Box { ..box, top: 1728, bottom: 1808 }, color)
    expect spells_to_fit(ink, subject, 40, room, ending: headline.trim_prefix(subject))
  }
}

fn expect_a_true_heading(pieces: [Piece], title: Str, rivalry: Rivalry) {
  sky = Box { left: 160, top: 60, right: 2240, bottom: 170 }  // Stars may shine just outside this.
  expect spells_to_fit(ink_in(pieces, sky, ivory), title, 72, 2080)
  below = Box { ..sky, top: 170, bottom: 207 }
  expect spells_whole(ink_in(pieces, below, pale_blue), captions.subtitle(rivalry), 22, 2080)
}

fn Drawn.hem(self) -> Point { @cells[0].center }

fn Drawn.top(self) -> Point { @cells[47].center }

// Every shared seam has its count above it, and there's no other gold in the sky.
fn expect_true_counts(sky: [Piece], columns: [Drawn]) {
  ink = sky.filter(piece => is_plainly(piece.color, gold))
  var labels = List<(Int, Point)>()
  for column in columns {
    if column.seam is some(seam) and column.ruling.passes > 1 {
      top = seam[47].center
      labels.push((column.ruling.passes, point((top.x - 9).clamp(92, 2308), top.y)))
    }
  }

  expect ink.is_empty() == labels.is_empty()
  for i, (passes, place) in labels {
    own = ink.filter(piece => labels.find_min_by(label => (label.1.x - piece.center.x).abs()) == i)
    count = if passes < 10_000 { "{passes}" } else { "{passes / 1000}K" }
    expect spells_whole(own, "×{count}", 19, 84)
    expect (box_of(own).center().x - place.x).abs() < 12 and box_of(own).bottom < place.y
  }
}

fn column_showing(columns: [Drawn], round: Int) -> Drawn {
  columns.first_where(column => round < column.ruling.heard) else panic("the last shows them all")
}

// The frame pushes an emblem in from the first and last two columns.
fn clear_of_frame(x: F64) -> F64 { x.clamp(77, 2323) }

// The story's moments are proved, so this only has to find them on the poster.
fn expect_true_emblems(sky: [Piece], columns: [Drawn], story: Story, colors: [Color]) {
  [star] = sightings_of(sky, :star) else panic("there's one whole star")
  decided = column_showing(columns, story.decider.round).top()
  expect (star.center.x - clear_of_frame(decided.x)).abs() < 6 and star.center.y < decided.y
  expect is_plainly(star.color, colors[story.decider.rival].lit(1.3))

  [crown] = sightings_of(sky, :crown) else panic("there's one whole crown")
  reign = story.reign
  from = column_showing(columns, reign.first).top()
  is_unbeaten = reign.first + reign.rounds == story.changes.size
  to = if is_unbeaten { 2356.0 } else { column_showing(columns, reign.last).top().x }
  expect clear_of_frame(from.x) - 6 < crown.center.x < clear_of_frame(to) + 6
  expect is_plainly(crown.color, colors[reign.rival].lit(1.3))

  arrows = sightings_of(sky, :arrow)
  expect arrows.size == Int(story.collapse is not none)
  if story.collapse is some(fall) {
    bottom = column_showing(columns, fall.last).hem()
    expect (arrows[0].center.x - clear_of_frame(bottom.x)).abs() < 6
      and arrows[0].center.y > bottom.y
    expect is_plainly(arrows[0].color, colors[fall.rival].lit(1.3))
  }
}

fn expect_true_beads(sky: [Piece], columns: [Drawn], rivalry: Rivalry, colors: [Color]) {
  for column in columns {
    if column.ruling.first == column.ruling.heard { continue }
    before = scores_at(rivalry, column.ruling.first)
    after = scores_at(rivalry, column.ruling.heard)
    scored = List.filled_by(colors.size, rival => after[rival] - before[rival])

    hem = column.hem()
    below = Box { left: hem.x - 6, top: hem.y, right: hem.x + 6, bottom: hem.y + 110 }
    best =
      List.filled_by(colors.size, rival => rival).filter(rival => scored[rival] == scored.max())
    expect best.any(rival => not ink_in(sky, below, colors[rival].lit(1.2)).is_empty())
  }
}

// Each tick on the shore is below a column, and has the date of that column's first round.
fn expect_true_dates(pieces: [Piece], columns: [Drawn], rivalry: Rivalry) {
  shore = ink_in(pieces, Box { left: 44, top: 1155, right: 2356, bottom: 1200 }, ivory)
  ticks = shore.filter(piece => piece.center.y < 1168)
  expect not ticks.is_empty()
  for tick in ticks {
    column =
      columns.min_by(each => (each.hem().x - tick.center.x).abs()) else panic("it has columns")
    expect column.ruling.first < column.ruling.heard
    date = captions.stamp(rivalry, column.ruling.first)
    reach = width_of(date, 19) / 2
    x = tick.center.x.clamp(52 + reach, 2348 - reach)
    place = Box { left: x - reach - 20, top: 1168, right: x + reach + 20, bottom: 1200 }
    expect spells(ink_in(shore, place, ivory), date, 19)
  }
}

// The report has the poster's scores, a leader for each of its folds, and its captions, though it
// keeps the symbols that they lose and has none of their numbers.
fn expect_the_report_to_agree(
  picture: Picture,
  columns: [Drawn],
  rivalry: Rivalry,
  numbers: [Int],
) {
  [standings, leaders, told] =
    report.write(rivalry).split_text("\n\n").list() else panic("it has three parts")
  expect standings.lines().size == 1 + rivalry.names.size
  for line in standings.lines()[1..] {
    result = line.cut(' ').1 else panic("it has a place")
    expect picture.description.contains(" {result},") or picture.description.contains(" {result}.")
  }

  expect leaders.lines().size == 2 + columns.sum(column => column.ruling.passes)

  var tiled = told.lines().join(" ")
  for rival, name in rivalry.names {
    tiled = tiled.replace(": {name} ", ": {without_symbols(name)}{number_of(rival, numbers)} ")
  }

  expect picture.description.ends_with(". {tiled}")
}

// `numbers` have to follow their rivals' names everywhere, and `lake_numbers` only on the lake.
fn expect_a_true_poster(rivalry: Rivalry, numbers: [Int] = [], lake_numbers: [Int] = []) {
  picture = picture_of(poster.draw(rivalry, "Dishes"))
  colors = palette.colors_of(scores_at(rivalry, rivalry.rounds.size))
  curtain = picture.curtain()
  expect_a_grid(curtain.strips)
  columns = columns_of(curtain.strips, rulings_of(rivalry))
  expect_true_bands(columns, colors)
  expect_true_chips(columns, colors)
  expect_a_true_lake(curtain.rest, rivalry, colors, numbers + lake_numbers)
  expect_a_true_heading(curtain.rest, "Dishes", rivalry)
  story = story_of(rivalry)
  expect_true_captions(picture, story, rivalry, colors, numbers)
  expect_the_report_to_agree(picture, columns, rivalry, numbers)

  // The gold piping along the curtain's edges comes before the frame.
  frame = curtain.rest.find_where(piece => piece.center.y < 44) else panic("there's a frame")
  sky = curtain.rest[frame..].filter(
    piece => 44 < piece.center.y < 1175 and 44 < piece.center.x < 2356
  )
  expect_true_counts(sky, columns)
  expect_true_emblems(sky, columns, story, colors)
  expect_true_beads(sky, columns, rivalry, colors)
  expect_true_dates(curtain.rest, columns, rivalry)
}

const sample_log: [u8] = embed "../samples/dishes.csv"

test "the sample's poster is true to its log" {
  set_time_limit(120s)
  expect_a_true_poster(logged(sample_log))
}

test "a poster is true to one whistle, a dead heat, and three dozen or a thousand changes of leader" {
  set_time_limit(120s)
  expect_a_true_poster(
    daily(each("A", "ABBCCAD", "AB" + "BAAB".repeat(18), "AB" + "BAAB".repeat(500)))
  )
}

test "a poster is true to more rivals than the lake holds, or than a column has tiles" {
  set_time_limit(120s)
  expect_a_true_poster(
    each(
      Season { rivals: 14, events: 90, scoring: :handfuls, pace: :steady },
      Season { rivals: 70, events: 400, scoring: :scramble, pace: :all_at_once },
      Season { rivals: 60, events: 200, scoring: :windfalls, pace: :bursts },
    ).rivalry()
  )
}

test "a poster is true to any season" (season: Season) {
  set_time_limit(120s)
  expect_a_true_poster(season.rivalry())
}

test "a poster is true to any season that's played in rounds" (season: Season, seats: Seats) {
  set_time_limit(120s)
  expect_a_true_poster(season.rivalry(seats))
}

type Seats = Int where 2 <= it <= 9

test "a poster is true to a single round, a lead that's shared, and a hundred nights' changes" {
  set_time_limit(120s)
  expect_a_true_poster(nightly(each("AB", "A DDCC ABCD", "A " + "ABBB AAAB ".repeat(50))))
}

test "a poster is true to a score sheet, and shows only the shares after whole rows" {
  set_time_limit(120s)
  rivalry = read_log(five_on_a_sheet, ReadOptions { sheet: true }).rivalry
  expect_a_true_poster(rivalry)
  expect captions.subtitle(rivalry) == "5 Mar 2026 – 2 Apr 2026 · 4 rounds"

  rulings = rulings_of(rivalry)
  expect rulings.count(ruling => ruling.passes > 0) == 2
  var shares = rulings.map(ruling => "{ruling.tiles}")
  shares.dedup()
  expect shares
    == ["[32, 11, 5, 0, 0]", "[12, 15, 15, 6, 0]", "[16, 12, 14, 6, 0]", "[13, 12, 12, 11, 0]"]
}

test "a poster is true to three nights out of five, with a rival who only scored later" {
  set_time_limit(120s)
  period = Period { from: Date.of(2026, 3, 5), until: Date.of(2026, 3, 22) }
  rivalry = read_log(five_nights, ReadOptions { rounds: true, period }).rivalry
  expect_a_true_poster(rivalry)
  expect captions.subtitle(rivalry) == "5 Mar 2026 – 19 Mar 2026 · 3 rounds"

  rulings = rulings_of(rivalry)
  expect rulings.count(ruling => ruling.passes > 0) == 1
  var shares = rulings.map(ruling => "{ruling.tiles}")
  shares.dedup()
  expect shares == ["[24, 24, 0]", "[20, 28, 0]", "[16, 32, 0]"]
}

test "a poster is true to a dozen winners with long names" {
  set_time_limit(120s)
  log = List.filled_by(12, i => "2026-03-05,Wolfgang {i} Amadeus Theophilus Mozart the Younger,7\n")
  expect_a_true_poster(logged(log.join("")))
}

test "a poster is true to a hundred thousand changes of leader" {
  set_time_limit(120s)
  expect_a_true_poster(daily("AB" + "BAAB".repeat(each(50_000, 120_000))))
}

test "the crown stays over a short reign that the decisive whistle began or ended" {
  set_time_limit(120s)
  expect_a_true_poster(daily("ABB" + "AABB".repeat(300) + each("BBB", "BBBAAAAA")))
}

test "the crown isn't cut by the count on a seam" {
  set_time_limit(120s)
  season = Season { rivals: 25, events: 348, scoring: :scramble, pace: :all_at_once, seed: 16 }
  expect_a_true_poster(season.rivalry())
}

test "a long name leaves room for the verb of its caption" {
  set_time_limit(120s)
  name = "Maria Fernanda de la Cruz Rodríguez"
  rivalry = logged("2026-03-05,Bo\n2026-03-06,{name},2")
  pieces = picture_of(poster.draw(rivalry, "Dishes")).pieces
  color = palette.colors_of([1, 2])[1].lit(1.2)
  ink = ink_in(pieces, Box { left: 1715, top: 1728, right: 2347, bottom: 1808 }, color)
  expect spells_to_fit(ink, name, 40, 2312.0 / 3 - 175, ending: " takes the sky")
}

test "a number that's too long for its place is rounded down, and not cut off" {
  set_time_limit(120s)
  log = "2026-03-05,Ann,865722837700\n2026-03-06,Bo,1623235859000\n"
    + List.filled_by(8, i => "2026-03-07,P{i}\n").join("")
  pieces = picture_of(poster.draw(logged(log), "Dishes")).pieces
  for (left, right, top, bottom, text, height, room) in [
    (74.0, 299.0, 1610.0, 1655.0, "865,722M", 26.0, 191.2),
    (299.0, 524.0, 1610.0, 1655.0, "1,623B", 26.0, 191.2),
    (945.0, 1576.0, 1808.0, 1865.0, "From 865,722M up to 757,513M down", 25.0, 2312.0 / 3 - 175),
  ] {
    expect spells_whole(ink_in(pieces, Box { left, top, right, bottom }, ivory), text, height, room)
  }
}

test "rivals who would be lettered alike are numbered, on the lake and in the captions" {
  set_time_limit(120s)
  log = "2026-03-05,Team 🔥,2\n2026-03-06,Bo,1\n2026-03-07,Team 💧,3\n"
  expect_a_true_poster(logged(log), numbers: [1, 3])
}

test "a name that's cut short keeps its number, on the lake and in the captions" {
  set_time_limit(120s)
  name = "Wolfgang Amadeus Theophilus Mozart the Younger"
  expect_a_true_poster(logged("2026-03-05,{name} 🔥\n2026-03-06,{name} 💧,2"), numbers: [1, 2])
}

test "names that are only alike once they're cut short are numbered on the lake alone" {
  set_time_limit(120s)
  log = ten_lookalikes + each("", "\n2026-03-11,Manchester City,9")
  expect_a_true_poster(logged(log), numbers: [1, 2], lake_numbers: [3, 4])
}
