// Reads a log: CSV with a row for each event, as in `2026-03-05,Ingrid,2`. Or it's a score
// sheet, with a column for each rival and a row for each round.
import csv
import unicode
import ./period { Period }
import ./rivalry { Event, Grouping, Points, Rival, Rivalry, Whistle }
import ./timestamp { TimeCell, Timestamp }

pub table Mistake | message: Str {
  no_when         | "the header needs one column called when and one called who"
  no_who          | "the header needs one column called when and one called who. If each rival has a column, use --sheet"
  when_twice      | "the header gives when twice"
  who_twice       | "the header gives who twice"
  points_twice    | "the header gives points twice"
  no_header       | "a sheet has to begin with a header, such as date,Ann,Bo"
  no_rival        | "the header has no rival after the column for the time"
  rival_twice     | "the header gives a rival twice"
  wrong_cells     | "expected when, who and perhaps points, with commas between them"
  uneven_cells    | "the row doesn't have as many cells as the header"
  bad_time        | "expected a date such as 2026-03-05, or 2026-03-05 21:30"
  no_name         | "the name is blank"
  bad_points      | "the points have to be a whole number, 0 or more"
  too_many        | "there are too many points to add up"
}

pub type LogError =
  | not_utf8
  | no_points
  | no_points_in_period
  | bad_csv(csv.ParseError)
  | bad_row(line: Int, Mistake)

pub fn LogError.message(self) -> Text {
  match self {
    :not_utf8 => "the log isn't UTF-8 text"
    :no_points => "nobody has scored yet, so there's nothing to draw"
    :no_points_in_period => "nobody scored in those days"
    :bad_csv(error) => "line {error.line}: {error.kind.message()}"
    :bad_row(line, mistake) => "line {line}: {mistake.message}"
  }
}

// `warning` is for rows that count 1 though they may not have been meant to: either the header may
// have left the points unread, or some are blank. It can't be both.
pub data Logbook { rivalry: Rivalry, warning: Text? }

// Where each fact is in a row. If there's a header, `width` is its size, and `ignored` names the
// columns that aren't read.
data Columns {
  when: Size = 0,
  who: Size = 1,
  points: Size? = some(2),
  width: Size? = none,
  ignored: List<Text> = [],
}

// It's none if the header has no such column, or a row without a header stops short of it.
fn Columns.points_cell(self, row: [Text]) -> Str? { row.get(try @points) }

// No list of headings is complete, so any ignored column could be the one with the points.
fn Columns.warning(self) -> Text? {
  if @points is not none or @ignored.is_empty() { return none }
  "the header has no points column, so every row counts 1. Ignored: {@ignored.join(", ")}. "
    + "If a column holds the points, call it \"points\"."
}

type Heading = when | who | points | other

table heading_of(word: Str) -> Heading {
  "when" or "date" or "time"             => :when
  "who" or "name" or "player" or "rival" => :who
  "points" or "pts" or "score"           => :points
  else                                   => :other
}

// A row is a header only if it has a known heading and no date, so a first event with a mistake in
// it is reported and not skipped.
fn read_header(row: [Text]) -> Columns? {
  headings = row.map(cell => heading_of(unicode.name_key(cell)))
  if headings.all(heading => heading == :other) { return none }
  if has_a_time(row) { return none }

  if headings.count(heading => heading == :when) > 1 { fail Mistake.when_twice }
  if headings.count(heading => heading == :who) > 1 { fail Mistake.who_twice }
  if headings.count(heading => heading == :points) > 1 { fail Mistake.points_twice }

  var ignored = List<Text>()
  for at, cell in row {
    if headings[at] != :other { continue }
    name = unicode.trim(cell)
    ignored.push(if name.is_empty() { "column {at + 1}" } else { "\"{name}\"" })
  }

  who = headings.find(:who) else fail Mistake.no_who
  Columns {
    when: headings.find(:when) else fail Mistake.no_when,
    who,
    points: headings.find(:points),
    width: row.size,
    ignored,
  }
}

// A span of hours counts, so that a row with one is never taken for a header, or its log for some
// other file.
fn has_a_time(row: [Text]) -> Bool {
  row.any(cell => TimeCell.of(cell) is :valid(_) | :no_such_zone)
}

fn read_time(cell: Str) -> Timestamp {
  :valid(stamp) = TimeCell.of(cell) else fail Mistake.bad_time
  stamp
}

type Reading {
  names: List<Text> = [],
  rivals_by_key: Map<Text, Rival> = Map(),
  rivals_as_typed: Map<Text, Rival> = Map(),  // This saves making a key for every row.
  events: List<Event> = [],
  total: Int = 0,
  blank_lines: List<Size> = [],  // These rows have a points cell, with nothing in it.
  warning: Text? = none,
}

fn warning_of_blanks(lines: [Size]) -> Text? {
  first = try lines.first()
  rows = if lines.size == 1 {
    "1 row, at line {first}, and it counts 1"
  } else {
    "{lines.size} rows, starting at line {first}, and each counts 1"
  }

  "the points are blank in {rows}. For no score, write 0."
}

// Turkish pairs I with ı and İ with i, and a log doesn't give its language, so all four are one
// letter. Taken apart, İ is an i with a dot among its accents.
fn key_of(name: Str) -> Text {
  var key = "", is_on_an_i = false
  for part in unicode.nfd(unicode.name_key(name)).replace("’", "'").replace("ı", "i").chars {
    if unicode.category(part) != :nonspacing_mark { is_on_an_i = part == 'i' }
    if not (is_on_an_i and part == '\u{307}') { key.push_char(part) }
  }

  key
}

// A name is the same in any case, with any white space between its words, and with either
// apostrophe.
fn Reading.rival_named(edit self, cell: Str) -> Rival {
  typed = unicode.trim(cell)
  if typed.is_empty() { fail Mistake.no_name }
  if @rivals_as_typed.get(typed) is some(known) { return known }
  name = unicode.words(typed).join(" ")
  rival = @rivals_by_key.get_or_insert(key_of(name), @names.size)
  if rival == @names.size { @names.push(name) }
  @rivals_as_typed[typed] = rival
  rival
}

fn read_points(cell: Str) -> Int {
  count = cell.trim().to_int() else fail Mistake.bad_points
  if count < 0 { fail Mistake.bad_points }
  count
}

// A score of 0 makes no whistle.
fn Reading.add_score(edit self, rival: Rival, count: Int, when: Timestamp, line: Size) {
  // No score can overflow later, since all of them together fit.
  @total = @total.checked_add(count) else fail Mistake.too_many
  points = Points.of(count) else return
  @events.push(Event { at: when.at, clock: when.clock, line, whistle: Whistle { rival, points } })
}

fn Reading.add_row(edit self, row: [Text], line: Size, columns: Columns) {
  match columns.width {
    some(width) => if row.size != width { fail Mistake.uneven_cells }
    none => if row.size < 2 or row.size > 3 { fail Mistake.wrong_cells }
  }

  when = read_time(row[columns.when])
  rival = @rival_named(row[columns.who])
  count = match columns.points_cell(row) {
    none => 1
    some(cell) if cell.is_blank() => {
      @blank_lines.push(line)
      1
    }
    some(cell) => read_points(cell)
  }

  @add_score(rival, count, when, line)
}

fn Reading.add_sheet_header(edit self, row: [Text]) {
  match TimeCell.of(row[0]) {
    :valid(_) => fail Mistake.no_header
    :no_such_zone | :bad_offset => fail Mistake.bad_time
    :not_a_time => {}
  }

  if row.size == 1 { fail Mistake.no_rival }
  for rival, cell in row[1..] {
    if @rival_named(cell) != rival { fail Mistake.rival_twice }
  }
}

fn Reading.add_sheet_row(edit self, row: [Text], line: Size) {
  if row.size != 1 + @names.size { fail Mistake.uneven_cells }
  when = read_time(row[0])
  for rival, cell in row[1..] {
    if not cell.is_blank() { @add_score(rival, read_points(cell), when, line) }
  }
}

// Moves to the next row that has anything in it, and returns false if there's none.
fn next_row(edit reader: csv.Reader) -> Bool {
  while (reader.next() catch e { fail LogError.bad_csv(e) }) {
    if not reader.row.all(cell => cell.is_blank()) { return true }
  }

  false
}

// Reads a log that has a row for each event. Its first row is either a header or an event.
fn read_events(edit reader: csv.Reader) -> Reading {
  var reading = Reading {}
  if not next_row(edit reader) { return reading }
  header = read_header(reader.row)
  columns = header else Columns {}
  if header is none { reading.add_row(reader.row, reader.line, columns) }
  while next_row(edit reader) { reading.add_row(reader.row, reader.line, columns) }

  reading.warning = columns.warning() else warning_of_blanks(reading.blank_lines)
  reading
}

fn read_sheet(edit reader: csv.Reader) -> Reading {
  var reading = Reading {}
  if not next_row(edit reader) { return reading }
  reading.add_sheet_header(reader.row)
  while next_row(edit reader) { reading.add_sheet_row(reader.row, reader.line) }

  reading
}

// How to read a log. With `rounds`, all the whistles at one instant make a round.
pub data ReadOptions { sheet: Bool = false, rounds: Bool = false, period: Period = Period {} }

fn ReadOptions.grouping(self) -> Grouping {
  if @rounds { :by_instant } else if @sheet { :by_row } else { :singly }
}

// The whole log is read whatever the period, for its rivals and for its mistakes.
pub fn read_log(bytes: [u8], options: ReadOptions = ReadOptions {}) -> Logbook {
  text = bytes.utf8() else fail LogError.not_utf8
  var reader = csv.reader(text, ',')
  reading = {
    if options.sheet { read_sheet(edit reader) } else { read_events(edit reader) }
  } catch Mistake(mistake) {
    fail LogError.bad_row(reader.line, mistake)
  }

  period = options.period
  nobody_scored: LogError = if period.is_all_time() { :no_points } else { :no_points_in_period }
  if reading.events.is_empty() { fail nobody_scored }
  whole = Rivalry.of(take reading.names, take reading.events, options.grouping())
  rivalry = period.cut_from(whole) else fail nobody_scored
  Logbook { rivalry, warning: reading.warning }
}

// Whether the start of some file has a dated row, as a log has even if it has mistakes too.
pub fn looks_like_a_log(start: [u8]) -> Bool {
  text = start.utf8_lossy()
  var reader = csv.reader(text, ',')
  while (reader.next() catch _ { return false }) {
    if reader.row.size > 1 and has_a_time(reader.row) { return true }
  }

  false
}
