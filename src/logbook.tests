import time
import ./examples { Few }

const as_a_sheet = ReadOptions { sheet: true }

fn scorers(log: Str) -> Text {
  rivalry = read_log(log).rivalry
  rivalry.whistles.map(whistle => "{rivalry.names[whistle.rival]}+{whistle.points}").join(" ")
}

test "an event is worth one point unless it says otherwise" {
  expect scorers("2026-03-05,Ann\n2026-03-06, Bo ,3\n\n,,\n2026-03-07,Ann,") == "Ann+1 Bo+3 Ann+1"
}

test "events are put in order of time, and those at one time keep the log's order" {
  expect scorers("2026-03-06,C\n2026-03-05 21:30,B\n2026-03-06,A\n2026-03-05T09:00:05,D")
    == "D+1 B+1 C+1 A+1"
}

test "events a microsecond apart are put in order of time" {
  (later, earlier) = each(
    ("12:00:00.000002", "12:00:00.000001"),
    ("12:00:00.0009Z", "12:00:00.0001Z"),
    ("12:00:00.123457", "13:00:00.123456789+01:00"),
  )
  expect scorers("2026-03-05T{later},Bo\n2026-03-05T{earlier},Ann") == "Ann+1 Bo+1"
}

test "an offset counts for the order, but the date stays as it was written" {
  rivalry = read_log("2026-03-05T23:30:00-05:00,Ann\n2026-03-06T01:00Z,Bo").rivalry
  expect rivalry.whistles.map(whistle => whistle.rival) == [1, 0]
  expect "{time.date(rivalry.rounds[1].clock)}" == "2026-03-05"
}

// Each place where a time can be written refuses this one, with its line.
fn expect_bad_time(when: Str) {
  expect read_log("{when},Ann") fails :bad_row(1, :bad_time)
  expect read_log("2026-03-05,Bo\n{when},Ann,0") fails :bad_row(2, :bad_time)
  expect read_log("who,when\nAnn,{when}") fails :bad_row(2, :bad_time)
  expect read_log("date,Ann\n{when},1", as_a_sheet) fails :bad_row(2, :bad_time)
  expect read_log("{when},5,7\n2026-03-06,1,2", as_a_sheet) fails :bad_row(1, :bad_time)
}

test "an offset is a time zone from -12:00 to +14:00, and otherwise a bad time" {
  (sign, furthest) = each(("-", 12), ("+", 14))
  start = each("2026-03-05 19:00", "2026-03-05T19:00:00.5")
  for hours in 0..=25 {
    for (ending, minutes) in [("", 0), (":00", 0), ("00", 0), (":01", 1), ("01", 1), (":45", 45)] {
      when = "{start}{sign}{hours.zero_pad(2)}{ending}"
      size = 1h * hours + 1m * minutes
      if size > 1h * furthest {
        expect_bad_time(when)
        continue
      }

      round = read_log("{when},Ann").rivalry.rounds[0]
      expect round.at == if sign == "-" { round.clock + size } else { round.clock - size }
      expect read_log("date,Ann\n{when},1", as_a_sheet).rivalry.rounds == [round]
      expect read_log("{when},5,7", as_a_sheet) fails :bad_row(1, :no_header)
    }
  }
}

test "an offset that's badly written is a bad time" {
  offset = each(" - 22:00", " -2200", "–22:00", "−22:00", "-22:00:00", "-1:00", "+05:60", "-")
  expect_bad_time("2026-03-05 19:00{offset}")
}

test "every time that's accepted counts on the day that was written" (year: time.Year) {
  day = each("01-01", "03-05", "06-30", "12-31")
  date = time.Date.parse("{year.zero_pad(4)}-{day}") else panic("it's a real day")
  for hour in [
    "00:00", "00:59:60", "18:59:60", "23:59:59.9999999", "23:59:60", "23:59:60.5", "24:00",
  ] {
    for zone in ["", "Z", "-00", "+01:00", "-05:00", "-12:00", "+14:00"] {
      log = "{date}T{hour}{zone},Ann"
      whole = read_log(log) catch :bad_row(1, :bad_time) { continue }
      expect read_log(log, ReadOptions { period: Period { from: date, until: date } }) == whole
    }
  }
}

test "a leap second, with any fraction, is the last microsecond of its day" {
  (date, zone) = (each("2016-12-31", "2015-06-30", "1969-12-31"), each("", "Z", "+00:00"))
  fraction = each("", ".0", ".5", ".9999999999")
  expect read_log("{date} 23:59:60{fraction}{zone},Ann") == read_log("{date} 23:59:59.999999,Ann")
}

test "a 60th second that isn't a leap second written in UTC is a bad time" {
  when = each(
    "2016-12-30T23:59:60Z",
    "2016-12-31T12:30:60Z",
    "2016-12-31T23:59:60.Z",
    "2016-12-31T23:59:60+01:00",
    "2016-12-31T18:59:60-05:00",
    "9999-12-31T23:59:60Z",
  )
  expect read_log("{when},Ann") fails :bad_row(1, :bad_time)
}

test "a header can reorder the columns, and others are ignored" {
  expect scorers("\u{feff}Player,Note,Date,Score\r\n\"Lee, Jr\",lucky,2026-03-05,2\r\n")
    == "Lee, Jr+2"
  expect scorers("when,who\n2026-03-05,Ann") == "Ann+1"
}

test "a header only gets a warning if it has no points and an ignored column" {
  expect read_log("when, Goals ,who,\n2026-03-05,2,Ann,").warning is some(warning)
    and warning.contains("Ignored: \"Goals\", column 4.")
  expect read_log(
    each("2026-03-05,Ann", "who,when\nAnn,2026-03-05", "when,who,Pts,note\n2026-03-05,Ann,1,2")
  ).warning is none
}

test "a single blank points cell gets a warning, but a blank in a sheet gets none" {
  expect read_log("when,who,Pts,note\n2026-03-05,Ann,,2").warning
    == "the points are blank in 1 row, at line 2, and it counts 1. For no score, write 0."
  expect read_log("date,Ann,Bo\n2026-03-05,1,", as_a_sheet).warning is none
}

test "a rival who is called Player isn't taken for a header" {
  expect scorers("2026-03-05,Player") == "Player+1"
}

test "a name is the same in any case" {
  expect scorers("2026-03-05,Åse\n2026-03-06,åSE") == "Åse+1 Åse+1"
}

// A name as it's typed, and in capitals and small letters, by the usual rules and by Turkish ones.
// An accent may be part of its letter, or a character of its own.
fn cases_of(name: Str) -> List<Text> {
  [unicode.nfc(name), unicode.nfd(name)].flat_map(typed => [
    typed,
    unicode.upper(typed),
    unicode.lower(typed),
    unicode.upper(typed.replace("i", "İ")),
    unicode.lower(typed.replace("I", "ı").replace("İ", "i")),
  ])
}

fn rivals_among(names: [Text]) -> List<Text> {
  read_log(names.map(name => "2026-03-05,{name}\n").join("")).rivalry.names
}

test "every letter that has a case is the same in capitals and in small letters" {
  for code in 0..0x20000 {
    letter = Char.of(u32(code)) else continue
    if not unicode.is_upper(letter) and not unicode.is_lower(letter) { continue }
    expect rivals_among(cases_of("{letter}")) == [unicode.nfc("{letter}")]
  }
}

const letters = ["I", "i", "İ", "ı", "ş", "ß", "Σ", "z", " z", "\u{301}", "\u{307}", "\u{323}"]
type Letter = Int where 0 <= it < letters.size

test "a whole name is the same in any case, in a log or in a sheet's header" (
  spelling: List<Letter>,
) {
  names = cases_of("A" + spelling.map(at => letters[at]).join(""))
  expect rivals_among(names) == [names[0]]
  for other in names {
    expect read_log("date,{names[0]},{other}", as_a_sheet) fails :bad_row(1, :rival_twice)
  }
}

test "I, i, İ and ı are one letter, but other accents count, and so does a dot on another letter" {
  expect rivals_among(["Sıla", "Sila", "SİLA", "SILA", "SI\u{307}LA"]) == ["Sıla"]
  others: List<Text> = ["iz", "íz", "ìz", "îz", "ïz", "įz", "ịz", "iż", "i\u{307}ž", "jz", "lz"]
  expect rivals_among(others) == others
}

test "a name is the same with any spaces, and with either apostrophe" {
  expect scorers("2026-03-05,Ann Lee,2\n2026-03-06,Bo,3\n2026-03-07,Ann  Lee,2")
    == "Ann Lee+2 Bo+3 Ann Lee+2"
  expect scorers("2026-03-05,O’Neil\t\u{a0}Jr\n2026-03-06,o'neil jr") == "O’Neil Jr+1 O’Neil Jr+1"
}

test "a ‘ or a zero-width space makes another name" {
  log = "2026-03-05,O'Neil\n2026-03-05,O‘Neil\n2026-03-05,O'\u{200b}Neil"
  expect read_log(log).rivalry.final_scores() == [1, 1, 1]
}

test "a row with no points adds a rival but no whistle" {
  expect read_log("2026-03-05,Ann,0\n2026-03-05,Bo,2").rivalry.final_scores() == [0, 2]
}

test "a mistake is reported with its line" {
  expect read_log("2026-02-30,Ann") fails :bad_row(1, :bad_time)
  expect read_log("2026-03-05,Ann\n\n2026-03-05 25:00,Ann") fails :bad_row(3, :bad_time)
  expect read_log("2026-03-05 Ann") fails :bad_row(1, :wrong_cells)
  expect read_log("2026-03-05,Ann,1,2") fails :bad_row(1, :wrong_cells)
  expect read_log("2026-03-05, ") fails :bad_row(1, :no_name)
  expect read_log("2026-03-05,Ann,-1") fails :bad_row(1, :bad_points)
  expect read_log("2026-03-05,Ann,0.5") fails :bad_row(1, :bad_points)
  expect read_log("2026-03-05,A,9223372036854775807\n2026-03-05,B") fails :bad_row(2, :too_many)
  expect read_log("when,points\n2026-03-05,1") fails :bad_row(1, :no_who)
  expect read_log("who,points\nAnn,1") fails :bad_row(1, :no_when)
  expect read_log("date,time,who\n2026-03-05,21:30,A") fails :bad_row(1, :when_twice)
  expect read_log("when,who\n2026-03-05,Ann,2") fails :bad_row(2, :uneven_cells)
  expect read_log("2026-03-05,\"Ann") fails :bad_csv(_)
  expect read_log([255]) fails :not_utf8
}

test "any two headings for one thing are refused, and the message says which thing" {
  things: List<List<Str>> = [
    ["when", "date", "time"],
    ["who", "name", "player", "rival"],
    ["points", "pts", "score"],
  ]
  doubled = each(0..3)
  for first in things[doubled] {
    for second in things[doubled] {
      header = List.filled_by(3, i => if i == doubled { first } else { things[i][0] })
      expect read_log("{header.join(",")},{second.upper_ascii()}") fails error
        and error.message() == "line 1: the header gives {things[doubled][0]} twice"
    }
  }
}

test "a log with no points is refused" {
  expect read_log(each("", "when,who\n", "2026-03-05,Ann,0")) fails :no_points
}

type Spelling = Int where 0 <= it <= 4
type Minutes = Int where 0 <= it <= 5
type Zone = Int where -1 <= it <= 1
data Row { spelling: Spelling, minutes: Minutes, zone: Zone, points: u8? }

// Some minutes past noon in UTC, as it's written in this zone.
fn zoned_time(minutes: Minutes, zone: Zone) -> Text {
  "2026-03-05T{12 + zone}:0{minutes}{["-01:00", "", "+01:00"][zone + 1]}"
}

// There are few names and times, so that rows often share them.
const spellings = [("Åse", 0), ("åSE", 0), ("Ase", 1), ("Lee, Jr", 2), ("LEE, JR", 2)]

fn log_of(rows: [Row], has_header: Bool) -> List<Text> {
  lines = rows.map(row => {
    when = zoned_time(row.minutes, row.zone)
    (who, points) = ("\"{spellings[row.spelling].0}\"", row.points.map(n => "{n}") else "")
    if has_header { "{points},{who},note,{when}" } else { "{when},{who},{points}" }
  })

  if has_header { ["score,name,notes,time"] + lines } else { lines }
}

test "every point in a log goes to its scorer once, in order of time" (
  rows: List<Row>,
  has_header: Bool,
) {
  var people = List<Int>(), names = List<Text>()
  for row in rows {
    (name, person) = spellings[row.spelling]
    if not people.has(person) {
      people.push(person)
      names.push(name)
    }
  }

  var events = List<(Int, Int)>()
  for minutes in 0..=5 {
    for row in rows.filter(each => each.minutes == minutes and each.points != 0) {
      rival = people.find(spellings[row.spelling].1) else panic("everyone is listed")
      events.push((rival, Int(row.points else 1)))
    }
  }

  log = log_of(rows, has_header).join("\n")
  if events.is_empty() {
    expect read_log(log) fails :no_points
    return
  }

  rivalry = read_log(log).rivalry
  expect rivalry.names == names
  expect rivalry.whistles.map(whistle => (Int(whistle.rival), Int(whistle.points))) == events
}

// Every character that Unicode calls white space.
const white_space = " \t\n\u{b}\u{c}\r\u{85}\u{a0}\u{1680}\u{2000}\u{2001}\u{2002}\u{2003}\u{2004}"
  + "\u{2005}\u{2006}\u{2007}\u{2008}\u{2009}\u{200a}\u{2028}\u{2029}\u{202f}\u{205f}\u{3000}"

type Space = Int where 0 <= it < 25
type Spaces = List<Space> where it.size > 0

fn run_of(spaces: Spaces) -> Text { spaces.map(at => "{white_space.char_list()[at]}").join("") }

// These are all different people.
table Person | plain_name: Str {
  spaced     | "Ann O'Neil d'Or"
  joined     | "AnnO'Neil d'Or"
  accented   | "Ánn O'Neil d'Or"
  unmarked   | "Ann ONeil d'Or"
}

// One row, with the keys that were pressed for its spaces and apostrophes.
data Typed { person: Person, points: Few, spaces: Spaces, curls: u8 }
type TypedLog = List<Typed> where it.size > 0

fn Typed.name(self, space: Str) -> Text {
  var name = ""
  for at, letter in @person.plain_name.char_list() {
    name += match letter {
      ' ' => space
      '\'' if (@curls >> (at % 8)) & 1 == 1 => "’"
      else => "{letter}"
    }
  }

  name
}

test "how spaces and apostrophes were typed never changes anyone's score" (rows: TypedLog) {
  var log = "", names = Map<Person, Text>(), scores = Map<Person, Int>()
  for row in rows {
    space = run_of(row.spaces)
    log += "2026-03-05,\"{space}{row.name(space)}{space}\",{row.points}\n"
    _ = names.get_or_insert(row.person, row.name(" "))
    scores.get_or_insert(row.person, 0) += row.points
  }

  rivalry = read_log(log).rivalry
  expect rivalry.final_scores() == scores.values()
  expect rivalry.names == names.values()
}

// What a row has in the place for its points. An empty row is one with nothing in any cell.
type Entry = written(Score) | empty | spaces(Spaces) | zero_width | no_cell | empty_row

test "a blank points cell never scores without a warning, and nothing else gets that warning" (
  entries: List<Entry>,
  has_header: Bool,
) {
  var log = if has_header { "points,who,when\n1,Ann,2026-03-05\n" } else { "2026-03-05,Ann,1\n" }
  var written = 1, blank_lines = List<Int>()
  for entry in entries {
    line = log.count("\n") + 1
    cell: Text = match entry {
      :written(points) => "{points}"
      :empty => ""
      :spaces(spaces) => "\"{run_of(spaces)}\""
      :zero_width => "\u{200b}"
      :no_cell if not has_header => {
        log += "2026-03-06,Bo\n"
        written += 1
        continue
      }
      :no_cell | :empty_row => {
        log += ", ,\n"
        continue
      }
    }

    if entry is :written(points) { written += points } else { blank_lines.push(line) }
    log += if has_header { "{cell},Bo,2026-03-06\n" } else { "2026-03-06,Bo,{cell}\n" }
  }

  logbook = read_log(log)
  expect logbook.rivalry.final_scores().sum() == written + blank_lines.size
  if blank_lines.first() is some(first) {
    expect logbook.warning is some(warning)
      and warning.contains(" {blank_lines.size} row")
      and warning.contains("line {first},")
  } else {
    expect logbook.warning is none
  }
}

test "one bad row, wherever it is, spoils the whole log" (rows: List<Row>, position: u8) {
  var lines = log_of(rows, false)
  at = Int(position) % (lines.size + 1)
  lines.insert(at, each("2026-13-05,Ann", "2026-03-05,", "2026-03-05,Ann,x", "2026-03-05"))
  expect read_log(lines.join("\n")) fails :bad_row(line, _) and line == at + 1
}

test "a damaged log is read or refused, and never panics" (position: u16, new_byte: u8?) {
  var log = copy "when,who,points\n2026-03-05T21:30:00+01:00,\"Åse\",2\n2026-03-06,Bo,\n".bytes
  at = Int(position) % log.size
  if new_byte is some(byte) { log[at] = byte } else { log.truncate(at) }
  rivalry = read_log(log).rivalry catch _ { return }
  expect rivalry.final_scores().sum() > 0
}

test "any log with an event looks like one" (rows: List<Row>, has_header: Bool) {
  expect looks_like_a_log(log_of(rows, has_header).join("\n")) == (rows.size > 0)
}

test "a row with a span of hours looks like a log, and is never a header" {
  expect looks_like_a_log("2026-03-05 19:00-22:00,Ann")
  expect read_log("2026-03-05 19:00-22:00,Player") fails :bad_row(1, :bad_time)
}

test "a sheet's first column is the time, and its other headings are rivals" {
  time_heading = each("", "who", "\u{feff}Night", "2026-03-05 - 2026-06-04", "Start: 19:00-22:00")
  log = read_log("\n{time_heading}, Ann  Lee ,points,date\r\n,,,\n2026-03-05, 5 , ,7\n", as_a_sheet)
  expect log.rivalry.names == ["Ann Lee", "points", "date"] and log.warning is none
  expect log.rivalry.final_scores() == [5, 0, 7]
}

test "a mistake in a sheet is reported with its line" {
  for (sheet, line, mistake) in [
    ("\n 2026-03-05 21:30,5,7", 2, Mistake.no_header),
    ("\u{feff}2026-03-05,5,7\n2026-03-06,1,2", 1, :no_header),
    ("date\n2026-03-05", 1, :no_rival),
    ("date,Ann,\u{a0}\n2026-03-05,1,2", 1, :no_name),
    ("date,Ann,\n2026-03-05,1,", 1, :no_name),
    ("date,Ann Lee,Bo,ann  lee", 1, :rival_twice),
    ("date,Ann,Ann", 1, :rival_twice),
    ("date,Ann,Bo\n2026-03-05,1", 2, :uneven_cells),
    ("date,Ann,Bo\n2026-03-05,1,2,", 2, :uneven_cells),
    ("date,Ann\n2026-03-05,1\n\nTotal,1", 4, :bad_time),
    ("date,Ann\n2026-02-30,", 2, :bad_time),
    ("date,Ann\n,1", 2, :bad_time),
    ("date,Ann,Bo\n2026-03-05,1,-1", 2, :bad_points),
    ("date,Ann,Bo\n2026-03-05,0.5,1", 2, :bad_points),
    ("date,Ann,Bo\n2026-03-05,9223372036854775807,1", 2, :too_many),
  ] {
    expect read_log(sheet, as_a_sheet) fails :bad_row(at, found) and at == line and found == mistake
  }

  expect read_log(each("", "date,Ann", "date,Ann\n2026-03-05,0"), as_a_sheet) fails :no_points
}

type Score = Int where 0 <= it <= 2
data SheetRow { minutes: Minutes, zone: Zone, scores: [Score?; 3] }

test "a sheet says what its retyped log would, and each row with points is a round" (
  rows: List<SheetRow>,
) {
  names = ["Cy", "Ann", "Bo"]
  var sheet = "date,Cy,Ann,Bo\n", log = names.map(name => "2026-01-01,{name},0\n").join("")
  for row in rows {
    when = zoned_time(row.minutes, row.zone)
    sheet += "{when},{row.scores.map(score => score.map(n => "{n}") else "").join(",")}\n"
    for i, score in reverse row.scores { log += "{when},{names[i]},{score else 0}\n" }
  }

  played = rows.filter(row => row.scores.any(score => (score else 0) > 0))
  if played.is_empty() { return }
  expect read_log(sheet, ReadOptions { ..as_a_sheet, rounds: true }).rivalry
    == read_log(log, ReadOptions { rounds: true }).rivalry

  rivalry = read_log(sheet, as_a_sheet).rivalry
  expect rivalry.rounds.size == played.size
  var totals = List.filled(3, 0)
  for round, row in played.sorted_by(each => each.minutes) {
    for i, score in row.scores { totals[i] += score else 0 }
    expect rivalry.scores_after(round + 1) == totals
    expect time.time_of_day(rivalry.rounds[round].clock).hour == 12 + row.zone
  }
}
