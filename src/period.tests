import ./examples { Few, Seat, logged }

fn day(text: Str) -> Date { Date.parse(text) else panic("it's a real day") }

fn scores_in(period: Period, whole: Rivalry) -> List<Int> {
  period.cut_from(whole)?.final_scores() else List.filled(whole.names.size, 0)
}

test "a day counts from its first instant to its last, in any year" {
  (before, chosen, after) = each(
    ("2026-02-28", "2026-03-01", "2026-03-02"),
    ("1969-12-30", "1969-12-31", "1970-01-01"),
    ("0000-01-01", "0000-01-02", "0000-01-03"),
    ("9999-12-29", "9999-12-30", "9999-12-31"),
  )
  whole =
    logged("{before} 23:59:59.999999,A\n{chosen},B\n{chosen} 23:59:59.9999999,C\n{after} 00:00,D")
  expect scores_in(Period { from: day(chosen), until: day(chosen) }, whole) == [0, 1, 1, 0]
  expect scores_in(Period { from: day(chosen) }, whole) == [0, 1, 1, 1]
  expect scores_in(Period { until: day(chosen) }, whole) == [1, 1, 1, 0]
}

test "a round that was written with two dates stays whole, on that of its first whistle" {
  log = "2026-04-01T04:30Z,Cy,0\n2026-03-31T23:30-05:00,Ann,2\n2026-04-01T04:30Z,Bo,3"
  (march, april) = (Period { until: day("2026-03-31") }, Period { from: day("2026-04-01") })
  expect scores_in(march, logged(log, rounds: true)) == [0, 2, 3]
  expect april.cut_from(logged(log, rounds: true)) is none
  expect scores_in(march, logged(log)) == [0, 2, 0] and scores_in(april, logged(log)) == [0, 0, 3]
}

// A row near a midnight, in one of three time zones, so that dates and times often disagree.
data Row { rival: Seat, points: Few, midnight: March, is_before: Bool, zone: Zone }
type Rows = List<Row> where it.size > 0
type March = Int where 3 <= it <= 5
type Zone = Int where -1 <= it <= 1
type Limit = Int where 1 <= it <= 6  // The rows are all dated from the 2nd to the 5th.

fn Row.hours(self) -> Int { 24 * @midnight - Int(@is_before) }

fn Row.written_day(self) -> Int { (@hours() + @zone) / 24 }

fn log_of(rows: [Row]) -> Text {
  var log = "2020-01-01,P0,0\n2020-01-01,P1,0\n2020-01-01,P2,0\n2020-01-01,P3,0\n"
  for row in rows {
    hour = ((row.hours() + row.zone) % 24).zero_pad(2)
    offset = ["-01:00", "Z", "+01:00"][row.zone + 1]
    log += "2026-03-0{row.written_day()}T{hour}:30{offset},P{row.rival},{row.points}\n"
  }

  log
}

fn in_march(limit: Limit) -> Date { day("2026-03-0{limit}") }

test "it's the same as cutting the other rows out by hand, but for keeping the rivals" (
  rows: Rows,
  from: Limit?,
  until: Limit?,
  rounds: Bool,
) {
  kept = rows.filter(row => {
    first = rows.first_where(other => other.hours() == row.hours()) else panic("it's one itself")
    (from else 1) <= (if rounds { first } else { row }).written_day() <= (until else 6)
  })

  period = Period { from: from.map(in_march), until: until.map(in_march) }
  cut = period.cut_from(logged(log_of(rows), rounds))
  if kept.is_empty() { expect cut is none } else { expect cut == logged(log_of(kept), rounds) }
}

test "the points until one day and from the next add up to the whole log's" (
  rows: Rows,
  rounds: Bool,
) {
  whole = logged(log_of(rows), rounds)
  for last in 1..=5 {
    early = scores_in(Period { until: in_march(last) }, whole)
    late = scores_in(Period { from: in_march(last + 1) }, whole)
    for rival in 0..4 {
      expect early[rival] + late[rival]
        == rows.filter(row => row.rival == rival).sum(row => Int(row.points))
    }
  }
}

test "days that cover the whole log change nothing" (rows: Rows, rounds: Bool) {
  whole = logged(log_of(rows), rounds)
  period = each(
    Period {},
    Period { from: day("2026-03-02"), until: day("2026-03-05") },
    Period { from: day("0000-01-01"), until: day("9999-12-31") },
  )
  expect period.cut_from(whole) == whole
}
