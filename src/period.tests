import server/scenarios { CommandResult, read_file, run_command }
import ./examples { Few, Seat, five_nights, logged }
import ./main { expect_report, small_log, with_tool }

fn day(text: Str) -> Date { Date.parse(text) else panic("it's a real day") }

fn scores_in(period: Period, whole: Rivalry) -> List<Int> {
  period.cut_from(whole)?.final_scores() else List.filled(whole.names.size, 0)
}

test "a day counts from its first instant to its last, in any year" {
  (before, chosen, after) = each(
    ("2026-02-28", "2026-03-01", "2026-03-02"),
    ("1969-12-30", "1969-12-31", "1970-01-01"),
    ("0000-01-01", "0000-01-02", "0000-01-03"),
    ("9999-12-29", "9999-12-30", "9999-12-31"),
  )
  whole =
    logged("{before} 23:59:59.999999,A\n{chosen},B\n{chosen} 23:59:59.9999999,C\n{after} 00:00,D")
  expect scores_in(Period { from: day(chosen), until: day(chosen) }, whole) == [0, 1, 1, 0]
  expect scores_in(Period { from: day(chosen) }, whole) == [0, 1, 1, 1]
  expect scores_in(Period { until: day(chosen) }, whole) == [1, 1, 1, 0]
}

test "a round that was written with two dates stays whole, on that of its first whistle" {
  log = "2026-04-01T04:30Z,Cy,0\n2026-03-31T23:30-05:00,Ann,2\n2026-04-01T04:30Z,Bo,3"
  (march, april) = (Period { until: day("2026-03-31") }, Period { from: day("2026-04-01") })
  expect scores_in(march, logged(log, rounds: true)) == [0, 2, 3]
  expect april.cut_from(logged(log, rounds: true)) is none
  expect scores_in(march, logged(log)) == [0, 2, 0] and scores_in(april, logged(log)) == [0, 0, 3]
}

// A row near a midnight, in one of three time zones, so that dates and times often disagree.
data Row { rival: Seat, points: Few, midnight: March, is_before: Bool, zone: Zone }
type Rows = List<Row> where it.size > 0
type March = Int where 3 <= it <= 5
type Zone = Int where -1 <= it <= 1
type Limit = Int where 1 <= it <= 6  // The rows are all dated from the 2nd to the 5th.

fn Row.hours(self) -> Int { 24 * @midnight - Int(@is_before) }

fn Row.written_day(self) -> Int { (@hours() + @zone) / 24 }

fn log_of(rows: [Row]) -> Text {
  var log = "2020-01-01,P0,0\n2020-01-01,P1,0\n2020-01-01,P2,0\n2020-01-01,P3,0\n"
  for row in rows {
    hour = ((row.hours() + row.zone) % 24).zero_pad(2)
    offset = ["-01:00", "Z", "+01:00"][row.zone + 1]
    log += "2026-03-0{row.written_day()}T{hour}:30{offset},P{row.rival},{row.points}\n"
  }

  log
}

fn in_march(limit: Limit) -> Date { day("2026-03-0{limit}") }

test "choosing days is like cutting the other rows out by hand, but keeps the rivals" (
  rows: Rows,
  from: Limit?,
  until: Limit?,
  rounds: Bool,
) {
  kept = rows.filter(row => {
    first = rows.first_where(other => other.hours() == row.hours()) else panic("it's one itself")
    (from else 1) <= (if rounds { first } else { row }).written_day() <= (until else 6)
  })

  period = Period { from: from.map(in_march), until: until.map(in_march) }
  cut = period.cut_from(logged(log_of(rows), rounds))
  if kept.is_empty() { expect cut is none } else { expect cut == logged(log_of(kept), rounds) }
}

test "the points until one day and from the next add up to the whole log's" (
  rows: Rows,
  rounds: Bool,
) {
  whole = logged(log_of(rows), rounds)
  for last in 1..=5 {
    early = scores_in(Period { until: in_march(last) }, whole)
    late = scores_in(Period { from: in_march(last + 1) }, whole)
    for rival in 0..4 {
      expect early[rival] + late[rival]
        == rows.filter(row => row.rival == rival).sum(row => Int(row.points))
    }
  }
}

test "days that cover the whole log change nothing" (rows: Rows, rounds: Bool) {
  whole = logged(log_of(rows), rounds)
  period = each(
    Period {},
    Period { from: day("2026-03-02"), until: day("2026-03-05") },
    Period { from: day("0000-01-01"), until: day("9999-12-31") },
  )
  expect period.cut_from(whole) == whole
}

// The rest run the real main on a simulated machine.

const over_new_year = """
  2025-12-18,Cy,9
  2025-12-31 23:30,Ann,4
  2026-01-01,Bo,3
  2026-01-08,Ann,5
  2026-01-15,Bo,4
  2026-01-31 23:59:59,Ann,1
  2026-02-01,Bo,6
  """

test "--from and --until take both days in full, and everyone starts from 0" with scenarios {
  expected = """
    Standings
    1. Bo 7
    2. Ann 6
    3. Cy 0

    Leaders
    2026-01-01 Bo leads, 3 to 0
    2026-01-08 Ann leads, 5 to 3
    2026-01-15 Bo leads, 7 to 5

    Longest reign: Bo rules. 16 days, from 15 Jan.
    Worst collapse: Bo sinks. From 3 up to 2 down.
    Decisive whistle: Bo takes the sky. 15 Jan, ahead for good.
    """

  expect_report("--from 2026-01-01 --until 2026-01-31", over_new_year, expected)
}

test "--until can go alone, and a rival who only scored later has 0" with scenarios {
  expected = """
    Standings
    1. Cy 9
    2. Ann 4
    3. Bo 0

    Leaders
    2025-12-18 Cy leads, 9 to 0

    Longest reign: Cy rules. 13 days, from 18 Dec.
    Worst collapse: Cy slips. From 9 up to 5 up.
    Decisive whistle: Cy strikes first. 18 Dec, never caught.
    """

  expect_report("--until 2025-12-31", over_new_year, expected)
}

test "--from can go alone, and with a sheet" with scenarios {
  sheet = """
    Night,Ann,Bo,Cy
    2026-02-26,9,1,4
    2026-03-05,2,6,
    2026-03-12,7,1,3
    2026-03-26,,5,4
    """

  expected = """
    Standings
    1. Bo 12
    2. Ann 9
    3. Cy 7

    Leaders
    2026-03-05 Bo leads, 6 to 2
    2026-03-12 Ann leads, 9 to 7
    2026-03-26 Bo leads, 12 to 9

    Longest reign: Ann rules. 14 days, from 12 Mar.
    Worst collapse: Bo sinks. From 4 up to 2 down.
    Decisive whistle: Bo takes the sky. 26 Mar, ahead for good.
    """

  expect_report("--sheet --from 2026-03-01", sheet, expected)
}

test "days go by the dates as they were written, and not by the order of time" with scenarios {
  log = """
    2026-03-20T20:00-05:00,Ann,2
    2026-03-25T20:00+02:00,Bo,3
    2026-04-01T00:30+02:00,Bo,5
    2026-03-31T23:30-05:00,Ann,4
    """

  expected = """
    Standings
    1. Ann 6
    2. Bo 3

    Leaders
    2026-03-20 20:00 Ann leads, 2 to 0
    2026-03-25 20:00 Bo leads, 3 to 2
    2026-03-31 23:30 Ann leads, 6 to 3

    Longest reign: Bo rules. 6 days, from 25 Mar.
    Worst collapse: Ann sinks. From 2 up to 1 down.
    Decisive whistle: Ann takes the sky. 31 Mar, ahead for good.
    """

  expect_report("--until 2026-03-31", log, expected)
}

test "a leap second is on the day that was written" with scenarios {
  expected = """
    Standings
    1. Ann 5
    2. Bo 2

    Leaders
    2016-12-30 Bo leads, 2 to 0
    2016-12-31 23:59 Ann leads, 5 to 2

    Longest reign: Bo rules. 1 day, from 30 Dec.
    Worst collapse: Bo sinks. From 2 up to 3 down.
    Decisive whistle: Ann takes the sky. 31 Dec 23:59, ahead for good.
    """

  log = "2016-12-30,Bo,2\n2017-01-01,Bo,9\n2016-12-31T23:59:60Z,Ann,5\n"
  expect_report("--rounds --until 2016-12-31", log, expected)
}

test "a poster tells of the chosen days alone, and spells its rivals as the whole log does"
    with scenarios {
  with_tool(() => {
    log = five_nights.replace("02-26,Bo", "02-26,BO")
    command = "--rounds --from 2026-03-05 --until 2026-03-22 -o poster.svg"
    for (input, bo) in [(five_nights, "Bo"), (log[..], "BO")] {
      expect run_command(command, input: input) == CommandResult {}
      expect (read_file("poster.svg") else "").contains(
        "Final score: Ann 8, {bo} 16, Cy 0. Longest reign: {bo} rules. 7 days, from 12 Mar. "
          + "Worst collapse: Nobody cracks. No lead ever shrank. "
          + "Decisive whistle: {bo} takes the sky. 12 Mar, ahead for good."
      )
    }
  })
}

test "the sample can be cut to a single day" with scenarios {
  with_tool(() => {
    drawn = run_command("--sample --from 2026-01-14 --until 2026-01-14")
    expect drawn.exit_code == 0
    expect drawn.stdout.contains("Final score: Aputi 0, Tomás 2, Ingrid 0, Maja 0.")
  })
}

test "days that cover the whole log change neither the poster nor the report" with scenarios {
  set_time_limit(120s)
  options = each("", "--rounds", "--report")
  with_tool(() => {
    whole = run_command(options, input: over_new_year)
    expect whole.exit_code == 0
    expect run_command("{options} --from 2025-12-18 --until 2026-02-01", input: over_new_year)
      == whole
  })
}

test "with no points in the chosen days, nothing is written" with scenarios {
  log = each(over_new_year, "2026-01-08,Ann\n2026-01-09,Bo,0", "2026-01-09,Bo,0", "")
  way_out = each("", "-o poster.svg", "--report -o poster.svg")
  with_tool(() => {
    expect run_command("--from 2026-01-09 --until 2026-01-14 {way_out}", input: log)
      == CommandResult { exit_code: 1, stderr: "whistle: nobody scored in those days\n" }
    expect read_file("poster.svg") is none
  })
}

test "a mistake outside the chosen days still spoils the log" with scenarios {
  with_tool(() => {
    expect run_command("--until 2026-03-06", input: small_log + "2026-03-07,\n")
      == CommandResult { exit_code: 1, stderr: "whistle: line 3: the name is blank\n" }
  })
}

test "a --from or --until that isn't a real day is a wrong option, which is named" with scenarios {
  (option, other) = each(("--from", "--until"), ("--until", "--from"))
  value = each("2026-02-30", "2026-03-05T00:00", "2026-03-05 21:30", "2026-3-5", "2026-03", "")
  with_tool(() => {
    refused = run_command("log.csv {option} '{value}'")
    expect refused.exit_code == 2 and refused.stdout == ""
    expect refused.stderr.contains(option) and not refused.stderr.contains(other)
  })
}

test "a --from that's later than --until is a wrong option" with scenarios {
  with_tool(() => {
    refused = run_command("--from 2026-02-01 --until 2026-01-31", input: over_new_year)
    expect refused.exit_code == 2 and refused.stdout == ""
    expect refused.stderr.contains("--from is later than --until")
  })
}
