// These tests run the real main on a simulated machine.
import file_details
import unicode
import server/scenarios {
  CommandResult, main_host, read_file, read_file_bytes, run_command, write_file,
}
import ./examples { card_nights, five_nights, five_on_a_sheet, ten_lookalikes }

const small_log = "2026-03-05,Ann\n2026-03-06,Bo,2\n"

fn with_tool(scene: fn()) {
  scenarios.run(main, autostart: false, files: [("log.csv", small_log)], scene)
}

test "the log comes from a file or from standard input" with scenarios {
  with_tool(() => {
    printed = run_command("log.csv")
    expect printed.exit_code == 0 and printed.stderr == ""
    expect printed.stdout.starts_with("<svg") and printed.stdout.contains("Ann 1, Bo 2.")
    expect printed.stdout
      == poster.draw(logbook.read_log(small_log).rivalry, "Whistling for the Sky")
    expect run_command("", input: small_log) == printed
  })
}

test "a mistake in the log exits with 1, and a missing log with 2" with scenarios {
  with_tool(() => {
    expect run_command("", input: small_log + "2026-03-07,\n")
      == CommandResult { exit_code: 1, stderr: "whistle: line 3: the name is blank\n" }
    expect run_command("x")
      == CommandResult { exit_code: 2, stderr: "whistle: \"x\": no such file or folder\n" }
  })
}

test "the poster can be saved, with a title" with scenarios {
  with_tool(() => {
    expect run_command("log.csv -o cards.svg --title 'Cards & Co'") == CommandResult {}
    expect (read_file("cards.svg") else "").contains("<title>Cards &amp; Co</title>")
  })
}

const log_is_kept = CommandResult {
  exit_code: 2,
  stderr: "whistle: won't overwrite \"./log.csv\", which holds the log: "
    + "delete it or choose another name\n",
}

test "the log is never overwritten, and a bad log leaves the output alone" with scenarios {
  with_tool(() => {
    expect run_command("log.csv -o ./log.csv") == log_is_kept
    expect run_command("-o log.csv", input: "nonsense").exit_code == 1
    expect read_file("log.csv") == small_log
  })
}

test "nor is a log that came through a pipe" with scenarios {
  with_tool(() => {
    expect run_command("-o log.csv", input: small_log).exit_code == 2
    expect read_file("log.csv") == small_log
  })
}

const ann_and_bo = "2026-03-05,Ann,2\n2026-03-06,Bo,3\n"

test "nor is one that had to be converted, or that wasn't read at all" with scenarios {
  log = each(
    "2026-03-05;Ann;2\n2026-03-06;Bo;3\n",
    "05/03/2026,Ann,2\n06/03/2026,Bo,3\n",
    "The \"Dish War\"\n2026-03-05,Ann,2\n2026-03-06,Bo,3\n",
  )
  options = each("", "--report", "--sample")
  with_tool(() => {
    write_file("log.csv", log)
    refused = run_command("{options} -o log.csv", input: ann_and_bo)
    expect refused.exit_code == 2 and refused.stdout == "" and refused.stderr.contains("overwrite")
    expect read_file("log.csv") == log
  })
}

// How every poster and every report begins. They're written out, since files that were saved long
// ago have to be recognized too.
const openings = [
  `<svg xmlns="http://www.w3.org/2000/svg" width="2400" height="1920" viewBox="0 0 24000 19200" role="img">`,
  "Standings\n1. ",
]

// A file that begins as a poster or a report does, but may lack some of that opening or have
// something before it.
data OldFile { before: u8?, is_poster: Bool, missing: u8, rest: List<u8> }

fn OldFile.contents(self) -> List<u8> {
  opening = openings[if @is_poster { 0 } else { 1 }]
  kept = opening.first_bytes(max(opening.size - Int(@missing), 0))
  if @before is some(byte) { concat([[byte], kept, @rest]) } else { concat([kept, @rest]) }
}

test "whatever a file holds, it's only replaced if it's empty or begins as a poster or a report" (
  file: OldFile,
) with scenarios {
  set_time_limit(120s)
  contents = file.contents()
  way_in = each("", "log.csv", "--sample")
  with_tool(() => {
    write_file("old", contents)
    saved = run_command("{way_in} --report -o old", input: small_log)
    if contents.is_empty() or openings.any(opening => contents.starts_with(opening)) {
      expect saved == CommandResult {}
      expect read_file("old") == run_command("{way_in} --report", input: small_log).stdout
    } else {
      expect saved.exit_code == 2 and read_file_bytes("old") == contents
      expect saved.stderr.contains("won't overwrite \"old\"")
        and saved.stderr.contains("delete it or choose another name")
    }
  })
}

test "a poster can replace a report, and the reverse" with scenarios {
  with_tool(() => {
    write_file("out", "")
    for options in ["--sample --report", "log.csv", "--report"] {
      expect run_command("{options} -o out", input: ann_and_bo) == CommandResult {}
      expect read_file("out") == run_command(options, input: ann_and_bo).stdout
    }

    expect (read_file("out") else "").starts_with("Standings\n1. Bo 3\n2. Ann 2\n")
  })
}

test "another picture is kept, and so is a log that begins like a report" with scenarios {
  contents = each(
    `<svg xmlns="http://www.w3.org/2000/svg" width="2400" height="1920"></svg>`,
    "Standings\n2026-03-05;Ann;2\n",
    "Standings\n1. Ann\n2026-03-05,Ann,2\n",
    "\n",
  )
  with_tool(() => {
    write_file("old", contents)
    expect run_command("log.csv -o old").exit_code == 2
    expect read_file("old") == contents
  })
}

test "a file that can't be read is kept too" with scenarios {
  with_tool(() => {
    main_host().edit_disk(disk => {
      with Fs, Disk, FileInfo, FileControl = edit disk { file_details.chmod("log.csv", 0o200) }
    })

    refused = run_command("--sample --report -o log.csv")
    expect refused.exit_code == 2 and refused.stderr.contains("holds no poster or report")
    expect read_file("log.csv") == small_log
  })
}

test "an earlier poster is replaced, even if its title is like a row of a log" with scenarios {
  with_tool(() => {
    expect run_command("log.csv -o cards.svg --title 'Cards, 2026-03-05, Ann'") == CommandResult {}
    expect run_command("-o cards.svg", input: "2026-03-05,Cy") == CommandResult {}
    expect (read_file("cards.svg") else "").contains("Final score: Cy 1.")
  })
}

test "a poster that can't be saved exits with 3" with scenarios {
  with_tool(() => {
    expect run_command("log.csv -o nowhere/a.svg").exit_code == 3
  })
}

test "the sample needs no log, and takes none" with scenarios {
  with_tool(() => {
    expect run_command("--sample").stdout.contains("Aputi takes the sky. 12 Nov, ahead for good.")
    expect run_command("--sample log.csv").exit_code == 2
  })
}

test "a title that can't be tiled is refused, and such a name gets a warning" with scenarios {
  with_tool(() => {
    expect run_command("log.csv --title 李雷").exit_code == 2
    drawn = run_command("", input: "2026-03-05,李雷")
    expect drawn.exit_code == 0 and drawn.stderr.contains("appears as \"Rival 1\"")
  })
}

const ten_to_two = "2026-03-05,Ann,10\n2026-03-06,Bo,1\n2026-03-07,Bo,1\n"

test "pts is a heading for the points, in any case of letters" with scenarios {
  with_tool(() => {
    drawn = run_command("", input: "when,who,pts\n" + ten_to_two)
    expect drawn.exit_code == 0 and drawn.stderr == ""
    expect drawn.stdout.contains("Final score: Ann 10, Bo 2.")

    refused = run_command("-o a.svg", input: "When,Who,PTS\n2026-03-05,Ann,10\n2026-03-06,Bo,ten\n")
    expect refused.exit_code == 1 and refused.stderr.contains("line 3")
    expect read_file("a.svg") is none
  })
}

test "a header with no points column gets one warning for the columns that it ignores"
    with scenarios {
  with_tool(() => {
    drawn = run_command("", input: "when,who,goals\n" + ten_to_two)
    expect drawn.exit_code == 0 and drawn.stdout.contains("Final score: Ann 1, Bo 2.")
    expect drawn.stderr
      == "whistle: the header has no points column, so every row counts 1. Ignored: \"goals\". "
        + "If a column holds the points, call it \"points\".\n"
  })
}

table Extra | heading: Str {
  goals     | "Goals"
  spaced    | " total won "
  blank     | ""
  invisible | "\u{a0}"
}

type Extras = List<Extra> where it.size <= 4

test "whatever the header, the points are counted or each unread column is named" (
  extras: Extras,
  has_points: Bool,
  shift: u8,
) with scenarios {
  set_time_limit(120s)
  var columns: List<(Str, Str)> = [("when", "2026-03-05"), ("who", "Ann")]
  if has_points { columns.push(("points", "7")) }
  for extra in extras { columns.push((extra.heading, "5")) }
  first = Int(shift) % columns.size
  shifted = columns[first..] + columns[..first]
  log = "{shifted.map(column => column.0).join(",")}\n{shifted.map(column => column.1).join(",")}"

  with_tool(() => {
    drawn = run_command("", input: log)
    expect drawn.exit_code == 0
    expect drawn.stdout.contains("Final score: Ann {if has_points { 7 } else { 1 }}.")

    is_owed_a_warning = not has_points and extras.size > 0
    expect drawn.stderr.count("\n") == Int(is_owed_a_warning)
    for at, (heading, cell) in shifted {
      name = unicode.trim(heading)
      mention = if name.is_empty() { "column {at + 1}" } else { "\"{name}\"" }
      if cell != "7" {
        expect drawn.stderr.contains(mention) == (is_owed_a_warning and cell == "5")
      }
    }
  })
}

test "two columns for the points are refused, as being given twice" with scenarios {
  with_tool(() => {
    expect run_command("-o a.svg", input: "when,who,points,pts\n2026-03-05,Ann,10,1\n")
      == CommandResult { exit_code: 1, stderr: "whistle: line 1: the header gives points twice\n" }
    expect read_file("a.svg") is none
  })
}

test "one player isn't split in two by how their name was typed" with scenarios {
  (log, scores, caption) = each(
    (
      "2026-03-05,Ann\u{a0}Lee,2\n2026-03-06,Bo,5\n2026-03-07,Ann  Lee,2\n2026-03-08,ann lee,2\n"
        + "2026-03-09,AnnLee,1\n",
      "Ann Lee 6, Bo 5, AnnLee 1.",
      "Ann Lee takes the sky. 8 Mar, ahead for good.",
    ),
    (
      "2026-03-05,O'Neil,2\n2026-03-06,Bo,3\n2026-03-07,O’Neil,2\n",
      "O&#39;Neil 4, Bo 3.",
      "O&#39;Neil takes the sky. 7 Mar, ahead for good.",
    ),
  )
  with_tool(() => {
    drawn = run_command("", input: log)
    expect drawn.exit_code == 0 and drawn.stderr == ""
    expect drawn.stdout.contains("Final score: {scores}") and drawn.stdout.contains(caption)
  })
}

test "a warning says how each numbered rival appears, and the final score has no numbers"
    with scenarios {
  with_tool(() => {
    drawn = run_command("", input: "2026-03-05,Team 🔥,2\n2026-03-06,Bo,1\n2026-03-07,Team 💧,3\n")
    expect drawn.exit_code == 0
    expect drawn.stderr.lines() == [
      "whistle: \"Team 🔥\" would be lettered like another rival, and appears as \"Team #1\"",
      "whistle: \"Team 💧\" would be lettered like another rival, and appears as \"Team #3\"",
    ]
    for words in [
      "Team 🔥 2, Bo 1, Team 💧 3.",
      "Team #1 rules",
      "Team #1 sinks",
      "Team #3 takes the sky",
    ] {
      expect drawn.stdout.contains(words)
    }
  })
}

test "a number that's only on the lake gets no warning" with scenarios {
  with_tool(() => {
    drawn = run_command("", input: ten_lookalikes)
    expect drawn.exit_code == 0 and drawn.stdout.contains("Thị #1 strikes first")
    expect drawn.stderr.lines().map(line => line.cut_text("appears as ").1)
      == [some("\"Thị #1\""), some("\"Thi #2\"")]
  })
}

test "with --rounds, a card night invents no leads" with scenarios {
  with_tool(() => {
    expect run_command("", input: card_nights).stdout.contains("Ann sinks. From 7 up to 2 down.")
    drawn = run_command("--rounds", input: card_nights)
    expect drawn.exit_code == 0 and drawn.stderr == ""
    expect drawn.stdout.contains("Nobody cracks") and drawn.stdout.contains("Bo strikes first")
  })
}

test "with --sheet, a score sheet makes a poster" with scenarios {
  with_tool(() => {
    expect run_command("--sheet -o poster.svg", input: five_on_a_sheet) == CommandResult {}
    expect (read_file("poster.svg") else "").contains(
      "Final score: Ann 10, Bo 9, Cy 9, Di 9, Ed 0. Longest reign: Bo rules. 14 days, from 12 Mar. "
        + "Worst collapse: Ann sinks. From 4 up to 2 down. "
        + "Decisive whistle: Ann takes the sky. 26 Mar, ahead for good."
    )
  })
}

test "a sheet that gives a rival twice is refused, and the sample isn't a sheet" with scenarios {
  with_tool(() => {
    expect run_command("--sheet -o poster.svg", input: "date,O'Neil,Bo,o’neil\n2026-03-05,1,2,3\n")
      == CommandResult { exit_code: 1, stderr: "whistle: line 1: the header gives a rival twice\n" }
    expect read_file("poster.svg") is none
    expect run_command("--sheet --sample").exit_code == 2
  })
}

test "a header with no who gets a suggestion of --sheet" with scenarios {
  (log, is_suggested) = each(
    ("date,Ann,Bo\n2026-03-05,5,7\n", true),
    ("Night,Ann,Score\n2026-03-05,5,7\n", true),
    ("who,points\nAnn,5\n", false),
  )
  with_tool(() => {
    refused = run_command("", input: log)
    expect refused.exit_code == 1 and refused.stdout == ""
    expect refused.stderr.contains("--sheet") == is_suggested
  })
}

fn expect_report(options: Str, log: Str, expected: Str) {
  with_tool(() => {
    expect run_command("{options} --report", input: log) == CommandResult { stdout: "{expected}\n" }
  })
}

test "the report of card nights has one leader with --rounds" with scenarios {
  expected = """
    Standings
    1. Bo 21
    2. Ann 19

    Leaders
    2026-03-05 Bo leads, 7 to 5

    Longest reign: Bo rules. 14 days, from 5 Mar.
    Worst collapse: Nobody cracks. No lead ever shrank.
    Decisive whistle: Bo strikes first. 5 Mar, never caught.
    """

  expect_report("--rounds", card_nights, expected)
}

test "without it, the report goes row by row" with scenarios {
  expected = """
    Standings
    1. Bo 21
    2. Ann 19

    Leaders
    2026-03-05 Ann leads, 5 to 0
    2026-03-05 Bo leads, 7 to 5
    2026-03-12 Ann leads, 10 to 7
    2026-03-12 Bo leads, 12 to 10
    2026-03-20 Ann leads, 19 to 12
    2026-03-20 Bo leads, 21 to 19

    Longest reign: Bo rules. 8 days, from 12 Mar.
    Worst collapse: Ann sinks. From 7 up to 2 down.
    Decisive whistle: Bo takes the sky. 20 Mar, ahead for good.
    """

  expect_report("", card_nights.replace("03-19", "03-20"), expected)
}

test "the report of a sheet shares places, and gives a shared lead to whoever is first"
    with scenarios {
  expected = """
    Standings
    1. Ann 10
    2. Bo 9
    2. Cy 9
    2. Di 9
    5. Ed 0

    Leaders
    2026-03-05 Ann leads, 6 to 2
    2026-03-12 Bo leads, 8 to 8
    2026-03-26 Ann leads, 10 to 9

    Longest reign: Bo rules. 14 days, from 12 Mar.
    Worst collapse: Ann sinks. From 4 up to 2 down.
    Decisive whistle: Ann takes the sky. 26 Mar, ahead for good.
    """

  expect_report("--sheet", five_on_a_sheet, expected)
}

test "a sheet's rows on one date are rounds of their own" with scenarios {
  sheet = """
    date,Ann,Bo
    2026-03-05,4,1
    2026-03-05,0,0
    2026-03-05,,5
    2026-03-05,3,1
    2026-03-05,2,2
    """

  expected = """
    Standings
    1. Ann 9
    1. Bo 9

    Leaders
    2026-03-05 Ann leads, 4 to 1
    2026-03-05 Bo leads, 6 to 4

    Longest reign: Bo rules. 3 rounds, from round 2.
    Worst collapse: Ann sinks. From 3 up to 2 down.
    Decisive whistle: Ann draws level. round 3, a dead heat.
    """

  expect_report("--sheet", sheet, expected)
}

test "--rounds joins them, and the report keeps names that can't be tiled" with scenarios {
  sheet = """
    when,Team 🔥,Team 💧,李雷
    2026-03-05 21:30,1500,,
    2026-03-05T22:30+01:00,,1500,200
    2026-03-06 20:00,900,,
    2026-03-06 20:00,,1000,
    2026-03-07,,,2500
    """

  expected = """
    Standings
    1. 李雷 2700
    2. Team 💧 2500
    3. Team 🔥 2400

    Leaders
    2026-03-05 21:30 Team 🔥 leads, 1500 to 1500
    2026-03-06 20:00 Team 💧 leads, 2500 to 2400
    2026-03-07 李雷 leads, 2700 to 2500

    Longest reign: Team 🔥 rules. 22 hours, from 5 Mar 21:30.
    Worst collapse: Team 💧 sinks. From 100 up to 200 down.
    Decisive whistle: 李雷 takes the sky. 7 Mar, ahead for good.
    """

  expect_report("--sheet --rounds", sheet, expected)
}

test "a Turkish name in capitals is the same rival" with scenarios {
  log = """
    2026-03-05,Yıldız,3
    2026-03-06,Bo,4
    2026-03-08,YILDIZ,3
    2026-03-09,İpek,2
    2026-03-10,ipek,3
    2026-03-12,Ípek,1
    """

  expected = """
    Standings
    1. Yıldız 6
    2. İpek 5
    3. Bo 4
    4. Ípek 1

    Leaders
    2026-03-05 Yıldız leads, 3 to 0
    2026-03-06 Bo leads, 4 to 3
    2026-03-08 Yıldız leads, 6 to 4

    Longest reign: Yıldız rules. 4 days, from 8 Mar.
    Worst collapse: Yıldız sinks. From 3 up to 1 down.
    Decisive whistle: Yıldız takes the sky. 8 Mar, ahead for good.
    """

  expect_report("", log, expected)
}

test "a span of hours isn't taken for a time zone" with scenarios {
  with_tool(() => {
    refused =
      run_command("--report", input: "2026-03-05 19:00-22:00,Ann,3\n2026-03-06 09:00,Bo,2\n")
    expect refused.exit_code == 1 and refused.stdout == "" and refused.stderr.contains("line 1")
  })
}

test "the furthest time zones are still read" with scenarios {
  expected = """
    Standings
    1. Ann 3
    2. Bo 2

    Leaders
    2026-03-06 09:00 Bo leads, 2 to 0
    2026-03-05 19:00 Ann leads, 3 to 2

    Longest reign: Bo rules. 12 hours, from 6 Mar 09:00.
    Worst collapse: Bo sinks. From 2 up to 1 down.
    Decisive whistle: Ann takes the sky. 5 Mar 19:00, ahead for good.
    """

  expect_report("", "2026-03-05T19:00-12:00,Ann,3\n2026-03-06T09:00+14:00,Bo,2\n", expected)
}

test "the report can be saved, over an earlier one but never over the log" with scenarios {
  with_tool(() => {
    expect run_command("--sample --rounds --report -o who.txt") == CommandResult {}
    expect run_command("log.csv --report -o who.txt") == CommandResult {}
    expect read_file("who.txt") == run_command("log.csv --report").stdout

    expect run_command("log.csv --report -o ./log.csv") == log_is_kept
    expect run_command("--report -o log.csv", input: small_log).exit_code == 2
    expect read_file("log.csv") == small_log
    expect run_command("log.csv --report -o nowhere/who.txt").exit_code == 3
  })
}

test "the report has the poster's refusals, and its warning of unread points" with scenarios {
  with_tool(() => {
    refused = run_command("--report -o who.txt", input: "date,Ann,Bo\n2026-03-05,5,7\n")
    expect refused.exit_code == 1 and refused.stderr.contains("--sheet")
    expect refused.stdout == "" and read_file("who.txt") is none

    told = run_command("--report", input: "when,who,goals\n" + ten_to_two)
    expect told.exit_code == 0 and told.stderr.contains("every row counts 1")
  })
}

test "blank points count 1, with one warning for the whole log" with scenarios {
  log = "when,who,points\n2026-03-05,Ann,2\n2026-03-06,Bo,1\n2026-03-12,Bo,\n2026-03-19,Bo,\n"
  (options, told) = each(
    ("", "Final score: Ann 2, Bo 3."),
    ("--report", "Standings\n1. Bo 3\n2. Ann 2\n"),
    ("--report --until 2026-03-06", "Standings\n1. Ann 2\n2. Bo 1\n"),
  )
  with_tool(() => {
    made = run_command(options, input: log)
    expect made.exit_code == 0 and made.stdout.contains(told)
    expect made.stderr
      == "whistle: the points are blank in 2 rows, starting at line 4, and each counts 1. "
        + "For no score, write 0.\n"
  })
}

const over_new_year = """
  2025-12-18,Cy,9
  2025-12-31 23:30,Ann,4
  2026-01-01,Bo,3
  2026-01-08,Ann,5
  2026-01-15,Bo,4
  2026-01-31 23:59:59,Ann,1
  2026-02-01,Bo,6
  """

test "--from and --until take both days in full, and everyone starts from 0" with scenarios {
  expected = """
    Standings
    1. Bo 7
    2. Ann 6
    3. Cy 0

    Leaders
    2026-01-01 Bo leads, 3 to 0
    2026-01-08 Ann leads, 5 to 3
    2026-01-15 Bo leads, 7 to 5

    Longest reign: Bo rules. 16 days, from 15 Jan.
    Worst collapse: Bo sinks. From 3 up to 2 down.
    Decisive whistle: Bo takes the sky. 15 Jan, ahead for good.
    """

  expect_report("--from 2026-01-01 --until 2026-01-31", over_new_year, expected)
}

test "--until can go alone, and a rival who only scored later has 0" with scenarios {
  expected = """
    Standings
    1. Cy 9
    2. Ann 4
    3. Bo 0

    Leaders
    2025-12-18 Cy leads, 9 to 0

    Longest reign: Cy rules. 13 days, from 18 Dec.
    Worst collapse: Cy slips. From 9 up to 5 up.
    Decisive whistle: Cy strikes first. 18 Dec, never caught.
    """

  expect_report("--until 2025-12-31", over_new_year, expected)
}

test "--from can go alone, and with a sheet" with scenarios {
  sheet = """
    Night,Ann,Bo,Cy
    2026-02-26,9,1,4
    2026-03-05,2,6,
    2026-03-12,7,1,3
    2026-03-26,,5,4
    """

  expected = """
    Standings
    1. Bo 12
    2. Ann 9
    3. Cy 7

    Leaders
    2026-03-05 Bo leads, 6 to 2
    2026-03-12 Ann leads, 9 to 7
    2026-03-26 Bo leads, 12 to 9

    Longest reign: Ann rules. 14 days, from 12 Mar.
    Worst collapse: Bo sinks. From 4 up to 2 down.
    Decisive whistle: Bo takes the sky. 26 Mar, ahead for good.
    """

  expect_report("--sheet --from 2026-03-01", sheet, expected)
}

test "days go by the dates as they were written, and not by the order of time" with scenarios {
  log = """
    2026-03-20T20:00-05:00,Ann,2
    2026-03-25T20:00+02:00,Bo,3
    2026-04-01T00:30+02:00,Bo,5
    2026-03-31T23:30-05:00,Ann,4
    """

  expected = """
    Standings
    1. Ann 6
    2. Bo 3

    Leaders
    2026-03-20 20:00 Ann leads, 2 to 0
    2026-03-25 20:00 Bo leads, 3 to 2
    2026-03-31 23:30 Ann leads, 6 to 3

    Longest reign: Bo rules. 6 days, from 25 Mar.
    Worst collapse: Ann sinks. From 2 up to 1 down.
    Decisive whistle: Ann takes the sky. 31 Mar, ahead for good.
    """

  expect_report("--until 2026-03-31", log, expected)
}

test "a leap second is on the day that was written" with scenarios {
  expected = """
    Standings
    1. Ann 5
    2. Bo 2

    Leaders
    2016-12-30 Bo leads, 2 to 0
    2016-12-31 23:59 Ann leads, 5 to 2

    Longest reign: Bo rules. 1 day, from 30 Dec.
    Worst collapse: Bo sinks. From 2 up to 3 down.
    Decisive whistle: Ann takes the sky. 31 Dec 23:59, ahead for good.
    """

  log = "2016-12-30,Bo,2\n2017-01-01,Bo,9\n2016-12-31T23:59:60Z,Ann,5\n"
  expect_report("--rounds --until 2016-12-31", log, expected)
}

test "a poster tells of those days alone, and spells its rivals as the whole log does"
    with scenarios {
  with_tool(() => {
    log = five_nights.replace("02-26,Bo", "02-26,BO")
    command = "--rounds --from 2026-03-05 --until 2026-03-22 -o poster.svg"
    for (input, bo) in [(five_nights, "Bo"), (log[..], "BO")] {
      expect run_command(command, input: input) == CommandResult {}
      expect (read_file("poster.svg") else "").contains(
        "Final score: Ann 8, {bo} 16, Cy 0. Longest reign: {bo} rules. 7 days, from 12 Mar. "
          + "Worst collapse: Nobody cracks. No lead ever shrank. "
          + "Decisive whistle: {bo} takes the sky. 12 Mar, ahead for good."
      )
    }
  })
}

test "the sample can be cut to a single day" with scenarios {
  with_tool(() => {
    drawn = run_command("--sample --from 2026-01-14 --until 2026-01-14")
    expect drawn.exit_code == 0
    expect drawn.stdout.contains("Final score: Aputi 0, Tomás 2, Ingrid 0, Maja 0.")
  })
}

test "days that cover the whole log change neither the poster nor the report" with scenarios {
  set_time_limit(120s)
  options = each("", "--rounds", "--report")
  with_tool(() => {
    whole = run_command(options, input: over_new_year)
    expect whole.exit_code == 0
    expect run_command("{options} --from 2025-12-18 --until 2026-02-01", input: over_new_year)
      == whole
  })
}

test "with no points in those days, nothing is written" with scenarios {
  log = each(over_new_year, "2026-01-08,Ann\n2026-01-09,Bo,0", "2026-01-09,Bo,0", "")
  way_out = each("", "-o poster.svg", "--report -o poster.svg")
  with_tool(() => {
    expect run_command("--from 2026-01-09 --until 2026-01-14 {way_out}", input: log)
      == CommandResult { exit_code: 1, stderr: "whistle: nobody scored in those days\n" }
    expect read_file("poster.svg") is none
  })
}

test "a mistake outside those days still spoils the log" with scenarios {
  with_tool(() => {
    expect run_command("--until 2026-03-06", input: small_log + "2026-03-07,\n")
      == CommandResult { exit_code: 1, stderr: "whistle: line 3: the name is blank\n" }
  })
}

test "a value that isn't a real day is a wrong option, which is named" with scenarios {
  (option, other) = each(("--from", "--until"), ("--until", "--from"))
  value = each("2026-02-30", "2026-03-05T00:00", "2026-03-05 21:30", "2026-3-5", "2026-03", "")
  with_tool(() => {
    refused = run_command("log.csv {option} '{value}'")
    expect refused.exit_code == 2 and refused.stdout == ""
    expect refused.stderr.contains(option) and not refused.stderr.contains(other)
  })
}

test "so is a --from that's later than --until" with scenarios {
  with_tool(() => {
    refused = run_command("--from 2026-02-01 --until 2026-01-31", input: over_new_year)
    expect refused.exit_code == 2 and refused.stdout == ""
    expect refused.stderr.contains("--from is later than --until")
  })
}
