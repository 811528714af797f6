// These tests run the real main on a simulated machine. Those of saving are in output.tests, of
// whole reports in report.tests, and of --from and --until in period.tests.
import unicode
import server/scenarios { CommandResult, read_file, run_command, write_file }
import ./examples { card_nights, five_on_a_sheet, ten_lookalikes }

pub const small_log = "2026-03-05,Ann\n2026-03-06,Bo,2\n"

pub fn with_tool(scene: fn()) {
  scenarios.run(main, autostart: false, files: [("log.csv", small_log)], scene)
}

pub fn expect_report(options: Str, log: Str, expected: Str) {
  with_tool(() => {
    expect run_command("{options} --report", input: log) == CommandResult { stdout: "{expected}\n" }
  })
}

// Where the log comes from

test "the log comes from a file or from standard input" with scenarios {
  with_tool(() => {
    printed = run_command("log.csv")
    expect printed.exit_code == 0 and printed.stderr == ""
    expect printed.stdout.starts_with("<svg") and printed.stdout.contains("Ann 1, Bo 2.")
    expect printed.stdout
      == poster.draw(logbook.read_log(small_log).rivalry, "Whistling for the Sky")
    expect run_command("", input: small_log) == printed
  })
}

test "a mistake in the log exits with 1, and a missing log with 2" with scenarios {
  with_tool(() => {
    expect run_command("", input: small_log + "2026-03-07,\n")
      == CommandResult { exit_code: 1, stderr: "whistle: line 3: the name is blank\n" }
    expect run_command("x")
      == CommandResult { exit_code: 2, stderr: "whistle: \"x\": no such file or folder\n" }
  })
}

test "the sample needs no log, and takes none" with scenarios {
  with_tool(() => {
    expect run_command("--sample").stdout.contains("Aputi takes the sky. 12 Nov, ahead for good.")
    expect run_command("--sample log.csv").exit_code == 2
  })
}

// Headers and points

const ten_to_two = "2026-03-05,Ann,10\n2026-03-06,Bo,1\n2026-03-07,Bo,1\n"

test "pts is a heading for the points, in any case of letters" with scenarios {
  with_tool(() => {
    drawn = run_command("", input: "when,who,pts\n" + ten_to_two)
    expect drawn.exit_code == 0 and drawn.stderr == ""
    expect drawn.stdout.contains("Final score: Ann 10, Bo 2.")

    refused = run_command("-o a.svg", input: "When,Who,PTS\n2026-03-05,Ann,10\n2026-03-06,Bo,ten\n")
    expect refused.exit_code == 1 and refused.stderr.contains("line 3")
    expect read_file("a.svg") is none
  })
}

test "two columns for the points are refused, as being given twice" with scenarios {
  with_tool(() => {
    expect run_command("-o a.svg", input: "when,who,points,pts\n2026-03-05,Ann,10,1\n")
      == CommandResult { exit_code: 1, stderr: "whistle: line 1: the header gives points twice\n" }
    expect read_file("a.svg") is none
  })
}

test "a header with no points column gets one warning for the columns that it ignores"
    with scenarios {
  with_tool(() => {
    drawn = run_command("", input: "when,who,goals\n" + ten_to_two)
    expect drawn.exit_code == 0 and drawn.stdout.contains("Final score: Ann 1, Bo 2.")
    expect drawn.stderr
      == "whistle: the header has no points column, so every row counts 1. Ignored: \"goals\". "
        + "If a column holds the points, call it \"points\".\n"
  })
}

table Extra | heading: Str {
  goals     | "Goals"
  spaced    | " total won "
  blank     | ""
  invisible | "\u{a0}"
}

type Extras = List<Extra> where it.size <= 4

test "whatever the header, the points are counted or each unread column is named" (
  extras: Extras,
  has_points: Bool,
  shift: u8,
) with scenarios {
  set_time_limit(120s)
  var columns: List<(Str, Str)> = [("when", "2026-03-05"), ("who", "Ann")]
  if has_points { columns.push(("points", "7")) }
  for extra in extras { columns.push((extra.heading, "5")) }
  first = Int(shift) % columns.size
  shifted = columns[first..] + columns[..first]
  log = "{shifted.map(column => column.0).join(",")}\n{shifted.map(column => column.1).join(",")}"

  with_tool(() => {
    drawn = run_command("", input: log)
    expect drawn.exit_code == 0
    expect drawn.stdout.contains("Final score: Ann {if has_points { 7 } else { 1 }}.")

    is_owed_a_warning = not has_points and extras.size > 0
    expect drawn.stderr.count("\n") == Int(is_owed_a_warning)
    for at, (heading, cell) in shifted {
      name = unicode.trim(heading)
      mention = if name.is_empty() { "column {at + 1}" } else { "\"{name}\"" }
      if cell != "7" {
        expect drawn.stderr.contains(mention) == (is_owed_a_warning and cell == "5")
      }
    }
  })
}

test "blank points count 1, with one warning for the whole log" with scenarios {
  log = "when,who,points\n2026-03-05,Ann,2\n2026-03-06,Bo,1\n2026-03-12,Bo,\n2026-03-19,Bo,\n"
  (options, told) = each(
    ("", "Final score: Ann 2, Bo 3."),
    ("--report", "Standings\n1. Bo 3\n2. Ann 2\n"),
    ("--report --until 2026-03-06", "Standings\n1. Ann 2\n2. Bo 1\n"),
  )
  with_tool(() => {
    made = run_command(options, input: log)
    expect made.exit_code == 0 and made.stdout.contains(told)
    expect made.stderr
      == "whistle: the points are blank in 2 rows, starting at line 4, and each counts 1. "
        + "For no score, write 0.\n"
  })
}

test "the report has the poster's refusals, and its warning of unread points" with scenarios {
  with_tool(() => {
    refused = run_command("--report -o who.txt", input: "date,Ann,Bo\n2026-03-05,5,7\n")
    expect refused.exit_code == 1 and refused.stderr.contains("--sheet")
    expect refused.stdout == "" and read_file("who.txt") is none

    told = run_command("--report", input: "when,who,goals\n" + ten_to_two)
    expect told.exit_code == 0 and told.stderr.contains("every row counts 1")
  })
}

// Times

test "a span of hours isn't taken for a time zone" with scenarios {
  with_tool(() => {
    refused =
      run_command("--report", input: "2026-03-05 19:00-22:00,Ann,3\n2026-03-06 09:00,Bo,2\n")
    expect refused.exit_code == 1 and refused.stdout == "" and refused.stderr.contains("line 1")
  })
}

test "a span of hours at the top of a sheet, or a leap second in another zone, is a bad time"
    with scenarios {
  (options, log, line) = each(
    ("--sheet", "2026-03-05 19:00 - 24:00,5,7\n2026-03-12,3,2\n", 1),
    ("", "2016-12-30,Bo,2\n2016-12-31T18:59:60-05:00,Ann,5\n", 2),
  )
  with_tool(() => {
    write_file("log.csv", log)
    refused = run_command("log.csv {options} --report")
    expect refused.exit_code == 1 and refused.stdout == ""
    expect refused.stderr.contains("line {line}: expected a date")
  })
}

test "the furthest time zones, -12:00 and +14:00, are read" with scenarios {
  expected = """
    Standings
    1. Ann 3
    2. Bo 2

    Leaders
    2026-03-06 09:00 Bo leads, 2 to 0
    2026-03-05 19:00 Ann leads, 3 to 2

    Longest reign: Bo rules. 12 hours, from 6 Mar 09:00.
    Worst collapse: Bo sinks. From 2 up to 1 down.
    Decisive whistle: Ann takes the sky. 5 Mar 19:00, ahead for good.
    """

  expect_report("", "2026-03-05T19:00-12:00,Ann,3\n2026-03-06T09:00+14:00,Bo,2\n", expected)
}

// Names and titles

test "one player isn't split in two by how their name was typed" with scenarios {
  (log, scores, caption) = each(
    (
      "2026-03-05,Ann\u{a0}Lee,2\n2026-03-06,Bo,5\n2026-03-07,Ann  Lee,2\n2026-03-08,ann lee,2\n"
        + "2026-03-09,AnnLee,1\n",
      "Ann Lee 6, Bo 5, AnnLee 1.",
      "Ann Lee takes the sky. 8 Mar, ahead for good.",
    ),
    (
      "2026-03-05,O'Neil,2\n2026-03-06,Bo,3\n2026-03-07,O’Neil,2\n",
      "O&#39;Neil 4, Bo 3.",
      "O&#39;Neil takes the sky. 7 Mar, ahead for good.",
    ),
  )
  with_tool(() => {
    drawn = run_command("", input: log)
    expect drawn.exit_code == 0 and drawn.stderr == ""
    expect drawn.stdout.contains("Final score: {scores}") and drawn.stdout.contains(caption)
  })
}

test "a Turkish name in capitals is the same rival" with scenarios {
  log = """
    2026-03-05,Yıldız,3
    2026-03-06,Bo,4
    2026-03-08,YILDIZ,3
    2026-03-09,İpek,2
    2026-03-10,ipek,3
    2026-03-12,Ípek,1
    """

  expected = """
    Standings
    1. Yıldız 6
    2. İpek 5
    3. Bo 4
    4. Ípek 1

    Leaders
    2026-03-05 Yıldız leads, 3 to 0
    2026-03-06 Bo leads, 4 to 3
    2026-03-08 Yıldız leads, 6 to 4

    Longest reign: Yıldız rules. 4 days, from 8 Mar.
    Worst collapse: Yıldız sinks. From 3 up to 1 down.
    Decisive whistle: Yıldız takes the sky. 8 Mar, ahead for good.
    """

  expect_report("", log, expected)
}

test "a title that can't be tiled is refused, and such a name gets a warning" with scenarios {
  with_tool(() => {
    expect run_command("log.csv --title 李雷").exit_code == 2
    drawn = run_command("", input: "2026-03-05,李雷")
    expect drawn.exit_code == 0 and drawn.stderr.contains("appears as \"Rival 1\"")
  })
}

test "a warning says how each numbered rival appears, and the final score has no numbers"
    with scenarios {
  with_tool(() => {
    drawn = run_command("", input: "2026-03-05,Team 🔥,2\n2026-03-06,Bo,1\n2026-03-07,Team 💧,3\n")
    expect drawn.exit_code == 0
    expect drawn.stderr.lines() == [
      "whistle: \"Team 🔥\" would be lettered like another rival, and appears as \"Team #1\"",
      "whistle: \"Team 💧\" would be lettered like another rival, and appears as \"Team #3\"",
    ]
    for words in [
      "Team 🔥 2, Bo 1, Team 💧 3.",
      "Team #1 rules",
      "Team #1 sinks",
      "Team #3 takes the sky",
    ] {
      expect drawn.stdout.contains(words)
    }
  })
}

test "a name that's only numbered on the lake gets no warning" with scenarios {
  with_tool(() => {
    drawn = run_command("", input: ten_lookalikes)
    expect drawn.exit_code == 0 and drawn.stdout.contains("Thị #1 strikes first")
    expect drawn.stderr.lines().map(line => line.cut_text("appears as ").1)
      == [some("\"Thị #1\""), some("\"Thi #2\"")]
  })
}

// Rounds and sheets

test "with --rounds, a card night invents no leads" with scenarios {
  with_tool(() => {
    expect run_command("", input: card_nights).stdout.contains("Ann sinks. From 7 up to 2 down.")
    drawn = run_command("--rounds", input: card_nights)
    expect drawn.exit_code == 0 and drawn.stderr == ""
    expect drawn.stdout.contains("Nobody cracks") and drawn.stdout.contains("Bo strikes first")
  })
}

test "with --sheet, a score sheet makes a poster" with scenarios {
  with_tool(() => {
    expect run_command("--sheet -o poster.svg", input: five_on_a_sheet) == CommandResult {}
    expect (read_file("poster.svg") else "").contains(
      "Final score: Ann 10, Bo 9, Cy 9, Di 9, Ed 0. Longest reign: Bo rules. 14 days, from 12 Mar. "
        + "Worst collapse: Ann sinks. From 4 up to 2 down. "
        + "Decisive whistle: Ann takes the sky. 26 Mar, ahead for good."
    )
  })
}

test "a sheet that gives a rival twice is refused, and the sample isn't a sheet" with scenarios {
  with_tool(() => {
    expect run_command("--sheet -o poster.svg", input: "date,O'Neil,Bo,o’neil\n2026-03-05,1,2,3\n")
      == CommandResult { exit_code: 1, stderr: "whistle: line 1: the header gives a rival twice\n" }
    expect read_file("poster.svg") is none
    expect run_command("--sheet --sample").exit_code == 2
  })
}

test "a header with no who gets a suggestion of --sheet" with scenarios {
  (log, is_suggested) = each(
    ("date,Ann,Bo\n2026-03-05,5,7\n", true),
    ("Night,Ann,Score\n2026-03-05,5,7\n", true),
    ("who,points\nAnn,5\n", false),
  )
  with_tool(() => {
    refused = run_command("", input: log)
    expect refused.exit_code == 1 and refused.stdout == ""
    expect refused.stderr.contains("--sheet") == is_suggested
  })
}
