import server/scenarios
import ./examples { Nights, card_nights, daily, five_on_a_sheet, logged, rivalry_over }
import ./main { expect_report }
import ./referee

test "a rival who plays alone leads nobody, and only the captions have commas in their numbers" {
  expect write(logged("2026-03-05,Ann,1234567")).lines()[..5]
    == ["Standings", "1. Ann 1234567", "", "Leaders", "2026-03-05 Ann leads, 1234567 to 0"]
  expect write(logged("2026-03-05,Ann,5000\n2026-03-06,Bo,1"))
    .contains("From 5,000 up to 4,999 up.")
}

test "a leader's date is as it was written, with hours and minutes unless they're 00:00" {
  (written, shown) = each(
    ("2026-03-05T23:30:59-05:00", "2026-03-05 23:30"),
    ("2026-03-05T00:00:59+09:00", "2026-03-05"),
    ("2026-03-05 00:01", "2026-03-05 00:01"),
    ("0001-01-01", "0001-01-01"),
    ("1969-12-31 09:00", "1969-12-31 09:00"),
  )
  expect write(logged("{written},Ann")).lines()[4] == "{shown} Ann leads, 1 to 0"
}

test "every change of leader is listed, however many there are" {
  expect write(daily("AB" + "BAAB".repeat(500))).count(" leads, ") == 1001
}

test "a name keeps its symbols, but can't send a terminal a command" {
  name = "👩\u{200d}🚀 <Lee> & \u{1b}[2J\u{9b}"
  expect write(logged("2026-03-05,{name}")).count("👩\u{200d}🚀 <Lee> & \u{fffd}[2J\u{fffd} ") == 4
}

test "the standings and the leaders are the referee's" (nights: Nights) {
  rivalry = rivalry_over(nights, each(:singly, :by_row, :by_instant))
  final = referee.scores_at(rivalry, rivalry.rounds.size)
  var lines: List<Text> = ["Standings"]
  for place in 1..=4 {
    for rival, score in final {
      if final.count(other => other > score) == place - 1 {
        lines.push("{place}. {rivalry.names[rival]} {score}")
      }
    }
  }

  lines += ["", "Leaders"]
  leaders = referee.leaders_of(rivalry)
  for round, leader in leaders {
    if round > 0 and leaders[round - 1] == leader { continue }
    var others = referee.scores_at(rivalry, round + 1)
    own = others.remove(leader)
    date = time.date(rivalry.rounds[round].clock)
    lines.push("{date} {rivalry.names[leader]} leads, {own} to {others.max() else 0}")
  }

  expect write(rivalry).starts_with("{lines.join("\n")}\n\nLongest reign: ")
}

// The rest run the real main on a simulated machine.

test "the sample's report lists every change of leader" with scenarios {
  expected = """
    Standings
    1. Aputi 50
    2. Maja 43
    3. Ingrid 27
    4. Tomás 20

    Leaders
    2026-01-04 Aputi leads, 3 to 0
    2026-02-05 Ingrid leads, 6 to 4
    2026-04-06 Tomás leads, 12 to 11
    2026-06-29 Maja leads, 20 to 18
    2026-11-12 Aputi leads, 44 to 43

    Longest reign: Maja rules. 136 days, from 29 Jun.
    Worst collapse: Maja sinks. From 23 up to 7 down.
    Decisive whistle: Aputi takes the sky. 12 Nov, ahead for good.
    """

  expect_report("--sample", "", expected)
}

test "the report of a spreadsheet's log gives the years, if it runs over two" with scenarios {
  log = "Player,Note,Date,Score\r\n\"Lee, Jr\",lucky,2025-12-31 21:30,12000\r\n"
    + "Bo,,2025-12-31,7000\r\nBo,\"late, again\",2026-02-01,20000\r\n"
  expected = """
    Standings
    1. Bo 27000
    2. Lee, Jr 12000

    Leaders
    2025-12-31 Bo leads, 7000 to 0
    2025-12-31 21:30 Lee, Jr leads, 12000 to 7000
    2026-02-01 Bo leads, 27000 to 12000

    Longest reign: Lee, Jr rules. 31 days, from 31 Dec 2025.
    Worst collapse: Bo sinks. From 7,000 up to 5,000 down.
    Decisive whistle: Bo takes the sky. 1 Feb 2026, ahead for good.
    """

  expect_report("", log, expected)
}

test "the report of card nights has one leader with --rounds" with scenarios {
  expected = """
    Standings
    1. Bo 21
    2. Ann 19

    Leaders
    2026-03-05 Bo leads, 7 to 5

    Longest reign: Bo rules. 14 days, from 5 Mar.
    Worst collapse: Nobody cracks. No lead ever shrank.
    Decisive whistle: Bo strikes first. 5 Mar, never caught.
    """

  expect_report("--rounds", card_nights, expected)
}

test "without --rounds, the report of card nights goes row by row" with scenarios {
  expected = """
    Standings
    1. Bo 21
    2. Ann 19

    Leaders
    2026-03-05 Ann leads, 5 to 0
    2026-03-05 Bo leads, 7 to 5
    2026-03-12 Ann leads, 10 to 7
    2026-03-12 Bo leads, 12 to 10
    2026-03-20 Ann leads, 19 to 12
    2026-03-20 Bo leads, 21 to 19

    Longest reign: Bo rules. 8 days, from 12 Mar.
    Worst collapse: Ann sinks. From 7 up to 2 down.
    Decisive whistle: Bo takes the sky. 20 Mar, ahead for good.
    """

  expect_report("", card_nights.replace("03-19", "03-20"), expected)
}

test "the report of a sheet shares places, and gives a shared lead to whoever is first"
    with scenarios {
  expected = """
    Standings
    1. Ann 10
    2. Bo 9
    2. Cy 9
    2. Di 9
    5. Ed 0

    Leaders
    2026-03-05 Ann leads, 6 to 2
    2026-03-12 Bo leads, 8 to 8
    2026-03-26 Ann leads, 10 to 9

    Longest reign: Bo rules. 14 days, from 12 Mar.
    Worst collapse: Ann sinks. From 4 up to 2 down.
    Decisive whistle: Ann takes the sky. 26 Mar, ahead for good.
    """

  expect_report("--sheet", five_on_a_sheet, expected)
}

test "a sheet's rows on one date are rounds of their own" with scenarios {
  sheet = """
    date,Ann,Bo
    2026-03-05,4,1
    2026-03-05,0,0
    2026-03-05,,5
    2026-03-05,3,1
    2026-03-05,2,2
    """

  expected = """
    Standings
    1. Ann 9
    1. Bo 9

    Leaders
    2026-03-05 Ann leads, 4 to 1
    2026-03-05 Bo leads, 6 to 4

    Longest reign: Bo rules. 3 rounds, from round 2.
    Worst collapse: Ann sinks. From 3 up to 2 down.
    Decisive whistle: Ann draws level. round 3, a dead heat.
    """

  expect_report("--sheet", sheet, expected)
}

test "--rounds joins a sheet's rows at one instant, and the report keeps names that can't be tiled"
    with scenarios {
  sheet = """
    when,Team 🔥,Team 💧,李雷
    2026-03-05 21:30,1500,,
    2026-03-05T22:30+01:00,,1500,200
    2026-03-06 20:00,900,,
    2026-03-06 20:00,,1000,
    2026-03-07,,,2500
    """

  expected = """
    Standings
    1. 李雷 2700
    2. Team 💧 2500
    3. Team 🔥 2400

    Leaders
    2026-03-05 21:30 Team 🔥 leads, 1500 to 1500
    2026-03-06 20:00 Team 💧 leads, 2500 to 2400
    2026-03-07 李雷 leads, 2700 to 2500

    Longest reign: Team 🔥 rules. 22 hours, from 5 Mar 21:30.
    Worst collapse: Team 💧 sinks. From 100 up to 200 down.
    Decisive whistle: 李雷 takes the sky. 7 Mar, ahead for good.
    """

  expect_report("--sheet --rounds", sheet, expected)
}
