import ./examples { Nights, daily, logged, rivalry_over }
import ./referee

test "a rival who plays alone leads nobody, and only the captions have commas in their numbers" {
  expect write(logged("2026-03-05,Ann,1234567")).lines()[..5]
    == ["Standings", "1. Ann 1234567", "", "Leaders", "2026-03-05 Ann leads, 1234567 to 0"]
  expect write(logged("2026-03-05,Ann,5000\n2026-03-06,Bo,1"))
    .contains("From 5,000 up to 4,999 up.")
}

test "a leader's date is as it was written, with hours and minutes unless they're 00:00" {
  (written, shown) = each(
    ("2026-03-05T23:30:59-05:00", "2026-03-05 23:30"),
    ("2026-03-05T00:00:59+09:00", "2026-03-05"),
    ("2026-03-05 00:01", "2026-03-05 00:01"),
    ("0001-01-01", "0001-01-01"),
    ("1969-12-31 09:00", "1969-12-31 09:00"),
  )
  expect write(logged("{written},Ann")).lines()[4] == "{shown} Ann leads, 1 to 0"
}

test "every change of leader is listed, however many there are" {
  expect write(daily("AB" + "BAAB".repeat(500))).count(" leads, ") == 1001
}

test "a name keeps its symbols, but can't send a terminal a command" {
  name = "👩\u{200d}🚀 <Lee> & \u{1b}[2J\u{9b}"
  expect write(logged("2026-03-05,{name}")).count("👩\u{200d}🚀 <Lee> & \u{fffd}[2J\u{fffd} ") == 4
}

test "the standings and the leaders are the referee's" (nights: Nights) {
  rivalry = rivalry_over(nights, each(:singly, :by_row, :by_instant))
  final = referee.scores_at(rivalry, rivalry.rounds.size)
  var lines: List<Text> = ["Standings"]
  for place in 1..=4 {
    for rival, score in final {
      if final.count(other => other > score) == place - 1 {
        lines.push("{place}. {rivalry.names[rival]} {score}")
      }
    }
  }

  lines += ["", "Leaders"]
  leaders = referee.leaders_of(rivalry)
  for round, leader in leaders {
    if round > 0 and leaders[round - 1] == leader { continue }
    var others = referee.scores_at(rivalry, round + 1)
    own = others.remove(leader)
    date = time.date(rivalry.rounds[round].clock)
    lines.push("{date} {rivalry.names[leader]} leads, {own} to {others.max() else 0}")
  }

  expect write(rivalry).starts_with("{lines.join("\n")}\n\nLongest reign: ")
}
