import ./alphabet
import ./examples { Turns, daily, logged, rivalry_of }
import ./story { story_of }

fn told(rivalry: Rivalry) -> List<Text> {
  captions_of(rivalry, naming.names_of(rivalry), story_of(rivalry))
    .map(caption => "{caption.headline()}: {caption.detail}")
}

test "the captions tell of a comeback" {
  expect told(daily("AAABBBBBCCA")) == [
    "Ann rules: 6 days, from 2 Jan",
    "Ann sinks: From 3 up to 2 down",
    "Bo takes the sky: 8 Jan, ahead for good",
  ]
}

test "the captions tell of a dead heat" {
  expect told(daily("AB")) == [
    "Ann rules: 1 day, from 2 Jan",
    "Ann slips: From 1 up to level",
    "Bo draws level: 3 Jan, a dead heat",
  ]
}

test "each caption names its own rival" {
  expect told(logged("2026-01-01,Ann\n2026-06-01,Bo,1500\n2026-06-02,Cy,4000\n2026-06-03,Di,4001"))
    == [
      "Ann rules: 151 days, from 1 Jan",
      "Bo sinks: From 1,499 up to 2,501 down",
      "Di takes the sky: 3 Jun, ahead for good",
    ]
}

test "a lead that only shrinks is a slip" {
  expect told(daily("AAABB"))[1] == "Ann slips: From 3 up to 1 up"
}

test "a collapse keeps its exact numbers for as long as they fit" {
  expect told(logged("2026-03-05,Ann,865722837700\n2026-03-06,Bo,865722837701"))[1]
    == "Ann sinks: From 865,722,837,700 up to 1 down"
}

test "a collapse's caption fits whatever its numbers are" (digits: u8, other_digits: u8) {
  (lead, reply) = (4 * (10).pow(Int(digits) % 19), 4 * (10).pow(Int(other_digits) % 19))
  rivalry = logged("2026-03-05,Ann,{lead}\n2026-03-06,Bo,{reply}")
  expect lettering.fits(
    captions_of(rivalry, naming.names_of(rivalry), story_of(rivalry))[1].detail,
    layout.caption_width,
  )
}

test rounded_down {
  1s       => "1 second"
  59s      => "59 seconds"
  60s      => "1 minute"
  3599s    => "59 minutes"
  1h       => "1 hour"
  24h - 1s => "23 hours"
  48h - 1s => "1 day"
}

test "a caption's date is the one that was written, whatever its offset" {
  expect told(logged("2026-03-05T23:30-05:00,Ann\n2026-04-01T00:30+09:00,Bo,2"))[2]
    == "Bo takes the sky: 1 Apr, ahead for good"
}

test "a log with one date is told in whistles" {
  expect told(logged("2026-03-05,Ann\n2026-03-05,Ann")) == [
    "Ann rules: 2 whistles, from whistle 1",
    "Nobody cracks: No lead ever shrank",
    "Ann strikes first: whistle 1, never caught",
  ]
}

test "with rounds, a log with one date is told in rounds" {
  rivalry = logged("2026-03-05,Ann\n2026-03-05,Bo\n2026-03-05T00:00:00.5,Bo", rounds: true)
  expect subtitle(rivalry) == "5 Mar 2026 · 2 rounds"
  expect told(rivalry) == [
    "Ann rules: 1 round, from round 1",
    "Nobody cracks: No lead ever shrank",
    "Bo takes the sky: round 2, ahead for good",
  ]
}

test "a round has only the date of its first whistle" {
  log =
    "2026-03-07T00:00+03:00,Cy,0\n2026-03-06T21:00Z,Bo\n2026-03-07T06:00+09:00,Ann\n2026-03-01,Cy"
  expect subtitle(logged(log, rounds: true)) == "1 Mar 2026 – 6 Mar 2026 · 2 rounds"
}

test "a time has as much detail as the length of the rivalry calls for" {
  expect stamp(logged("2026-03-05 09:05,A\n2026-03-05 23:00,A"), 0) == "09:05"
  expect stamp(logged("2026-03-05 09:05,A\n2026-03-06 23:00,A"), 0) == "5 Mar 09:05"
  expect stamp(logged("2026-03-05 09:05,A\n2026-09-06 23:00,A"), 0) == "5 Mar"
  expect stamp(logged("0001-03-05,A\n9999-12-31,A"), 1) == "31 Dec 9999"
}

test "a time keeps its date, or its year, if that isn't the one at both ends of the log" {
  expect stamp(logged("2026-03-05T09:00Z,A\n2026-03-06T01:00+09:00,B\n2026-03-05T23:00Z,A"), 1)
    == "6 Mar 01:00"
  expect stamp(logged("2026-01-01T01:00Z,A\n2025-12-31T23:00-05:00,B\n2026-12-31,A"), 1)
    == "31 Dec 2025"
}

test "the subtitle says when some rivals aren't on the lake" {
  expect subtitle(daily("AB")) == "2 Jan 1970 – 3 Jan 1970 · 2 whistles"
  crowd = Rivalry { ..daily("A"), names: List.filled_by(14, i => "{i}") }
  expect subtitle(crowd) == "2 Jan 1970 · 1 whistle · top 10 of 14 rivals on the ice"
}

test "the subtitle's dates don't run backward across time zones" {
  expect subtitle(logged("2026-03-06T01:00Z,Ann\n2026-03-05T23:30-05:00,Bo"))
    == "5 Mar 2026 – 6 Mar 2026 · 2 whistles"
}

type Hour = Int where 10 <= it <= 23
type Zone = Int where -12 <= it <= 12
type Written = List<(Hour, Zone, Bool)> where it.size > 0

test "the subtitle spans just the dates that were written, in whatever zones" (events: Written) {
  var log = "", days = List<Int>()
  for (hour, zone, is_next_day) in events {
    day = 5 + Int(is_next_day)
    log += "2026-03-0{day}T{hour}:00{if zone < 0 { "-" } else { "+" }}{zone.abs().zero_pad(2)}:00,Ann\n"
    days.push(day)
  }

  dates = [5, 6].filter(day => days.has(day)).map(day => "{day} Mar 2026")
  expect subtitle(logged(log)).starts_with("{dates.join(" – ")} · ")
}

test "every caption can be spelled in tiles" (turns: Turns, name: Text) {
  rivalry = Rivalry { ..rivalry_of(turns), names: [name, "Bo", "Cy", "Di"] }
  expect told(rivalry).all(line => alphabet.can_spell(line))
    and alphabet.can_spell(subtitle(rivalry))
}
