import ./examples { Nights, Turns, daily, nightly, rivalry_of, rivalry_over }
import ./referee { margin_after }
import ./story { story_of }

test "a lead can shrink in a round in which the leader scores, but not for part of one" {
  expect story_of(nightly("AAA ABBB AB")).collapse
    == Collapse { rival: 0, first: 0, last: 1, peak: 3, trough: 1 }
  expect story_of(nightly("ABB AAABBB AB")).collapse is none
}

test "the worst collapse runs from the peak of a lead to the bottom of the fall" {
  expect story_of(daily("AAABBBBBCCA")).collapse
    == Collapse { rival: 0, first: 2, last: 7, peak: 3, trough: -2 }
  expect story_of(daily("AAAA")).collapse is none
}

test "a blown lead is a worse collapse than a straggler's long drift" {
  expect story_of(daily("C" + "A".repeat(9) + "B".repeat(20))).collapse?.rival == 0
  expect story_of(daily("C" + "A".repeat(90) + "B".repeat(5))).collapse?.rival == 0
}

// This compares it with a slow model, which recounts the scores for every question.
test "no fall is worse than the worst collapse" (turns: Turns, nights: Nights) {
  rivalry = if each(false, true) { rivalry_over(nights) } else { rivalry_of(turns) }
  var worst = (0, 0)
  for rival in 0..4 {
    margins = List.filled_by(rivalry.rounds.size, i => margin_after(rivalry, rival, i))
    for first, peak in margins {
      for trough in margins[first..] {
        severity = (min(peak - trough, 2 * peak), peak - trough)
        if peak > 0 and severity > worst { worst = severity }
      }
    }
  }

  fall = story_of(rivalry).collapse else {
    expect worst == (0, 0)
    return
  }

  expect fall.severity() == worst and fall.first < fall.last
  expect fall.peak == margin_after(rivalry, fall.rival, fall.first)
  expect fall.trough == margin_after(rivalry, fall.rival, fall.last)
}
