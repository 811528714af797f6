import ./examples { Night, Nights, nightly, rivalry_over }

fn ends_of(rivalry: Rivalry) -> List<Size> { rivalry.rounds.map(round => round.end) }

test "a round is a whistle, a row or an instant" {
  nights = [
    Night { hands: [(0, 1), (1, 1)] },
    Night { hands: [(0, 1)], days_later: 0 },
    Night { hands: [(1, 1), (2, 1)] },
  ]

  expect ends_of(rivalry_over(nights, :singly)) == [1, 2, 3, 4, 5]
  expect ends_of(rivalry_over(nights, :by_row)) == [2, 3, 5]
  expect ends_of(rivalry_over(nights, :by_instant)) == [3, 5]
}

test "the scores are counted after whole rounds" {
  rivalry = nightly("ABB CAA")
  expect rivalry.scores_after(1) == [1, 2, 0, 0] and rivalry.final_scores() == [3, 2, 1, 0]
}

test "a round has just the points of its own nights" (nights: Nights, is_by_instant: Bool) {
  var tallies = List<[Int; 4]>()
  for i, night in nights {
    if i == 0 or night.days_later > 0 or not is_by_instant { tallies.push([0; 4]) }
    for (rival, points) in night.hands { tallies[tallies.size - 1][rival] += points }
  }

  rivalry = rivalry_over(nights, if is_by_instant { :by_instant } else { :by_row })
  expect rivalry.rounds.size == tallies.size
  for round, tally in tallies {
    var scored = [0; 4]
    for whistle in rivalry.whistles_in(round, round + 1) { scored[whistle.rival] += whistle.points }
    expect scored == tally
  }
}

test "it makes no difference who was written first in a round" {
  expect nightly("ABC DA") == nightly("CAB AD")
}
