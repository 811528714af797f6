import ./examples { Nights, Turn, Turns, rivalry_of, rivalry_over }
import ./referee { margin_after }
import ./story { story_of }

test "the longest reign is measured in time" {
  turns = [
    Turn { rival: 0, points: 1, days_later: 0 },
    Turn { rival: 1, points: 2, days_later: 30 },
    Turn { rival: 1, points: 1, days_later: 1 },
    Turn { rival: 1, points: 1, days_later: 1 },
  ]

  expect story_of(rivalry_of(turns)).reign
    == Reign { rival: 0, first: 0, last: 1, length: 720h, rounds: 1 }
}

// The rest compares it with a slow model, which recounts the scores for every question.
test "nobody stayed on top for longer than the longest reign" (turns: Turns) {
  rivalry = rivalry_of(turns)
  reign = story_of(rivalry).reign
  expect margin_after(rivalry, reign.rival, reign.first) > 0
  for i in reign.first..reign.last { expect margin_after(rivalry, reign.rival, i) >= 0 }
  expect reign.length == rivalry.rounds[reign.last].at - rivalry.rounds[reign.first].at

  for rival in 0..4 {
    var since: Moment? = none
    for i, round in rivalry.rounds {
      if since is some(start) { expect round.at - start <= reign.length }
      margin = margin_after(rivalry, rival, i)
      if margin < 0 { since = none } else if margin > 0 and since is none { since = round.at }
    }
  }
}

test "nobody led for longer, or for as long and more rounds" (nights: Nights) {
  rivalry = rivalry_over(nights)
  var reigns = List<Reign>(), first = 0
  for spell in referee.leaders_of(rivalry).chunks_by(leader => leader) {
    last = min(first + spell.size, nights.size - 1)
    length = rivalry.rounds[last].at - rivalry.rounds[first].at
    reigns.push(Reign { rival: spell[0], first, last, length, rounds: spell.size })
    first += spell.size
  }

  expect story_of(rivalry).reign == reigns.max_by(reign => (reign.length, reign.rounds))
}
