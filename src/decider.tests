import ./examples { Few, Night, Nights, Seat, Turns, daily, nightly, rivalry_of, rivalry_over }
import ./referee { margin_after }
import ./story { story_of }

test "the decisive whistle is the one after which the winner was never caught" {
  expect story_of(daily("AAB")).decider == Decider { rival: 0, round: 0, ending: :wire_to_wire }
  expect story_of(daily("ABBABB")).decider
    == Decider { rival: 1, round: 4, ending: :ahead_for_good }
  expect story_of(daily("AABBC")).decider == Decider { rival: 1, round: 3, ending: :dead_heat }
}

fn decided(rounds: Str) -> (Rival, Size, Ending) {
  decider = story_of(nightly(rounds)).decider
  (decider.rival, decider.round, decider.ending)
}

test decided {
  "ABB AB AB" => (1, 0, :wire_to_wire)
  "AB A AB"   => (0, 1, :ahead_for_good)
  "AB"        => (1, 0, :dead_heat)
  "A B AB AB" => (1, 1, :dead_heat)
  "AB ACC"    => (2, 1, :dead_heat)  // The tie is older, but Bo fell out of it.
  "AB ACC B"  => (2, 1, :dead_heat)
  "AB A B"    => (1, 2, :dead_heat)
  "D CB"      => (1, 1, :dead_heat)
  "A CCBB"    => (2, 1, :dead_heat)  // Bo takes the lead.
}

// The rest compares it with a slow model, which recounts the scores for every question.
test "the result never changes after the decisive whistle" (turns: Turns) {
  rivalry = rivalry_of(turns)
  decider = story_of(rivalry).decider
  outcome = if decider.ending == :dead_heat { 0 } else { 1 }
  expect rivalry.whistles[decider.round].rival == decider.rival
  expect (decider.ending == :wire_to_wire) == (decider.round == 0)
  for i in decider.round..turns.size {
    expect margin_after(rivalry, decider.rival, i).sign() == outcome
  }

  if decider.round > 0 {
    expect margin_after(rivalry, decider.rival, decider.round - 1).sign() < outcome
  }
}

test "the decisive round is the earliest from which the result stood" (nights: Nights) {
  // One more night can bring the runners-up level, since a dead heat is rare by chance.
  scores = referee.scores_at(rivalry_over(nights), nights.size)
  top = scores.max() else panic("there are four")
  behind = List.filled_by(4, rival => rival).filter(rival => 0 < top - scores[rival] <= 3)
  hands = behind.map(rival => (Seat(rival), Few(top - scores[rival])))
  is_leveled = each(false, true) and not hands.is_empty()
  rivalry = rivalry_over(if is_leveled { nights + [Night { hands }] } else { nights })

  expect story_of(rivalry).decider == slowly_decided(rivalry)
}

fn slowly_decided(rivalry: Rivalry) -> Decider {
  count = rivalry.rounds.size
  leader = referee.leaders_of(rivalry)[count - 1]
  margins = List.filled_by(4, rival => List.filled_by(count, i => margin_after(rivalry, rival, i)))
  for round in 0..count {
    if margins[leader][round..].all(margin => margin > 0) {
      ending: Ending = if round == 0 { :wire_to_wire } else { :ahead_for_good }
      return Decider { rival: leader, round, ending }
    }

    for rival in 0..4 {
      if rival != leader and margins[rival][round..].all(margin => margin == 0) {
        return Decider { rival, round, ending: :dead_heat }
      }
    }
  }

  panic("the last round settles it")
}
