import ./examples { Nights, daily, nightly, rivalry_over }
import ./referee { margin_after }
import ./story { story_of }

test "drawing level doesn't change the leader, but passing does" {
  expect story_of(daily("ABBAA")).changes == [false, false, true, false, true]
}

fn leaders(rounds: Str) -> Text {
  leads_of(nightly(rounds)).map(lead => "ABCD"[lead.leader..lead.leader + 1]).join("")
}

test leaders {
  "ABB AB AB"    => "BBB"  // Nobody leads for part of a round.
  "DCB"          => "B"
  "B A"          => "BB"
  "B ABC AC"     => "BBB"
  "A DDCC"       => "AC"
  "C BBDD AAABD" => "CBB"
}

test "the leaders and their margins are the referee's" (nights: Nights) {
  rivalry = rivalry_over(nights)
  leads = leads_of(rivalry)
  expect leads.map(lead => Int(lead.leader)) == referee.leaders_of(rivalry)
  for i, lead in leads {
    expect lead.top - lead.second == margin_after(rivalry, lead.leader, i)
  }
}
