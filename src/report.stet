// Tells in plain text what the poster shows: the standings, who led, and the three captions.
import time
import ./captions
import ./lead { Lead, change_count, is_true_lead, leads_of, true_leader }
import ./naming { Name }
import ./rivalry { Rival, Rivalry }
import ./story { story_of }

const heading = "Standings\n"

fn place_label(place: Size) -> Text { "{place}. " }

// Every report begins with this. The heading alone could be the title of a log.
pub const opening = heading + place_label(1)

pub fn write(rivalry: Rivalry) -> Text {
  names = List.filled_by(rivalry.names.size, rival => Name {
    rival,
    text: printable(rivalry.names[rival]),
  })

  var text: Text = heading
  for row in ranking(rivalry.final_scores()) {
    text += "{place_label(row.place)}{names[row.rival].text} {row.score}\n"
  }

  text += "\nLeaders\n"
  for takeover in takeovers_of(rivalry) {
    (when, lead) = (as_written(rivalry.rounds[takeover.round].clock), takeover.lead)
    text += "{when} {names[lead.leader].text} leads, {lead.top} to {lead.second}\n"
  }

  text += "\n"
  for caption in captions.captions_of(rivalry, names, story_of(rivalry)) {
    text += "{caption.in_words()}\n"
  }

  text
}

// A terminal would obey a control character, so it's replaced, as it is in the SVG.
fn printable(name: Str) -> Text {
  var shown = ""
  for letter in name.chars {
    shown.push_char(
      if letter is '\u{0}'..='\u{1f}' | '\u{7f}'..='\u{9f}' { '\u{fffd}' } else { letter }
    )
  }

  shown
}

data Placing { place: Size, rival: Rival, score: Int }

// Highest first. Equal scores share a place, in the order of the log.
fn ranking(scores: [Int]) -> List<Placing> {
  claim result.size == scores.size
  claim every row in result { row.rival < scores.size and row.score == scores[row.rival] }
  claim every j in 0..result.size, i in 0..j {
    result[i].score > result[j].score
      or (result[i].score == result[j].score and result[i].rival < result[j].rival)
  }

  // A place is one more than the number of rows with a higher score, which come first.
  claim every at, row in result {
    1 <= row.place <= at + 1
      and result[row.place - 1].score == row.score
      and (row.place == 1 or result[row.place - 2].score > row.score)
  }

  ranked = List.filled_by(scores.size, rival => Rival(rival)).sorted_by(rival => -scores[rival])
  var rows = List<Placing>()
  for done, rival in ranked {
    invariant rows.size == done
    invariant every at, row in rows {
      row.rival == ranked[at]
        and row.score == scores[row.rival]
        and 1 <= row.place <= at + 1
        and rows[row.place - 1].score == row.score
        and (row.place == 1 or rows[row.place - 2].score > row.score)
    }

    score = scores[rival]
    place = if rows.last() is some(above) and above.score == score {
      above.place
    } else {
      rows.size + 1
    }

    rows.push(Placing { place, rival, score })
  }

  rows
}

data Takeover { round: Size, lead: Lead }

// The first leader, and then every change. They're the same changes that fold the poster's curtain.
fn takeovers_of(rivalry: Rivalry) -> List<Takeover> {
  claim result.size == 1 + change_count(rivalry, rivalry.rounds.size)
  claim every i, takeover in result { is_takeover(rivalry, takeover, i) }

  leads = leads_of(rivalry)
  var takeovers: List<Takeover> = [Takeover { round: 0, lead: leads[0] }]
  for round in 1..leads.size {
    invariant takeovers.size == 1 + change_count(rivalry, round)

    lead = leads[round]
    if lead.leader != leads[round - 1].leader { takeovers.push(Takeover { round, lead }) }
  }

  takeovers
}

// This is the first round by whose end the leader had changed so often, with the lead as it stood.
spec fn is_takeover(rivalry: Rivalry, takeover: Takeover, changes: Int) -> Bool {
  takeover.round < rivalry.rounds.size
    and change_count(rivalry, takeover.round + 1) == changes
    and (takeover.round == 0 or change_count(rivalry, takeover.round) < changes)
    and takeover.lead.leader == true_leader(rivalry, takeover.round + 1)
    and is_true_lead(rivalry.played(takeover.round + 1), takeover.lead)
}

fn as_written(clock: Moment) -> Text {
  hour = captions.hour_and_minute(clock)
  if hour == "00:00" { "{time.date(clock)}" } else { "{time.date(clock)} {hour}" }
}
