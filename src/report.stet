// Tells in plain text what the poster shows: the standings, who led, and the three captions.
import time
import ./captions
import ./naming { Name }
import ./rivalry { Rival, Rivalry }
import ./story { Standing, standings_of, story_of }

pub fn write(rivalry: Rivalry) -> Text {
  names = List.filled_by(rivalry.names.size, rival => Name {
    rival,
    text: printable(rivalry.names[rival]),
  })

  var text = "Standings\n"
  for row in ranking(rivalry.final_scores()) {
    text += "{row.place}. {names[row.rival].text} {row.score}\n"
  }

  text += "\nLeaders\n"
  for lead in leads_of(rivalry) {
    (when, now) = (as_written(rivalry.rounds[lead.round].clock), lead.standing)
    text += "{when} {names[now.leader].text} leads, {now.top} to {now.second}\n"
  }

  text += "\n"
  for caption in captions.captions_of(rivalry, names, story_of(rivalry)) {
    text += "{caption.in_words()}\n"
  }

  text
}

// A terminal would obey a control character, so it's replaced, as it is in the SVG.
fn printable(name: Str) -> Text {
  var shown = ""
  for letter in name.chars {
    shown.push_char(
      if letter is '\u{0}'..='\u{1f}' | '\u{7f}'..='\u{9f}' { '\u{fffd}' } else { letter }
    )
  }

  shown
}

data Placing { place: Size, rival: Rival, score: Int }

// Highest first. Equal scores share a place, in the order of the log.
fn ranking(scores: [Int]) -> List<Placing> {
  ranked = List.filled_by(scores.size, rival => Rival(rival)).sorted_by(rival => -scores[rival])
  var rows = List<Placing>()
  for rival in ranked {
    score = scores[rival]
    place = if rows.last() is some(above) and above.score == score {
      above.place
    } else {
      rows.size + 1
    }

    rows.push(Placing { place, rival, score })
  }

  rows
}

data Lead { round: Size, standing: Standing }

// The first leader, and then every change.
fn leads_of(rivalry: Rivalry) -> List<Lead> {
  var leads = List<Lead>()
  for round, standing in standings_of(rivalry) {
    if leads.last()?.standing.leader != standing.leader { leads.push(Lead { round, standing }) }
  }

  leads
}

fn as_written(clock: Moment) -> Text {
  hour = captions.hour_and_minute(clock)
  if hour == "00:00" { "{time.date(clock)}" } else { "{time.date(clock)} {hour}" }
}
