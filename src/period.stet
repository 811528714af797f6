// Cuts the days that were asked for out of a longer rivalry.
import time { Date }
import ./rivalry { Rivalry, Round, Whistle }

// Both days are included in full. An end that's none is left open.
pub data Period { from: Date? = none, until: Date? = none }

pub fn Period.is_all_time(self) -> Bool { @from is none and @until is none }

// This goes by the date as it was written, which is the one that's shown.
fn Period.has(self, round: Round) -> Bool {
  day = time.date(round.clock)
  not (@from is some(first) and day.is_before(first))
    and not (@until is some(last) and day.is_after(last))
}

// The same rivals, with just the rounds of these days. It's none if nobody scored in them. Across
// time zones, those rounds needn't be next to each other.
pub fn Period.cut_from(self, take whole: Rivalry) -> Rivalry? {
  if @is_all_time() { return whole }
  var whistles = List<Whistle>(), rounds = List<Round>()
  for i, round in whole.rounds {
    if not @has(round) { continue }
    whistles.extend(whole.whistles_in(i, i + 1))
    rounds.push(Round { ..round, end: whistles.size })
  }

  if rounds.is_empty() { return none }
  Rivalry { ..whole, whistles, rounds }
}
