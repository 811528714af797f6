// Cuts the days that were asked for out of a longer rivalry.
part proofs/period

import time { Date }
import ./rivalry { Rivalry, Round, Whistle, true_score }

// Both days are included in full. An end that's none is left open.
pub data Period { from: Date? = none, until: Date? = none }

pub fn Period.is_all_time(self) -> Bool { @from is none and @until is none }

// This goes by the date as it was written, which is the one that's shown.
fn Period.has(self, round: Round) -> Bool {
  day = time.date(round.clock)
  not (@from is some(first) and day.is_before(first))
    and not (@until is some(last) and day.is_after(last))
}

// What `has` has to say. It's kept apart from it, so that one slip can't change both.
spec fn Period.covers(self, round: Round) -> Bool {
  day = time.date(round.clock).day_number()
  (if @from is some(first) { first.day_number() <= day })
    and (if @until is some(last) { day <= last.day_number() })
}

// The positions of the rounds that are in these days, out of the first `count`.
spec fn Period.chosen(self, whole: Rivalry, count: Int) -> [Int] {
  claim every at in result { 0 <= at < min(count, whole.rounds.size) }

  if count <= 0 or count > whole.rounds.size { return [] }
  @chosen(whole, count - 1) + if @covers(whole.rounds[count - 1]) { [count - 1] } else { [] }
}

// The whistles of those rounds.
spec fn Period.heard(self, whole: Rivalry, count: Int) -> [Whistle] {
  if count <= 0 or count > whole.rounds.size { return [] }
  latest = whole.played(count)[whole.played(count - 1).size..]
  @heard(whole, count - 1) + if @covers(whole.rounds[count - 1]) { latest } else { [] }
}

// These are the chosen rounds among the first `count`, each with its own times and whistles.
spec fn Period.keeps(
  self,
  whole: Rivalry,
  count: Int,
  rounds: [Round],
  whistles: [Whistle],
) -> Bool {
  chosen = @chosen(whole, count)
  whistles == @heard(whole, count) and rounds.size == chosen.size and every i, at in chosen {
    rounds[i].at == whole.rounds[at].at
      and rounds[i].clock == whole.rounds[at].clock
      and rounds[i].end == @heard(whole, at + 1).size
  }
}

// The same rivals, with just the rounds of these days. It's none if nobody scored in them. Across
// time zones, those rounds needn't be next to each other.
pub fn Period.cut_from(self, take whole: Rivalry) -> Rivalry? {
  claim (result is not none) == whole.rounds.any(round => @covers(round))
  claim if result is some(cut) {
    cut.names == whole.names
      and cut.grouping == whole.grouping
      and @keeps(whole, whole.rounds.size, cut.rounds, cut.whistles)
  }

  proof all_or_nothing(self, whole, whole.rounds.size)
  if @is_all_time() { return whole }
  var whistles = List<Whistle>(), rounds = List<Round>()
  for i, round in whole.rounds {
    invariant @keeps(whole, i, rounds, whistles)

    if not @has(round) { continue }
    whistles.extend(whole.whistles_in(i, i + 1))
    rounds.push(Round { ..round, end: whistles.size })
  }

  if rounds.is_empty() { return none }
  Rivalry { ..whole, whistles, rounds }
}

spec fn score_in(cut: Rivalry?, rival: Int) -> Int {
  if cut is some(rivalry) { true_score(rivalry.whistles, rival) } else { 0 }
}

// A rival's points until one day and their points from the next add up to those in the whole log.
pub proof fn no_point_falls_between(whole: Rivalry, last: Date, next: Date, rival: Int) {
  require last.plus_days(1) == some(next)
  claim score_in(Period { until: last }.cut_from(whole), rival)
      + score_in(Period { from: next }.cut_from(whole), rival)
    == true_score(whole.whistles, rival)

  halves_add_up(Period { until: last }, Period { from: next }, whole, whole.rounds.size, rival)
  all_or_nothing(Period { until: last }, whole, whole.rounds.size)
}

// Days that cover the whole log change nothing.
pub proof fn covering_changes_nothing(period: Period, whole: Rivalry) {
  require every round in whole.rounds { period.covers(round) }
  claim period.cut_from(whole) == some(whole)

  all_or_nothing(period, whole, whole.rounds.size)
}
