// Lemmas for the claims in period.stet.
part of period

proof fn all_or_nothing(period: Period, whole: Rivalry, count: Int) {
  require 0 <= count <= whole.rounds.size
  claim if every i in 0..count { period.covers(whole.rounds[i]) } {
    period.keeps(whole, count, whole.rounds[..count], whole.played(count))
  }

  claim (period.chosen(whole, count).size == 0)
    == every i in 0..count { not period.covers(whole.rounds[i]) }
  claim if period.chosen(whole, count).size == 0 { period.heard(whole, count).size == 0 }
  decreases count

  if count > 0 { all_or_nothing(period, whole, count - 1) }
}

proof fn halves_add_up(early: Period, late: Period, whole: Rivalry, count: Int, rival: Int) {
  require 0 <= count <= whole.rounds.size
  require every round in whole.rounds { early.covers(round) != late.covers(round) }
  claim true_score(early.heard(whole, count), rival) + true_score(late.heard(whole, count), rival)
    == true_score(whole.played(count), rival)
  decreases count

  if count > 0 { halves_add_up(early, late, whole, count - 1, rival) }
}
