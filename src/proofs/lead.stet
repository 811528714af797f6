// Lemmas about the lead and the scores behind it.
part of lead

pub proof fn changes_add_up(rivalry: Rivalry, changes: [Bool], from: Int, to: Int) {
  require are_true_changes(rivalry, changes), 0 <= from <= to <= changes.size
  claim changes[from..to].count(changed => changed)
    == change_count(rivalry, to) - change_count(rivalry, from)
  claim if from > 0 and change_count(rivalry, to) == change_count(rivalry, from) {
    true_leader(rivalry, to) == true_leader(rivalry, from)
  }

  decreases to

  if from < to { changes_add_up(rivalry, changes, from, to - 1) }
}

// Scores only go up.
pub proof fn nothing_drops(rivalry: Rivalry, rival: Int, from: Int, to: Int) {
  require 0 <= from <= to <= rivalry.rounds.size
  claim true_score(rivalry.played(from), rival) <= true_score(rivalry.played(to), rival)
  claim best_of_others(rivalry.played(from), rival) <= best_of_others(rivalry.played(to), rival)
  decreases to

  if from < to {
    nothing_drops(rivalry, rival, from, to - 1)
    no_whistle_lowers(rivalry.whistles, rival, rivalry.played(to - 1).size, rivalry.played(to).size)
  }
}

proof fn no_whistle_lowers(whistles: [Whistle], rival: Int, from: Int, to: Int) {
  require 0 <= from <= to <= whistles.size
  claim true_score(whistles[..from], rival) <= true_score(whistles[..to], rival)
  claim best_of_others(whistles[..from], rival) <= best_of_others(whistles[..to], rival)
  decreases to

  if from < to { no_whistle_lowers(whistles, rival, from, to - 1) }
}
