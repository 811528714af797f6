// Lemmas for the claims in story.stet.
part of story

pub proof fn changes_add_up(whistles: [Whistle], changes: [Bool], from: Int, to: Int) {
  require are_true_changes(whistles, changes), 0 <= from <= to <= changes.size
  claim changes[from..to].count(changed => changed)
    == change_count(whistles, to) - change_count(whistles, from)
  claim if from > 0 and change_count(whistles, to) == change_count(whistles, from) {
    true_leader(whistles[..to]) == true_leader(whistles[..from])
  }

  decreases to

  if from < to { changes_add_up(whistles, changes, from, to - 1) }
}

// Scores only go up.
proof fn nothing_drops(whistles: [Whistle], rival: Int, from: Int, to: Int) {
  require 0 <= from <= to <= whistles.size
  claim true_score(whistles[..from], rival) <= true_score(whistles[..to], rival)
  claim best_of_others(whistles[..from], rival) <= best_of_others(whistles[..to], rival)
  decreases to

  if from < to { nothing_drops(whistles, rival, from, to - 1) }
}

// Whoever makes the last tie stays level, since a point for anyone at the top would have ended it.
proof fn a_tie_lasts(whistles: [Whistle], standings: [Standing], from: Int, to: Int) {
  require are_true_standings(whistles, standings), 0 <= from <= to < whistles.size
  require every i in from..=to { standings[i].top == standings[i].second }
  claim standings[to].top == standings[from].top
  decreases to

  if from < to { a_tie_lasts(whistles, standings, from, to - 1) }
}

proof fn time_runs_on(whistles: [Whistle]) {
  require every i in 1..whistles.size { whistles[i - 1].at <= whistles[i].at }
  claim every j in 0..whistles.size {
    every i in 0..=j { whistles[i].at <= whistles[j].at }
  }

  if whistles.size > 0 { time_runs_on(whistles[..whistles.size - 1]) }
}
