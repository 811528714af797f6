// Lemmas for the claims in story.stet.
part of story

pub proof fn changes_add_up(rivalry: Rivalry, changes: [Bool], from: Int, to: Int) {
  require are_true_changes(rivalry, changes), 0 <= from <= to <= changes.size
  claim changes[from..to].count(changed => changed)
    == change_count(rivalry, to) - change_count(rivalry, from)
  claim if from > 0 and change_count(rivalry, to) == change_count(rivalry, from) {
    true_leader(rivalry, to) == true_leader(rivalry, from)
  }

  decreases to

  if from < to { changes_add_up(rivalry, changes, from, to - 1) }
}

// Scores only go up.
proof fn nothing_drops(rivalry: Rivalry, rival: Int, from: Int, to: Int) {
  require 0 <= from <= to <= rivalry.rounds.size
  claim true_score(rivalry.played(from), rival) <= true_score(rivalry.played(to), rival)
  claim best_of_others(rivalry.played(from), rival) <= best_of_others(rivalry.played(to), rival)
  decreases to

  if from < to { nothing_drops(rivalry, rival, from, to - 1) }
}

proof fn time_runs_on(rounds: [Round]) {
  require every i in 1..rounds.size { rounds[i - 1].at <= rounds[i].at }
  claim every j in 0..rounds.size {
    every i in 0..=j { rounds[i].at <= rounds[j].at }
  }

  if rounds.size > 0 { time_runs_on(rounds[..rounds.size - 1]) }
}

spec fn is_as_bad(worst: Collapse?, earlier: Collapse?) -> Bool {
  fall = earlier else return true
  fall.peak > 0 and fall.trough < fall.peak and is_no_worse(fall.peak, fall.trough, worst)
}

// The rival really had this lead, and hasn't scored since `peak.latest`, in the first `done`
// rounds.
spec fn is_peak(rivalry: Rivalry, done: Int, rival: Int, peak: Peak) -> Bool {
  peak.round <= peak.latest < done <= rivalry.rounds.size
    and 0 < peak.margin
    and peak.margin == true_margin(rivalry, rival, peak.round)
    and true_score(rivalry.played(peak.latest + 1), rival)
      == true_score(rivalry.played(done), rival)
}

// What worst_collapse knows of a rival after `done` rounds. They never led by more than their
// peak, and each of their falls has been weighed, unless they're still at least as low as where it
// ended.
spec fn is_followed(
  rivalry: Rivalry,
  done: Int,
  rival: Int,
  peak: Peak?,
  worst: Collapse?,
) -> Bool {
  opaque
  (if peak is some(best) { is_peak(rivalry, done, rival, best) })
    and (every at in 0..done { true_margin(rivalry, rival, at) <= (peak?.margin else 0) })
    and every last in 0..done {
      every first in 0..=last {
        true_margin(rivalry, rival, last) >= true_margin(rivalry, rival, done - 1)
          or is_no_worse(
            true_margin(rivalry, rival, first),
            true_margin(rivalry, rival, last),
            worst,
          )
      }
    }
}

proof fn still_followed(
  rivalry: Rivalry,
  done: Int,
  rival: Int,
  peak: Peak?,
  earlier: Collapse?,
  worst: Collapse?,
) {
  require is_followed(rivalry, done, rival, peak, earlier), is_as_bad(worst, earlier)
  claim is_followed(rivalry, done, rival, peak, worst)
}

proof fn follow_bystander(
  rivalry: Rivalry,
  at: Int,
  rival: Int,
  peak: Peak?,
  earlier: Collapse?,
  worst: Collapse?,
) {
  require 0 <= at < rivalry.rounds.size, rival != rivalry.whistles[at].rival
  require is_followed(rivalry, at, rival, peak, earlier), is_as_bad(worst, earlier)
  claim is_followed(rivalry, at + 1, rival, peak, worst)

  still_followed(rivalry, at, rival, peak, earlier, worst)
}

proof fn follow_scorer(
  rivalry: Rivalry,
  at: Int,
  before: Peak?,
  after: Peak?,
  earlier: Collapse?,
  worst: Collapse?,
) {
  require 0 <= at < rivalry.rounds.size

  spec rival = rivalry.whistles[at].rival

  require is_followed(rivalry, at, rival, before, earlier), is_as_bad(worst, earlier)
  require if before is some(peak) {
    is_no_worse(peak.margin, true_margin(rivalry, rival, at - 1), worst)
  }

  require if after is some(peak) { is_peak(rivalry, at + 1, rival, peak) }
  require (after?.margin else 0) >= max(before?.margin else 0, true_margin(rivalry, rival, at))

  claim is_followed(rivalry, at + 1, rival, after, worst)

  still_followed(rivalry, at, rival, before, earlier, worst)
}

proof fn all_falls_weighed(rivalry: Rivalry, rival: Int, peak: Peak?, worst: Collapse?) {
  require is_followed(rivalry, rivalry.rounds.size, rival, peak, worst)
  require if peak is some(best) {
    is_no_worse(best.margin, true_margin(rivalry, rival, rivalry.rounds.size - 1), worst)
  }

  claim has_no_worse_fall(rivalry, rival, worst)
}
