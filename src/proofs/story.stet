// Lemmas for the claims in story.stet.
part of story

pub proof fn changes_add_up(whistles: [Whistle], changes: [Bool], from: Int, to: Int) {
  require are_true_changes(whistles, changes), 0 <= from <= to <= changes.size
  claim changes[from..to].count(changed => changed)
    == change_count(whistles, to) - change_count(whistles, from)
  claim if from > 0 and change_count(whistles, to) == change_count(whistles, from) {
    true_leader(whistles[..to]) == true_leader(whistles[..from])
  }

  decreases to

  if from < to { changes_add_up(whistles, changes, from, to - 1) }
}

// Scores only go up.
proof fn nothing_drops(whistles: [Whistle], rival: Int, from: Int, to: Int) {
  require 0 <= from <= to <= whistles.size
  claim true_score(whistles[..from], rival) <= true_score(whistles[..to], rival)
  claim best_of_others(whistles[..from], rival) <= best_of_others(whistles[..to], rival)
  decreases to

  if from < to { nothing_drops(whistles, rival, from, to - 1) }
}

// Whoever makes the last tie stays level, since a point for anyone at the top would have ended it.
proof fn a_tie_lasts(whistles: [Whistle], standings: [Standing], from: Int, to: Int) {
  require are_true_standings(whistles, standings), 0 <= from <= to < whistles.size
  require every i in from..=to { standings[i].top == standings[i].second }
  claim standings[to].top == standings[from].top
  decreases to

  if from < to { a_tie_lasts(whistles, standings, from, to - 1) }
}

proof fn time_runs_on(rounds: [Round]) {
  require every i in 1..rounds.size { rounds[i - 1].at <= rounds[i].at }
  claim every j in 0..rounds.size {
    every i in 0..=j { rounds[i].at <= rounds[j].at }
  }

  if rounds.size > 0 { time_runs_on(rounds[..rounds.size - 1]) }
}

spec fn is_as_bad(worst: Collapse?, earlier: Collapse?) -> Bool {
  fall = earlier else return true
  fall.peak > 0 and fall.trough < fall.peak and is_no_worse(fall.peak, fall.trough, worst)
}

// The rival really had this lead, and hasn't scored since `peak.latest`, in the first `done`
// whistles.
spec fn is_peak(whistles: [Whistle], done: Int, rival: Int, peak: Peak) -> Bool {
  peak.whistle <= peak.latest < done <= whistles.size
    and 0 < peak.margin
    and peak.margin == true_margin(whistles, rival, peak.whistle)
    and true_score(whistles[..peak.latest + 1], rival) == true_score(whistles[..done], rival)
}

// What worst_collapse knows of a rival after `done` whistles. They never led by more than their
// peak, and each of their falls has been weighed, unless they're still at least as low as where it
// ended.
spec fn is_followed(
  whistles: [Whistle],
  done: Int,
  rival: Int,
  peak: Peak?,
  worst: Collapse?,
) -> Bool {
  opaque
  (if peak is some(best) { is_peak(whistles, done, rival, best) })
    and (every at in 0..done { true_margin(whistles, rival, at) <= (peak?.margin else 0) })
    and every last in 0..done {
      every first in 0..=last {
        true_margin(whistles, rival, last) >= true_margin(whistles, rival, done - 1)
          or is_no_worse(
            true_margin(whistles, rival, first),
            true_margin(whistles, rival, last),
            worst,
          )
      }
    }
}

proof fn still_followed(
  whistles: [Whistle],
  done: Int,
  rival: Int,
  peak: Peak?,
  earlier: Collapse?,
  worst: Collapse?,
) {
  require is_followed(whistles, done, rival, peak, earlier), is_as_bad(worst, earlier)
  claim is_followed(whistles, done, rival, peak, worst)
}

proof fn follow_bystander(
  whistles: [Whistle],
  at: Int,
  rival: Int,
  peak: Peak?,
  earlier: Collapse?,
  worst: Collapse?,
) {
  require 0 <= at < whistles.size, rival != whistles[at].rival
  require is_followed(whistles, at, rival, peak, earlier), is_as_bad(worst, earlier)
  claim is_followed(whistles, at + 1, rival, peak, worst)

  still_followed(whistles, at, rival, peak, earlier, worst)
}

proof fn follow_scorer(
  whistles: [Whistle],
  at: Int,
  before: Peak?,
  after: Peak?,
  earlier: Collapse?,
  worst: Collapse?,
) {
  require 0 <= at < whistles.size

  spec rival = whistles[at].rival

  require is_followed(whistles, at, rival, before, earlier), is_as_bad(worst, earlier)
  require if before is some(peak) {
    is_no_worse(peak.margin, true_margin(whistles, rival, at - 1), worst)
  }

  require if after is some(peak) { is_peak(whistles, at + 1, rival, peak) }
  require (after?.margin else 0) >= max(before?.margin else 0, true_margin(whistles, rival, at))

  claim is_followed(whistles, at + 1, rival, after, worst)

  still_followed(whistles, at, rival, before, earlier, worst)
}

proof fn all_falls_weighed(whistles: [Whistle], rival: Int, peak: Peak?, worst: Collapse?) {
  require is_followed(whistles, whistles.size, rival, peak, worst)
  require if peak is some(best) {
    is_no_worse(best.margin, true_margin(whistles, rival, whistles.size - 1), worst)
  }

  claim has_no_worse_fall(whistles, rival, worst)
}
