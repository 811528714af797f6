// Lemmas for the claims in story.stet.
part of story

spec fn is_as_bad(worst: Collapse?, earlier: Collapse?) -> Bool {
  fall = earlier else return true
  fall.peak > 0 and fall.trough < fall.peak and is_no_worse(fall.peak, fall.trough, worst)
}

// The rival really had this lead, and hasn't scored since `peak.latest`, in the first `done`
// rounds.
spec fn is_peak(rivalry: Rivalry, done: Int, rival: Int, peak: Peak) -> Bool {
  peak.round <= peak.latest < done <= rivalry.rounds.size
    and 0 < peak.margin
    and peak.margin == true_margin(rivalry, rival, peak.round)
    and true_score(rivalry.played(peak.latest + 1), rival)
      == true_score(rivalry.played(done), rival)
}

// What worst_collapse knows of a rival after `done` rounds. They never led by more than their
// peak, and each of their falls has been weighed, unless they're still at least as low as where it
// ended.
spec fn is_followed(
  rivalry: Rivalry,
  done: Int,
  rival: Int,
  peak: Peak?,
  worst: Collapse?,
) -> Bool {
  opaque
  (if peak is some(best) { is_peak(rivalry, done, rival, best) })
    and (every at in 0..done { true_margin(rivalry, rival, at) <= (peak?.margin else 0) })
    and every last in 0..done {
      every first in 0..=last {
        true_margin(rivalry, rival, last) >= true_margin(rivalry, rival, done - 1)
          or is_no_worse(
            true_margin(rivalry, rival, first),
            true_margin(rivalry, rival, last),
            worst,
          )
      }
    }
}

proof fn still_followed(
  rivalry: Rivalry,
  done: Int,
  rival: Int,
  peak: Peak?,
  earlier: Collapse?,
  worst: Collapse?,
) {
  require is_followed(rivalry, done, rival, peak, earlier), is_as_bad(worst, earlier)
  claim is_followed(rivalry, done, rival, peak, worst)
}

spec fn scores_in(rivalry: Rivalry, rival: Int, at: Int) -> Bool {
  true_score(rivalry.played(at + 1), rival) > true_score(rivalry.played(at), rival)
}

proof fn follow_round(
  rivalry: Rivalry,
  at: Int,
  rival: Int,
  before: Peak?,
  after: Peak?,
  earlier: Collapse?,
  worst: Collapse?,
) {
  require 0 <= at < rivalry.rounds.size
  require is_followed(rivalry, at, rival, before, earlier), is_as_bad(worst, earlier)
  require if scores_in(rivalry, rival, at) {
    is_noted(before, after, at, true_margin(rivalry, rival, at))
      and if before is some(peak) {
        is_no_worse(peak.margin, true_margin(rivalry, rival, at - 1), worst)
      }
  } else {
    after == before
  }

  claim is_followed(rivalry, at + 1, rival, after, worst)

  still_followed(rivalry, at, rival, before, earlier, worst)
  nothing_drops(rivalry, rival, at, at + 1)
}

proof fn all_falls_weighed(rivalry: Rivalry, rival: Int, peak: Peak?, worst: Collapse?) {
  require is_followed(rivalry, rivalry.rounds.size, rival, peak, worst)
  require if peak is some(best) {
    is_no_worse(best.margin, true_margin(rivalry, rival, rivalry.rounds.size - 1), worst)
  }

  claim has_no_worse_fall(rivalry, rival, worst)
}

// The rival was behind just before round `from`. If they're at the top after `done` rounds, they
// have been since that one.
spec fn is_since(rivalry: Rivalry, done: Int, rival: Int, from: Int) -> Bool {
  0 <= from < done
    and (from == 0 or true_margin(rivalry, rival, from - 1) < 0)
    and if true_margin(rivalry, rival, done - 1) >= 0 {
      every at in from..done { true_margin(rivalry, rival, at) >= 0 }
    }
}

proof fn since_goes_on(rivalry: Rivalry, at: Int, rival: Int, before: Int, after: Int) {
  require 0 < at < rivalry.rounds.size, is_since(rivalry, at, rival, before)
  require after
    == if scores_in(rivalry, rival, at) and true_margin(rivalry, rival, at - 1) < 0 {
      at
    } else {
      before
    }

  claim is_since(rivalry, at + 1, rival, after)

  nothing_drops(rivalry, rival, at, at + 1)
}

// Nobody reaches the top without scoring.
proof fn scores_to_arrive(rivalry: Rivalry, rival: Int, at: Int) {
  require 0 <= at < rivalry.rounds.size, true_margin(rivalry, rival, at) >= 0
  require at == 0 or true_margin(rivalry, rival, at - 1) < true_margin(rivalry, rival, at)
  claim scores_in(rivalry, rival, at)

  nothing_drops(rivalry, rival, at, at + 1)
}

// A rival who stays at the top and doesn't end as the leader was never passed, so never led.
proof fn level_from(rivalry: Rivalry, leads: [Lead], rival: Size, from: Int) {
  require are_true_leads(rivalry, leads), 0 <= from < leads.size
  require rival != leads[leads.size - 1].leader
  require every at in from..leads.size { true_margin(rivalry, rival, at) >= 0 }
  claim leads[from].leader != rival and stays_level(rivalry, rival, from)
  decreases leads.size - from

  if from + 1 < leads.size { level_from(rivalry, leads, rival, from + 1) }
}
