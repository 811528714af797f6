// Finds the worst collapse.
part proofs/collapse

import ./lead { Lead, are_true_leads, is_true_lead, nothing_drops, scores_in, true_margin }
import ./rivalry { Rival, Rivalry, Whistle, add_points, true_score }

// A fall from `peak` points ahead to `trough`, which is negative if the rival ended up behind.
// `first` and `last` are positions in the list of rounds.
pub data Collapse { rival: Rival, first: Size, last: Size, peak: Int, trough: Int }

// Points behind count only up to the size of the lead that was blown. Otherwise the worst collapse
// would always go to a straggler who happened to score first. The whole fall settles a tie.
fn Collapse.severity(self) -> (Int, Int) { (@peak - max(@trough, -@peak), @peak - @trough) }

spec fn is_collapse(rivalry: Rivalry, fall: Collapse) -> Bool {
  fall.first < fall.last < rivalry.rounds.size
    and fall.peak == true_margin(rivalry, fall.rival, fall.first)
    and fall.trough == true_margin(rivalry, fall.rival, fall.last)
    and fall.peak > 0
    and fall.trough < fall.peak
}

// Going from a margin of `peak` to `trough` is no worse than this collapse, or is no collapse at
// all.
spec fn is_no_worse(peak: Int, trough: Int, worst: Collapse?) -> Bool {
  if peak <= 0 or trough >= peak { return true }
  fall = worst else return false
  (blown, most_blown) = (min(peak - trough, 2 * peak), min(fall.peak - fall.trough, 2 * fall.peak))
  blown < most_blown or (blown == most_blown and peak - trough <= fall.peak - fall.trough)
}

spec fn is_as_bad(worst: Collapse?, earlier: Collapse?) -> Bool {
  fall = earlier else return true
  fall.peak > 0 and fall.trough < fall.peak and is_no_worse(fall.peak, fall.trough, worst)
}

pub spec fn is_worst_collapse(rivalry: Rivalry, worst: Collapse?) -> Bool {
  (if worst is some(fall) { is_collapse(rivalry, fall) })
    and every rival in 0..rivalry.names.size { has_no_worse_fall(rivalry, rival, worst) }
}

spec fn has_no_worse_fall(rivalry: Rivalry, rival: Int, worst: Collapse?) -> Bool {
  every last in 0..rivalry.rounds.size {
    every first in 0..=last {
      is_no_worse(true_margin(rivalry, rival, first), true_margin(rivalry, rival, last), worst)
    }
  }
}

// The best lead that a rival has had, the latest round in which they scored and had it, and the
// latest in which they scored at all.
data Peak { margin: Int, round: Size, latest: Size }

// The rival really had this lead, and hasn't scored since `peak.latest`, in the first `done`
// rounds.
spec fn is_peak(rivalry: Rivalry, done: Int, rival: Int, peak: Peak) -> Bool {
  peak.round <= peak.latest < done <= rivalry.rounds.size
    and 0 < peak.margin
    and peak.margin == true_margin(rivalry, rival, peak.round)
    and true_score(rivalry.played(peak.latest + 1), rival)
      == true_score(rivalry.played(done), rival)
}

// What worst_collapse knows of a rival after `done` rounds. They never led by more than their
// peak, and each of their falls has been weighed, unless they're still at least as low as where it
// ended.
spec fn is_followed(
  rivalry: Rivalry,
  done: Int,
  rival: Int,
  peak: Peak?,
  worst: Collapse?,
) -> Bool {
  opaque
  (if peak is some(best) { is_peak(rivalry, done, rival, best) })
    and (every at in 0..done { true_margin(rivalry, rival, at) <= (peak?.margin else 0) })
    and every last in 0..done {
      every first in 0..=last {
        true_margin(rivalry, rival, last) >= true_margin(rivalry, rival, done - 1)
          or is_no_worse(
            true_margin(rivalry, rival, first),
            true_margin(rivalry, rival, last),
            worst,
          )
      }
    }
}

// A rival's margin only rises when they score. So its peaks come at rounds in which they do, and
// its troughs just before those or at the end, and one pass finds them all however many rivals
// there are.
pub fn worst_collapse(rivalry: Rivalry, leads: [Lead]) -> Collapse? {
  proved require are_true_leads(rivalry, leads)
  claim is_worst_collapse(rivalry, result)

  var scores = List.filled(rivalry.names.size, 0), peaks = Map<Rival, Peak>()
  var worst: Collapse? = none
  for i, lead in leads {
    invariant if worst is some(fall) { is_collapse(rivalry, fall) }
    invariant rivalry.has_scores(i, scores)
    invariant every each in 0..rivalry.names.size {
      is_followed(rivalry, i, each, peaks.get(each), worst)
    }

    spec (peaks_before, worst_before) = (peaks, worst)
    whistles = rivalry.whistles_in(i, i + 1)
    for done, whistle in whistles {
      invariant is_as_bad(worst, worst_before)
        and if worst is some(fall) { is_collapse(rivalry, fall) }
      invariant every each in 0..rivalry.names.size {
        if true_score(whistles[..done], each) > 0 and peaks.get(each) is some(best) {
          is_no_worse(best.margin, true_margin(rivalry, each, i - 1), worst)
        }
      }

      rival = whistle.rival
      peak = peaks.get(rival) else continue
      worst =
        worse_of(worst, fall_from(proof_only(rivalry), peak, rival, scores[rival], leads[..i]))
    }

    add_points(edit scores, whistles)
    note_peaks(edit peaks, whistles, i, scores, lead)
    prove every each in 0..rivalry.names.size {
      is_followed(rivalry, i + 1, each, peaks.get(each), worst)
    } by {
      follow_round(rivalry, i, each, peaks_before.get(each), peaks.get(each), worst_before, worst)
    }
  }

  for rival, peak in peaks {
    invariant every each in 0..rivalry.names.size {
      is_followed(rivalry, leads.size, each, peaks.get(each), worst)
    }

    invariant every each, best in peaks {
      _rest.has(each) or is_no_worse(best.margin, true_margin(rivalry, each, leads.size - 1), worst)
    }

    spec worst_before = worst
    worst = worse_of(worst, fall_from(proof_only(rivalry), peak, rival, scores[rival], leads))
    prove every each in 0..rivalry.names.size {
      is_followed(rivalry, leads.size, each, peaks.get(each), worst)
    } by {
      still_followed(rivalry, leads.size, each, peaks.get(each), worst_before, worst)
    }
  }

  prove every rival in 0..rivalry.names.size { has_no_worse_fall(rivalry, rival, worst) } by {
    all_falls_weighed(rivalry, rival, peaks.get(rival), worst)
  }

  worst
}

// A rival's peak before and after a round in which they scored, and which left them this margin.
spec fn is_noted(before: Peak?, after: Peak?, round: Int, margin: Int) -> Bool {
  if margin >= (before?.margin else 1) {
    after is some(peak) and peak.margin == margin and peak.round == round and peak.latest == round
  } else if before is some(was) {
    after is some(peak)
      and peak.margin == was.margin
      and peak.round == was.round
      and peak.latest == round
  } else {
    after is none
  }
}

// Brings up to date the peaks of those who scored in a round, once it's over.
fn note_peaks(
  edit peaks: Map<Rival, Peak>,
  whistles: [Whistle],
  round: Size,
  scores: [Int],
  lead: Lead,
) {
  claim are_noted(old peaks, peaks, whistles, round, scores, lead)

  for done, whistle in whistles {
    invariant are_noted(old peaks, peaks, whistles[..done], round, scores, lead)

    rival = whistle.rival
    margin = lead.margin(rival, scores[rival])
    if margin >= (peaks.get(rival)?.margin else 1) {
      peaks[rival] = Peak { margin, round, latest: round }
    } else if edit peaks.get(rival) is some(peak) {
      peak.latest = round
    }
  }
}

spec fn are_noted(
  before: Map<Rival, Peak>,
  after: Map<Rival, Peak>,
  whistles: [Whistle],
  round: Int,
  scores: [Int],
  lead: Lead,
) -> Bool {
  every rival, score in scores {
    if true_score(whistles, rival) > 0 {
      margin = score - (if rival == lead.leader { lead.second } else { lead.top })
      is_noted(before.get(rival), after.get(rival), round, margin)
    } else {
      after.get(rival) == before.get(rival)
    }
  }
}

// In a tie, the one that was found first stays.
fn worse_of(worst: Collapse?, fall: Collapse) -> Collapse? {
  proved require fall.peak > 0
    and if worst is some(known) { known.peak > 0 and known.trough < known.peak }
  claim result == worst or (result == fall and fall.trough < fall.peak)
  claim is_no_worse(fall.peak, fall.trough, result) and is_as_bad(result, worst)

  if fall.severity() > (worst?.severity() else (0, 0)) { fall } else { worst }
}

// The fall from a peak to the last of the rounds that `leads` covers.
fn fall_from(
  rivalry: ProofOnly<Rivalry>,
  peak: Peak,
  rival: Rival,
  score: Int,
  leads: [Lead],
) -> Collapse {
  proved require leads.size <= rivalry.rounds.size and is_peak(rivalry, leads.size, rival, peak)
  proved require every i, lead in leads { is_true_lead(rivalry.played(i + 1), lead) }

  proved require score == true_score(rivalry.played(leads.size), rival)
  claim result.peak == peak.margin and result.trough == true_margin(rivalry, rival, leads.size - 1)
  claim if result.trough < result.peak { is_collapse(rivalry, result) }

  trough = leads[leads.size - 1].margin(rival, score)

  // The best of the others' scores never drops, so a search finds when it got there.
  since_scoring = leads[peak.latest..]
  last = peak.latest + since_scoring.partition_point(each => each.margin(rival, score) > trough)
  prove last < leads.size and leads[last].margin(rival, score) <= trough
  proof nothing_drops(rivalry, rival, last + 1, leads.size)
  Collapse { rival, first: peak.round, last, peak: peak.margin, trough }
}
