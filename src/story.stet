// Picks the three moments that get captions.
part proofs/story

import ./lead {
  Lead, are_true_changes, are_true_leads, best_of_others, changes_leader, is_true_lead,
  lead_changes, leads_of, nothing_drops, true_leader, true_margin,
}
import ./reign { Reign, is_longest_reign, longest_reign }
import ./rivalry { Rival, Rivalry, Round, Whistle, add_points, true_score }

// A fall from `peak` points ahead to `trough`, which is negative if the rival ended up behind.
pub data Collapse { rival: Rival, first: Size, last: Size, peak: Int, trough: Int }

// Points behind count only up to the size of the lead that was blown. Otherwise the worst collapse
// would always go to a straggler who happened to score first. The whole fall settles a tie.
fn Collapse.severity(self) -> (Int, Int) { (@peak - max(@trough, -@peak), @peak - @trough) }

pub type Ending = wire_to_wire | ahead_for_good | dead_heat
pub data Decider { rival: Rival, round: Size, ending: Ending }

pub data Story { changes: List<Bool>, reign: Reign, collapse: Collapse?, decider: Decider }

pub fn story_of(rivalry: Rivalry) -> Story {
  claim are_true_changes(rivalry, result.changes)
  claim is_longest_reign(rivalry, result.reign)
  claim is_worst_collapse(rivalry, result.collapse)
  claim is_decisive(rivalry, result.decider)

  leads = leads_of(rivalry)
  Story {
    changes: lead_changes(leads),
    reign: longest_reign(rivalry, leads),
    collapse: worst_collapse(rivalry, leads),
    decider: decisive_whistle(rivalry, leads),
  }
}

spec fn is_collapse(rivalry: Rivalry, fall: Collapse) -> Bool {
  fall.first < fall.last < rivalry.rounds.size
    and fall.peak == true_margin(rivalry, fall.rival, fall.first)
    and fall.trough == true_margin(rivalry, fall.rival, fall.last)
    and fall.peak > 0
    and fall.trough < fall.peak
}

// Going from a margin of `peak` to `trough` is no worse than this collapse, or is no collapse at
// all.
spec fn is_no_worse(peak: Int, trough: Int, worst: Collapse?) -> Bool {
  if peak <= 0 or trough >= peak { return true }
  fall = worst else return false
  (blown, most_blown) = (min(peak - trough, 2 * peak), min(fall.peak - fall.trough, 2 * fall.peak))
  blown < most_blown or (blown == most_blown and peak - trough <= fall.peak - fall.trough)
}

spec fn is_worst_collapse(rivalry: Rivalry, worst: Collapse?) -> Bool {
  (if worst is some(fall) { is_collapse(rivalry, fall) })
    and every rival in 0..rivalry.names.size { has_no_worse_fall(rivalry, rival, worst) }
}

spec fn has_no_worse_fall(rivalry: Rivalry, rival: Int, worst: Collapse?) -> Bool {
  every last in 0..rivalry.rounds.size {
    every first in 0..=last {
      is_no_worse(true_margin(rivalry, rival, first), true_margin(rivalry, rival, last), worst)
    }
  }
}

// The best lead that a rival has had, the latest round in which they scored and had it, and the
// latest in which they scored at all.
data Peak { margin: Int, round: Size, latest: Size }

// A rival's margin only rises when they score. So its peaks come at rounds in which they do, and
// its troughs just before those or at the end, and one pass finds them all however many rivals
// there are.
fn worst_collapse(rivalry: Rivalry, leads: [Lead]) -> Collapse? {
  proved require are_true_leads(rivalry, leads)
  claim is_worst_collapse(rivalry, result)

  var scores = List.filled(rivalry.names.size, 0), peaks = Map<Rival, Peak>()
  var worst: Collapse? = none
  for i, lead in leads {
    invariant if worst is some(fall) { is_collapse(rivalry, fall) }
    invariant rivalry.has_scores(i, scores)
    invariant every each in 0..rivalry.names.size {
      is_followed(rivalry, i, each, peaks.get(each), worst)
    }

    spec (peaks_before, worst_before) = (peaks, worst)
    whistles = rivalry.whistles_in(i, i + 1)
    for done, whistle in whistles {
      invariant is_as_bad(worst, worst_before)
        and if worst is some(fall) { is_collapse(rivalry, fall) }
      invariant every each in 0..rivalry.names.size {
        if true_score(whistles[..done], each) > 0 and peaks.get(each) is some(best) {
          is_no_worse(best.margin, true_margin(rivalry, each, i - 1), worst)
        }
      }

      rival = whistle.rival
      peak = peaks.get(rival) else continue
      worst =
        worse_of(worst, fall_from(proof_only(rivalry), peak, rival, scores[rival], leads[..i]))
    }

    add_points(edit scores, whistles)
    note_peaks(edit peaks, whistles, i, scores, lead)
    prove every each in 0..rivalry.names.size {
      is_followed(rivalry, i + 1, each, peaks.get(each), worst)
    } by {
      follow_round(rivalry, i, each, peaks_before.get(each), peaks.get(each), worst_before, worst)
    }
  }

  for rival, peak in peaks {
    invariant every each in 0..rivalry.names.size {
      is_followed(rivalry, leads.size, each, peaks.get(each), worst)
    }

    invariant every each, best in peaks {
      _rest.has(each) or is_no_worse(best.margin, true_margin(rivalry, each, leads.size - 1), worst)
    }

    spec worst_before = worst
    worst = worse_of(worst, fall_from(proof_only(rivalry), peak, rival, scores[rival], leads))
    prove every each in 0..rivalry.names.size {
      is_followed(rivalry, leads.size, each, peaks.get(each), worst)
    } by {
      still_followed(rivalry, leads.size, each, peaks.get(each), worst_before, worst)
    }
  }

  prove every rival in 0..rivalry.names.size { has_no_worse_fall(rivalry, rival, worst) } by {
    all_falls_weighed(rivalry, rival, peaks.get(rival), worst)
  }

  worst
}

// A rival's peak before and after a round in which they scored, and which left them this margin.
spec fn is_noted(before: Peak?, after: Peak?, round: Int, margin: Int) -> Bool {
  if margin >= (before?.margin else 1) {
    after is some(peak) and peak.margin == margin and peak.round == round and peak.latest == round
  } else if before is some(was) {
    after is some(peak)
      and peak.margin == was.margin
      and peak.round == was.round
      and peak.latest == round
  } else {
    after is none
  }
}

// Brings up to date the peaks of those who scored in a round, once it's over.
fn note_peaks(
  edit peaks: Map<Rival, Peak>,
  whistles: [Whistle],
  round: Size,
  scores: [Int],
  lead: Lead,
) {
  claim are_noted(old peaks, peaks, whistles, round, scores, lead)

  for done, whistle in whistles {
    invariant are_noted(old peaks, peaks, whistles[..done], round, scores, lead)

    rival = whistle.rival
    margin = lead.margin(rival, scores[rival])
    if margin >= (peaks.get(rival)?.margin else 1) {
      peaks[rival] = Peak { margin, round, latest: round }
    } else if edit peaks.get(rival) is some(peak) {
      peak.latest = round
    }
  }
}

spec fn are_noted(
  before: Map<Rival, Peak>,
  after: Map<Rival, Peak>,
  whistles: [Whistle],
  round: Int,
  scores: [Int],
  lead: Lead,
) -> Bool {
  every rival, score in scores {
    if true_score(whistles, rival) > 0 {
      margin = score - (if rival == lead.leader { lead.second } else { lead.top })
      is_noted(before.get(rival), after.get(rival), round, margin)
    } else {
      after.get(rival) == before.get(rival)
    }
  }
}

// In a tie, the one that was found first stays.
fn worse_of(worst: Collapse?, fall: Collapse) -> Collapse? {
  proved require fall.peak > 0
    and if worst is some(known) { known.peak > 0 and known.trough < known.peak }
  claim result == worst or (result == fall and fall.trough < fall.peak)
  claim is_no_worse(fall.peak, fall.trough, result) and is_as_bad(result, worst)

  if fall.severity() > (worst?.severity() else (0, 0)) { fall } else { worst }
}

// The fall from a peak to the last of the rounds that `leads` covers.
fn fall_from(
  rivalry: ProofOnly<Rivalry>,
  peak: Peak,
  rival: Rival,
  score: Int,
  leads: [Lead],
) -> Collapse {
  proved require leads.size <= rivalry.rounds.size and is_peak(rivalry, leads.size, rival, peak)
  proved require every i, lead in leads { is_true_lead(rivalry.played(i + 1), lead) }

  proved require score == true_score(rivalry.played(leads.size), rival)
  claim result.peak == peak.margin and result.trough == true_margin(rivalry, rival, leads.size - 1)
  claim if result.trough < result.peak { is_collapse(rivalry, result) }

  trough = leads[leads.size - 1].margin(rival, score)

  // The best of the others' scores never drops, so a search finds when it got there.
  since_scoring = leads[peak.latest..]
  last = peak.latest + since_scoring.partition_point(each => each.margin(rival, score) > trough)
  prove last < leads.size and leads[last].margin(rival, score) <= trough
  proof nothing_drops(rivalry, rival, last + 1, leads.size)
  Collapse { rival, first: peak.round, last, peak: peak.margin, trough }
}

// From round `from` to the end, this rival was level at the top.
spec fn stays_level(rivalry: Rivalry, rival: Int, from: Int) -> Bool {
  every at in from..rivalry.rounds.size { true_margin(rivalry, rival, at) == 0 }
}

// Apart from the final leader, nobody stayed level from an earlier round, or from the same one and
// appears earlier in the log.
spec fn drew_level_first(rivalry: Rivalry, rival: Int, round: Int) -> Bool {
  leader = true_leader(rivalry, rivalry.rounds.size)
  rival != leader and every other in 0..rivalry.names.size, from in 0..rivalry.rounds.size {
    if other != leader and stays_level(rivalry, other, from) {
      round < from or (round == from and rival <= other)
    }
  }
}

// The rival scored in this round, and from then to the end was alone in front, or level at the top
// in a dead heat. Just before it, they weren't.
spec fn is_decisive(rivalry: Rivalry, decider: Decider) -> Bool {
  (rival, round) = (decider.rival, decider.round)
  least = if decider.ending == :dead_heat { 0 } else { 1 }
  round < rivalry.rounds.size
    and true_score(rivalry.played(round), rival) < true_score(rivalry.played(round + 1), rival)
    and (round == 0 or true_margin(rivalry, rival, round - 1) < least)
    and if decider.ending == :dead_heat {
      stays_level(rivalry, rival, round) and drew_level_first(rivalry, rival, round)
    } else {
      (decider.ending == :wire_to_wire) == (round == 0)
        and every at in round..rivalry.rounds.size { true_margin(rivalry, rival, at) > 0 }
    }
}

// The round after which the winner was never caught, or the one that made the final tie.
fn decisive_whistle(rivalry: Rivalry, leads: [Lead]) -> Decider {
  proved require are_true_leads(rivalry, leads)
  claim is_decisive(rivalry, result)

  end = leads[leads.size - 1]
  if end.top == end.second { return first_to_draw_level(rivalry, leads) }

  undecided =
    leads.find_last_where(lead => { lead.leader != end.leader or lead.top == lead.second })

  round = undecided.map(before => before + 1) else 0
  prove every at in round..leads.size { true_margin(rivalry, end.leader, at) > 0 }
  proof scores_to_arrive(rivalry, end.leader, round)
  Decider {
    rival: end.leader,
    round,
    ending: if round == 0 { :wire_to_wire } else { :ahead_for_good },
  }
}

// A tie can last while those who share it come and go. But a winner has been at the top ever since
// the last round that they began behind, and they scored in that one.
fn first_to_draw_level(rivalry: Rivalry, leads: [Lead]) -> Decider {
  proved require are_true_leads(rivalry, leads)
  claim is_decisive(rivalry, result)

  since = rounds_begun_behind(rivalry, leads)
  end = leads[leads.size - 1]
  scores = rivalry.final_scores()
  var first: Rival? = none
  for rival, score in scores {
    invariant if first is some(known) {
      known < rival and known != end.leader and scores[known] >= end.top
    }

    invariant every other in 0..rival {
      if other != end.leader and scores[other] >= end.top {
        first is some(known)
          and (since[known] < since[other] or (since[known] == since[other] and known <= other))
      }
    }

    if rival == end.leader or score < end.top { continue }
    if first is some(known) and since[known] <= since[rival] { continue }
    first = rival
  }

  rival = first else panic("a dead heat has two winners")
  proof level_from(rivalry, leads, rival, since[rival])
  proof scores_to_arrive(rivalry, rival, since[rival])
  Decider { rival, round: since[rival], ending: :dead_heat }
}

// For each rival, the last round that they began behind the leader and scored in, or else the first
// round.
fn rounds_begun_behind(rivalry: Rivalry, leads: [Lead]) -> List<Size> {
  proved require are_true_leads(rivalry, leads)
  claim result.size == rivalry.names.size
  claim every rival, round in result { is_since(rivalry, leads.size, rival, round) }

  var scores = List.filled(rivalry.names.size, 0), since = List.filled(rivalry.names.size, Size(0))
  for round in 1..leads.size {
    invariant rivalry.has_scores(round - 1, scores)
    invariant every rival, from in since { is_since(rivalry, round, rival, from) }

    add_points(edit scores, rivalry.whistles_in(round - 1, round))
    spec before = since
    whistles = rivalry.whistles_in(round, round + 1)
    for done, whistle in whistles {
      invariant every rival, from in since {
        from
          == if true_score(whistles[..done], rival) > 0 and scores[rival] < leads[round - 1].top {
            round
          } else {
            before[rival]
          }
      }

      if scores[whistle.rival] < leads[round - 1].top { since[whistle.rival] = round }
    }

    prove every rival, from in since { is_since(rivalry, round + 1, rival, from) } by {
      since_goes_on(rivalry, round, rival, before[rival], from)
    }
  }

  since
}
