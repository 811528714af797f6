// Follows the lead through a rivalry, and picks the three moments that get captions.
part proofs/story

import ./rivalry { Rival, Rivalry, Round, Whistle, true_score }

// The top of the table after a whistle. `second` is the best score apart from the leader's.
pub data Standing { leader: Rival, top: Int, second: Int }

// How far a rival with this score is ahead of the best of the others. It's negative if they trail.
fn Standing.margin(self, rival: Rival, score: Int) -> Int {
  score - (if rival == @leader { @second } else { @top })
}

// Who leads after these whistles: the first to score, until somebody passes them. It's -1 if nobody
// has scored.
pub spec fn true_leader(whistles: [Whistle]) -> Int {
  last = whistles.last() else return -1
  earlier = true_leader(whistles[..whistles.size - 1])
  if true_score(whistles, last.rival) > true_score(whistles, earlier) {
    last.rival
  } else {
    earlier
  }
}

// The first whistle only starts the race.
spec fn changes_leader(whistles: [Whistle], at: Int) -> Bool {
  0 < at < whistles.size and true_leader(whistles[..at + 1]) != true_leader(whistles[..at])
}

pub spec fn are_true_changes(whistles: [Whistle], changes: [Bool]) -> Bool {
  changes.size == whistles.size
    and every at, changed in changes { changed == changes_leader(whistles, at) }
}

// How often the leader changed in the first `count` whistles.
pub spec fn change_count(whistles: [Whistle], count: Int) -> Int {
  claim result >= 0

  if count <= 0 { return 0 }
  change_count(whistles, count - 1) + Int(changes_leader(whistles, count - 1))
}

// The best score of anybody but this rival.
spec fn best_of_others(whistles: [Whistle], rival: Int) -> Int {
  claim result >= 0
  claim every other: Size { other == rival or true_score(whistles, other) <= result }
  claim result == 0 or any whistle in whistles {
    whistle.rival != rival and true_score(whistles, whistle.rival) == result
  }

  last = whistles.last() else return 0
  earlier = best_of_others(whistles[..whistles.size - 1], rival)
  if last.rival == rival { earlier } else { max(earlier, true_score(whistles, last.rival)) }
}

// How far a rival was ahead of everybody else, just after whistle `at`.
spec fn true_margin(whistles: [Whistle], rival: Int, at: Int) -> Int {
  if at < 0 or at >= whistles.size { return 0 }
  true_score(whistles[..at + 1], rival) - best_of_others(whistles[..at + 1], rival)
}

spec fn is_true_standing(whistles: [Whistle], standing: Standing) -> Bool {
  standing.top == true_score(whistles, standing.leader)
    and standing.second <= standing.top
    and standing.second == best_of_others(whistles, standing.leader)
    and every rival: Size {
      rival == standing.leader or best_of_others(whistles, rival) == standing.top
    }
}

spec fn are_true_standings(whistles: [Whistle], standings: [Standing]) -> Bool {
  standings.size == whistles.size and every i, standing in standings {
    standing.leader == true_leader(whistles[..i + 1])
      and is_true_standing(whistles[..i + 1], standing)
  }
}

// Returns the standing after each whistle.
pub fn standings_of(rivalry: Rivalry) -> List<Standing> {
  claim result.size == rivalry.whistles.size
  claim are_true_standings(rivalry.whistles, result)
  claim every i, standing in result { is_ahead(rivalry.whistles[..i + 1], standing.leader) }
  claim every i in 1..result.size {
    kept_or_passed(rivalry.whistles[..i + 1], result[i - 1].leader, result[i].leader)
  }

  var scores = List.filled(rivalry.names.size, 0), standings = List<Standing>()
  var now = Standing { leader: rivalry.whistles[0].rival, top: 0, second: 0 }
  for done, whistle in rivalry.whistles {
    invariant standings.size == done and (done == 0 or standings[done - 1] == now)
    invariant is_true_standing(rivalry.whistles[..done], now)
    invariant are_true_standings(rivalry.whistles[..done], standings)
    invariant every rival, points in scores {
      points == true_score(rivalry.whistles[..done], rival)
    }

    invariant now.leader
      == if done == 0 { rivalry.whistles[0].rival } else { true_leader(rivalry.whistles[..done]) }

    scores[whistle.rival] += whistle.points
    score = scores[whistle.rival]
    now = if whistle.rival == now.leader {
      Standing { ..now, top: score }
    } else if score > now.top {
      Standing { leader: whistle.rival, top: score, second: now.top }
    } else {
      Standing { ..now, second: max(now.second, score) }
    }

    standings.push(now)
  }

  standings
}

spec fn is_ahead(whistles: [Whistle], leader: Int) -> Bool {
  every other: Size { true_score(whistles, other) <= true_score(whistles, leader) }
}

// Drawing level isn't enough to take the lead.
spec fn kept_or_passed(whistles: [Whistle], before: Int, after: Int) -> Bool {
  after == before or true_score(whistles, after) > true_score(whistles, before)
}

// Returns whether each whistle changed the leader. The first one only starts the race.
pub fn lead_changes(standings: [Standing]) -> List<Bool> {
  List.filled_by(standings.size, i => i > 0 and standings[i].leader != standings[i - 1].leader)
}

// `first` and `last` are positions in the list of whistles, here and below. A reign lasts from the
// whistle that took the lead until the one that took it away, or the end of the log.
pub data Reign { rival: Rival, first: Size, last: Size, length: Duration, whistles: Size }

// A fall from `peak` points ahead to `trough`, which is negative if the rival ended up behind.
pub data Collapse { rival: Rival, first: Size, last: Size, peak: Int, trough: Int }

// Points behind count only up to the size of the lead that was blown. Otherwise the worst collapse
// would always go to a straggler who happened to score first. The whole fall settles a tie.
fn Collapse.severity(self) -> (Int, Int) { (@peak - max(@trough, -@peak), @peak - @trough) }

pub type Ending = wire_to_wire | ahead_for_good | dead_heat
pub data Decider { rival: Rival, whistle: Size, ending: Ending }

pub data Story { changes: List<Bool>, reign: Reign, collapse: Collapse?, decider: Decider }

pub fn story_of(rivalry: Rivalry) -> Story {
  claim are_true_changes(rivalry.whistles, result.changes)
  claim is_longest_reign(rivalry, result.reign)
  claim is_worst_collapse(rivalry.whistles, rivalry.names.size, result.collapse)
  claim is_decisive(rivalry.whistles, result.decider)

  standings = standings_of(rivalry)
  Story {
    changes: lead_changes(standings),
    reign: longest_reign(rivalry, standings),
    collapse: worst_collapse(rivalry, standings),
    decider: decisive_whistle(rivalry.whistles, standings),
  }
}

// Nobody took the lead after whistle `first` and before whistle `end`.
spec fn is_unbroken(whistles: [Whistle], first: Int, end: Int) -> Bool {
  0 <= first < end <= whistles.size
    and every at in first + 1..end { not changes_leader(whistles, at) }
}

spec fn is_reign(rivalry: Rivalry, reign: Reign) -> Bool {
  end = reign.first + reign.whistles
  is_unbroken(rivalry.whistles, reign.first, end)
    and reign.rival == true_leader(rivalry.whistles[..reign.first + 1])
    and (reign.first == 0 or changes_leader(rivalry.whistles, reign.first))
    and (if end == rivalry.rounds.size {
      reign.last == end - 1
    } else {
      reign.last == end and changes_leader(rivalry.whistles, end)
    })
    and reign.length == rivalry.rounds[reign.last].at - rivalry.rounds[reign.first].at
}

// No spell in the lead that ended by whistle `until` was longer than this reign.
spec fn outlasts_all(rivalry: Rivalry, reign: Reign, until: Int) -> Bool {
  every end in 1..=until {
    every first in 0..end {
      if is_unbroken(rivalry.whistles, first, end) {
        length = rivalry.rounds[min(end, rivalry.rounds.size - 1)].at - rivalry.rounds[first].at
        length < reign.length or (length == reign.length and end - first <= reign.whistles)
      }
    }
  }
}

spec fn is_longest_reign(rivalry: Rivalry, reign: Reign) -> Bool {
  is_reign(rivalry, reign) and outlasts_all(rivalry, reign, rivalry.rounds.size)
}

// Longest in time, and then in whistles, which settles a log whose events all have one date.
fn longest_reign(rivalry: Rivalry, standings: [Standing]) -> Reign {
  proved require are_true_standings(rivalry.whistles, standings)
  claim is_longest_reign(rivalry, result)

  var longest: Reign? = none, first: Size = 0
  for at, standing in standings {
    invariant first <= at and (first == at or is_unbroken(rivalry.whistles, first, at))
    invariant if at == rivalry.rounds.size {
      first == at
    } else {
      first == 0 or changes_leader(rivalry.whistles, first)
    }

    invariant at == rivalry.rounds.size or is_unbroken(rivalry.whistles, first, at + 1)
    invariant at == rivalry.rounds.size or standings[at].leader == standings[first].leader
    invariant if longest is some(best) {
      is_reign(rivalry, best) and outlasts_all(rivalry, best, first)
    } else {
      first == 0
    }

    end = at + 1
    if standings.get(end)?.leader == standing.leader { continue }

    last = min(end, rivalry.rounds.size - 1)
    length = rivalry.rounds[last].at - rivalry.rounds[first].at
    reign = Reign { rival: standing.leader, first, last, length, whistles: end - first }
    proof time_runs_on(rivalry.rounds)
    best = longest else reign
    longest = if (length, reign.whistles) > (best.length, best.whistles) { reign } else { best }
    first = end
  }

  longest else panic("somebody has led")
}

spec fn is_collapse(whistles: [Whistle], fall: Collapse) -> Bool {
  fall.first < fall.last < whistles.size
    and fall.peak == true_margin(whistles, fall.rival, fall.first)
    and fall.trough == true_margin(whistles, fall.rival, fall.last)
    and fall.peak > 0
    and fall.trough < fall.peak
}

// Going from a margin of `peak` to `trough` is no worse than this collapse, or is no collapse at
// all.
spec fn is_no_worse(peak: Int, trough: Int, worst: Collapse?) -> Bool {
  if peak <= 0 or trough >= peak { return true }
  fall = worst else return false
  (blown, most_blown) = (min(peak - trough, 2 * peak), min(fall.peak - fall.trough, 2 * fall.peak))
  blown < most_blown or (blown == most_blown and peak - trough <= fall.peak - fall.trough)
}

spec fn is_worst_collapse(whistles: [Whistle], rivals: Int, worst: Collapse?) -> Bool {
  (if worst is some(fall) { is_collapse(whistles, fall) })
    and every rival in 0..rivals { has_no_worse_fall(whistles, rival, worst) }
}

spec fn has_no_worse_fall(whistles: [Whistle], rival: Int, worst: Collapse?) -> Bool {
  every last in 0..whistles.size {
    every first in 0..=last {
      is_no_worse(true_margin(whistles, rival, first), true_margin(whistles, rival, last), worst)
    }
  }
}

// The best lead that a rival has had, the latest whistle that gave it to them, and their latest of
// all.
data Peak { margin: Int, whistle: Size, latest: Size }

// A rival's margin only rises when they score. So its peaks come at their own whistles, and its
// troughs just before them or at the end, and one pass finds them all however many rivals there
// are.
fn worst_collapse(rivalry: Rivalry, standings: [Standing]) -> Collapse? {
  proved require are_true_standings(rivalry.whistles, standings)
  claim is_worst_collapse(rivalry.whistles, rivalry.names.size, result)

  var scores = List.filled(rivalry.names.size, 0), peaks = Map<Rival, Peak>()
  var worst: Collapse? = none
  for i, whistle in rivalry.whistles {
    invariant if worst is some(fall) { is_collapse(rivalry.whistles, fall) }
    invariant every each, points in scores { points == true_score(rivalry.whistles[..i], each) }
    invariant every each in 0..rivalry.names.size {
      is_followed(rivalry.whistles, i, each, peaks.get(each), worst)
    }

    rival = whistle.rival
    spec (peaks_before, worst_before) = (peaks, worst)
    if peaks.get(rival) is some(peak) {
      worst = worse_of(
        worst,
        fall_from(proof_only(rivalry.whistles), peak, rival, scores[rival], standings[..i]),
      )
    }

    scores[rival] += whistle.points
    margin = standings[i].margin(rival, scores[rival])
    prove margin == true_margin(rivalry.whistles, rival, i)
    if margin >= (peaks.get(rival)?.margin else 1) {
      peaks[rival] = Peak { margin, whistle: i, latest: i }
    } else if edit peaks.get(rival) is some(peak) {
      peak.latest = i
    }

    proof follow_scorer(
      rivalry.whistles,
      i,
      peaks_before.get(rival),
      peaks.get(rival),
      worst_before,
      worst,
    )
    prove every other in 0..rivalry.names.size {
      if other != rival {
        is_followed(rivalry.whistles, i + 1, other, peaks.get(other), worst)
      }
    } by {
      follow_bystander(rivalry.whistles, i, other, peaks.get(other), worst_before, worst)
    }
  }

  for rival, peak in peaks {
    invariant every each in 0..rivalry.names.size {
      is_followed(rivalry.whistles, standings.size, each, peaks.get(each), worst)
    }

    invariant every each, best in peaks {
      _rest.has(each)
        or is_no_worse(best.margin, true_margin(rivalry.whistles, each, standings.size - 1), worst)
    }

    spec worst_before = worst
    worst = worse_of(
      worst,
      fall_from(proof_only(rivalry.whistles), peak, rival, scores[rival], standings),
    )
    prove every each in 0..rivalry.names.size {
      is_followed(rivalry.whistles, standings.size, each, peaks.get(each), worst)
    } by {
      still_followed(rivalry.whistles, standings.size, each, peaks.get(each), worst_before, worst)
    }
  }

  prove every rival in 0..rivalry.names.size {
    has_no_worse_fall(rivalry.whistles, rival, worst)
  } by {
    all_falls_weighed(rivalry.whistles, rival, peaks.get(rival), worst)
  }

  worst
}

// In a tie, the one that was found first stays.
fn worse_of(worst: Collapse?, fall: Collapse) -> Collapse? {
  proved require fall.peak > 0
    and if worst is some(known) { known.peak > 0 and known.trough < known.peak }
  claim result == worst or (result == fall and fall.trough < fall.peak)
  claim is_no_worse(fall.peak, fall.trough, result) and is_as_bad(result, worst)

  if fall.severity() > (worst?.severity() else (0, 0)) { fall } else { worst }
}

// The fall from a peak to the last of these standings.
fn fall_from(
  whistles: ProofOnly<[Whistle]>,
  peak: Peak,
  rival: Rival,
  score: Int,
  standings: [Standing],
) -> Collapse {
  proved require standings.size <= whistles.size and is_peak(whistles, standings.size, rival, peak)
  proved require every i, standing in standings { is_true_standing(whistles[..i + 1], standing) }
  proved require score == true_score(whistles[..standings.size], rival)
  claim result.peak == peak.margin
    and result.trough == true_margin(whistles, rival, standings.size - 1)
  claim if result.trough < result.peak { is_collapse(whistles, result) }

  trough = standings[standings.size - 1].margin(rival, score)

  // The best of the others' scores never drops, so a search finds when it got there.
  since_scoring = standings[peak.latest..]
  last = peak.latest + since_scoring.partition_point(each => each.margin(rival, score) > trough)
  prove last < standings.size and standings[last].margin(rival, score) <= trough
  proof nothing_drops(whistles, rival, last + 1, standings.size)
  Collapse { rival, first: peak.whistle, last, peak: peak.margin, trough }
}

// From this whistle to the end its scorer was alone in front, or level at the top in a dead heat.
// Just before it, they weren't.
spec fn is_decisive(whistles: [Whistle], decider: Decider) -> Bool {
  least = if decider.ending == :dead_heat { 0 } else { 1 }
  decider.whistle < whistles.size
    and decider.rival == whistles[decider.whistle].rival
    and (decider.ending == :wire_to_wire) == (decider.whistle == 0)
    and (decider.whistle == 0 or true_margin(whistles, decider.rival, decider.whistle - 1) < least)
    and every at in decider.whistle..whistles.size {
      margin = true_margin(whistles, decider.rival, at)
      if decider.ending == :dead_heat { margin == 0 } else { margin > 0 }
    }
}

// The whistle after which the winner was never caught, or the one that made the final tie.
fn decisive_whistle(whistles: [Whistle], standings: [Standing]) -> Decider {
  proved require are_true_standings(whistles, standings)
  claim is_decisive(whistles, result)

  end = standings[standings.size - 1]
  is_tied = end.top == end.second
  undecided = standings.find_last_where(standing => {
    standing.leader != end.leader or (standing.top == standing.second) != is_tied
  })

  before = undecided else return Decider { rival: end.leader, whistle: 0, ending: :wire_to_wire }
  prove before + 1 < whistles.size
  spec scorer = whistles[before + 1].rival
  prove if not is_tied { scorer == end.leader }
  prove if is_tied {
    true_score(whistles[..before + 2], scorer) == standings[before + 1].top
  }

  prove every at in before + 1..whistles.size {
    if is_tied { true_margin(whistles, scorer, at) == 0 }
  } by {
    a_tie_lasts(whistles, standings, before + 1, at)
  }

  ending: Ending = if is_tied { :dead_heat } else { :ahead_for_good }
  Decider { rival: whistles[before + 1].rival, whistle: before + 1, ending }
}
