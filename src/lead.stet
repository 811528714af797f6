// Follows the lead through a rivalry, round by round.
part proofs/lead

import ./rivalry { Rival, Rivalry, Whistle, true_score }

// Who leads after a round, and by how much. `second` is the best score apart from the leader's.
pub data Lead { leader: Rival, top: Int, second: Int }

// How far a rival with this score is ahead of the best of the others. It's negative if they trail.
pub fn Lead.margin(self, rival: Rival, score: Int) -> Int {
  score - (if rival == @leader { @second } else { @top })
}

// Of the first `rivals` to appear in the log, the first who has the best score among them.
spec fn first_at_top(whistles: [Whistle], rivals: Int) -> Int {
  claim 0 <= result < max(rivals, 1)
  claim every other in 0..rivals { true_score(whistles, other) <= true_score(whistles, result) }
  claim every other in 0..result { true_score(whistles, other) < true_score(whistles, result) }

  if rivals <= 1 { return 0 }
  earlier = first_at_top(whistles, rivals - 1)
  if true_score(whistles, rivals - 1) > true_score(whistles, earlier) {
    rivals - 1
  } else {
    earlier
  }
}

// Who leads after `count` rounds. After the first, and whenever the leader is passed, it's the
// first of those with the top score. It's -1 if nobody has scored.
pub spec fn true_leader(rivalry: Rivalry, count: Int) -> Int {
  if count <= 0 { return -1 }
  whistles = rivalry.played(count)
  (earlier, front) = (true_leader(rivalry, count - 1), first_at_top(whistles, rivalry.names.size))
  if count == 1 or true_score(whistles, front) > true_score(whistles, earlier) {
    front
  } else {
    earlier
  }
}

// The first round only starts the race.
pub spec fn changes_leader(rivalry: Rivalry, at: Int) -> Bool {
  0 < at < rivalry.rounds.size and true_leader(rivalry, at + 1) != true_leader(rivalry, at)
}

pub spec fn are_true_changes(rivalry: Rivalry, changes: [Bool]) -> Bool {
  changes.size == rivalry.rounds.size
    and every at, changed in changes { changed == changes_leader(rivalry, at) }
}

// How often the leader changed in the first `count` rounds.
pub spec fn change_count(rivalry: Rivalry, count: Int) -> Int {
  claim result >= 0

  if count <= 0 { return 0 }
  change_count(rivalry, count - 1) + Int(changes_leader(rivalry, count - 1))
}

// The best score of anybody but this rival.
pub spec fn best_of_others(whistles: [Whistle], rival: Int) -> Int {
  claim result >= 0
  claim every other: Size { other == rival or true_score(whistles, other) <= result }
  claim result == 0 or any whistle in whistles {
    whistle.rival != rival and true_score(whistles, whistle.rival) == result
  }

  last = whistles.last() else return 0
  earlier = best_of_others(whistles[..whistles.size - 1], rival)
  if last.rival == rival { earlier } else { max(earlier, true_score(whistles, last.rival)) }
}

// How far a rival was ahead of everybody else, just after round `at`.
pub spec fn true_margin(rivalry: Rivalry, rival: Int, at: Int) -> Int {
  if at < 0 or at >= rivalry.rounds.size { return 0 }
  true_score(rivalry.played(at + 1), rival) - best_of_others(rivalry.played(at + 1), rival)
}

pub spec fn scores_in(rivalry: Rivalry, rival: Int, at: Int) -> Bool {
  true_score(rivalry.played(at + 1), rival) > true_score(rivalry.played(at), rival)
}

pub spec fn is_true_lead(whistles: [Whistle], lead: Lead) -> Bool {
  lead.top == true_score(whistles, lead.leader)
    and lead.second <= lead.top
    and lead.second == best_of_others(whistles, lead.leader)
    and every rival: Size {
      rival == lead.leader or best_of_others(whistles, rival) == lead.top
    }
}

pub spec fn are_true_leads(rivalry: Rivalry, leads: [Lead]) -> Bool {
  leads.size == rivalry.rounds.size and every i, lead in leads {
    lead.leader == true_leader(rivalry, i + 1) and is_true_lead(rivalry.played(i + 1), lead)
  }
}

// Returns the lead as it stood after each round.
pub fn leads_of(rivalry: Rivalry) -> List<Lead> {
  claim result.size == rivalry.rounds.size
  claim are_true_leads(rivalry, result)
  claim every i, lead in result { is_ahead(rivalry.played(i + 1), lead.leader) }
  claim every i in 1..result.size {
    kept_or_passed(rivalry.played(i + 1), result[i - 1].leader, result[i].leader)
  }

  var scores = List.filled(rivalry.names.size, 0), leads = List<Lead>()
  var front = Lead { leader: 0, top: 0, second: 0 }
  for round in 0..rivalry.rounds.size {
    invariant leads.size == round and rivalry.has_scores(round, scores)
    invariant is_front(rivalry.played(round), front) and front.leader < rivalry.names.size
    invariant every i, lead in leads {
      lead.leader == true_leader(rivalry, i + 1) and is_true_lead(rivalry.played(i + 1), lead)
    }

    spec before = rivalry.played(round)
    whistles = rivalry.whistles_in(round, round + 1)
    for done, whistle in whistles {
      invariant is_front(before + whistles[..done], front) and front.leader < rivalry.names.size
      invariant every rival, points in scores {
        points == true_score(before + whistles[..done], rival)
      }

      scores[whistle.rival] += whistle.points
      front = front_with(front, whistle.rival, scores[whistle.rival])
    }

    prove front.leader == first_at_top(rivalry.played(round + 1), rivalry.names.size)
    leader = leads.last()?.leader else front.leader
    leads.push(if scores[leader] == front.top { Lead { ..front, leader } } else { front })
  }

  leads
}

spec fn is_front(whistles: [Whistle], front: Lead) -> Bool {
  is_true_lead(whistles, front)
    and every rival in 0..front.leader { true_score(whistles, rival) < front.top }
}

// The top of the table once a rival's score has risen to this. Its leader is just the first to
// appear of those with the top score, whoever led before.
fn front_with(front: Lead, rival: Rival, score: Int) -> Lead {
  if rival == front.leader {
    Lead { ..front, top: score }
  } else if score > front.top or (score == front.top and rival < front.leader) {
    Lead { leader: rival, top: score, second: front.top }
  } else {
    Lead { ..front, second: max(front.second, score) }
  }
}

spec fn is_ahead(whistles: [Whistle], leader: Int) -> Bool {
  every other: Size { true_score(whistles, other) <= true_score(whistles, leader) }
}

// Drawing level isn't enough to take the lead.
spec fn kept_or_passed(whistles: [Whistle], before: Int, after: Int) -> Bool {
  after == before or true_score(whistles, after) > true_score(whistles, before)
}

// Returns whether each round changed the leader. The first one only starts the race.
pub fn lead_changes(leads: [Lead]) -> List<Bool> {
  List.filled_by(leads.size, i => i > 0 and leads[i].leader != leads[i - 1].leader)
}
