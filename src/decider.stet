// Finds the decisive whistle.
part proofs/decider

import ./lead { Lead, are_true_leads, nothing_drops, scores_in, true_leader, true_margin }
import ./rivalry { Rival, Rivalry, add_points, true_score }

pub type Ending = wire_to_wire | ahead_for_good | dead_heat
pub data Decider { rival: Rival, round: Size, ending: Ending }

// From round `from` to the end, this rival was level at the top.
spec fn stays_level(rivalry: Rivalry, rival: Int, from: Int) -> Bool {
  every at in from..rivalry.rounds.size { true_margin(rivalry, rival, at) == 0 }
}

// Apart from the final leader, nobody stayed level from an earlier round, or from the same one and
// appears earlier in the log.
spec fn drew_level_first(rivalry: Rivalry, rival: Int, round: Int) -> Bool {
  leader = true_leader(rivalry, rivalry.rounds.size)
  rival != leader and every other in 0..rivalry.names.size, from in 0..rivalry.rounds.size {
    if other != leader and stays_level(rivalry, other, from) {
      round < from or (round == from and rival <= other)
    }
  }
}

// The rival scored in this round, and from then to the end was alone in front, or level at the top
// in a dead heat. Just before it, they weren't.
pub spec fn is_decisive(rivalry: Rivalry, decider: Decider) -> Bool {
  (rival, round) = (decider.rival, decider.round)
  least = if decider.ending == :dead_heat { 0 } else { 1 }
  round < rivalry.rounds.size
    and true_score(rivalry.played(round), rival) < true_score(rivalry.played(round + 1), rival)
    and (round == 0 or true_margin(rivalry, rival, round - 1) < least)
    and if decider.ending == :dead_heat {
      stays_level(rivalry, rival, round) and drew_level_first(rivalry, rival, round)
    } else {
      (decider.ending == :wire_to_wire) == (round == 0)
        and every at in round..rivalry.rounds.size { true_margin(rivalry, rival, at) > 0 }
    }
}

// The round after which the winner was never caught, or the one that made the final tie.
pub fn decisive_whistle(rivalry: Rivalry, leads: [Lead]) -> Decider {
  proved require are_true_leads(rivalry, leads)
  claim is_decisive(rivalry, result)

  end = leads[leads.size - 1]
  if end.top == end.second { return first_to_draw_level(rivalry, leads) }

  undecided =
    leads.find_last_where(lead => { lead.leader != end.leader or lead.top == lead.second })

  round = undecided.map(before => before + 1) else 0
  prove every at in round..leads.size { true_margin(rivalry, end.leader, at) > 0 }
  proof scores_to_arrive(rivalry, end.leader, round)
  Decider {
    rival: end.leader,
    round,
    ending: if round == 0 { :wire_to_wire } else { :ahead_for_good },
  }
}

// A tie can last while those who share it come and go. But a winner has been at the top ever since
// the last round that they began behind, and they scored in that one.
fn first_to_draw_level(rivalry: Rivalry, leads: [Lead]) -> Decider {
  proved require are_true_leads(rivalry, leads)
  claim is_decisive(rivalry, result)

  since = rounds_begun_behind(rivalry, leads)
  end = leads[leads.size - 1]
  scores = rivalry.final_scores()
  var first: Rival? = none
  for rival, score in scores {
    invariant if first is some(known) {
      known < rival and known != end.leader and scores[known] >= end.top
    }

    invariant every other in 0..rival {
      if other != end.leader and scores[other] >= end.top {
        first is some(known)
          and (since[known] < since[other] or (since[known] == since[other] and known <= other))
      }
    }

    if rival == end.leader or score < end.top { continue }
    if first is some(known) and since[known] <= since[rival] { continue }
    first = rival
  }

  rival = first else panic("a dead heat has two winners")
  proof level_from(rivalry, leads, rival, since[rival])
  proof scores_to_arrive(rivalry, rival, since[rival])
  Decider { rival, round: since[rival], ending: :dead_heat }
}

// The rival was behind just before round `from`. If they're at the top after `done` rounds, they
// have been since that one.
spec fn is_since(rivalry: Rivalry, done: Int, rival: Int, from: Int) -> Bool {
  0 <= from < done
    and (from == 0 or true_margin(rivalry, rival, from - 1) < 0)
    and if true_margin(rivalry, rival, done - 1) >= 0 {
      every at in from..done { true_margin(rivalry, rival, at) >= 0 }
    }
}

// For each rival, the last round that they began behind the leader and scored in, or else the first
// round.
fn rounds_begun_behind(rivalry: Rivalry, leads: [Lead]) -> List<Size> {
  proved require are_true_leads(rivalry, leads)
  claim result.size == rivalry.names.size
  claim every rival, round in result { is_since(rivalry, leads.size, rival, round) }

  var scores = List.filled(rivalry.names.size, 0), since = List.filled(rivalry.names.size, Size(0))
  for round in 1..leads.size {
    invariant rivalry.has_scores(round - 1, scores)
    invariant every rival, from in since { is_since(rivalry, round, rival, from) }

    add_points(edit scores, rivalry.whistles_in(round - 1, round))
    spec before = since
    whistles = rivalry.whistles_in(round, round + 1)
    for done, whistle in whistles {
      invariant every rival, from in since {
        from
          == if true_score(whistles[..done], rival) > 0 and scores[rival] < leads[round - 1].top {
            round
          } else {
            before[rival]
          }
      }

      if scores[whistle.rival] < leads[round - 1].top { since[whistle.rival] = round }
    }

    prove every rival, from in since { is_since(rivalry, round + 1, rival, from) } by {
      since_goes_on(rivalry, round, rival, before[rival], from)
    }
  }

  since
}
