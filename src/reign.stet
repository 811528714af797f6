// Finds the longest reign.
part proofs/reign

import ./lead { Lead, are_true_leads, changes_leader, true_leader }
import ./rivalry { Rival, Rivalry, Round }

// `first` and `last` are positions in the list of rounds. A reign lasts from the round that took
// the lead until the one that took it away, or the end of the log.
pub data Reign { rival: Rival, first: Size, last: Size, length: Duration, rounds: Size }

// Nobody took the lead after round `first` and before round `end`.
spec fn is_unbroken(rivalry: Rivalry, first: Int, end: Int) -> Bool {
  0 <= first < end <= rivalry.rounds.size
    and every at in first + 1..end { not changes_leader(rivalry, at) }
}

spec fn is_reign(rivalry: Rivalry, reign: Reign) -> Bool {
  end = reign.first + reign.rounds
  is_unbroken(rivalry, reign.first, end)
    and reign.rival == true_leader(rivalry, reign.first + 1)
    and (reign.first == 0 or changes_leader(rivalry, reign.first))
    and (if end == rivalry.rounds.size {
      reign.last == end - 1
    } else {
      reign.last == end and changes_leader(rivalry, end)
    })
    and reign.length == rivalry.rounds[reign.last].at - rivalry.rounds[reign.first].at
}

// No spell in the lead that ended by round `until` was longer than this reign.
spec fn outlasts_all(rivalry: Rivalry, reign: Reign, until: Int) -> Bool {
  every end in 1..=until {
    every first in 0..end {
      if is_unbroken(rivalry, first, end) {
        length = rivalry.rounds[min(end, rivalry.rounds.size - 1)].at - rivalry.rounds[first].at
        length < reign.length or (length == reign.length and end - first <= reign.rounds)
      }
    }
  }
}

pub spec fn is_longest_reign(rivalry: Rivalry, reign: Reign) -> Bool {
  is_reign(rivalry, reign) and outlasts_all(rivalry, reign, rivalry.rounds.size)
}

// Longest in time, and then in rounds, which settles a log whose events all have one date.
pub fn longest_reign(rivalry: Rivalry, leads: [Lead]) -> Reign {
  proved require are_true_leads(rivalry, leads)
  claim is_longest_reign(rivalry, result)

  var longest: Reign? = none, first: Size = 0
  for at, lead in leads {
    invariant if at == rivalry.rounds.size {
      first == at
    } else {
      first == 0 or changes_leader(rivalry, first)
    }

    invariant at == rivalry.rounds.size or is_unbroken(rivalry, first, at + 1)
    invariant at == rivalry.rounds.size or leads[at].leader == leads[first].leader
    invariant if longest is some(best) {
      is_reign(rivalry, best) and outlasts_all(rivalry, best, first)
    } else {
      first == 0
    }

    end = at + 1
    if leads.get(end)?.leader == lead.leader { continue }

    last = min(end, rivalry.rounds.size - 1)
    length = rivalry.rounds[last].at - rivalry.rounds[first].at
    reign = Reign { rival: lead.leader, first, last, length, rounds: end - first }
    proof time_runs_on(rivalry.rounds)
    best = longest else reign
    longest = if (length, reign.rounds) > (best.length, best.rounds) { reign } else { best }
    first = end
  }

  longest else panic("somebody has led")
}
