// Lemmas for the claims in decider.stet.
part of decider

proof fn since_goes_on(rivalry: Rivalry, at: Int, rival: Int, before: Int, after: Int) {
  require 0 < at < rivalry.rounds.size, is_since(rivalry, at, rival, before)
  require after
    == if scores_in(rivalry, rival, at) and true_margin(rivalry, rival, at - 1) < 0 {
      at
    } else {
      before
    }

  claim is_since(rivalry, at + 1, rival, after)

  nothing_drops(rivalry, rival, at, at + 1)
}

// Nobody reaches the top without scoring.
proof fn scores_to_arrive(rivalry: Rivalry, rival: Int, at: Int) {
  require 0 <= at < rivalry.rounds.size, true_margin(rivalry, rival, at) >= 0
  require at == 0 or true_margin(rivalry, rival, at - 1) < true_margin(rivalry, rival, at)
  claim scores_in(rivalry, rival, at)

  nothing_drops(rivalry, rival, at, at + 1)
}

// A rival who stays at the top and doesn't end as the leader was never passed, so never led.
proof fn level_from(rivalry: Rivalry, leads: [Lead], rival: Size, from: Int) {
  require are_true_leads(rivalry, leads), 0 <= from < leads.size
  require rival != leads[leads.size - 1].leader
  require every at in from..leads.size { true_margin(rivalry, rival, at) >= 0 }
  claim leads[from].leader != rival and stays_level(rivalry, rival, from)
  decreases leads.size - from

  if from + 1 < leads.size { level_from(rivalry, leads, rival, from + 1) }
}
