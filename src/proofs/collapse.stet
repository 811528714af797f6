// Lemmas for the claims in collapse.stet.
part of collapse

proof fn still_followed(
  rivalry: Rivalry,
  done: Int,
  rival: Int,
  peak: Peak?,
  earlier: Collapse?,
  worst: Collapse?,
) {
  require is_followed(rivalry, done, rival, peak, earlier), is_as_bad(worst, earlier)
  claim is_followed(rivalry, done, rival, peak, worst)
}

proof fn follow_round(
  rivalry: Rivalry,
  at: Int,
  rival: Int,
  before: Peak?,
  after: Peak?,
  earlier: Collapse?,
  worst: Collapse?,
) {
  require 0 <= at < rivalry.rounds.size
  require is_followed(rivalry, at, rival, before, earlier), is_as_bad(worst, earlier)
  require if scores_in(rivalry, rival, at) {
    is_noted(before, after, at, true_margin(rivalry, rival, at))
      and if before is some(peak) {
        is_no_worse(peak.margin, true_margin(rivalry, rival, at - 1), worst)
      }
  } else {
    after == before
  }

  claim is_followed(rivalry, at + 1, rival, after, worst)

  still_followed(rivalry, at, rival, before, earlier, worst)
  nothing_drops(rivalry, rival, at, at + 1)
}

proof fn all_falls_weighed(rivalry: Rivalry, rival: Int, peak: Peak?, worst: Collapse?) {
  require is_followed(rivalry, rivalry.rounds.size, rival, peak, worst)
  require if peak is some(best) {
    is_no_worse(best.margin, true_margin(rivalry, rival, rivalry.rounds.size - 1), worst)
  }

  claim has_no_worse_fall(rivalry, rival, worst)
}
