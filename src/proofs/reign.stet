// Lemmas for the claims in reign.stet.
part of reign

proof fn time_runs_on(rounds: [Round]) {
  require every i in 1..rounds.size { rounds[i - 1].at <= rounds[i].at }
  claim every j in 0..rounds.size {
    every i in 0..=j { rounds[i].at <= rounds[j].at }
  }

  if rounds.size > 0 { time_runs_on(rounds[..rounds.size - 1]) }
}
