// Works out from the log alone what a poster has to show. It's slow and plain on purpose, and
// shares no arithmetic with the program.
import ./rivalry { Rivalry }
import ./timeline

// The scores after this many rounds.
pub fn scores_at(rivalry: Rivalry, heard: Int) -> List<Int> {
  var scores = List.filled(rivalry.names.size, 0)
  end = if heard == 0 { 0 } else { rivalry.rounds[heard - 1].end }
  for whistle in rivalry.whistles[..end] { scores[whistle.rival] += whistle.points }
  scores
}

// How far a rival was ahead of the best of the others after a round.
pub fn margin_after(rivalry: Rivalry, rival: Size, round: Size) -> Int {
  var scores = scores_at(rivalry, round + 1)
  own = scores.remove(rival)
  own - (scores.max() else 0)
}

// Each rival gets the whole part of their share, and the rest go to the largest remainders.
fn tiles_for(scores: [Int]) -> List<Int> {
  total = scores.sum()
  var tiles = scores.map(score => score * 48 / total)
  by_remainder =
    List.filled_by(scores.size, rival => rival).sorted_by(rival => -(scores[rival] * 48 % total))
  for rival in by_remainder[..48 - tiles.sum()] { tiles[rival] += 1 }
  tiles
}

// Who leads after each round.
pub fn leaders_of(rivalry: Rivalry) -> List<Int> {
  var scores = List.filled(rivalry.names.size, 0), leaders = List<Int>(), start = 0
  for round in rivalry.rounds {
    for whistle in rivalry.whistles[start..round.end] { scores[whistle.rival] += whistle.points }
    start = round.end
    top = scores.max() else panic("there's a rival")
    if leaders.last() is some(leader) and scores[leader] == top {
      leaders.push(leader)
    } else {
      leaders.push(scores.find(top) else panic("somebody has it"))
    }
  }

  leaders
}

// Whether the leader was passed in each round.
fn passes_of(rivalry: Rivalry) -> List<Bool> {
  leaders = leaders_of(rivalry)
  List.filled_by(leaders.size, i => leaders[i] != leaders[max(i - 1, 0)])
}

// A column is the first to show the rounds in `first..heard`, of which `passes` changed the
// leader. `owners` runs from the hem to the top.
pub data Ruling { first: Int, heard: Int, passes: Int, tiles: List<Int>, owners: List<Int> }

// How time is spaced is the program's choice, so that's the one thing that the referee asks it.
pub fn rulings_of(rivalry: Rivalry) -> List<Ruling> {
  passes = passes_of(rivalry)
  var rulings = List<Ruling>()
  for heard in timeline.heard_by_column(rivalry.rounds, passes) {
    first = rulings.last()?.heard else 0
    tiles = tiles_for(scores_at(rivalry, heard))
    var owners = List<Int>()
    for rival, count in tiles { owners.grow_by(count, rival) }
    if passes[..heard].count(passed => passed) % 2 == 1 { owners.reverse() }
    rulings.push(Ruling {
      first,
      heard,
      passes: passes[first..heard].count(passed => passed),
      tiles,
      owners,
    })
  }

  rulings
}

expect tiles_for([3, 1, 0, 3]) == [21, 7, 0, 20]
