// Works out from the log alone what a poster has to show. It's slow and plain on purpose, and
// shares no arithmetic with the program.
import ./rivalry { Rivalry }
import ./timeline

pub fn scores_at(rivalry: Rivalry, heard: Int) -> List<Int> {
  var scores = List.filled(rivalry.names.size, 0)
  for whistle in rivalry.whistles[..heard] { scores[whistle.rival] += whistle.points }
  scores
}

// Each rival gets the whole part of their share, and the rest go to the largest remainders.
fn tiles_for(scores: [Int]) -> List<Int> {
  total = scores.sum()
  var tiles = scores.map(score => score * 48 / total)
  by_remainder =
    List.filled_by(scores.size, rival => rival).sorted_by(rival => -(scores[rival] * 48 % total))
  for rival in by_remainder[..48 - tiles.sum()] { tiles[rival] += 1 }
  tiles
}

// Whether each whistle passed the leader.
fn passes_of(rivalry: Rivalry) -> List<Bool> {
  var scores = List.filled(rivalry.names.size, 0), leader = rivalry.whistles[0].rival
  var passes = List<Bool>()
  for whistle in rivalry.whistles {
    scores[whistle.rival] += whistle.points
    passes.push(scores[whistle.rival] > scores[leader])
    if scores[whistle.rival] > scores[leader] { leader = whistle.rival }
  }

  passes
}

// A column is the first to show the whistles in `first..heard`, of which `passes` changed the
// leader. `owners` runs from the hem to the top.
pub data Ruling { first: Int, heard: Int, passes: Int, tiles: List<Int>, owners: List<Int> }

// How time is spaced is the program's choice, so that's the one thing that the referee asks it.
pub fn rulings_of(rivalry: Rivalry) -> List<Ruling> {
  passes = passes_of(rivalry)
  var rulings = List<Ruling>()
  for heard in timeline.heard_by_column(rivalry.rounds, passes) {
    first = rulings.last()?.heard else 0
    tiles = tiles_for(scores_at(rivalry, heard))
    var owners = List<Int>()
    for rival, count in tiles { owners.grow_by(count, rival) }
    if passes[..heard].count(passed => passed) % 2 == 1 { owners.reverse() }
    rulings.push(Ruling {
      first,
      heard,
      passes: passes[first..heard].count(passed => passed),
      tiles,
      owners,
    })
  }

  rulings
}

expect tiles_for([3, 1, 0, 3]) == [21, 7, 0, 20]
