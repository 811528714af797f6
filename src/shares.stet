// Divides a column's tiles among the rivals.

// How far a rival is below their exact share, in tiles, times the total score to keep it whole.
spec fn shortfall(scores: [Int], counts: [Int], tiles: Int, rival: Int) -> Int {
  (scores.get(rival) else 0) * tiles - (counts.get(rival) else 0) * scores.sum()
}

// All the tiles are given out, and moving one from a rival to another wouldn't bring the two of
// them any closer to their exact shares.
pub spec fn is_closest(scores: [Int], counts: [Int], tiles: Int) -> Bool {
  counts.size == scores.size
    and counts.sum() == tiles
    and (every count in counts { count >= 0 })
    and every giver in 0..scores.size {
      every taker in 0..scores.size {
        counts[giver] == 0
          or shortfall(scores, counts, tiles, taker) - shortfall(scores, counts, tiles, giver)
            <= scores.sum()
      }
    }
}

// Gives each tile in turn to whoever is furthest below their share. In a tie, that's the rival who
// came first in the log.
pub fn divide(scores: [Int], tiles: u16) -> List<Int> {
  require every score in scores { score >= 0 }
  require scores.sum() > 0
  claim is_closest(scores, result, tiles)

  // Nobody has a whole tile too many, so a rival with no points has no tiles.
  claim every rival, count in result { (count - 1) * scores.sum() < scores[rival] * tiles }

  // Nobody is a whole tile short, and a higher score never gets a narrower band.
  claim every rival, count in result { (count + 1) * scores.sum() > scores[rival] * tiles }
  claim every high, score in scores {
    every low, other in scores {
      if score > other { result[high] >= result[low] }
    }
  }

  // A tile that two rivals deserve equally goes to the one who came first.
  claim every later, count in result {
    every earlier in 0..later {
      count == 0
        or shortfall(scores, result, tiles, earlier) - shortfall(scores, result, tiles, later)
          < scores.sum()
    }
  }

  total = i128(scores.sum())
  var counts = List.filled(scores.size, 0)
  var owed = scores.map(score => i128(score) * i128(tiles))
  for given in 0..Int(tiles) {
    invariant counts.sum() == given and owed.sum() == (tiles - given) * total
    invariant every rival, count in counts {
      count >= 0 and owed[rival] == shortfall(scores, counts, tiles, rival) and owed[rival] > -total
    }

    invariant every giver, count in counts {
      every amount in owed { count == 0 or amount - owed[giver] <= total }
    }

    neediest = owed.find_max_by(amount => amount) else panic("somebody has scored")
    counts[neediest] += 1
    owed[neediest] -= total
  }

  counts
}
