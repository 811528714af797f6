// The curtain as plain facts: who owns each tile, which are chipped, and where it folds.
import ./lead { are_true_changes, change_count, changes_add_up, true_leader }
import ./rivalry { Rival, Rivalry, Whistle }
import ./shares
import ./timeline

// The claims below write out 48 and 12 on purpose. They're the numbers that README.md promises, so
// changing one of these constants has to break a proof.
pub const row_count = 48  // Two, three, four or six rivals who are level get equal bands.
pub const chip_life = 12  // A stolen tile keeps its chip for this many columns.

// What's left of a tile's old color. `age` is the number of columns since it was stolen.
pub data Chip { victim: Rival, age: Size }
pub data Stone { owner: Rival, chip: Chip? = none }

pub data Column {
  heard_before: Size,  // how many rounds had sounded by the column before
  heard: Size,         // how many rounds have sounded
  folds: Size,         // how many changes of leader there have been since the column before
  is_flipped: Bool,
  counts: List<Int>,    // each rival's number of tiles
  stones: List<Stone>,  // in the order of their owners
}

// The whistles that this column is the first to show.
pub fn Column.new_whistles(self, rivalry: Rivalry) -> [Whistle] {
  rivalry.whistles_in(@heard_before, @heard)
}

// Rows count up from the hem. Each fold turns the curtain over, and so reverses its bands.
pub fn Column.stone_in(self, row: Size) -> Stone {
  claim result == (if @is_flipped { @stones.reversed() } else { @stones })[row]

  @stones[if @is_flipped { @stones.size - 1 - row } else { row }]
}

spec fn tiles_of(stones: [Stone], rival: Int) -> Int { stones.count(stone => stone.owner == rival) }

spec fn holds(stones: [Stone], counts: [Int]) -> Bool {
  every rival, count in counts { tiles_of(stones, rival) == count }
}

// Each rival's tiles lie together, and the bands are in the order of the log.
spec fn is_banded(stones: [Stone]) -> Bool {
  every j in 0..stones.size {
    every i in 0..j { stones[i].owner <= stones[j].owner }
  }
}

spec fn is_fresh(stone: Stone) -> Bool { stone.chip is some(chip) and chip.age == 0 }

spec fn stolen_by(stones: [Stone], rival: Int) -> Int {
  stones.count(stone => is_fresh(stone) and stone.owner == rival)
}

spec fn stolen_from(stones: [Stone], rival: Int) -> Int {
  stones.count(stone => is_fresh(stone) and stone.chip?.victim == rival)
}

// Each tile that a rival gained has a fresh chip, and each that they lost leaves one in their
// color.
spec fn shows_thefts(stones: [Stone], before: [Int], after: [Int]) -> Bool {
  before.size == after.size and every rival in 0..after.size {
    stolen_by(stones, rival) == max(after[rival] - before[rival], 0)
      and stolen_from(stones, rival) == max(before[rival] - after[rival], 0)
  }
}

spec fn is_theft(thief: Int, victim: Int, before: [Int], after: [Int]) -> Bool {
  (after.get(thief) else 0) > (before.get(thief) else 0)
    and (after.get(victim) else 0) < (before.get(victim) else 0)
}

// If this stone in column `at` has a chip, then as many columns ago as its age says, its owner's
// band grew and its victim's shrank.
spec fn has_true_chip(stone: Stone, columns: [Column], at: Int) -> Bool {
  chip = stone.chip else return true
  stolen_at = at - chip.age
  chip.age < 12
    and 0 < stolen_at <= at < columns.size
    and is_theft(stone.owner, chip.victim, columns[stolen_at - 1].counts, columns[stolen_at].counts)
}

pub fn weave(rivalry: Rivalry, changes: [Bool]) -> List<Column> {
  proved require are_true_changes(rivalry, changes)
  claim result.size == timeline.column_count
  claim result[result.size - 1].heard == rivalry.rounds.size
  claim every i in 1..result.size { result[i - 1].heard <= result[i].heard }
  claim result[0].heard_before == 0
  claim every i in 1..result.size { result[i].heard_before == result[i - 1].heard }
  claim every column in result {
    shares.is_closest(rivalry.scores_after(column.heard), column.counts, row_count)
  }

  claim every column in result {
    column.counts == shares.divide(rivalry.scores_after(column.heard), row_count)
  }

  claim every column in result {
    holds(column.stones, column.counts) and column.stones.size == 48
  }

  claim every column in result { is_banded(column.stones) }

  claim every i in 1..result.size {
    shows_thefts(result[i].stones, result[i - 1].counts, result[i].counts)
  }

  claim every i, column in result {
    every stone in column.stones { has_true_chip(stone, result, i) }
  }

  // Every change of leader is a fold, just before the first column that shows it, and nothing else
  // is.
  claim result[0].heard == 1 and result[0].folds == 0
  claim every i in 1..result.size {
    result[i].folds
      == change_count(rivalry, result[i].heard) - change_count(rivalry, result[i - 1].heard)
  }

  claim every column in result {
    column.is_flipped == (change_count(rivalry, column.heard) % 2 == 1)
  }

  // Nobody comes into the lead unseen.
  claim every i in 1..result.size {
    result[i].folds > 0
      or true_leader(rivalry, result[i].heard) == true_leader(rivalry, result[i - 1].heard)
  }

  var columns = List<Column>()
  for heard in timeline.heard_by_column(rivalry.rounds, changes) {
    proof if columns.last() is some(previous) {
      changes_add_up(rivalry, changes, previous.heard, heard)
    }

    counts = shares.divide(rivalry.scores_after(heard), row_count)
    column = match columns.last() {
      some(previous) => next_column(previous, heard, counts, changes)
      none => Column {
        heard_before: 0,
        heard,
        folds: 0,
        is_flipped: false,
        counts,
        stones: fresh_stones(counts),
      }
    }

    columns.push(column)
  }

  columns
}

fn fresh_stones(counts: [Int]) -> List<Stone> {
  require every count in counts { count >= 0 }
  claim holds(result, counts) and result.size == counts.sum()
  claim is_banded(result) and every stone in result { stone.chip is none }

  var stones = List<Stone>()
  for owner, count in counts {
    invariant every stone in stones { stone.owner < owner and stone.chip is none }

    stones.grow_by(count, Stone { owner })
  }

  stones
}

// A chip is either from a theft in this column, or one that the column before had, a little older.
spec fn follows(stone: Stone, previous: Column, counts: [Int]) -> Bool {
  chip = stone.chip else return true
  if chip.age == 0 {
    return is_theft(stone.owner, chip.victim, previous.counts, counts)
  }

  chip.age < chip_life and any earlier in previous.stones {
    earlier.owner == stone.owner
      and earlier.chip is some(was)
      and was.victim == chip.victim
      and was.age == chip.age - 1
  }
}

fn next_column(previous: Column, heard: Size, counts: [Int], changes: [Bool]) -> Column {
  proved require holds(previous.stones, previous.counts) and is_banded(previous.stones)
  claim is_banded(result.stones) and shows_thefts(result.stones, previous.counts, counts)
  claim every stone in result.stones { follows(stone, previous, counts) }
  claim result.heard_before == previous.heard and result.heard == heard and result.counts == counts
  claim result.folds == changes[previous.heard..heard].count(changed => changed)
  claim result.is_flipped == (previous.is_flipped != (result.folds % 2 == 1))
  claim holds(result.stones, counts) and result.stones.size == previous.stones.size

  folds = changes[previous.heard..heard].count(changed => changed)
  var stones = previous.stones.map(stone => Stone { ..stone, chip: worn(stone.chip) })
  var held = copy previous.counts
  while held != counts {
    invariant holds(stones, held) and stones.size == previous.stones.size
    invariant is_banded(stones) and shows_thefts(stones, previous.counts, held)
    invariant every rival, count in held {
      rival >= counts.size
        or previous.counts[rival] <= count <= counts[rival]
        or counts[rival] <= count <= previous.counts[rival]
    }

    thief = first_above(counts, held) else panic("both columns have as many tiles")
    victim = first_above(held, counts) else panic("both columns have as many tiles")
    steal(edit stones, thief, victim)
    held[thief] += 1
    held[victim] -= 1
  }

  Column {
    heard_before: previous.heard,
    heard,
    folds,
    is_flipped: previous.is_flipped != (folds % 2 == 1),
    counts,
    stones,
  }
}

fn worn(chip: Chip?) -> Chip? {
  older = Chip { victim: (try chip).victim, age: (try chip).age + 1 }
  if older.age < chip_life { older } else { none }
}

fn first_above(counts: [Int], others: [Int]) -> Rival? {
  for rival, count in counts {
    if count > others[rival] { return rival }
  }

  none
}

// The tile leaves the victim's band on the side that faces the thief, and joins the thief's on the
// side that faces the victim. A band that lies between them shifts, but gets no chip.
fn steal(edit stones: List<Stone>, thief: Rival, victim: Rival) {
  proved require is_banded(stones) and stolen_by(stones, victim) == 0
  claim every rival: Int {
    stolen_by(stones, rival) == stolen_by(old stones, rival) + Int(rival == thief)
      and stolen_from(stones, rival) == stolen_from(old stones, rival) + Int(rival == victim)
  }

  claim every stone in stones {
    (old stones).has(stone) or stone == Stone { owner: thief, chip: Chip { victim, age: 0 } }
  }

  claim stones.size == old stones.size and is_banded(stones)
  claim every rival: Int {
    tiles_of(stones, rival) - tiles_of(old stones, rival)
      == (if rival == thief { 1 } else { 0 }) - (if rival == victim { 1 } else { 0 })
  }

  lost = if thief > victim {
    stones.find_last_where(stone => stone.owner == victim)
  } else {
    stones.find_where(stone => stone.owner == victim)
  }

  at = lost else panic("the victim has a tile to spare")
  prove not is_fresh(stones[at])
  _ = stones.remove(at)
  prove is_banded(stones)
  proof low_owners_come_first(stones, if thief < victim { thief + 1 } else { thief })
  proof count_same(
    stones,
    stone => stone.owner < thief or (stone.owner == thief and thief < victim),
    stone => stone.owner < (if thief < victim { thief + 1 } else { thief }),
  )
  place = stones.count(stone => stone.owner < thief or (stone.owner == thief and thief < victim))
  stones.insert(place, Stone { owner: thief, chip: Chip { victim, age: 0 } })
}

proof fn low_owners_come_first(stones: [Stone], limit: Int) {
  require is_banded(stones)
  claim every i, stone in stones {
    (stone.owner < limit) == (i < stones.count(other => other.owner < limit))
  }

  if stones.size > 0 { low_owners_come_first(stones[..stones.size - 1], limit) }
}
