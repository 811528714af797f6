// Gives each round a column. Time is elastic: it stretches where it must to keep things readable.
import ./rivalry { Round }

pub const column_count = 176
const opening_columns = 2   // These show the first round alone, so a seam never falls on the edge.
const closing_columns = 10  // These leave room for the last ripple, and show the final score.

// A seam gets from 3 to 5 columns to itself while there's room. After that, neighbors share one.
const most_fold_columns = 108
pub const most_single_seams = most_fold_columns / 3
const crowded_fold_columns = 36
const shared_seam_spacing = 8

// Returns how many rounds have sounded by each column.
pub fn heard_by_column(rounds: [Round], changes: [Bool]) -> List<Size> {
  require rounds.size > 0, changes.size == rounds.size
  claim result.size == column_count and result[column_count - 1] == rounds.size
  claim result[0] == 1
  claim every heard in result { 1 <= heard <= rounds.size }
  claim every column in 1..column_count { result[column - 1] <= result[column] }

  var places = spread_out(rounds, changes)
  if changes.count(changed => changed) > most_single_seams { share_seams(edit places, changes) }

  var counts: List<Size> = [1], heard: Size = 1
  for column in 1..column_count - 1 {
    invariant counts.size == column and counts[0] == 1 and 1 <= heard <= rounds.size
    invariant every count in counts { 1 <= count <= heard }

    while heard < rounds.size and places[heard] <= column { heard += 1 }

    counts.push(heard)
  }

  counts.push(rounds.size)
  counts
}

// Some columns are set aside to follow the changes of leader. Two thirds of the others go by the
// clock, and a third by the count of rounds, which parts those that came at the same time.
fn spread_out(rounds: [Round], changes: [Bool]) -> List<Int> {
  change_count = changes.count(changed => changed)
  fold_columns = if change_count > most_single_seams {
    crowded_fold_columns
  } else {
    change_count * min(5, most_fold_columns / max(change_count, 1))
  }

  free_columns = F64(column_count - opening_columns - closing_columns - fold_columns)
  span = (rounds[rounds.size - 1].at - rounds[0].at).float_seconds()
  var places: List<Int> = [0], folded = 0
  for i in 1..rounds.size {
    by_count = F64(i) / F64(rounds.size - 1)
    by_clock = if span > 0 {
      (rounds[i].at - rounds[0].at).float_seconds() / span
    } else {
      by_count
    }

    along = (free_columns * (2 * by_clock + by_count) / 3).to_int() else panic("it's a column")
    places.push(opening_columns + along + fold_columns * folded / max(change_count, 1))
    if changes[i] { folded += 1 }
  }

  places
}

// Pulls a change of leader that's too near the last seam back into that seam's column, along with
// the rounds between them.
fn share_seams(edit places: [Int], changes: [Bool]) {
  var latest: Size? = none
  for i, changed in changes {
    if not changed { continue }
    if latest is some(previous) and places[i] < places[previous] + shared_seam_spacing {
      for between in previous + 1..=i { places[between] = places[previous] }
    }

    latest = i
  }
}

// Returns the first column that shows a round.
pub fn column_of(heard: [Size], round: Size) -> Size {
  heard.partition_point(count => count <= round)
}
