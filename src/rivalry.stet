// Who scored and when. Everything on the poster is worked out from a Rivalry.

pub type Rival = Size  // A position in the rivalry's list of names.
pub type Points = Int where it >= 1

pub data Whistle { rival: Rival, points: Points }

// Whistles that are judged together. `at` puts them in order, and `clock` is what the scorer's own
// clock read. `end` is how many whistles have sounded once the round is over.
pub data Round { at: Moment, clock: Moment, end: Size }

// Which whistles make a round, and what the poster calls one.
pub table Grouping | unit: Str {
  singly           | "whistle"
  by_row           | "round"
  by_instant       | "round"
}

pub data Rivalry {
  names: List<Text>,
  whistles: List<Whistle>,
  rounds: List<Round>,
  grouping: Grouping,
}
  where rounds.size > 0
    and rounds[rounds.size - 1].end == whistles.size
    and (every whistle in whistles { whistle.rival < names.size })
    and (every round in rounds { 0 < round.end <= whistles.size })
    and (every i in 1..rounds.size { rounds[i - 1].end < rounds[i].end })
    and (every i in 1..rounds.size { rounds[i - 1].at <= rounds[i].at })

// A whistle as it was logged, in the row that begins on `line`.
pub data Event { at: Moment, clock: Moment, line: Size, whistle: Whistle }

fn Grouping.joins(self, earlier: Event, later: Event) -> Bool {
  match self {
    :singly => false
    :by_row => earlier.line == later.line
    :by_instant => earlier.at == later.at
  }
}

// Events at the same time stay in the order of the log, and a round is dated by its first. Its
// whistles are then put in the order of their rivals, so that no tie turns on who was written
// first.
pub fn Rivalry.of(take names: List<Text>, take events: List<Event>, grouping: Grouping) -> Rivalry {
  events.sort_by(event => event.at)
  var whistles = events.map(event => event.whistle), rounds = List<Round>(), first: Size = 0
  for end in 1..=events.size {
    if end < events.size and grouping.joins(events[first], events[end]) { continue }
    whistles[first..end].sort_by(whistle => whistle.rival)
    rounds.push(Round { at: events[first].at, clock: events[first].clock, end })
    first = end
  }

  Rivalry { names, whistles, rounds, grouping }
}

// How many whistles sounded in the first `count` rounds.
fn Rivalry.whistle_count(self, count: Size) -> Size {
  if count == 0 { 0 } else { @rounds[count - 1].end }
}

// The whistles of the rounds in `from..to`.
pub fn Rivalry.whistles_in(self, from: Size, to: Size) -> [Whistle] {
  claim @played(to) == @played(from) + result
  claim every rival: Int {
    true_score(@played(to), rival) == true_score(@played(from), rival) + true_score(result, rival)
  }

  @whistles[@whistle_count(from)..@whistle_count(to)]
}

// The whistles of the first `count` rounds. No claim looks at part of a round.
pub spec fn Rivalry.played(self, count: Int) -> [Whistle] {
  @whistles[..if count <= 0 { 0 } else { @rounds[min(count, @rounds.size) - 1].end }]
}

// What a rival scored in these whistles. The claims about scores all go back to this.
pub spec fn true_score(whistles: [Whistle], rival: Int) -> Int {
  claim result >= 0

  whistles.sum(whistle => if whistle.rival == rival { whistle.points } else { 0 })
}

// These are the rivals' scores after `count` rounds.
pub spec fn Rivalry.has_scores(self, count: Int, scores: [Int]) -> Bool {
  scores.size == @names.size
    and every rival, score in scores { score == true_score(@played(count), rival) }
}

// Returns each rival's score once the first `count` rounds are over.
pub fn Rivalry.scores_after(self, count: Size) -> List<Int> {
  require count <= @rounds.size
  claim result.size == @names.size
  claim every rival, score in result { score == true_score(@played(count), rival) }
  claim every score in result { score >= 0 }

  var scores = List.filled(@names.size, 0)
  add_points(edit scores, @whistles_in(0, count))
  scores
}

pub fn add_points(edit scores: [Int], whistles: [Whistle]) {
  claim every rival, score in scores { score == (old scores)[rival] + true_score(whistles, rival) }

  for whistle in whistles { scores[whistle.rival] += whistle.points }
}

pub fn Rivalry.final_scores(self) -> List<Int> { @scores_after(@rounds.size) }
