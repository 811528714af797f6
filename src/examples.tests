// Makes rivalries for tests.
import random
import ./logbook { ReadOptions, read_log }
import ./rivalry { Event, Grouping, Points, Rivalry, Whistle }

// A generated event. It has few choices, so that ties and changes of leader are common.
pub data Turn { rival: Seat, points: Few, days_later: Gap }
pub type Seat = Int where 0 <= it <= 3
pub type Few = Int where 1 <= it <= 3
pub type Gap = Int where 0 <= it <= 40
pub type Turns = List<Turn> where it.size > 0

fn event_of(at: Moment, line: Size, rival: Size, points: Points) -> Event {
  Event { at, clock: at, line, whistle: Whistle { rival, points } }
}

// A row of a log, some days after the one before.
data Row { days_later: Int, whistles: List<Whistle> }

fn rivalry_from(rows: [Row], grouping: Grouping) -> Rivalry {
  var events = List<Event>(), at = Moment.epoch()
  for line, row in rows {
    at += 24h * row.days_later
    for whistle in row.whistles {
      events.push(event_of(at, line, whistle.rival, whistle.points))
    }
  }

  Rivalry.of(["Ann", "Bo", "Cy", "Di"], events, grouping)
}

pub fn rivalry_of(turns: [Turn]) -> Rivalry {
  rows = turns.map(turn => Row {
    days_later: turn.days_later,
    whistles: [Whistle { rival: turn.rival, points: turn.points }],
  })

  rivalry_from(rows, :singly)
}

// A generated card night, at which somebody scores. A rival may be written down more than once.
pub data Night { hands: Hands, days_later: Wait = 1 }
pub type Hands = List<(Seat, Few)> where 1 <= it.size <= 5
pub type Wait = Int where 0 <= it <= 2
pub type Nights = List<Night> where it.size > 0

pub fn rivalry_over(nights: [Night], grouping: Grouping = :by_row) -> Rivalry {
  rows = nights.map(night => Row {
    days_later: night.days_later,
    whistles: night.hands.map(((rival, points)) => Whistle { rival, points }),
  })

  rivalry_from(rows, grouping)
}

// A round a day, with a point for each initial, as in "AAB BC".
pub fn nightly(rounds: Str) -> Rivalry {
  rows = rounds.words().map(initials => Row {
    days_later: 1,
    whistles: initials.bytes.map(letter => Whistle { rival: letter - 'A', points: 1 }),
  })

  rivalry_from(rows, :by_row)
}

// One point a day, to the rival whose initial is next in `initials`, as in "ABBA".
pub fn daily(initials: Str) -> Rivalry {
  rivalry_of(initials.bytes.map(letter => Turn { rival: letter - 'A', points: 1, days_later: 1 }))
}

pub fn logged(log: [u8], rounds: Bool = false) -> Rivalry {
  read_log(log, ReadOptions { rounds }).rivalry
}

// Bo leads after every night, but Ann does for part of each.
pub const card_nights = """
  2026-03-05,Ann,5
  2026-03-05,Bo,7
  2026-03-12,Ann,5
  2026-03-12,Bo,5
  2026-03-19,Ann,9
  2026-03-19,Bo,9
  """

// Ann has a big first night, Bo does best over the next three, and Cy only comes to the last.
pub const five_nights = """
  2026-02-26,Ann,8
  2026-02-26,Bo,1
  2026-03-05,Bo,4
  2026-03-05,Ann,4
  2026-03-12,Ann,1
  2026-03-12,Bo,3
  2026-03-19,Ann,3
  2026-03-19,Bo,9
  2026-03-26,Cy,30
  """

// Its rows are out of order, and two of them have no points.
pub const five_on_a_sheet = """
  Night,Ann,Bo,Cy,Di,Ed
  2026-03-05,6,2,1,,
  2026-03-26,4,,1,1,0
  2026-03-12,,6,7,3,
  2026-03-19,0,0,,,
  2026-04-02,,1,,5,
  2026-04-09,,,,,
  """

// Two of these differ by an accent that can't be tiled, and two by more than the lake has room for.
pub const ten_lookalikes = """
  2026-03-01,Thị,12
  2026-03-02,Thi,11
  2026-03-03,Manchester United,10
  2026-03-04,Manchester City,9
  2026-03-05,Ann,8
  2026-03-06,Bo,7
  2026-03-07,Cy,6
  2026-03-08,Di,5
  2026-03-09,Ed,4
  2026-03-10,Flo,3
  """

// A generated name. Many are alike in tiles, or once they're cut short, or once one has a number.
pub data Lookalike { stem: Stem, tail: Tail }
pub type Lookalikes = List<Lookalike> where 6 <= it.size <= 14

pub table Stem | words: Str {
  plain        | "Thi"
  dotted       | "Thị"
  acute        | "Thí"
  hyphen       | "Ðo-Li"
  dash         | "Đo–Li"
  united       | "Manchester United"
  city         | "Manchester City"
  cut          | "Manchester…"
  cut_further  | "Manchest…"
  foreign      | "李雷"
  stand_in     | "Rival 1"
}

pub table Tail | words: Str {
  bare         | ""
  symbol       | " 🔥"
  first        | " #1"
  second       | " #2"
  again        | " #1 #3"
}

pub fn rivalry_among(lookalikes: [Lookalike]) -> Rivalry {
  logged(lookalikes.map(name => "2026-03-05,{name.stem.words}{name.tail.words}\n").join(""))
}

// A generated rivalry of any shape: one rival or more than a column has tiles, and points by the
// handful or by the trillion.
pub data Season {
  rivals: Field,
  events: Length,
  scoring: Scoring,
  pace: Pace,
  seed: u32 = 1,
  surnames: Surnames = 0,
}

pub type Field = Int where 1 <= it <= 70
pub type Length = Int where 1 <= it <= 400
pub type Surnames = Int where 0 <= it <= 8  // The last few make a name too long for a caption.

// In a `scramble`, each scorer draws level with the leader or just passes them.
pub type Scoring = singles | handfuls | windfalls | scramble
pub type Pace = steady | bursts | all_at_once

// Each round has `seats` whistles.
pub fn Season.rivalry(self, seats: Size = 1) -> Rivalry {
  var rng = random.new(@seed), scores = List.filled(@rivals, 0)
  var events = List<Event>(), at = Moment.epoch()
  for i in 0..@events {
    rival = rng.below(@rivals)
    points = match @scoring {
      :singles => 1
      :handfuls => 1 + rng.below(9)
      :windfalls => 1 + rng.below((10).pow(rng.below(13)))
      :scramble => max((scores.max() else 0) - scores[rival] + rng.below(2), 1)
    }

    at += match @pace {
      :steady => 24h
      :bursts => 1s * (10).pow(rng.below(8))
      :all_at_once => 0s
    }

    scores[rival] += points
    events.push(event_of(at, i / seats, rival, points))
  }

  names = List.filled_by(
    @rivals,
    i => "{["Ann", "Bo", "Cy", "Di", "Zoë"][i % 5]} {i / 5 + 1}{" Smith".repeat(@surnames)}",
  )
  Rivalry.of(names, events, if seats == 1 { :singly } else { :by_row })
}
