// Makes rivalries for tests.
import ./rivalry { Points, Rivalry, Whistle }

// A generated event. It has few choices, so that ties and changes of leader are common.
pub data Turn { rival: Seat, points: Few, days_later: Gap }
pub type Seat = Int where 0 <= it <= 3
pub type Few = Int where 1 <= it <= 3
pub type Gap = Int where 0 <= it <= 40
pub type Turns = List<Turn> where it.size > 0

pub fn rivalry_of(turns: [Turn]) -> Rivalry {
  var whistles = List<Whistle>(), at = Moment.epoch()
  for turn in turns {
    at += 24h * turn.days_later
    whistles.push(Whistle { at, clock: at, rival: turn.rival, points: turn.points })
  }

  Rivalry { names: ["Ann", "Bo", "Cy", "Di"], whistles }
}

// One point a day, to the rival whose initial is next in `initials`, as in "ABBA".
pub fn daily(initials: Str) -> Rivalry {
  rivalry_of(initials.bytes.map(letter => Turn { rival: letter - 'A', points: 1, days_later: 1 }))
}
