// Who scored and when. Everything on the poster is worked out from a Rivalry.

pub type Rival = Size  // A position in the rivalry's list of names.
pub type Points = Int where it >= 1

// One scoring event. `at` puts it in order, and `clock` is what the scorer's own clock read.
pub data Whistle { at: Moment, clock: Moment, rival: Rival, points: Points }

pub data Rivalry { names: List<Text>, whistles: List<Whistle> }
  where whistles.size > 0
    and (every whistle in whistles { whistle.rival < names.size })
    and (every i in 1..whistles.size { whistles[i - 1].at <= whistles[i].at })

// What a rival scored in these whistles. The claims about scores all go back to this.
pub spec fn true_score(whistles: [Whistle], rival: Int) -> Int {
  whistles.sum(whistle => if whistle.rival == rival { whistle.points } else { 0 })
}

// Returns each rival's score once the first `count` whistles have sounded.
pub fn Rivalry.scores_after(self, count: Size) -> List<Int> {
  require count <= @whistles.size
  claim result.size == @names.size
  claim every rival, score in result { score == true_score(@whistles[..count], rival) }
  claim every score in result { score >= 0 }

  var scores = List.filled(@names.size, 0)
  for i in 0..count { scores[@whistles[i].rival] += @whistles[i].points }

  scores
}

pub fn Rivalry.final_scores(self) -> List<Int> { @scores_after(@whistles.size) }
