expect divide([1], 48) == [48]
expect divide([3, 0, 1], 48) == [36, 0, 12]
expect divide([1, 1, 1], 10) == [4, 3, 3]
expect divide([1, 1000], 48) == [0, 48]
expect divide([Int.max_value() / 2, Int.max_value() / 4], 48) == [32, 16]

test "no way of dividing the tiles is closer to the true shares" (a: u8, b: u8, c: u8) {
  scores: List<Int> = [Int(a) + 1, Int(b), Int(c)]
  best = squared_error(scores, divide(scores, 12))
  for first in 0..=12 {
    for second in 0..=12 - first {
      expect best <= squared_error(scores, [first, second, 12 - first - second])
    }
  }
}

fn squared_error(scores: [Int], counts: [Int]) -> Int {
  var error = 0
  for rival, score in scores { error += (score * 12 - counts[rival] * scores.sum()).pow(2) }
  error
}

test "scoring never costs the scorer a tile" (others: List<u8>, had: u8, gained: u8) {
  rest = others.map(score => Int(score)) + [1]
  before = divide(rest + [Int(had)], 48)
  after = divide(rest + [Int(had) + gained], 48)
  expect after[rest.size] >= before[rest.size]
}
