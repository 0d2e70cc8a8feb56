fn Deck.deal_distances(edit self, count: Size) -> List<Int> {
  List.filled_by(count, _ => @deal().distance())
}

fn is_balanced(nine: [Int]) -> Bool {
  nine.count(it => it < 350) == 3 and nine.count(it => it >= 800) == 3
}

test "under Any, each nine have three at each distance, counting from when it's chosen" (
  seed: Int,
) {
  var deck = Deck(each(none, some(Range.far)), seed)
  _ = deck.deal_distances(each(0, 4))
  deck.choose(none)
  for _ in 0..3 { expect is_balanced(deck.deal_distances(9)) }
}

test "a chosen distance gives every size of its own, and no other" {
  (range, least, most) = each((Range.near, 50, 116), (:middle, 117, 266), (:far, 267, 600))
  var deck = Deck(range, 1)
  spans = List.filled_by(9000, _ => deck.deal().span)
  expect spans.min() == least and spans.max() == most
}

// A fair deck gives each distance 300 times in 900, give or take 14.
test "an animal's place in its nine doesn't give its distance away, nor does the nine before" {
  var deck = Deck(none, 1)
  nines = List.filled_by(900, _ => List.filled_by(9, _ => deck.deal().range()))
  for place in 0..9 {
    for range in Range.all { expect 250 <= nines.count(it => it[place] == range) <= 350 }
    repeats = List.filled_by(899, i => nines[i][place] == nines[i + 1][place])
    expect 250 <= repeats.count(it => it) <= 350
  }
}
