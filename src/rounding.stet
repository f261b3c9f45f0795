// Turns exact shares into whole credits, by largest remainder.
part proofs/rounding

// Whether one bidder gets an odd credit before another does.
spec fn outranks(remainders: [Int], bidder: Int, other: Int) -> Bool {
  mine = remainders.get(bidder) else 0
  theirs = remainders.get(other) else 0
  mine > theirs or (mine == theirs and bidder < other)
}

// How many others outrank the bidder.
spec fn rank(remainders: [Int], bidder: Int) -> Int {
  range_list(0, remainders.size).count(other => outranks(remainders, other, bidder))
}

// Every share is rounded down, and the credits left over go one each to the largest fractions. A
// tie goes to the earlier bidder.
pub spec fn rounded_share(credits: Int, weights: [Int], bidder: Int) -> Int {
  require 0 <= bidder < weights.size and weights.sum() > 0

  total = weights.sum()
  wholes = weights.map(weight => credits * weight / total)
  remainders = weights.map(weight => credits * weight % total)
  wholes[bidder] + if rank(remainders, bidder) < credits - wholes.sum() { 1 } else { 0 }
}

pub fn round_shares(credits: Int, weights: [Int]) -> List<Int> {
  proved require credits >= 0 and weights.sum() > 0 and every weight in weights { weight >= 0 }
  claim result.size == weights.size and result.sum() == credits
  claim every i, share in result { share == rounded_share(credits, weights, i) }

  // Nobody gains or loses a whole credit by rounding.
  claim every i, share in result {
    (share - 1) * weights.sum() < credits * weights[i] < (share + 1) * weights.sum()
  }

  total = weights.sum()
  wholes = weights.map(weight => Int(i128(credits) * weight / total))
  remainders = weights.map(weight => Int(i128(credits) * weight % total))
  prove wholes == weights.map(weight => credits * weight / total)
  prove remainders == weights.map(weight => credits * weight % total)
  proof parts_add_up(credits, weights, total, wholes, remainders)
  extras = odd_credits(remainders, credits - wholes.sum())
  proof winners_have_fractions(remainders, extras, total)
  List.filled_by(weights.size, i => wholes[i] + extras[i])
}

// Gives 1 to the first `count` bidders by rank, and 0 to the others, of whom there's at least one.
fn odd_credits(remainders: [Int], count: Int) -> List<Int> {
  claim result.size == remainders.size and result.sum() == count
  claim every i, extra in result {
    extra == if rank(remainders, i) < count { 1 } else { 0 }
  }

  claim every i, extra in result {
    every j, other in result {
      if remainders[j] > remainders[i] { other >= extra }
    }
  }

  places: List<Place> = List.filled_by(remainders.size, i => (-remainders[i], i))
  queue = places.sorted()
  first_loser = queue[count]
  proof position_counts_those_ahead(queue, count)
  prove every i, place in places { (place < first_loser) == (rank(remainders, i) < count) } by {
    prove rank(remainders, i) == ahead_of(places, place)
    fewer_are_ahead(places, i, first_loser)
  }

  places.map(place => if place < first_loser { 1 } else { 0 })
}

// Sorts bidders by rank: the negated remainder, and then the bidder.
type Place = (Int, Int)
