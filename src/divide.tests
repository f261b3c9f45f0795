fn bids_of(pairs: [(Weight, Credits)]) -> List<Bid> {
  pairs.map(((weight, limit)) => Bid { weight, limit })
}

fn shares_of(amount: Credits, pairs: [(Weight, Credits)]) -> List<Credits> {
  divide(amount, bids_of(pairs)).shares
}

test "credits are shared in proportion to weight" {
  expect shares_of(600, [(1, 999), (2, 999), (3, 999)]) == [100, 200, 300]
}

test "what a full bidder can't take is shared again, a round at a time" {
  division = divide(900, bids_of([(1, 100), (1, 350), (1, 999)]))
  expect division.shares == [100, 350, 450]
  expect division.rounds.map(round => (round.credits, round.total_weight))
    == [(900, 3), (800, 2), (450, 1)]
}

test "the largest fractions get the odd credits, and a tie goes to the first" {
  expect shares_of(10, [(1, 99), (2, 99)]) == [3, 7]
  expect shares_of(11, [(1, 99), (1, 99), (1, 99)]) == [4, 4, 3]
}

test "fractions are settled once, so nobody wins a tie in each round" {
  expect shares_of(13, [(1, 99), (1, 99), (1, 3)]) == [5, 5, 3]
}

test "credits that nobody can take are left over" {
  expect shares_of(100, [(1, 10), (0, 50), (5, 0)]) == [10, 0, 0]
  expect shares_of(100, []) == []
}

test "the largest amounts are exact" {
  half = max_credits / 2
  expect shares_of(max_credits, [(half + 1, max_credits), (half - 1, max_credits)])
    == [half + 1, half - 1]
}

// Nobody who has room is behind anyone else, weight for weight, by more than the rounding.
test "no bidder with room has cause for envy" (amount: u16, pairs: List<(u8, u8)>) {
  bids = pairs.map(((weight, limit)) => Bid { weight, limit })
  shares = divide(amount, bids).shares
  for i, mine in bids {
    if shares[i] == mine.limit or mine.weight == 0 { continue }
    for j, theirs in bids {
      expect (shares[j] - 1) * mine.weight < (shares[i] + 1) * theirs.weight
    }
  }
}
