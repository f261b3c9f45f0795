// Divides whole credits by weight among bidders that each have a limit.
//
// Each round offers all that's still to be shared to the bidders that still have room. Those whose
// offer reaches their limit take just that and drop out, and the next round shares the rest again.
// Offers are exact until the last round, so fractions are settled only once.
part proofs/divide

import ./rounding { round_shares, rounded_share }

// Low enough that the sum of two amounts fits in an Int.
pub const max_credits = 1_000_000_000_000_000_000

pub type Credits = Int where 0 <= it <= max_credits
pub type Weight = Int where 0 <= it <= max_credits

pub data Bid { weight: Weight, limit: Credits }

// `weights` has an entry for each bid, which is 0 if that bid takes no part in the round.
pub data Round { credits: Credits, weights: List<Int>, total_weight: Int }

// An exact amount: `whole` credits, and `remainder` parts of its round's total weight.
pub data Offer { whole: Int, remainder: Int }

pub data Division { shares: List<Credits>, rounds: List<Round> }

pub fn Round.offer(self, bidder: Size) -> Offer {
  product = i128(@credits) * @weights[bidder]
  Offer { whole: Int(product / @total_weight), remainder: Int(product % @total_weight) }
}

pub fn Round.fills(self, bidder: Size, bid: Bid) -> Bool {
  @weights[bidder] > 0 and @offer(bidder).whole >= bid.limit
}

// What the README's rules give a bidder.
pub spec fn fair_share(amount: Int, bids: [Bid], bidder: Int) -> Int {
  opaque

  claim 0 <= result <= max_credits and (if amount <= 0 { result == 0 })
  claim if bids.get(bidder) is some(bid) and bid.weight == 0 { result == 0 }

  share_from_round(
    amount,
    bids,
    bids.map(bid => if bid.limit > 0 { Int(bid.weight) } else { 0 }),
    bidder,
  )
}

// What a bidder gets from a round and those after it. `weights` has 0 for those who are out.
spec fn share_from_round(credits: Int, bids: [Bid], weights: [Int], bidder: Int) -> Int {
  opaque

  require weights.size == bids.size and every weight in weights { weight >= 0 }
  claim 0 <= result <= max_credits
  decreases weights.sum()

  if credits <= 0 or (weights.get(bidder) else 0) == 0 { return 0 }
  if is_filled(credits, bids, weights, bidder) { return bids[bidder].limit }
  everyone = range_list(0, bids.size)
  still_in = everyone.map(i => if is_filled(credits, bids, weights, i) { 0 } else { weights[i] })
  taken =
    everyone.sum(i => if is_filled(credits, bids, weights, i) { Int(bids[i].limit) } else { 0 })
  if still_in.sum() < weights.sum() {
    share_from_round(credits - taken, bids, still_in, bidder)
  } else {
    rounded_share(credits, weights, bidder)
  }
}

// The bidder's exact share of the round reaches its limit.
spec fn is_filled(credits: Int, bids: [Bid], weights: [Int], bidder: Int) -> Bool {
  0 <= bidder < min(bids.size, weights.size)
    and weights[bidder] > 0
    and credits * weights[bidder] >= bids[bidder].limit * weights.sum()
}

// All that those with a weight can take.
pub spec fn total_room(bids: [Bid]) -> Int {
  bids.sum(bid => if bid.weight > 0 { Int(bid.limit) } else { 0 })
}

// Weight for weight, the first share is ahead of the other by no more than the rounding of each.
spec fn is_no_further_ahead(share: Int, weight: Int, other_share: Int, other_weight: Int) -> Bool {
  (share - 1) * other_weight < (other_share + 1) * weight
}

// The bids' weights have to add up to no more than an Int holds.
pub fn divide(amount: Credits, bids: [Bid]) -> Division {
  claim result.shares.size == bids.size and result.shares.sum() <= amount
  claim every i, share in result.shares { share == fair_share(amount, bids, i) }
  claim every i, bid in bids { result.shares[i] <= bid.limit }
  claim every i, bid in bids {
    if bid.weight == 0 { result.shares[i] == 0 }
  }

  // Credits are only left over if nobody can take them.
  claim if result.shares.sum() < amount {
    every i, bid in bids { bid.weight == 0 or result.shares[i] == bid.limit }
  }

  // Only its own limit puts a bidder behind another.
  claim every i, mine in bids {
    every j, theirs in bids {
      if mine.weight > 0 and result.shares[i] < mine.limit {
        is_no_further_ahead(result.shares[j], theirs.weight, result.shares[i], mine.weight)
      }
    }
  }

  var shares = List<Credits>.filled(bids.size, 0), rounds = List<Round>(), left = amount
  var weights: List<Int> = bids.map(bid => if bid.limit > 0 { Int(bid.weight) } else { 0 })
  while left > 0 and weights.sum() > 0 {
    invariant are_in_step(bids, weights, shares) and shares.sum() + left == amount
    invariant every j, bid in bids { shares[j] * weights.sum() <= left * bid.weight }
    invariant every j, share in shares {
      share + share_from_round(left, bids, weights, j) == fair_share(amount, bids, j)
    }

    decreases weights.sum()

    round = Round { credits: left, weights: copy weights, total_weight: weights.sum() }
    rounds.push(copy round)
    if round.fills_nobody(bids) {
      prove every j in 0..bids.size {
        if weights[j] > 0 {
          share_from_round(left, bids, weights, j) == rounded_share(left, weights, j)
        }
      } by {
        last_round_is_rounded(left, bids, weights, j)
      }

      settled = round.settle(bids, shares)
      proof one_level_leaves_nobody_behind(left, round.total_weight, bids, settled)
      return Division { shares: settled, rounds }
    }

    spec earlier = shares
    for i, bid in bids {
      invariant are_in_step(bids, weights, shares) and shares.sum() + left == amount
      invariant every j in i..bids.size { weights[j] == round.weights[j] }
      invariant every j in 0..i {
        if is_filled(round.credits, bids, round.weights, j) {
          weights[j] == 0 and shares[j] == bids[j].limit
        } else {
          weights[j] == round.weights[j] and shares[j] == earlier[j]
        }
      }

      invariant weights.sum() <= round.total_weight
      invariant weights.sum() < round.total_weight
        or every j in 0..i { not is_filled(round.credits, bids, round.weights, j) }
      invariant round.credits * weights.sum() <= left * round.total_weight
      invariant every j in 0..bids.size {
        shares[j] * round.total_weight <= round.credits * bids[j].weight
      }

      if round.fills(i, bid) {
        shares[i] = bid.limit
        weights[i] = 0
        left -= bid.limit
      }
    }

    prove every j, share in shares {
      share + share_from_round(left, bids, weights, j)
        == earlier[j] + share_from_round(round.credits, bids, round.weights, j)
    } by {
      next_round_continues(round, bids, earlier, shares, weights, j)
    }
  }

  Division { shares, rounds }
}

fn Round.fills_nobody(self, bids: [Bid]) -> Bool {
  proved require @weights.size == bids.size and @total_weight == @weights.sum() > 0
  claim result == every i in 0..bids.size { not is_filled(@credits, bids, @weights, i) }

  for i, bid in bids {
    if @fills(i, bid) { return false }
  }

  true
}

// Adds the last round's offers to the shares, in whole credits, by largest remainder.
fn Round.settle(self, bids: [Bid], shares: [Credits]) -> List<Credits> {
  proved require are_in_step(bids, @weights, shares) and @total_weight == @weights.sum()
  proved require @total_weight > 0
  claim result.size == shares.size and result.sum() == shares.sum() + @credits
  claim every i in 0..bids.size {
    result[i] == shares[i] + rounded_share(@credits, @weights, i)
  }

  claim every i in 0..bids.size {
    if @weights[i] == 0 { result[i] == shares[i] }
  }

  claim every i in 0..bids.size {
    if @weights[i] > 0 {
      (result[i] - 1) * @total_weight < @credits * @weights[i] < (result[i] + 1) * @total_weight
    }
  }

  rounded = round_shares(@credits, @weights)
  List<Credits>.filled_by(shares.size, i => shares[i] + rounded[i])
}

// Each bidder either is still in, with nothing yet, or is out, with all that it can take.
spec fn are_in_step(bids: [Bid], weights: [Int], shares: [Credits]) -> Bool {
  weights.size == bids.size and shares.size == bids.size and every i, bid in bids {
    (weights[i] == bid.weight and shares[i] == 0)
      or (weights[i] == 0 and bid.weight > 0 and shares[i] == bid.limit)
  }
}
