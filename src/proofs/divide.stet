part of divide

proof fn last_round_is_rounded(credits: Int, bids: [Bid], weights: [Int], bidder: Int) {
  require weights.size == bids.size and every weight in weights { weight >= 0 }
  require credits > 0 and 0 <= bidder < bids.size and weights[bidder] > 0
  require every i in 0..bids.size { not is_filled(credits, bids, weights, i) }
  claim share_from_round(credits, bids, weights, bidder) == rounded_share(credits, weights, bidder)
}

proof fn next_round_continues(
  round: Round,
  bids: [Bid],
  earlier: [Credits],
  shares: [Credits],
  weights: [Int],
  bidder: Int,
) {
  require are_in_step(bids, round.weights, earlier) and are_in_step(bids, weights, shares)
  require round.credits > 0 and 0 <= bidder < bids.size and weights.sum() < round.weights.sum()
  require every j in 0..bids.size {
    if is_filled(round.credits, bids, round.weights, j) {
      weights[j] == 0 and shares[j] == bids[j].limit
    } else {
      weights[j] == round.weights[j] and shares[j] == earlier[j]
    }
  }

  claim shares[bidder]
      + share_from_round(round.credits + earlier.sum() - shares.sum(), bids, weights, bidder)
    == earlier[bidder] + share_from_round(round.credits, bids, round.weights, bidder)

  everyone = range_list(0, bids.size)

  prove everyone.sum(i => if is_filled(round.credits, bids, round.weights, i) {
    Int(bids[i].limit)
  } else {
    0
  }) == shares.sum() - earlier.sum()
}

// Nobody is a whole credit above the last round's level, and nobody with room is one below it.
proof fn one_level_leaves_nobody_behind(credits: Int, total: Int, bids: [Bid], shares: [Credits]) {
  require shares.size == bids.size and total > 0
  require every i, bid in bids { (shares[i] - 1) * total < credits * bid.weight }
  require every i, bid in bids {
    if bid.weight > 0 and shares[i] < bid.limit { credits * bid.weight < (shares[i] + 1) * total }
  }

  claim every i, mine in bids {
    every j, theirs in bids {
      if mine.weight > 0 and shares[i] < mine.limit {
        is_no_further_ahead(shares[j], theirs.weight, shares[i], mine.weight)
      }
    }
  }
}
