part of funds

// `parts` lowers the limits of `bids` so that they fit under a cap, and no further than that.
spec fn is_cap_shared(under_cap: Int, bids: [Bid], parts: [Bid]) -> Bool {
  total = parts.sum(part => part.limit)
  parts.size == bids.size and total <= under_cap and every i, bid in bids {
    parts[i].weight == bid.weight
      and parts[i].limit <= bid.limit
      and (if bid.weight == 0 {
        parts[i].limit == 0
      } else {
        total == under_cap or parts[i].limit == bid.limit
      })
  }
}

// That holds at every cap above the fund's recipients.
spec fn caps_are_shared(fund: Fund, recipient: Recipient, account: Account) -> Bool {
  if fund.weights.has(recipient.name) { return true }
  inside = members_bids(fund, recipient, account, recipient.members.size)
  account.members.size == recipient.members.size
    and (recipient.cap is none
      or is_cap_shared(allowance(recipient, account), inside, fund_bids(fund, recipient, account)))
    and every i in 0..recipient.members.size {
      caps_are_shared(fund, recipient.members[i], account.members[i])
    }
}

// None of the shares from `first` on is above its bid's limit.
spec fn are_within(bids: [Bid], shares: [Int], first: Int) -> Bool {
  0 <= first
    and first + bids.size <= shares.size
    and every i, bid in bids { shares[first + i] <= bid.limit }
}

// Each of those shares whose bid has a weight reaches its limit.
spec fn are_filled(bids: [Bid], shares: [Int], first: Int) -> Bool {
  0 <= first
    and first + bids.size <= shares.size
    and every i, bid in bids { bid.weight == 0 or shares[first + i] == bid.limit }
}

proof fn total_is_within(bids: [Bid], shares: [Int], first: Int) {
  require are_within(bids, shares, first)
  claim shares[first..first + bids.size].sum() <= bids.sum(bid => bid.limit)
  claim if every i, bid in bids { shares[first + i] == bid.limit } {
    shares[first..first + bids.size].sum() == bids.sum(bid => bid.limit)
  }
}

// A fund with no credits, or with no recipients, leaves the awards alone.
proof fn nothing_is_delivered(
  fund: Fund,
  recipient: Recipient,
  account: Account,
  shares: [Int],
  first: Int,
) {
  require obeys(recipient, account) and every share in shares { share == 0 }
  require 0 <= first and first + fund_bids(fund, recipient, account).size <= shares.size
  claim is_delivered(fund, recipient, account, account, shares, first)

  if fund.weights.has(recipient.name) { return }
  prove every i in 0..recipient.members.size {
    is_delivered(
      fund,
      recipient.members[i],
      account.members[i],
      account.members[i],
      shares,
      first + members_bids(fund, recipient, account, i).size,
    )
  } by {
    bids_line_up(fund, recipient, account, i, recipient.members.size)
    nothing_is_delivered(
      fund,
      recipient.members[i],
      account.members[i],
      shares,
      first + members_bids(fund, recipient, account, i).size,
    )
  }
}

proof fn reserve_has_no_bids(fund: Fund, group: Recipient, account: Account, count: Int) {
  require fund.weights.is_empty()
  claim members_bids(fund, group, account, count).size == 0

  if 0 < count <= min(group.members.size, account.members.size) {
    last = group.members[count - 1]
    reserve_has_no_bids(fund, group, account, count - 1)
    reserve_has_no_bids(fund, last, account.members[count - 1], last.members.size)
  }
}

proof fn reserve_reaches_nobody(fund: Fund, recipient: Recipient, account: Account) {
  require fund.weights.is_empty()
  claim not fund_reaches_room(fund, recipient, account)

  prove every i in 0..min(recipient.members.size, account.members.size) {
    not fund_reaches_room(fund, recipient.members[i], account.members[i])
  } by {
    reserve_reaches_nobody(fund, recipient.members[i], account.members[i])
  }
}
