// Shares out what has overflowed into a fund, among recipients anywhere in the tree.
part proofs/funds

import ./account { Account, headroom, obeys }
import ./books { Books }
import ./divide { Bid, Credits, divide, max_credits }
import ./flow { allowance }
import ./fund_flow {
  bids_line_up, fair_shares, fitted, fund_bids, is_delivered, is_emptied, members_bids,
}
import ./guarantees { meets_guarantees }
import ./history { Bidder }
import ./pour { bidder_for, pour }
import ./reach { fund_reaches_room, only_gains, unchanged_only_gains }
import ./rules { Fund, Recipient }

// What the fund's recipients can't take goes along its overflow route, or else stays in it.
pub fn empty_fund(fund: Fund, top: Recipient, edit account: Account, edit books: Books) {
  proved require obeys(top, account)
  claim obeys(top, account) and account.award >= old account.award
  claim account.award + books.total_unspent() == old account.award + (old books).total_unspent()
  claim if meets_guarantees(top, old account) { meets_guarantees(top, account) }
  claim is_emptied(fund, top, old account, account, old books, books)
  claim only_gains(top, old account, account)

  // Credits are only left over if nobody that the fund reaches has room.
  claim if account.award < min(old account.award + (old books).held_by(fund.name), max_credits) {
    not fund_reaches_room(fund, top, account)
  }

  var credits = books.withdraw_all(fund.name)
  spec fair = fair_shares(credits, fund_bids(fund, top, account))
  if credits > 0 and not fund.weights.is_empty() {
    shares =
      books.history.share(fund.name, :emptying_fund, credits, bidders_within(top, account, fund))
    prove shares == fair
    _ = deliver(top, edit account, fund, shares, 0, edit books)
    credits -= shares.sum()
  } else {
    prove every share in fair { share == 0 } by {
      if credits > 0 { reserve_has_no_bids(fund, top, account, top.members.size) }
    }

    proof unchanged_only_gains(top, account)
    prove if credits > 0 { not fund_reaches_room(fund, top, account) } by {
      reserve_reaches_nobody(fund, top, account)
    }

    proof nothing_is_delivered(fund, top, account, fair, 0)
  }

  if fund.overflow is some(next) {
    books.overflow(fund.name, next, credits)
  } else {
    books.deposit(fund.name, credits)
  }
}

// The fund's recipients at or inside this one, in the order that they're declared.
fn bidders_within(recipient: Recipient, account: Account, fund: Fund) -> List<Bidder> {
  proved require obeys(recipient, account)
  claim result.map(bidder => bidder.bid) == fund_bids(fund, recipient, account)
  claim caps_are_shared(fund, recipient, account)

  if fund.weights.get(recipient.name) is some(weight) {
    return [bidder_for(recipient, account, weight, :fund(fund.name))]
  }

  var bidders = List<Bidder>()
  for i, member in recipient.members {
    invariant bidders.map(bidder => bidder.bid) == members_bids(fund, recipient, account, i)
    invariant every j in 0..i {
      caps_are_shared(fund, recipient.members[j], account.members[j])
    }

    bidders.append(bidders_within(member, account.members[i], fund))
  }

  if recipient.cap is not none { fit_under_cap(edit bidders, recipient, account) }
  bidders
}

// Recipients inside the same capped group compete for its headroom, by their weights in the fund.
fn fit_under_cap(edit bidders: List<Bidder>, group: Recipient, account: Account) {
  proved require obeys(group, account)
  spec bids = (old bidders).map(bidder => bidder.bid)
  claim bidders.map(bidder => bidder.bid) == fitted(allowance(group, account), bids)
  claim is_cap_shared(allowance(group, account), bids, bidders.map(bidder => bidder.bid))

  parts = divide(headroom(group, account), bidders.map(bidder => bidder.bid)).shares
  for i, edit bidder in bidders {
    if parts[i] < bidder.bid.limit {
      bidder.bid.limit = parts[i]
      bidder.brim = :part_of_cap(group.name)
    }
  }
}

// Carries the shares from `first` on down the tree, in the order of `bidders_within`. Returns the
// position of the next share.
fn deliver(
  recipient: Recipient,
  edit account: Account,
  fund: Fund,
  shares: [Credits],
  first: Size,
  edit books: Books,
) -> Size {
  proved require obeys(recipient, account) and caps_are_shared(fund, recipient, account)
  proved require are_within(fund_bids(fund, recipient, account), shares, first)
  claim obeys(recipient, account) and identical(books.unspent, old books.unspent)
  claim result == first + fund_bids(fund, recipient, old account).size
  claim is_delivered(fund, recipient, old account, account, shares, first)
  claim only_gains(recipient, old account, account)
  claim if are_filled(fund_bids(fund, recipient, old account), shares, first) {
    account.award == max_credits or not fund_reaches_room(fund, recipient, account)
  }

  claim if meets_guarantees(recipient, old account) { meets_guarantees(recipient, account) }

  if fund.weights.has(recipient.name) {
    _ = pour(recipient, edit account, shares[first], :fund(fund.name), edit books)
    return first + 1
  }

  proof total_is_within(fund_bids(fund, recipient, account), shares, first)
  spec inside = members_bids(fund, recipient, account, recipient.members.size)
  prove are_within(inside, shares, first)
  var next = first
  for i, member in recipient.members {
    invariant next == first + members_bids(fund, recipient, old account, i).size <= shares.size
    invariant account.award == old account.award + shares[first..next].sum()
    invariant account.receipts == old account.receipts
      and account.members.size == recipient.members.size
    invariant if recipient.kind is not :project(_) {
      account.award == account.members.sum(each => each.award)
    }

    invariant every j in 0..i {
      only_gains(recipient.members[j], (old account).members[j], account.members[j])
    }

    invariant if are_filled(inside, shares, first) and account.award < max_credits {
      every j in 0..i {
        not fund_reaches_room(fund, recipient.members[j], account.members[j])
      }
    }

    invariant identical(books.unspent, old books.unspent)
    invariant every j in i..recipient.members.size {
      account.members[j] == (old account).members[j]
    }

    invariant every j in 0..i { obeys(recipient.members[j], account.members[j]) }
    invariant every j in 0..i {
      if meets_guarantees(recipient, old account) {
        meets_guarantees(recipient.members[j], account.members[j])
      }
    }

    invariant every j in 0..i {
      start = first + members_bids(fund, recipient, old account, j).size
      is_delivered(
        fund,
        recipient.members[j],
        (old account).members[j],
        account.members[j],
        shares,
        start,
      )
    }

    proof bids_line_up(fund, recipient, old account, i, recipient.members.size)
    before = account.members[i].award
    next = deliver(member, edit account.members[i], fund, shares, next, edit books)
    account.award += account.members[i].award - before
  }

  next
}
