// What it means to share a fund by the rules, for claims to use. None of this is built.
import ./account { Account }
import ./books { Books }
import ./divide { Bid, fair_share }
import ./flow { allowance, is_poured, true_room }
import ./rules { Fund, Recipient }

// The fund's recipients at or inside this one, in the order that they're declared. Each bids with
// its weight in the fund, for its true room or its part of a cap above it.
pub spec fn fund_bids(fund: Fund, recipient: Recipient, account: Account) -> [Bid] {
  if fund.weights.get(recipient.name) is some(weight) {
    return [Bid { weight, limit: true_room(recipient, account, :fund(fund.name)) }]
  }

  inside = members_bids(fund, recipient, account, recipient.members.size)
  if recipient.cap is none { inside } else { fitted(allowance(recipient, account), inside) }
}

// The same, for a group's first `count` members.
pub spec fn members_bids(fund: Fund, group: Recipient, account: Account, count: Int) -> [Bid] {
  if not (0 < count <= min(group.members.size, account.members.size)) { return [] }
  members_bids(fund, group, account, count - 1)
    + fund_bids(fund, group.members[count - 1], account.members[count - 1])
}

// Lowers each limit to that bidder's fair share of what's left under a cap.
pub spec fn fitted(under_cap: Int, bids: [Bid]) -> [Bid] {
  range_list(0, bids.size)
    .map(i => Bid { weight: bids[i].weight, limit: fair_share(under_cap, bids, i) })
}

// The shares from `first` on are poured into the fund's recipients, under its name. Nobody else's
// receipts change.
pub spec fn is_delivered(
  fund: Fund,
  recipient: Recipient,
  before: Account,
  after: Account,
  shares: [Int],
  first: Int,
) -> Bool {
  next = first + fund_bids(fund, recipient, before).size
  if not (0 <= first
      and next <= shares.size
      and after.award == before.award + shares[first..next].sum()) {
    return false
  }

  if fund.weights.has(recipient.name) {
    return is_poured(recipient, before, after, shares[first], :fund(fund.name))
  }

  after.receipts == before.receipts
    and before.members.size == after.members.size == recipient.members.size
    and every i in 0..recipient.members.size {
      start = first + members_bids(fund, recipient, before, i).size
      is_delivered(fund, recipient.members[i], before.members[i], after.members[i], shares, start)
    }
}

pub spec fn fair_shares(amount: Int, bids: [Bid]) -> [Int] {
  range_list(0, bids.size).map(i => fair_share(amount, bids, i))
}

// Each recipient gets its fair share of all that the fund held. The rest follows the fund's route,
// or else stays in it, and no other fund changes.
pub spec fn is_emptied(
  fund: Fund,
  top: Recipient,
  before: Account,
  after: Account,
  old_books: Books,
  books: Books,
) -> Bool {
  credits = old_books.held_by(fund.name)
  shares = fair_shares(credits, fund_bids(fund, top, before))
  is_delivered(fund, top, before, after, shares, 0) and every holder: Text {
    kept = if holder == fund.name { 0 } else { old_books.held_by(holder) }
    books.held_by(holder)
      == kept + if holder == (fund.overflow else fund.name) { credits - shares.sum() } else { 0 }
  }
}

// A member's bids are a stretch of its group's.
pub proof fn bids_line_up(fund: Fund, group: Recipient, account: Account, member: Int, count: Int) {
  require 0 <= member < count <= group.members.size == account.members.size

  spec all = members_bids(fund, group, account, count)
  spec start = members_bids(fund, group, account, member).size
  spec own = fund_bids(fund, group.members[member], account.members[member])
  claim start + own.size <= all.size and every i, bid in own { all[start + i] == bid }

  if member < count - 1 { bids_line_up(fund, group, account, member, count - 1) }
}
