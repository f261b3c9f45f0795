// Shares out what has overflowed into a fund, among recipients anywhere in the tree.
import ./account { Account, headroom, obeys }
import ./books { Books, is_accounted_for }
import ./divide { Credits, divide }
import ./guarantees { meets_guarantees }
import ./history { Bidder }
import ./pour { bidder_for, pour }
import ./rules { Fund, Recipient }

// What the fund's recipients can't take goes along its overflow route, or else stays in it.
pub fn empty_fund(fund: Fund, top: Recipient, edit account: Account, edit books: Books) {
  proved require obeys(top, account)
  claim obeys(top, account) and account.award >= old account.award
  claim account.award + books.total_unspent() == old account.award + (old books).total_unspent()
  claim if meets_guarantees(top, old account) { meets_guarantees(top, account) }

  var credits = books.withdraw_all(fund.name)
  if credits > 0 and not fund.weights.is_empty() {
    bidders = bidders_within(top, account, fund)
    names = bidders.map(bidder => bidder.name)
    shares = books.history.share(fund.name, :emptying_fund, credits, bidders)
    share_of = Map.of_pairs(List.filled_by(names.size, i => (names[i], shares[i])))
    credits = deliver(top, edit account, credits, fund, share_of, edit books)
  }

  if fund.overflow is some(next) {
    books.overflow(fund.name, next, credits)
  } else {
    books.deposit(fund.name, credits)
  }
}

// The fund's recipients at or inside this one, in the order that they're declared.
fn bidders_within(recipient: Recipient, account: Account, fund: Fund) -> List<Bidder> {
  proved require obeys(recipient, account)

  if fund.weights.get(recipient.name) is some(weight) {
    return [bidder_for(recipient, account, weight, :fund(fund.name))]
  }

  var bidders = List<Bidder>()
  for i, member in recipient.members {
    bidders.append(bidders_within(member, account.members[i], fund))
  }

  if recipient.cap is not none { fit_under_cap(edit bidders, recipient, account) }
  bidders
}

// Recipients inside the same capped group compete for its headroom, by their weights in the fund.
fn fit_under_cap(edit bidders: List<Bidder>, group: Recipient, account: Account) {
  parts = divide(headroom(group, account), bidders.map(bidder => bidder.bid)).shares
  for i, edit bidder in bidders {
    if parts[i] < bidder.bid.limit {
      bidder.bid.limit = parts[i]
      bidder.brim = :part_of_cap(group.name)
    }
  }
}

// Carries the shares down the tree, and returns what's left of `credits`. The shares already fit
// the caps, but no group lets in more than its headroom anyway, so the caps don't rest on that.
fn deliver(
  recipient: Recipient,
  edit account: Account,
  credits: Credits,
  fund: Fund,
  share_of: Map<Text, Credits>,
  edit books: Books,
) -> Credits {
  proved require obeys(recipient, account)
  claim obeys(recipient, account)
  claim is_accounted_for(credits - result, old account, account, old books, books)
  claim if meets_guarantees(recipient, old account) { meets_guarantees(recipient, account) }

  if share_of.get(recipient.name) is some(share) {
    offered = min(share, credits)
    return credits - offered + pour(recipient, edit account, offered, :fund(fund.name), edit books)
  }

  if recipient.kind is :project(_) { return credits }
  let_in = min(credits, headroom(recipient, account))
  var unused = let_in
  for i, member in recipient.members {
    invariant is_accounted_for(let_in - unused, old account, account, old books, books)

    before = account.members[i].award
    unused = deliver(member, edit account.members[i], unused, fund, share_of, edit books)
    account.award += account.members[i].award - before
  }

  credits - let_in + unused
}
