// What it means for credits to stay with a fund or along its route, for claims to use. This looks
// only at the rules, the receipts and what's unspent, and not at how they were poured. None of it
// is built.
part proofs/earmarks

import ./account { Account, obeys }
import ./books { Books }
import ./divide { fair_share }
import ./flow { allowance, is_poured, true_bids }
import ./fund_flow { Payout, is_delivered, is_emptied, is_paid_out }
import ./history { Source }
import ./levels { Claimant }
import ./portions { Portion }
import ./rules { Fund, Recipient }

// No name is listed twice, and no fund with one of these names has a route to any other.
pub spec fn no_route_leaves(names: [Text], funds: [Fund]) -> Bool {
  (every name in names { names.count(other => other == name) == 1 }) and every fund in funds {
    if names.has(fund.name) and fund.overflow is some(next) { names.has(next) }
  }
}

spec fn is_one_of(source: Source, funds: [Text]) -> Bool {
  source is :fund(name) and funds.has(name)
}

// What the projects at or inside a recipient got from these funds, by their receipts.
spec fn paid_by(funds: [Text], recipient: Recipient, account: Account) -> Int {
  paid_to_first(funds, recipient, account, recipient.members.size)
}

// The same, if it had only its first `count` members.
spec fn paid_to_first(funds: [Text], recipient: Recipient, account: Account, count: Int) -> Int {
  claim result >= 0

  if recipient.kind is :project(_) {
    return account.receipts.sum(paid => if is_one_of(paid.source, funds) {
      Int(paid.credits)
    } else {
      0
    })
  }

  if not (0 < count <= min(recipient.members.size, account.members.size)) { return 0 }
  last = recipient.members[count - 1]
  paid_to_first(funds, recipient, account, count - 1)
    + paid_to_first(funds, last, account.members[count - 1], last.members.size)
}

pub spec fn paid_or_held(funds: [Text], top: Recipient, account: Account, books: Books) -> Int {
  paid_by(funds, top, account) + funds.sum(name => books.held_by(name))
}
