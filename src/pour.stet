// Pours credits into one recipient, and on down to the projects inside it.
import ./account { Account, headroom, obeys }
import ./divide { Bid, Credits, divide }
import ./rules { Recipient }

// Returns the credits that the recipient couldn't use.
pub fn pour(recipient: Recipient, edit account: Account, offered: Credits) -> Credits {
  proved require obeys(recipient, account)
  claim obeys(recipient, account) and account.award >= old account.award
  claim account.award + result == old account.award + offered

  let_in = min(offered, headroom(recipient, account))
  if recipient.kind is :project(_) {
    account.award += let_in
    return offered - let_in
  }

  shares = divide(let_in, bids(recipient, account)).shares
  var unused = offered
  for i, member in recipient.members {
    invariant obeys(recipient, account)
    invariant old account.award <= account.award <= old account.award + shares[..i].sum()
    invariant account.award + unused == old account.award + offered

    used = shares[i] - pour(member, edit account.members[i], shares[i])
    account.award += used
    unused -= used
  }

  unused
}

fn bids(group: Recipient, account: Account) -> List<Bid> {
  List.filled_by(group.members.size, i => Bid {
    weight: group.members[i].weight,
    limit: room(group.members[i], account.members[i]),
  })
}

// The most that a pour into this recipient would use. Knowing that in advance lets each group
// divide its credits just once, with nothing handed back from further down.
fn room(recipient: Recipient, account: Account) -> Credits {
  own = headroom(recipient, account)
  if recipient.kind is :project(_) { return own }

  var total: Credits = 0
  for bid in bids(recipient, account) {
    if bid.weight > 0 { total = min(total + bid.limit, own) }
  }

  total
}
