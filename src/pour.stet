// Pours credits into one recipient, and on down to the projects inside it.
import ./account { Account, headroom, obeys }
import ./divide { Bid, Credits, Weight }
import ./history { Bidder, Brim, History, Source }
import ./rules { Recipient }

// Returns the credits that the recipient couldn't use.
pub fn pour(
  recipient: Recipient,
  edit account: Account,
  offered: Credits,
  source: Source,
  edit history: History,
) -> Credits {
  proved require obeys(recipient, account)
  claim obeys(recipient, account) and account.award >= old account.award
  claim account.award + result == old account.award + offered

  if offered == 0 { return 0 }
  let_in = min(offered, headroom(recipient, account))
  if recipient.kind is :project(_) {
    account.award += let_in
    return offered - let_in
  }

  shares =
    history.share(recipient.name, :pouring(source), let_in, bidders(recipient, account, source))
  var unused = offered
  for i, member in recipient.members {
    invariant obeys(recipient, account)
    invariant old account.award <= account.award <= old account.award + shares[..i].sum()
    invariant account.award + unused == old account.award + offered

    used = shares[i] - pour(member, edit account.members[i], shares[i], source, edit history)
    account.award += used
    unused -= used
  }

  unused
}

fn bidders(group: Recipient, account: Account, source: Source) -> List<Bidder> {
  List.filled_by(group.members.size, i => bidder(group.members[i], account.members[i], source))
}

fn bidder(recipient: Recipient, account: Account, source: Source) -> Bidder {
  limit = room(recipient, account, source)
  Bidder {
    name: recipient.name,
    bid: Bid { weight: weight_of(recipient, source), limit },
    brim: brim_at(recipient, account.award + limit),
  }
}

// A group's floor has to be met even if only members of weight 0 have room for the rest of it.
fn weight_of(member: Recipient, source: Source) -> Weight {
  if source is :rest_of_floor(_) { 1 } else { member.weight }
}

fn brim_at(recipient: Recipient, award: Int) -> Brim {
  if recipient.kind is :project(request) and award == request { return :request }
  if recipient.cap is some(cap) and award == cap { :cap } else { :members_full }
}

// The most that a pour into this recipient would use. Knowing that in advance lets each group
// divide its credits just once, with nothing handed back from further down.
fn room(recipient: Recipient, account: Account, source: Source) -> Credits {
  own = headroom(recipient, account)
  if recipient.kind is :project(_) { return own }

  var total: Credits = 0
  for i, member in recipient.members {
    if weight_of(member, source) > 0 {
      total = min(total + room(member, account.members[i], source), own)
    }
  }

  total
}
