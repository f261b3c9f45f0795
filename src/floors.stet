// Pays the guarantees, before anything is shared by weight.
import ./account { Account, headroom, obeys }
import ./books { Books, is_accounted_for }
import ./divide { Bid, Credits }
import ./guarantees { guarantees_fit, least, meets_guarantees, most }
import ./history { Bidder }
import ./pour { pour }
import ./rules { Recipient }

// The most that the requests and caps at or inside this recipient let it have.
pub fn capacity(recipient: Recipient) -> Credits {
  claim result == most(recipient)

  wanted = if recipient.kind is :project(request) {
    request
  } else {
    recipient.members.sum(member => capacity(member))
  }

  min(wanted, recipient.cap else wanted)
}

// What it takes to meet the floors at or inside this recipient, as far as its capacity allows.
fn need(recipient: Recipient) -> Credits {
  claim result == least(recipient)

  min(max(recipient.floor, recipient.members.sum(member => need(member))), capacity(recipient))
}

// Pays the floors at or inside a recipient that has nothing yet, and returns the unused credits.
// If there's too little, the members' needs are cut in proportion.
pub fn pay_floors(
  recipient: Recipient,
  edit account: Account,
  offered: Credits,
  edit books: Books,
) -> Credits {
  proved require obeys(recipient, account)
  claim obeys(recipient, account)
  claim is_accounted_for(offered - result, old account, account, old books, books)
  claim if old account.award == 0 and guarantees_fit(recipient) and offered >= least(recipient) {
    meets_guarantees(recipient, account)
      and account.award == least(recipient)
      and result == offered - least(recipient)
  }

  spec can_pay_all =
    account.award == 0 and guarantees_fit(recipient) and offered >= least(recipient)
  budget = min(offered, min(need(recipient), headroom(recipient, account)))
  var unpaid = budget
  if recipient.kind is not :project(_) {
    bidders = recipient.members.map(member => need_bidder(member))
    for_members = min(budget, bidders.sum(bidder => bidder.bid.limit))
    shares = books.history.share(recipient.name, :guarantees, for_members, bidders)
    prove if can_pay_all {
      every i, member in recipient.members { shares[i] == least(member) }
    }

    for i, member in recipient.members {
      invariant if can_pay_all { account.award + unpaid == budget }
      invariant if can_pay_all {
        every j in 0..i { meets_guarantees(recipient.members[j], account.members[j]) }
      }

      invariant if can_pay_all {
        every j in i..recipient.members.size { account.members[j].award == 0 }
      }

      invariant obeys(recipient, account) and unpaid >= budget - shares[..i].sum()
      invariant is_accounted_for(budget - unpaid, old account, account, old books, books)

      before = account.members[i].award
      unpaid -= shares[i] - pay_floors(member, edit account.members[i], shares[i], edit books)
      account.award += account.members[i].award - before
    }
  }

  // What the members' floors don't cover of the recipient's own.
  unpaid = pour(recipient, edit account, unpaid, :floor(recipient.name), edit books)
  unpaid = pour(recipient, edit account, unpaid, :rest_of_floor(recipient.name), edit books)
  offered - budget + unpaid
}

fn need_bidder(member: Recipient) -> Bidder {
  needed = need(member)
  Bidder { name: member.name, bid: Bid { weight: needed, limit: needed }, brim: :guarantee }
}
