// What it means to share a fund by the rules, for claims to use. None of this is built.
import ./account { Account }
import ./books { Books }
import ./divide { max_credits }
import ./flow { allowance, is_poured, true_room }
import ./levels { Claimant }
import ./portions { Portion, is_apportioned }
import ./reach { fund_reaches_room }
import ./rules { Fund, Recipient }

// A fund's recipient claims its true room, with its weight in the fund. A group above some claims
// their room as far as its cap allows, and only leaves out members who can't take anything.
pub spec fn stands_for(
  claimant: Claimant,
  fund: Fund,
  recipient: Recipient,
  account: Account,
) -> Bool {
  if fund.weights.get(recipient.name) is some(weight) {
    room = if weight > 0 { true_room(recipient, account, :fund(fund.name)) } else { 0 }
    return claimant.weight == weight and claimant.room == room and claimant.members.is_empty()
  }

  account.members.size == recipient.members.size
    and are_in_order(claimant.members, recipient.members.size)
    and claimant.room == min(allowance(recipient, account), claimant.members.sum(each => each.room))
    and (every i, member in recipient.members {
      is_listed(claimant.members, i) or takes_no_more(fund, member, account.members[i])
    })
    and every k in 0..claimant.members.size {
      at = claimant.members[k].position
      stands_for(claimant.members[k], fund, recipient.members[at], account.members[at])
    }
}

// They stand for some of a group's first `count` members, in the order that those are declared.
pub spec fn are_in_order(claimants: [Claimant], count: Int) -> Bool {
  every k, claimant in claimants {
    claimant.position < count and every j in 0..k { claimants[j].position < claimant.position }
  }
}

pub spec fn is_listed(claimants: [Claimant], position: Int) -> Bool {
  any claimant in claimants { claimant.position == position }
}

pub spec fn takes_no_more(fund: Fund, recipient: Recipient, account: Account) -> Bool {
  account.award == max_credits or not fund_reaches_room(fund, recipient, account)
}

// The portions are poured into the fund's recipients, under its name. Nobody else's receipts
// change.
pub spec fn is_delivered(
  fund: Fund,
  recipient: Recipient,
  before: Account,
  after: Account,
  claimant: Claimant,
  portion: Portion,
) -> Bool {
  if after.award != before.award + portion.credits { return false }
  if fund.weights.has(recipient.name) {
    return is_poured(recipient, before, after, portion.credits, :fund(fund.name))
  }

  after.receipts == before.receipts
    and before.members.size == after.members.size == recipient.members.size
    and portion.members.size == claimant.members.size
    and are_in_order(claimant.members, recipient.members.size)
    and (every i, member in before.members {
      is_listed(claimant.members, i) or after.members[i] == member
    })
    and every k in 0..claimant.members.size {
      at = claimant.members[k].position
      is_delivered(
        fund,
        recipient.members[at],
        before.members[at],
        after.members[at],
        claimant.members[k],
        portion.members[k],
      )
    }
}

pub spec data Payout { claimant: Claimant, portion: Portion }

pub spec fn is_paid_out(
  payout: Payout,
  fund: Fund,
  credits: Int,
  top: Recipient,
  before: Account,
  after: Account,
) -> Bool {
  stands_for(payout.claimant, fund, top, before)
    and is_apportioned(payout.claimant, credits, payout.portion)
    and is_delivered(fund, top, before, after, payout.claimant, payout.portion)
}

// Each recipient gets its fair share of all that the fund held. The rest follows the fund's route,
// or else stays in it, and no other fund changes.
pub spec fn is_emptied(
  fund: Fund,
  top: Recipient,
  before: Account,
  after: Account,
  old_books: Books,
  books: Books,
) -> Bool {
  credits = old_books.held_by(fund.name)
  left_over = credits - (after.award - before.award)
  is_shared = if credits == 0 or fund.weights.is_empty() {
    after == before
  } else {
    any payout: Payout { is_paid_out(payout, fund, credits, top, before, after) }
  }

  is_shared and every holder: Text {
    kept = if holder == fund.name { 0 } else { old_books.held_by(holder) }
    books.held_by(holder)
      == kept + if holder == (fund.overflow else fund.name) { left_over } else { 0 }
  }
}
