// Shares out a fund's budget and what has overflowed into it, among recipients anywhere in the
// tree.
part proofs/funds

import ./account { Account, headroom, obeys }
import ./books { Books }
import ./divide { max_credits }
import ./fund_flow {
  Payout, are_in_order, is_delivered, is_emptied, is_listed, is_paid_out, stands_for, takes_no_more,
}
import ./fund_rounds
import ./history { Source }
import ./levels { Claimant, can_fill }
import ./portions { Portion, apportion, fits }
import ./pour { brim_at, pour, room }
import ./reach { fund_reaches_room, no_true_room_is_no_room, only_gains, unchanged_only_gains }
import ./rules { Fund, Recipient }

// What the fund's recipients can't take goes along its overflow route, or else stays in it.
pub fn empty_fund(fund: Fund, top: Recipient, edit account: Account, edit books: Books) {
  proved require obeys(top, account)
  claim obeys(top, account) and account.award >= old account.award
  claim account.award + books.total_unspent() == old account.award + (old books).total_unspent()
  claim is_emptied(fund, top, old account, account, old books, books)
  claim only_gains(top, old account, account)

  // Credits are only left over if nobody that the fund reaches has room.
  claim if account.award < min(old account.award + (old books).held_by(fund.name), max_credits) {
    not fund_reaches_room(fund, top, account)
  }

  var credits = books.withdraw_all(fund.name)
  if credits > 0 and not fund.weights.is_empty() {
    claimant = claimant_for(top, account, fund, 0)
    portion = apportion(claimant, credits)
    books.history.note_sharings(fund_rounds.sharings(fund.name, credits, claimant, portion))
    deliver(top, edit account, fund, claimant, portion, edit books)
    prove is_paid_out(Payout { claimant, portion }, fund, credits, top, old account, account)
    credits -= portion.credits
  } else {
    proof unchanged_only_gains(top, account)
    prove if credits > 0 { not fund_reaches_room(fund, top, account) } by {
      reserve_reaches_nobody(fund, top, account)
    }
  }

  if fund.overflow is some(next) {
    books.overflow(fund.name, next, credits)
  } else {
    books.deposit(fund.name, credits)
  }
}

// Gathers the fund's recipients at or inside this one, and leaves out members who can't take any.
fn claimant_for(recipient: Recipient, account: Account, fund: Fund, position: Size) -> Claimant {
  proved require obeys(recipient, account)
  claim stands_for(result, fund, recipient, account) and result.position == position
  claim can_fill(result) and (result.room > 0 or takes_no_more(fund, recipient, account))

  source = Source.fund(fund.name)
  if fund.weights.get(recipient.name) is some(weight) {
    proof no_true_room_is_no_room(recipient, account, source)
    limit = if weight > 0 { room(recipient, account, source) } else { 0 }
    brim = brim_at(recipient, account.award + limit, source)
    return Claimant { name: recipient.name, position, weight, room: limit, brim }
  }

  var members = List<Claimant>()
  for i, member in recipient.members {
    invariant are_in_order(members, i) and every each in members {
      can_fill(each)
        and stands_for(each, fund, recipient.members[each.position], account.members[each.position])
    }

    invariant every j in 0..i {
      is_listed(members, j) or takes_no_more(fund, recipient.members[j], account.members[j])
    }

    claimant = claimant_for(member, account.members[i], fund, i)
    if claimant.room > 0 { members.push(claimant) }
  }

  weight = members.sum(member => member.weight)
  limit = min(headroom(recipient, account), members.sum(member => member.room))
  brim = brim_at(recipient, account.award + limit, source)
  Claimant { name: recipient.name, position, weight, room: limit, brim, members }
}

// Carries a portion down the tree, to the fund's recipients.
fn deliver(
  recipient: Recipient,
  edit account: Account,
  fund: Fund,
  claimant: Claimant,
  portion: Portion,
  edit books: Books,
) {
  proved require obeys(recipient, account)
  proved require stands_for(claimant, fund, recipient, account) and fits(claimant, portion)
  claim obeys(recipient, account) and identical(books.unspent, old books.unspent)
  claim is_delivered(fund, recipient, old account, account, claimant, portion)
  claim only_gains(recipient, old account, account)
  claim if portion.credits == claimant.room { takes_no_more(fund, recipient, account) }

  if fund.weights.has(recipient.name) {
    proof no_true_room_is_no_room(recipient, account, :fund(fund.name))
    _ = pour(recipient, edit account, portion.credits, :fund(fund.name), edit books)
    return
  }

  proof unchanged_only_gains(recipient, account)
  for k, member in claimant.members {
    invariant account.award == old account.award and account.receipts == old account.receipts
    invariant account.members.size == recipient.members.size
    invariant account.members.sum(each => each.award)
      == (old account).members.sum(each => each.award)
        + portion.members[..k].sum(each => each.credits)
    invariant identical(books.unspent, old books.unspent)
    invariant every i, each in recipient.members {
      obeys(each, account.members[i])
        and only_gains(each, (old account).members[i], account.members[i])
        and (is_listed(claimant.members[..k], i) or account.members[i] == (old account).members[i])
    }

    invariant every j in 0..k {
      i = claimant.members[j].position
      is_delivered(
        fund,
        recipient.members[i],
        (old account).members[i],
        account.members[i],
        claimant.members[j],
        portion.members[j],
      )
    }

    invariant every j in 0..k {
      i = claimant.members[j].position
      portion.members[j].credits < claimant.members[j].room
        or takes_no_more(fund, recipient.members[i], account.members[i])
    }

    at = member.position
    prove account.members[at] == (old account).members[at]
    deliver(
      recipient.members[at],
      edit account.members[at],
      fund,
      member,
      portion.members[k],
      edit books,
    )
  }

  proof full_total_fills_each(claimant.members, portion.members)
  account.award += portion.credits
}
