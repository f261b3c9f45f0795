// Pays the guarantees, before anything is shared by weight.
part proofs/floors

import ./account { Account, headroom, obeys }
import ./books { Books, is_accounted_for }
import ./divide { Bid, Credits, fair_share }
import ./flow { allowance, is_poured }
import ./guarantees {
  award_is_within_most, guarantees_fit, least, meets_guarantees, most, promised,
  pay_guarantees_alike,
}
import ./history { Bidder, Source }
import ./pour { pour }
import ./provenance { pour_keeps_to_paths, reaches_member, still_keeps }
import ./reach { only_gains }
import ./rules { Fund, Recipient }

// The most that the requests and caps at or inside this recipient let it have.
pub fn capacity(recipient: Recipient) -> Credits {
  claim result == most(recipient)

  wanted = demand(recipient)
  min(wanted, recipient.cap else wanted)
}

// What the recipient could take if it had no cap of its own.
pub fn demand(recipient: Recipient) -> Int {
  claim result
    == if recipient.kind is :project(request) {
      request
    } else {
      recipient.members.sum(member => most(member))
    }

  if recipient.kind is :project(request) { return request }
  recipient.members.sum(member => capacity(member))
}

// What it takes to meet the floors at or inside this recipient, as far as its capacity allows.
fn need(recipient: Recipient) -> Credits {
  claim result == least(recipient)

  bounds(recipient).need
}

data Bounds { need: Credits, capacity: Credits }

// Finds both in one walk, since asking for the capacity at each level is slow in a deep tree.
fn bounds(recipient: Recipient) -> Bounds {
  claim result.need == least(recipient) and result.capacity == most(recipient)

  inner = recipient.members.map(member => bounds(member))
  wanted = if recipient.kind is :project(request) {
    request
  } else {
    inner.sum(member => member.capacity)
  }

  allowed = min(wanted, recipient.cap else wanted)
  floors = max(recipient.floor, inner.sum(member => member.need))
  Bounds { need: min(floors, allowed), capacity: allowed }
}

// The states that an account passes through while its floors are paid.
spec data Stages { with_members: Account, with_weights: Account, members: List<Stages> }

pub spec fn are_floors_paid(
  recipient: Recipient,
  before: Account,
  after: Account,
  offered: Int,
) -> Bool {
  any stages: Stages { are_paid_in(stages, recipient, before, after, offered) }
}

// The members' floors are paid first. The rest of the recipient's own is then poured into it under
// its name, by weight as far as that goes, and after that equally.
spec fn are_paid_in(
  stages: Stages,
  recipient: Recipient,
  before: Account,
  after: Account,
  offered: Int,
) -> Bool {
  budget = min(offered, min(least(recipient), allowance(recipient, before)))
  only_members_change(recipient, before, stages.with_members)
    and stages.members.size == recipient.members.size
    and is_topped_up(
      recipient,
      stages.with_members,
      stages.with_weights,
      after,
      before.award + budget,
    )
    and every i in 0..recipient.members.size {
      share = share_by_need(recipient, budget, i)
      are_paid_in(
        stages.members[i],
        recipient.members[i],
        before.members[i],
        stages.with_members.members[i],
        share,
      )
    }
}

spec fn only_members_change(recipient: Recipient, before: Account, after: Account) -> Bool {
  before.members.size == recipient.members.size
    and after.members.size == recipient.members.size
    and if recipient.kind is :project(_) {
      after == before
    } else {
      after.award == after.members.sum(member => member.award)
    }
}

spec fn is_topped_up(
  recipient: Recipient,
  before: Account,
  between: Account,
  after: Account,
  goal: Int,
) -> Bool {
  is_poured(recipient, before, between, goal - before.award, :floor(recipient.name))
    and is_poured(recipient, between, after, goal - between.award, :rest_of_floor(recipient.name))
}

// Each member's weight, and its limit, is what its floors need.
spec fn needs_of(group: Recipient) -> [Bid] {
  group.members.map(member => Bid { weight: least(member), limit: least(member) })
}

spec fn share_by_need(group: Recipient, budget: Int, member: Int) -> Int {
  fair_share(min(budget, group.members.sum(each => least(each))), needs_of(group), member)
}

spec fn shares_by_need(group: Recipient, budget: Int) -> [Int] {
  range_list(0, group.members.size).map(i => share_by_need(group, budget, i))
}

// The members' shares are within their needs, and use up the budget unless they meet them all.
spec fn is_divided_in_full(group: Recipient, budget: Int) -> Bool {
  shares_by_need(group, budget).sum() == min(budget, group.members.sum(member => least(member)))
    and every i, member in group.members { share_by_need(group, budget, i) <= least(member) }
}

// Everyone at or inside the recipient has at least their share of what's offered for floors.
pub spec fn has_floor_shares(recipient: Recipient, account: Account, offered: Int) -> Bool {
  budget = min(offered, least(recipient))
  account.members.size == recipient.members.size
    and account.award >= budget
    and is_divided_in_full(recipient, budget)
    and every i, member in recipient.members {
      has_floor_shares(member, account.members[i], share_by_need(recipient, budget, i))
    }
}

// At every depth, a member of weight 0 has no more than its own floors need, unless all its
// neighbors with weight are full.
spec fn puts_weights_first(group: Recipient, account: Account) -> Bool {
  account.members.size == group.members.size and every i, member in group.members {
    puts_weights_first(member, account.members[i])
      and (member.weight > 0
        or account.members[i].award <= least(member)
        or are_weighted_full(group, account))
  }
}

spec fn are_weighted_full(group: Recipient, account: Account) -> Bool {
  account.members.size == group.members.size and every i, member in group.members {
    member.weight == 0 or account.members[i].award >= most(member)
  }
}

// Pays the floors at or inside a recipient that has nothing yet, and returns the unused credits.
// If there's too little, the members' needs are cut in proportion.
pub fn pay_floors(
  recipient: Recipient,
  edit account: Account,
  offered: Credits,
  edit books: Books,
) -> Credits {
  proved require obeys(recipient, account)
  claim obeys(recipient, account)
  claim are_floors_paid(recipient, old account, account, offered)
  claim is_accounted_for(offered - result, old account, account, old books, books)
  claim identical(books.unspent, old books.unspent)
  claim if old account.award == 0 { has_floor_shares(recipient, account, offered) }
  claim if old account.award == 0 { puts_weights_first(recipient, account) }
  claim if old account.award == 0 { result == max(0, offered - least(recipient)) }
  claim if old account.award == 0 and guarantees_fit(recipient) and offered >= least(recipient) {
    meets_guarantees(recipient, account)
      and account.award == least(recipient)
      and result == offered - least(recipient)
  }

  spec can_pay_all =
    account.award == 0 and guarantees_fit(recipient) and offered >= least(recipient)
  budget = min(offered, min(need(recipient), headroom(recipient, account)))
  var unpaid = budget
  if recipient.kind is not :project(_) {
    bidders = recipient.members.map(member => need_bidder(member))
    prove bidders.map(bidder => bidder.bid) == needs_of(recipient)
    for_members = min(budget, bidders.sum(bidder => bidder.bid.limit))
    shares = books.history.share(recipient.name, :guarantees, for_members, bidders)
    prove for_members == min(budget, recipient.members.sum(member => least(member)))
    prove shares == shares_by_need(recipient, budget)
    prove is_divided_in_full(recipient, budget)
    prove if can_pay_all {
      every i, member in recipient.members { shares[i] == least(member) }
    }

    for i, member in recipient.members {
      invariant account.award + unpaid == old account.award + budget
      invariant if can_pay_all {
        every j in 0..i { meets_guarantees(recipient.members[j], account.members[j]) }
      }

      invariant if old account.award == 0 {
        every j in i..recipient.members.size { account.members[j].award == 0 }
      }

      invariant if old account.award == 0 {
        every j in 0..i {
          has_floor_shares(recipient.members[j], account.members[j], shares[j])
        }
      }

      invariant every j in i..recipient.members.size {
        account.members[j] == (old account).members[j]
      }

      invariant every j in 0..i {
        are_floors_paid(
          recipient.members[j],
          (old account).members[j],
          account.members[j],
          shares[j],
        )
      }

      invariant identical(books.unspent, old books.unspent)
      invariant obeys(recipient, account) and unpaid >= budget - shares[..i].sum()
      invariant is_accounted_for(budget - unpaid, old account, account, old books, books)

      before = account.members[i].award
      unpaid -= shares[i] - pay_floors(member, edit account.members[i], shares[i], edit books)
      account.award += account.members[i].award - before
    }
  }

  spec with_members = account

  // What the members' floors don't cover of the recipient's own.
  unpaid = pour(recipient, edit account, unpaid, :floor(recipient.name), edit books)
  spec with_weights = account
  unpaid = pour(recipient, edit account, unpaid, :rest_of_floor(recipient.name), edit books)
  proof stages_exist(recipient, old account, with_members, with_weights, account, offered, budget)
  prove every i, member in recipient.members {
    if old account.award == 0 {
      has_floor_shares(member, account.members[i], share_by_need(recipient, budget, i))
    }
  } by {
    share = share_by_need(recipient, budget, i)
    gains_keep_floor_shares(member, with_members.members[i], with_weights.members[i], share)
    gains_keep_floor_shares(member, with_weights.members[i], account.members[i], share)
  }

  offered - budget + unpaid
}

fn need_bidder(member: Recipient) -> Bidder {
  needed = need(member)
  Bidder { name: member.name, bid: Bid { weight: needed, limit: needed }, brim: :guarantee }
}
