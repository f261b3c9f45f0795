// Pays the guarantees, before anything is shared by weight.
part proofs/floors

import ./account { Account, headroom, obeys }
import ./books { Books, is_accounted_for }
import ./divide { Bid, Credits, fair_share }
import ./floor_flow {
  are_weighted_full, completing_bids, floor_keeps_to_paths, is_completed, is_floor_poured,
  pour_keeps_weights_first, puts_weights_first, steps_exist,
}
import ./flow { allowance }
import ./guarantees {
  award_is_within_most, guarantees_fit, least, meets_guarantees, most, pay_guarantees_alike,
}
import ./history { Bidder, Completion, Source }
import ./pour { brim_at, pour, tree_size }
import ./provenance { reaches_member, still_keeps }
import ./reach { gains_add_up, gains_keep_guarantees, only_gains, unchanged_only_gains }
import ./rules { Fund, Recipient }

// The most that the requests and caps at or inside this recipient let it have.
pub fn capacity(recipient: Recipient) -> Credits {
  claim result == most(recipient)

  wanted = demand(recipient)
  min(wanted, recipient.cap else wanted)
}

// What the recipient could take if it had no cap of its own.
pub fn demand(recipient: Recipient) -> Int {
  claim result
    == if recipient.kind is :project(request) {
      request
    } else {
      recipient.members.sum(member => most(member))
    }

  if recipient.kind is :project(request) { return request }
  recipient.members.sum(member => capacity(member))
}

// What it takes to meet the floors at or inside this recipient, as far as its capacity allows.
fn need(recipient: Recipient) -> Credits {
  claim result == least(recipient)

  bounds(recipient).need
}

data Bounds { need: Credits, capacity: Credits }

// Finds both in one walk, since asking for the capacity at each level is slow in a deep tree.
fn bounds(recipient: Recipient) -> Bounds {
  claim result.need == least(recipient) and result.capacity == most(recipient)

  inner = recipient.members.map(member => bounds(member))
  wanted = if recipient.kind is :project(request) {
    request
  } else {
    inner.sum(member => member.capacity)
  }

  allowed = min(wanted, recipient.cap else wanted)
  floors = max(recipient.floor, inner.sum(member => member.need))
  Bounds { need: min(floors, allowed), capacity: allowed }
}

// The states that an account passes through while its floors are paid.
spec data FloorStages { with_members: Account, members: List<FloorStages> }

pub spec fn are_floors_paid(
  recipient: Recipient,
  before: Account,
  after: Account,
  offered: Int,
) -> Bool {
  any stages: FloorStages { are_paid_in(stages, recipient, before, after, offered) }
}

// The members' floors are paid first. The rest of the recipient's own is then poured into it under
// its name.
spec fn are_paid_in(
  stages: FloorStages,
  recipient: Recipient,
  before: Account,
  after: Account,
  offered: Int,
) -> Bool {
  payable = min(offered, min(least(recipient), allowance(recipient, before)))
  rest = before.award + payable - stages.with_members.award
  only_members_change(recipient, before, stages.with_members)
    and stages.members.size == recipient.members.size
    and is_floor_poured(recipient, stages.with_members, after, rest, recipient.name)
    and every i in 0..recipient.members.size {
      share = share_by_need(recipient, payable, i)
      are_paid_in(
        stages.members[i],
        recipient.members[i],
        before.members[i],
        stages.with_members.members[i],
        share,
      )
    }
}

spec fn only_members_change(recipient: Recipient, before: Account, after: Account) -> Bool {
  before.members.size == recipient.members.size
    and after.members.size == recipient.members.size
    and if recipient.kind is :project(_) {
      after == before
    } else {
      after.award == after.members.sum(member => member.award)
    }
}

// Each member's weight, and its limit, is what its floors need.
spec fn needs_of(group: Recipient) -> [Bid] {
  group.members.map(member => Bid { weight: least(member), limit: least(member) })
}

spec fn share_by_need(group: Recipient, payable: Int, member: Int) -> Int {
  fair_share(min(payable, group.members.sum(each => least(each))), needs_of(group), member)
}

spec fn shares_by_need(group: Recipient, payable: Int) -> [Int] {
  range_list(0, group.members.size).map(i => share_by_need(group, payable, i))
}

// The members' shares are within their needs, and use up what's payable unless they meet them all.
spec fn is_divided_in_full(group: Recipient, payable: Int) -> Bool {
  shares_by_need(group, payable).sum() == min(payable, group.members.sum(member => least(member)))
    and every i, member in group.members { share_by_need(group, payable, i) <= least(member) }
}

// Everyone at or inside the recipient has at least their share of what's offered for floors.
pub spec fn has_floor_shares(recipient: Recipient, account: Account, offered: Int) -> Bool {
  payable = min(offered, least(recipient))
  account.members.size == recipient.members.size
    and account.award >= payable
    and is_divided_in_full(recipient, payable)
    and every i, member in recipient.members {
      has_floor_shares(member, account.members[i], share_by_need(recipient, payable, i))
    }
}

// Pays the floors at or inside a recipient that has nothing yet, and returns the unused credits.
// If there's too little, the members' needs are cut in proportion.
pub fn pay_floors(
  recipient: Recipient,
  edit account: Account,
  offered: Credits,
  edit books: Books,
) -> Credits {
  proved require obeys(recipient, account)
  claim obeys(recipient, account)
  claim are_floors_paid(recipient, old account, account, offered)
  claim is_accounted_for(offered - result, old account, account, old books, books)
  claim identical(books.unspent, old books.unspent)
  claim if old account.award == 0 { has_floor_shares(recipient, account, offered) }
  claim if old account.award == 0 { puts_weights_first(recipient, account) }
  claim if old account.award == 0 { result == max(0, offered - least(recipient)) }
  claim if old account.award == 0 and guarantees_fit(recipient) and offered >= least(recipient) {
    meets_guarantees(recipient, account)
      and account.award == least(recipient)
      and result == offered - least(recipient)
  }

  spec can_pay_all =
    account.award == 0 and guarantees_fit(recipient) and offered >= least(recipient)
  payable = min(offered, min(need(recipient), headroom(recipient, account)))
  var unpaid = payable
  if recipient.kind is not :project(_) {
    bidders = recipient.members.map(member => need_bidder(member))
    prove bidders.map(bidder => bidder.bid) == needs_of(recipient)
    for_members = min(payable, bidders.sum(bidder => bidder.bid.limit))
    shares = books.history.share(recipient.name, :guarantees, for_members, bidders)
    prove for_members == min(payable, recipient.members.sum(member => least(member)))
    prove shares == shares_by_need(recipient, payable)
    prove is_divided_in_full(recipient, payable)
    prove if can_pay_all {
      every i, member in recipient.members { shares[i] == least(member) }
    }

    for i, member in recipient.members {
      invariant account.award + unpaid == old account.award + payable
      invariant if can_pay_all {
        every j in 0..i { meets_guarantees(recipient.members[j], account.members[j]) }
      }

      invariant if old account.award == 0 {
        every j in i..recipient.members.size { account.members[j].award == 0 }
      }

      invariant if old account.award == 0 {
        every j in 0..i {
          has_floor_shares(recipient.members[j], account.members[j], shares[j])
        }
      }

      invariant if old account.award == 0 {
        every j in 0..i {
          puts_weights_first(recipient.members[j], account.members[j])
            and account.members[j].award <= shares[j]
        }
      }

      invariant every j in i..recipient.members.size {
        account.members[j] == (old account).members[j]
      }

      invariant every j in 0..i {
        are_floors_paid(
          recipient.members[j],
          (old account).members[j],
          account.members[j],
          shares[j],
        )
      }

      invariant identical(books.unspent, old books.unspent)
      invariant obeys(recipient, account) and unpaid >= payable - shares[..i].sum()
      invariant is_accounted_for(payable - unpaid, old account, account, old books, books)

      before = account.members[i].award
      unpaid -= shares[i] - pay_floors(member, edit account.members[i], shares[i], edit books)
      account.award += account.members[i].award - before
    }
  }

  spec with_members = account

  // What the members' floors don't cover of the recipient's own.
  unpaid = pour_floor(recipient, edit account, unpaid, recipient.name, edit books)
  prove every i, member in recipient.members {
    if can_pay_all { meets_guarantees(member, account.members[i]) }
  } by {
    gains_keep_guarantees(member, with_members.members[i], account.members[i])
  }

  proof stages_exist(recipient, old account, with_members, account, offered, payable)
  prove every i, member in recipient.members {
    if old account.award == 0 {
      has_floor_shares(member, account.members[i], share_by_need(recipient, payable, i))
    }
  } by {
    share = share_by_need(recipient, payable, i)
    gains_keep_floor_shares(member, with_members.members[i], account.members[i], share)
  }

  offered - payable + unpaid
}

fn need_bidder(member: Recipient) -> Bidder {
  needed = need(member)
  Bidder { name: member.name, bid: Bid { weight: needed, limit: needed }, brim: :guarantee }
}

// Shares credits of the owner's floor in a recipient at or inside it. Returns those that don't fit.
fn pour_floor(
  recipient: Recipient,
  edit account: Account,
  offered: Credits,
  owner: Text,
  edit books: Books,
) -> Credits {
  proved require obeys(recipient, account) and offered <= headroom(recipient, account)
  claim obeys(recipient, account) and only_gains(recipient, old account, account)
  claim is_floor_poured(recipient, old account, account, offered, owner)
  claim identical(books.unspent, old books.unspent)
  claim account.award == old account.award + offered - result
  claim if old account.award + offered <= most(recipient) { result == 0 }
  claim if puts_weights_first(recipient, old account) { puts_weights_first(recipient, account) }
  decreases (tree_size(recipient), 1)

  var unpaid = pour(recipient, edit account, offered, :floor(owner), edit books)
  spec first = account
  prove if puts_weights_first(recipient, old account) { puts_weights_first(recipient, first) } by {
    pour_keeps_weights_first(recipient, old account, first, offered, :floor(owner))
  }

  unpaid = complete_floor(recipient, edit account, unpaid, owner, :by_weight, edit books)
  spec second = account
  prove unpaid == 0 or are_weighted_full(recipient, second)
  unpaid = complete_floor(recipient, edit account, unpaid, owner, :equally, edit books)
  prove unpaid == 0
    or every i, member in recipient.members { account.members[i].award >= most(member) }

  proof steps_exist(recipient, old account, first, second, account, offered, owner)
  proof gains_add_up(recipient, old account, first, second)
  proof gains_add_up(recipient, old account, second, account)  // No step takes anything back.
  unpaid
}

// A floor has to be met even if the only room for it is behind a weight of 0. Returns the credits
// that this step's members have no room for.
fn complete_floor(
  group: Recipient,
  edit account: Account,
  offered: Credits,
  owner: Text,
  how: Completion,
  edit books: Books,
) -> Credits {
  proved require obeys(group, account) and offered <= headroom(group, account)
  claim obeys(group, account) and only_gains(group, old account, account)
  claim is_completed(group, old account, account, offered, owner, how)
  claim identical(books.unspent, old books.unspent)
  claim account.award == old account.award + offered - result
  claim result == 0 or every i, bid in completing_bids(group, old account, how) {
    bid.weight == 0 or account.members[i].award == most(group.members[i])
  }

  spec is_in_turn = how is :by_weight or offered == 0 or are_weighted_full(group, old account)
  claim if is_in_turn and puts_weights_first(group, old account) {
    puts_weights_first(group, account)
  }

  decreases (tree_size(group), 0)

  proof unchanged_only_gains(group, account)
  if offered == 0 { return 0 }
  bidders = List.filled_by(group.members.size, i => {
    completing_bidder(group.members[i], account.members[i], owner, how)
  })

  prove bidders.map(bidder => bidder.bid) == completing_bids(group, account, how)
  if bidders.all(bidder => bidder.bid.weight == 0 or bidder.bid.limit == 0) { return offered }

  shares = books.history.share(group.name, :completing_floor(owner, how), offered, bidders)
  for i, member in group.members {
    invariant obeys(group, account) and account.award == old account.award + shares[..i].sum()
    invariant identical(books.unspent, old books.unspent)
    invariant every j in i..group.members.size { account.members[j] == (old account).members[j] }
    invariant every j in 0..i {
      before = (old account).members[j]
      is_floor_poured(group.members[j], before, account.members[j], shares[j], owner)
        and only_gains(group.members[j], before, account.members[j])
        and account.members[j].award == before.award + shares[j]
        and (if puts_weights_first(group.members[j], before) {
          puts_weights_first(group.members[j], account.members[j])
        })
    }

    _ = pour_floor(member, edit account.members[i], shares[i], owner, edit books)
    account.award += shares[i]
  }

  offered - shares.sum()
}

fn completing_bidder(member: Recipient, account: Account, owner: Text, how: Completion) -> Bidder {
  weight = match how {
    :by_weight => member.weight
    :equally => Int(member.weight == 0)
  }

  full = capacity(member)
  Bidder {
    name: member.name,
    bid: Bid { weight, limit: full - account.award },
    brim: brim_at(member, full, :floor(owner)),
  }
}
