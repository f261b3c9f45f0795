// What it means to pour the pool's weighted shares, which are the only ones that take routes, for
// claims to use. None of this is built.
part proofs/pool_flow

import ./account { Account }
import ./divide { fair_share, total_room }
import ./flow { allowance, is_poured, is_rest_poured, room_to_use, true_bids }
import ./rules { Recipient }

// `shared` is a group's account once its members have had their shares.
pub spec data PoolStages { shared: Account, members: List<PoolStages> }

pub spec fn is_pool_poured(
  recipient: Recipient,
  before: Account,
  after: Account,
  offered: Int,
) -> Bool {
  any stages: PoolStages { is_poured_by(stages, recipient, before, after, offered) }
}

// A group pours each member's fair share into it. If it has a route, it then pours what it would
// send into itself once more.
pub spec fn is_poured_by(
  stages: PoolStages,
  recipient: Recipient,
  before: Account,
  after: Account,
  offered: Int,
) -> Bool {
  if offered <= 0 or recipient.kind is :project(_) {
    return is_poured(recipient, before, after, offered, :pool)
  }

  shared = stages.shared
  rest = unplaced(recipient, before, offered)
  before.members.size == shared.members.size == stages.members.size == recipient.members.size
    and shared.award == shared.members.sum(member => member.award)
    and is_shared_again(recipient, shared, after, rest)
    and every i in 0..recipient.members.size {
      share = pool_share(recipient, before, min(offered, allowance(recipient, before)), i)
      is_poured_by(
        stages.members[i],
        recipient.members[i],
        before.members[i],
        shared.members[i],
        share,
      )
    }
}

pub spec fn is_shared_again(group: Recipient, before: Account, after: Account, rest: Int) -> Bool {
  if group.overflow is none { return after == before }
  is_rest_poured(group, before, after, rest, :rest_of(group.name))
}

pub spec fn pool_share(group: Recipient, account: Account, let_in: Int, member: Int) -> Int {
  fair_share(let_in, true_bids(group, account, :pool), member)
}

// What's left of a share of the pool once the recipient, or its members, have first taken theirs.
pub spec fn unplaced(recipient: Recipient, account: Account, offered: Int) -> Int {
  let_in = min(offered, allowance(recipient, account))
  if recipient.kind is :project(_) { return offered - let_in }
  offered - min(let_in, total_room(true_bids(recipient, account, :pool)))
}

// How much of its share of the pool a recipient is awarded.
pub spec fn kept(recipient: Recipient, account: Account, offered: Int) -> Int {
  if offered <= 0 { return 0 }
  let_in = min(offered, allowance(recipient, account))
  if recipient.kind is :project(_) { return let_in }
  at_first = kept_by_members(recipient, account, let_in, recipient.members.size)
  if recipient.overflow is none { return at_first }
  min(at_first + unplaced(recipient, account, offered), room_to_use(recipient, account))
}

// The same, for the first `count` members of a group that shares out `let_in`.
pub spec fn kept_by_members(group: Recipient, account: Account, let_in: Int, count: Int) -> Int {
  if not (0 < count <= min(group.members.size, account.members.size)) { return 0 }
  share = pool_share(group, account, let_in, count - 1)
  kept_by_members(group, account, let_in, count - 1)
    + kept(group.members[count - 1], account.members[count - 1], share)
}

// All that overflows into a fund, from a recipient or from inside it, when it's offered this share
// of the pool.
pub spec fn overflow_into(fund: Text, recipient: Recipient, account: Account, offered: Int) -> Int {
  claim result >= 0

  if offered <= 0 { return 0 }
  let_in = min(offered, allowance(recipient, account))
  at_first = if recipient.kind is :project(_) {
    let_in
  } else {
    kept_by_members(recipient, account, let_in, recipient.members.size)
  }

  shared_again = kept(recipient, account, offered) - at_first
  own = if recipient.overflow == fund {
    unplaced(recipient, account, offered) - shared_again
  } else {
    0
  }

  own + overflow_of_members(fund, recipient, account, let_in, recipient.members.size)
}

// The same, from the first `count` members of a group that shares out `let_in`.
pub spec fn overflow_of_members(
  fund: Text,
  group: Recipient,
  account: Account,
  let_in: Int,
  count: Int,
) -> Int {
  claim result >= 0

  if not (0 < count <= min(group.members.size, account.members.size)) { return 0 }
  share = pool_share(group, account, let_in, count - 1)
  overflow_of_members(fund, group, account, let_in, count - 1)
    + overflow_into(fund, group.members[count - 1], account.members[count - 1], share)
}
