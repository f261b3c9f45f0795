part of pool_flow

pub proof fn pool_stages_exist(
  recipient: Recipient,
  before: Account,
  shared: Account,
  after: Account,
  offered: Int,
) {
  spec let_in = min(offered, allowance(recipient, before))

  require if offered <= 0 or recipient.kind is :project(_) {
    is_poured(recipient, before, after, offered, :pool)
  } else {
    each_member_is_poured(recipient, before, shared, let_in)
      and shared.award == shared.members.sum(member => member.award)
      and is_shared_again(recipient, shared, after, unplaced(recipient, before, offered))
  }

  claim is_pool_poured(recipient, before, after, offered)

  if offered <= 0 or recipient.kind is :project(_) {
    prove is_poured_by(PoolStages { shared, members: [] }, recipient, before, after, offered)
    return
  }

  count = recipient.members.size
  members_stages_exist(recipient, before, shared, let_in, count)
  prove every found: PoolStages {
    if covers_members(found, recipient, before, shared, let_in, count) {
      is_pool_poured(recipient, before, after, offered)
    }
  } by {
    prove is_poured_by(PoolStages { ..found, shared }, recipient, before, after, offered)
  }
}

pub spec fn each_member_is_poured(
  group: Recipient,
  before: Account,
  after: Account,
  let_in: Int,
) -> Bool {
  before.members.size == after.members.size == group.members.size
    and every i, member in group.members {
      is_pool_poured(
        member,
        before.members[i],
        after.members[i],
        pool_share(group, before, let_in, i),
      )
    }
}

spec fn covers_members(
  stages: PoolStages,
  group: Recipient,
  before: Account,
  after: Account,
  let_in: Int,
  count: Int,
) -> Bool {
  stages.members.size == count <= group.members.size
    and before.members.size == after.members.size == group.members.size
    and every i in 0..count {
      share = pool_share(group, before, let_in, i)
      is_poured_by(stages.members[i], group.members[i], before.members[i], after.members[i], share)
    }
}

// Each member has its stages, so there's a list of them.
proof fn members_stages_exist(
  group: Recipient,
  before: Account,
  after: Account,
  let_in: Int,
  count: Int,
) {
  require each_member_is_poured(group, before, after, let_in) and 0 <= count <= group.members.size
  claim any stages: PoolStages { covers_members(stages, group, before, after, let_in, count) }

  if count == 0 {
    prove covers_members(PoolStages { shared: after, members: [] }, group, before, after, let_in, 0)
    return
  }

  last = count - 1
  share = pool_share(group, before, let_in, last)
  members_stages_exist(group, before, after, let_in, last)
  prove is_pool_poured(group.members[last], before.members[last], after.members[last], share)
  prove every earlier: PoolStages {
    if covers_members(earlier, group, before, after, let_in, last) {
      any stages: PoolStages { covers_members(stages, group, before, after, let_in, count) }
    }
  } by {
    prove every next: PoolStages {
      if is_poured_by(next, group.members[last], before.members[last], after.members[last], share) {
        any stages: PoolStages { covers_members(stages, group, before, after, let_in, count) }
      }
    } by {
      longer = PoolStages { ..earlier, members: earlier.members + [next] }
      prove covers_members(longer, group, before, after, let_in, count)
    }
  }
}
