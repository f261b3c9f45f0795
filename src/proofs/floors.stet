part of floors

proof fn stages_exist(
  recipient: Recipient,
  before: Account,
  with_members: Account,
  with_weights: Account,
  after: Account,
  offered: Int,
  budget: Int,
) {
  require budget == min(offered, min(least(recipient), allowance(recipient, before)))
  require only_members_change(recipient, before, with_members)
  require is_topped_up(recipient, with_members, with_weights, after, before.award + budget)
  require each_member_is_paid(recipient, before, with_members, budget)
  claim are_floors_paid(recipient, before, after, offered)

  count = recipient.members.size
  members_stages_exist(recipient, before, with_members, budget, count)
  prove every found: Stages {
    if covers_members(found, recipient, before, with_members, budget, count) {
      are_floors_paid(recipient, before, after, offered)
    }
  } by {
    stages = Stages { with_members, with_weights, members: found.members }
    prove are_paid_in(stages, recipient, before, after, offered)
  }
}

spec fn each_member_is_paid(
  group: Recipient,
  before: Account,
  after: Account,
  budget: Int,
) -> Bool {
  before.members.size == after.members.size == group.members.size
    and every i, member in group.members {
      are_floors_paid(member, before.members[i], after.members[i], share_by_need(group, budget, i))
    }
}

spec fn covers_members(
  stages: Stages,
  group: Recipient,
  before: Account,
  after: Account,
  budget: Int,
  count: Int,
) -> Bool {
  stages.members.size == count <= group.members.size
    and before.members.size == after.members.size == group.members.size
    and every i in 0..count {
      share = share_by_need(group, budget, i)
      are_paid_in(stages.members[i], group.members[i], before.members[i], after.members[i], share)
    }
}

// Each member has its stages, so there's a list of them.
proof fn members_stages_exist(
  group: Recipient,
  before: Account,
  after: Account,
  budget: Int,
  count: Int,
) {
  require each_member_is_paid(group, before, after, budget) and 0 <= count <= group.members.size
  claim any stages: Stages { covers_members(stages, group, before, after, budget, count) }

  if count == 0 {
    empty = Stages { with_members: after, with_weights: after, members: [] }
    prove covers_members(empty, group, before, after, budget, count)
    return
  }

  last = count - 1
  share = share_by_need(group, budget, last)
  members_stages_exist(group, before, after, budget, last)
  prove are_floors_paid(group.members[last], before.members[last], after.members[last], share)
  prove every earlier: Stages {
    if covers_members(earlier, group, before, after, budget, last) {
      any stages: Stages { covers_members(stages, group, before, after, budget, count) }
    }
  } by {
    prove every next: Stages {
      if are_paid_in(next, group.members[last], before.members[last], after.members[last], share) {
        any stages: Stages { covers_members(stages, group, before, after, budget, count) }
      }
    } by {
      longer = Stages { ..earlier, members: earlier.members + [next] }
      prove covers_members(longer, group, before, after, budget, count)
    }
  }
}

pub proof fn floors_keep_to_paths(
  source: Source,
  funds: [Fund],
  top: Recipient,
  before: Account,
  after: Account,
  from_above: Bool,
  offered: Int,
) {
  require are_floors_paid(top, before, after, offered)
  claim still_keeps(source, funds, top, before, after, from_above)

  prove every stages: Stages {
    if are_paid_in(stages, top, before, after, offered) {
      still_keeps(source, funds, top, before, after, from_above)
    }
  } by {
    stages_keep_to_paths(source, funds, top, before, after, from_above, offered, stages)
  }
}

proof fn stages_keep_to_paths(
  source: Source,
  funds: [Fund],
  recipient: Recipient,
  before: Account,
  after: Account,
  from_above: Bool,
  offered: Int,
  stages: Stages,
) {
  require are_paid_in(stages, recipient, before, after, offered)
  claim still_keeps(source, funds, recipient, before, after, from_above)

  budget = min(offered, min(least(recipient), allowance(recipient, before)))
  first = stages.with_members
  second = stages.with_weights
  prove every i, member in recipient.members {
    is_reached = reaches_member(source, funds, recipient, member, from_above)
    still_keeps(source, funds, member, before.members[i], first.members[i], is_reached)
  } by {
    is_reached = reaches_member(source, funds, recipient, member, from_above)
    share = share_by_need(recipient, budget, i)
    stages_keep_to_paths(
      source,
      funds,
      member,
      before.members[i],
      first.members[i],
      is_reached,
      share,
      stages.members[i],
    )
  }

  goal = before.award + budget
  pour_keeps_to_paths(
    source,
    funds,
    recipient,
    first,
    second,
    from_above,
    goal - first.award,
    :floor(recipient.name),
  )
  pour_keeps_to_paths(
    source,
    funds,
    recipient,
    second,
    after,
    from_above,
    goal - second.award,
    :rest_of_floor(recipient.name),
  )
}
