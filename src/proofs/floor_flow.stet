part of floor_flow

// What `is_completed_in` says, but with each member's steps still to be found.
pub spec fn is_completed(
  group: Recipient,
  before: Account,
  after: Account,
  offered: Int,
  owner: Text,
  how: Completion,
) -> Bool {
  bids = completing_bids(group, before, how)
  if offered <= 0 or total_room(bids) == 0 { return after == before }
  before.members.size == after.members.size == group.members.size
    and after.award == after.members.sum(member => member.award)
    and every i, member in group.members {
      is_floor_poured(
        member,
        before.members[i],
        after.members[i],
        fair_share(offered, bids, i),
        owner,
      )
    }
}

pub proof fn steps_exist(
  recipient: Recipient,
  before: Account,
  first: Account,
  second: Account,
  after: Account,
  offered: Int,
  owner: Text,
) {
  spec goal = before.award + offered

  require is_poured(recipient, before, first, offered, :floor(owner))
  require is_completed(recipient, first, second, goal - first.award, owner, :by_weight)
  require is_completed(recipient, second, after, goal - second.award, owner, :equally)

  claim is_floor_poured(recipient, before, after, offered, owner)

  step_exists(recipient, first, second, goal, owner, :by_weight)
  step_exists(recipient, second, after, goal, owner, :equally)
  prove every one: FloorStep {
    if one.start == first and is_completed_in(one, recipient, second, goal, owner, :by_weight) {
      is_floor_poured(recipient, before, after, offered, owner)
    }
  } by {
    prove every other: FloorStep {
      if other.start == second and is_completed_in(other, recipient, after, goal, owner, :equally) {
        is_floor_poured(recipient, before, after, offered, owner)
      }
    } by {
      steps = FloorSteps { second: one, third: other }
      prove is_poured_in(steps, recipient, before, after, offered, owner)
    }
  }
}

proof fn step_exists(
  group: Recipient,
  before: Account,
  after: Account,
  goal: Int,
  owner: Text,
  how: Completion,
) {
  require is_completed(group, before, after, goal - before.award, owner, how)
  claim any step: FloorStep {
    step.start == before and is_completed_in(step, group, after, goal, owner, how)
  }

  offered = goal - before.award
  bids = completing_bids(group, before, how)
  if offered <= 0 or total_room(bids) == 0 {
    prove is_completed_in(FloorStep { start: before, members: [] }, group, after, goal, owner, how)
    return
  }

  members_steps_exist(group, before, after, offered, bids, owner, group.members.size)
}

spec fn covers_members(
  step: FloorStep,
  group: Recipient,
  before: Account,
  after: Account,
  offered: Int,
  bids: [Bid],
  owner: Text,
  count: Int,
) -> Bool {
  step.start == before
    and step.members.size == count <= group.members.size
    and before.members.size == after.members.size == group.members.size
    and every i in 0..count {
      share = fair_share(offered, bids, i)
      is_poured_in(
        step.members[i],
        group.members[i],
        before.members[i],
        after.members[i],
        share,
        owner,
      )
    }
}

// Each member has its steps, so there's a list of them.
proof fn members_steps_exist(
  group: Recipient,
  before: Account,
  after: Account,
  offered: Int,
  bids: [Bid],
  owner: Text,
  count: Int,
) {
  require 0 <= count <= group.members.size
  require before.members.size == after.members.size == group.members.size
  require every i, member in group.members {
    is_floor_poured(
      member,
      before.members[i],
      after.members[i],
      fair_share(offered, bids, i),
      owner,
    )
  }

  claim any step: FloorStep {
    covers_members(step, group, before, after, offered, bids, owner, count)
  }

  if count == 0 {
    empty = FloorStep { start: before, members: [] }
    prove covers_members(empty, group, before, after, offered, bids, owner, 0)
    return
  }

  last = count - 1
  member = group.members[last]
  share = fair_share(offered, bids, last)
  members_steps_exist(group, before, after, offered, bids, owner, last)
  prove is_floor_poured(member, before.members[last], after.members[last], share, owner)
  prove every earlier: FloorStep {
    if covers_members(earlier, group, before, after, offered, bids, owner, last) {
      any step: FloorStep {
        covers_members(step, group, before, after, offered, bids, owner, count)
      }
    }
  } by {
    prove every next: FloorSteps {
      if is_poured_in(next, member, before.members[last], after.members[last], share, owner) {
        any step: FloorStep {
          covers_members(step, group, before, after, offered, bids, owner, count)
        }
      }
    } by {
      longer = FloorStep { ..earlier, members: earlier.members + [next] }
      prove covers_members(longer, group, before, after, offered, bids, owner, count)
    }
  }
}

pub proof fn pour_keeps_weights_first(
  recipient: Recipient,
  before: Account,
  after: Account,
  offered: Int,
  source: Source,
) {
  require is_poured(recipient, before, after, offered, source)
  require only_gains(recipient, before, after) and puts_weights_first(recipient, before)
  claim puts_weights_first(recipient, after)

  if offered <= 0 or recipient.kind is :project(_) { return }
  let_in = min(offered, allowance(recipient, before))
  prove every i, member in recipient.members { puts_weights_first(member, after.members[i]) } by {
    share = fair_share(let_in, true_bids(recipient, before, source), i)
    pour_keeps_weights_first(member, before.members[i], after.members[i], share, source)
  }
}

pub proof fn floor_keeps_to_paths(
  source: Source,
  funds: [Fund],
  recipient: Recipient,
  before: Account,
  after: Account,
  from_above: Bool,
  offered: Int,
  owner: Text,
) {
  require is_floor_poured(recipient, before, after, offered, owner)
  require source != :floor(owner) or from_above or enters_at(source, funds, recipient)
  claim still_keeps(source, funds, recipient, before, after, from_above)

  prove every steps: FloorSteps {
    if is_poured_in(steps, recipient, before, after, offered, owner) {
      still_keeps(source, funds, recipient, before, after, from_above)
    }
  } by {
    steps_keep_to_paths(source, funds, recipient, before, after, from_above, offered, owner, steps)
  }
}

proof fn steps_keep_to_paths(
  source: Source,
  funds: [Fund],
  recipient: Recipient,
  before: Account,
  after: Account,
  from_above: Bool,
  offered: Int,
  owner: Text,
  steps: FloorSteps,
) {
  require is_poured_in(steps, recipient, before, after, offered, owner)
  require source != :floor(owner) or from_above or enters_at(source, funds, recipient)
  claim still_keeps(source, funds, recipient, before, after, from_above)

  goal = before.award + offered
  FloorSteps { second, third } = steps
  pour_keeps_to_paths(
    source,
    funds,
    recipient,
    before,
    second.start,
    from_above,
    offered,
    :floor(owner),
  )
  step_keeps_to_paths(
    source, funds, recipient, third.start, from_above, goal, owner, second, :by_weight,
  )
  step_keeps_to_paths(source, funds, recipient, after, from_above, goal, owner, third, :equally)
}

proof fn step_keeps_to_paths(
  source: Source,
  funds: [Fund],
  group: Recipient,
  after: Account,
  from_above: Bool,
  goal: Int,
  owner: Text,
  step: FloorStep,
  how: Completion,
) {
  require is_completed_in(step, group, after, goal, owner, how)
  require source != :floor(owner) or from_above or enters_at(source, funds, group)
  claim still_keeps(source, funds, group, step.start, after, from_above)

  before = step.start
  if after == before { return }
  prove every i, member in group.members {
    is_reached = reaches_member(source, funds, group, member, from_above)
    still_keeps(source, funds, member, before.members[i], after.members[i], is_reached)
  } by {
    steps_keep_to_paths(
      source,
      funds,
      member,
      before.members[i],
      after.members[i],
      reaches_member(source, funds, group, member, from_above),
      fair_share(goal - before.award, completing_bids(group, before, how), i),
      owner,
      step.members[i],
    )
  }
}
