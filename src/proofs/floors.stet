part of floors

proof fn stages_exist(
  recipient: Recipient,
  before: Account,
  with_members: Account,
  after: Account,
  offered: Int,
  payable: Int,
) {
  require payable == min(offered, min(least(recipient), allowance(recipient, before)))
  require only_members_change(recipient, before, with_members)
  require is_floor_poured(
    recipient,
    with_members,
    after,
    before.award + payable - with_members.award,
    recipient.name,
  )
  require each_member_is_paid(recipient, before, with_members, payable)
  claim are_floors_paid(recipient, before, after, offered)

  count = recipient.members.size
  members_stages_exist(recipient, before, with_members, payable, count)
  prove every found: FloorStages {
    if covers_members(found, recipient, before, with_members, payable, count) {
      are_floors_paid(recipient, before, after, offered)
    }
  } by {
    stages = FloorStages { with_members, members: found.members }
    prove are_paid_in(stages, recipient, before, after, offered)
  }
}

spec fn each_member_is_paid(
  group: Recipient,
  before: Account,
  after: Account,
  payable: Int,
) -> Bool {
  before.members.size == after.members.size == group.members.size
    and every i, member in group.members {
      are_floors_paid(member, before.members[i], after.members[i], share_by_need(group, payable, i))
    }
}

spec fn covers_members(
  stages: FloorStages,
  group: Recipient,
  before: Account,
  after: Account,
  payable: Int,
  count: Int,
) -> Bool {
  stages.members.size == count <= group.members.size
    and before.members.size == after.members.size == group.members.size
    and every i in 0..count {
      share = share_by_need(group, payable, i)
      are_paid_in(stages.members[i], group.members[i], before.members[i], after.members[i], share)
    }
}

// Each member has its stages, so there's a list of them.
proof fn members_stages_exist(
  group: Recipient,
  before: Account,
  after: Account,
  payable: Int,
  count: Int,
) {
  require each_member_is_paid(group, before, after, payable) and 0 <= count <= group.members.size
  claim any stages: FloorStages { covers_members(stages, group, before, after, payable, count) }

  if count == 0 {
    empty = FloorStages { with_members: after, members: [] }
    prove covers_members(empty, group, before, after, payable, count)
    return
  }

  last = count - 1
  share = share_by_need(group, payable, last)
  members_stages_exist(group, before, after, payable, last)
  prove are_floors_paid(group.members[last], before.members[last], after.members[last], share)
  prove every earlier: FloorStages {
    if covers_members(earlier, group, before, after, payable, last) {
      any stages: FloorStages { covers_members(stages, group, before, after, payable, count) }
    }
  } by {
    prove every next: FloorStages {
      if are_paid_in(next, group.members[last], before.members[last], after.members[last], share) {
        any stages: FloorStages { covers_members(stages, group, before, after, payable, count) }
      }
    } by {
      longer = FloorStages { ..earlier, members: earlier.members + [next] }
      prove covers_members(longer, group, before, after, payable, count)
    }
  }
}

pub proof fn floors_keep_to_paths(
  source: Source,
  funds: [Fund],
  top: Recipient,
  before: Account,
  after: Account,
  from_above: Bool,
  offered: Int,
) {
  require are_floors_paid(top, before, after, offered)
  claim still_keeps(source, funds, top, before, after, from_above)

  prove every stages: FloorStages {
    if are_paid_in(stages, top, before, after, offered) {
      still_keeps(source, funds, top, before, after, from_above)
    }
  } by {
    stages_keep_to_paths(source, funds, top, before, after, from_above, offered, stages)
  }
}

proof fn stages_keep_to_paths(
  source: Source,
  funds: [Fund],
  recipient: Recipient,
  before: Account,
  after: Account,
  from_above: Bool,
  offered: Int,
  stages: FloorStages,
) {
  require are_paid_in(stages, recipient, before, after, offered)
  claim still_keeps(source, funds, recipient, before, after, from_above)

  payable = min(offered, min(least(recipient), allowance(recipient, before)))
  first = stages.with_members
  prove every i, member in recipient.members {
    is_reached = reaches_member(source, funds, recipient, member, from_above)
    still_keeps(source, funds, member, before.members[i], first.members[i], is_reached)
  } by {
    is_reached = reaches_member(source, funds, recipient, member, from_above)
    share = share_by_need(recipient, payable, i)
    stages_keep_to_paths(
      source,
      funds,
      member,
      before.members[i],
      first.members[i],
      is_reached,
      share,
      stages.members[i],
    )
  }

  rest = before.award + payable - first.award
  floor_keeps_to_paths(source, funds, recipient, first, after, from_above, rest, recipient.name)
}

pub proof fn gains_keep_floor_shares(
  recipient: Recipient,
  before: Account,
  after: Account,
  offered: Int,
) {
  require has_floor_shares(recipient, before, offered) and only_gains(recipient, before, after)
  claim has_floor_shares(recipient, after, offered)

  payable = min(offered, least(recipient))
  prove every i, member in recipient.members {
    has_floor_shares(member, after.members[i], share_by_need(recipient, payable, i))
  } by {
    gains_keep_floor_shares(
      member,
      before.members[i],
      after.members[i],
      share_by_need(recipient, payable, i),
    )
  }
}

// Floors are only cut where the pool or a cap is used up, so there nobody gets more than their
// share.
pub proof fn floor_shares_decide_guarantees(
  recipient: Recipient,
  one: Account,
  other: Account,
  offered: Int,
) {
  require obeys(recipient, one) and has_floor_shares(recipient, one, offered)
  require obeys(recipient, other) and has_floor_shares(recipient, other, offered)
  require if offered < least(recipient) { one.award <= offered and other.award <= offered }
  claim pay_guarantees_alike(recipient, one, other)

  award_is_within_most(recipient, one)
  award_is_within_most(recipient, other)
  payable = min(offered, least(recipient))
  prove every i, member in recipient.members {
    pay_guarantees_alike(member, one.members[i], other.members[i])
  } by {
    cut_share_is_all(recipient, one, offered, i)
    cut_share_is_all(recipient, other, offered, i)  // So a cut member gets the same in both.
    floor_shares_decide_guarantees(
      member,
      one.members[i],
      other.members[i],
      share_by_need(recipient, payable, i),
    )
  }
}

proof fn cut_share_is_all(group: Recipient, account: Account, offered: Int, at: Int) {
  require obeys(group, account)
    and has_floor_shares(group, account, offered)
    and 0 <= at < group.members.size
  require if offered < least(group) { account.award <= offered }

  spec share = share_by_need(group, min(offered, least(group)), at)
  claim if share < least(group.members[at]) { account.members[at].award <= share }

  award_is_within_most(group, account)
  shares = shares_by_need(group, min(offered, least(group)))
  needs = group.members.map(member => least(member))
  awards = account.members.map(member => Int(member.award))
  gap_is_within_total(shares, needs, at, shares.size)
  gap_is_within_total(shares, awards, at, shares.size)
}

proof fn gap_is_within_total(low: [Int], high: [Int], at: Int, count: Int) {
  require low.size == high.size and every i in 0..low.size { low[i] <= high[i] }
  require 0 <= at < low.size and 0 <= count <= low.size
  claim high[..count].sum() - low[..count].sum() >= if at < count { high[at] - low[at] } else { 0 }

  if count > 0 { gap_is_within_total(low, high, at, count - 1) }
}

pub spec fn has_same_needs(one: Recipient, other: Recipient) -> Bool {
  least(one) == least(other)
    and one.members.size == other.members.size
    and every i, member in one.members { has_same_needs(member, other.members[i]) }
}

pub proof fn same_needs_give_same_shares(
  one: Recipient,
  other: Recipient,
  account: Account,
  offered: Int,
) {
  require has_same_needs(one, other) and has_floor_shares(one, account, offered)
  claim has_floor_shares(other, account, offered)

  payable = min(offered, least(one))
  prove every i, member in one.members { least(member) == least(other.members[i]) }
  prove needs_of(one) == needs_of(other)
  prove one.members.sum(member => least(member)) == other.members.sum(member => least(member))
  prove shares_by_need(one, payable) == shares_by_need(other, payable)
  prove every i, member in other.members {
    has_floor_shares(member, account.members[i], share_by_need(other, payable, i))
  } by {
    same_needs_give_same_shares(
      one.members[i],
      member,
      account.members[i],
      share_by_need(one, payable, i),
    )
  }
}
