part of provenance

// If the source kept to its paths before a change, it still does.
pub spec fn still_keeps(
  source: Source,
  funds: [Fund],
  recipient: Recipient,
  before: Account,
  after: Account,
  from_above: Bool,
) -> Bool {
  if keeps_to_its_paths(source, funds, recipient, before, from_above) {
    keeps_to_its_paths(source, funds, recipient, after, from_above)
  } else {
    true
  }
}

pub spec fn reaches_member(
  source: Source,
  funds: [Fund],
  group: Recipient,
  member: Recipient,
  from_above: Bool,
) -> Bool {
  (from_above or enters_at(source, funds, group)) and runs_into(source, member)
}

pub proof fn blank_keeps_to_paths(
  source: Source,
  funds: [Fund],
  recipient: Recipient,
  account: Account,
  from_above: Bool,
) {
  require has_no_receipts(account)
  claim keeps_to_its_paths(source, funds, recipient, account, from_above)

  prove every i in 0..min(recipient.members.size, account.members.size) {
    every is_reached: Bool {
      keeps_to_its_paths(source, funds, recipient.members[i], account.members[i], is_reached)
    }
  } by {
    blank_keeps_to_paths(source, funds, recipient.members[i], account.members[i], is_reached)
  }
}

pub proof fn pour_keeps_to_paths(
  source: Source,
  funds: [Fund],
  recipient: Recipient,
  before: Account,
  after: Account,
  from_above: Bool,
  offered: Int,
  poured: Source,
) {
  require is_poured(recipient, before, after, offered, poured)
  require offered <= 0 or poured != source or from_above or enters_at(source, funds, recipient)
  claim still_keeps(source, funds, recipient, before, after, from_above)

  if offered <= 0 or recipient.kind is :project(_) { return }
  let_in = min(offered, allowance(recipient, before))
  prove every i, member in recipient.members {
    is_reached = reaches_member(source, funds, recipient, member, from_above)
    still_keeps(source, funds, member, before.members[i], after.members[i], is_reached)
  } by {
    is_reached = reaches_member(source, funds, recipient, member, from_above)
    share = fair_share(let_in, true_bids(recipient, before, poured), i)
    pour_keeps_to_paths(
      source,
      funds,
      member,
      before.members[i],
      after.members[i],
      is_reached,
      share,
      poured,
    )
  }
}

pub proof fn pool_keeps_to_paths(
  source: Source,
  funds: [Fund],
  top: Recipient,
  before: Account,
  after: Account,
  from_above: Bool,
  offered: Int,
) {
  require is_pool_poured(top, before, after, offered) and (source is not :pool or from_above)
  claim still_keeps(source, funds, top, before, after, from_above)

  prove every stages: PoolStages {
    if is_poured_by(stages, top, before, after, offered) {
      still_keeps(source, funds, top, before, after, from_above)
    }
  } by {
    pool_stages_keep_to_paths(source, funds, top, before, after, from_above, offered, stages)
  }
}

proof fn pool_stages_keep_to_paths(
  source: Source,
  funds: [Fund],
  recipient: Recipient,
  before: Account,
  after: Account,
  from_above: Bool,
  offered: Int,
  stages: PoolStages,
) {
  require is_poured_by(stages, recipient, before, after, offered)
  require offered <= 0 or source is not :pool or from_above
  claim still_keeps(source, funds, recipient, before, after, from_above)

  if offered <= 0 or recipient.kind is :project(_) { return }

  shared = stages.shared
  prove every i, member in recipient.members {
    is_reached = reaches_member(source, funds, recipient, member, from_above)
    still_keeps(source, funds, member, before.members[i], shared.members[i], is_reached)
  } by {
    is_reached = reaches_member(source, funds, recipient, member, from_above)
    share = pool_share(recipient, before, min(offered, allowance(recipient, before)), i)
    pool_stages_keep_to_paths(
      source,
      funds,
      member,
      before.members[i],
      shared.members[i],
      is_reached,
      share,
      stages.members[i],
    )
  }

  if after == shared { return }
  rest = unplaced(recipient, before, offered)
  pour_keeps_to_paths(
    source,
    funds,
    recipient,
    shared,
    after,
    from_above,
    rest,
    :rest_of(recipient.name),
  )
}

pub proof fn fund_keeps_to_paths(
  source: Source,
  funds: [Fund],
  recipient: Recipient,
  before: Account,
  after: Account,
  from_above: Bool,
  which: Int,
  claimant: Claimant,
  portion: Portion,
) {
  require 0 <= which < funds.size and fits(claimant, portion)
  require stands_for(claimant, funds[which], recipient, before)
  require is_delivered(funds[which], recipient, before, after, claimant, portion)
  claim still_keeps(source, funds, recipient, before, after, from_above)

  fund = funds[which]
  if fund.weights.has(recipient.name) {
    pour_keeps_to_paths(
      source,
      funds,
      recipient,
      before,
      after,
      from_above,
      portion.credits,
      :fund(fund.name),
    )
    return
  }

  prove every k in 0..claimant.members.size {
    i = claimant.members[k].position
    member = recipient.members[i]
    is_reached = reaches_member(source, funds, recipient, member, from_above)
    still_keeps(source, funds, member, before.members[i], after.members[i], is_reached)
  } by {
    i = claimant.members[k].position
    is_reached = reaches_member(source, funds, recipient, recipient.members[i], from_above)
    fund_keeps_to_paths(
      source,
      funds,
      recipient.members[i],
      before.members[i],
      after.members[i],
      is_reached,
      which,
      claimant.members[k],
      portion.members[k],
    )
  }
}
