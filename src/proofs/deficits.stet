part of deficits

spec fn names_of(stakes: [Stake]) -> [Text] { stakes.map(stake => stake.deficit.name) }

spec fn is_stake_in(stake: Stake, recipient: Recipient, account: Account) -> Bool {
  is_accurate(stake.deficit, recipient, account)
    and if has_unique_names(recipient) {
      stake.loss == most(recipient) - most_without(recipient, [stake.deficit.name])
    }
}

// The same, before the recipient's own cap and floor are looked at.
spec fn is_stake_below(stake: Stake, recipient: Recipient, account: Account) -> Bool {
  Deficit { name, award, minimum, needed_by } = stake.deficit
  members = recipient.members
  loss = if recipient.kind is :project(request) {
    request
  } else {
    members.sum(member => most(member)) - members.sum(member => most_without(member, [name]))
  }

  0 < award < minimum
    and has_figures(recipient, account, name, award, minimum)
    and if has_unique_names(recipient) {
      stake.loss == loss and match needed_by {
        some(owner) => any member in members { is_needed_by(member, name, owner) }
        none => every member in members { not is_needed(member, name) }
      }
    }
}

proof fn outsider_is_not_missed(recipient: Recipient, name: Text) {
  require not has_project(recipient, name)
  claim most_without(recipient, [name]) == most(recipient) and not is_needed(recipient, name)

  prove every member in recipient.members {
    most_without(member, [name]) == most(member) and not is_needed(member, name)
  } by {
    outsider_is_not_missed(member, name)
  }
}

proof fn stake_moves_up(stake: Stake, group: Recipient, account: Account, at: Int) {
  require 0 <= at < group.members.size and group.members.size == account.members.size
  require is_stake_in(stake, group.members[at], account.members[at])
  claim is_stake_below(stake, group, account)

  if not has_unique_names(group) { return }
  name = stake.deficit.name
  prove every j, member in group.members {
    if j != at {
      most_without(member, [name]) == most(member) and not is_needed(member, name)
    }
  } by {
    outsider_is_not_missed(member, name)
  }
}

proof fn more_exceptions_suffice(
  recipient: Recipient,
  account: Account,
  fewer: [Text],
  more: [Text],
) {
  require has_minimums_except(recipient, account, fewer) and every name in fewer { more.has(name) }
  claim has_minimums_except(recipient, account, more)

  prove every i, member in recipient.members {
    has_minimums_except(member, account.members[i], more)
  } by {
    more_exceptions_suffice(member, account.members[i], fewer, more)
  }
}

proof fn stakes_join(
  group: Recipient,
  account: Account,
  at: Int,
  earlier: [Stake],
  inner: [Stake],
) {
  require 0 <= at < group.members.size and group.members.size == account.members.size
  require every stake in inner { is_stake_in(stake, group.members[at], account.members[at]) }
  require every j in 0..at {
    has_minimums_except(group.members[j], account.members[j], names_of(earlier))
  }

  require has_minimums_except(group.members[at], account.members[at], names_of(inner))
  claim every stake in inner { is_stake_below(stake, group, account) } by {
    stake_moves_up(stake, group, account, at)
  }

  claim every j in 0..=at {
    has_minimums_except(group.members[j], account.members[j], names_of(earlier + inner))
  } by {
    fewer = names_of(if j < at { earlier } else { inner })
    more_exceptions_suffice(group.members[j], account.members[j], fewer, names_of(earlier + inner))
  }
}
