part of selection

spec fn Pouring.has_nobody_short(self) -> Bool {
  every deficit in @deficits { deficit.needed_by is not none }
}

// Without these projects, the others could take just as much of every floor.
spec fn are_floors_intact(recipient: Recipient, names: [Text]) -> Bool {
  not floor_needs(recipient, names)
    and every member in recipient.members { are_floors_intact(member, names) }
}

spec fn count_still_in(recipient: Recipient, names: [Text]) -> Int {
  claim result >= 0

  if recipient.kind is :project(_) {
    return if names.has(recipient.name) { 0 } else { 1 }
  }

  recipient.members.sum(member => count_still_in(member, names))
}

spec fn adds_one(before: [Text], added: Text, after: [Text]) -> Bool {
  every name: Text { after.has(name) == (before.has(name) or name == added) }
}

proof fn leaving_nobody_out_changes_nothing(recipient: Recipient, names: [Text]) {
  require names.is_empty()
  claim most_without(recipient, names) == most(recipient) and are_floors_intact(recipient, names)
  claim is_withdrawn(recipient, recipient, names)

  prove every member in recipient.members {
    most_without(member, names) == most(member)
      and are_floors_intact(member, names)
      and is_withdrawn(member, member, names)
  } by {
    leaving_nobody_out_changes_nothing(member, names)
  }
}

proof fn short_project_can_go(
  written: Recipient,
  reduced: Recipient,
  account: Account,
  deficit: Deficit,
  before: [Text],
  after: [Text],
) {
  require is_withdrawn(written, reduced, before) and adds_one(before, deficit.name, after)
  require obeys(reduced, account)
    and is_accurate(deficit, reduced, account)
    and deficit.needed_by is none
  claim count_still_in(written, after) < count_still_in(written, before)
  claim if has_unique_names(written) and are_floors_intact(written, before) {
    are_floors_intact(written, after)
  }

  paid_project_was_in(written, reduced, account, deficit, before, after)
  withdrawal_keeps_names(written, reduced, before)
  unneeded_project_keeps_floors_intact(written, reduced, deficit.name, before, after)
}

proof fn paid_project_was_in(
  written: Recipient,
  reduced: Recipient,
  account: Account,
  deficit: Deficit,
  before: [Text],
  after: [Text],
) {
  require is_withdrawn(written, reduced, before) and adds_one(before, deficit.name, after)
  require obeys(reduced, account) and deficit.award > 0
  claim count_still_in(written, before) - count_still_in(written, after)
    >= Int(has_figures(reduced, account, deficit.name, deficit.award, deficit.minimum))

  prove every i, member in written.members {
    count_still_in(member, before) - count_still_in(member, after) >= Int(
      has_figures(
        reduced.members[i],
        account.members[i],
        deficit.name,
        deficit.award,
        deficit.minimum,
      )
    )
  } by {
    paid_project_was_in(member, reduced.members[i], account.members[i], deficit, before, after)
  }
}

spec fn has_same_names(one: Recipient, other: Recipient) -> Bool {
  has_unique_names(one) == has_unique_names(other)
    and every name: Text { has_project(one, name) == has_project(other, name) }
}

proof fn withdrawal_keeps_names(written: Recipient, reduced: Recipient, names: [Text]) {
  require is_withdrawn(written, reduced, names)
  claim has_same_names(written, reduced)

  prove every i, member in written.members { has_same_names(member, reduced.members[i]) } by {
    withdrawal_keeps_names(member, reduced.members[i], names)
  }
}

proof fn unneeded_project_keeps_floors_intact(
  written: Recipient,
  reduced: Recipient,
  name: Text,
  before: [Text],
  after: [Text],
) {
  require is_withdrawn(written, reduced, before) and adds_one(before, name, after)
  claim most(reduced) == most_without(written, before)
  claim most_without(reduced, [name]) == most_without(written, after)
  claim if are_floors_intact(written, before) and not is_needed(reduced, name) {
    are_floors_intact(written, after)
  }

  prove every i, member in written.members {
    inner = reduced.members[i]
    most(inner) == most_without(member, before)
      and most_without(inner, [name]) == most_without(member, after)
      and if are_floors_intact(member, before) and not is_needed(inner, name) {
        are_floors_intact(member, after)
      }
  } by {
    unneeded_project_keeps_floors_intact(member, reduced.members[i], name, before, after)
  }
}

proof fn fewer_keep_floors_intact(recipient: Recipient, more: [Text], fewer: [Text]) {
  require every name in fewer { more.has(name) }
  claim most_without(recipient, more) <= most_without(recipient, fewer)
  claim if are_floors_intact(recipient, more) { are_floors_intact(recipient, fewer) }

  prove every member in recipient.members {
    most_without(member, more) <= most_without(member, fewer)
      and if are_floors_intact(member, more) { are_floors_intact(member, fewer) }
  } by {
    fewer_keep_floors_intact(member, more, fewer)
  }
}

proof fn intact_floors_need_the_same(written: Recipient, reduced: Recipient, names: [Text]) {
  require is_withdrawn(written, reduced, names) and are_floors_intact(written, names)
  claim most(reduced) == most_without(written, names) and has_same_needs(reduced, written)

  prove every i, member in written.members {
    inner = reduced.members[i]
    most(inner) == most_without(member, names)
      and has_same_needs(inner, member)
      and least(inner) == least(member)
  } by {
    intact_floors_need_the_same(member, reduced.members[i], names)
  }

  prove reduced.members.sum(member => least(member)) == written.members.sum(member => least(member))
  prove reduced.members.sum(member => least(member)) <= reduced.members.sum(member => most(member))
}

proof fn withdrawal_keeps_rules(
  written: Recipient,
  reduced: Recipient,
  names: [Text],
  account: Account,
  kept: [Text],
) {
  require is_withdrawn(written, reduced, names)
  require obeys(reduced, account) and has_minimums_except(reduced, account, kept)
  claim obeys(written, account) and has_minimums_except(written, account, kept)

  prove every i, member in written.members {
    obeys(member, account.members[i]) and has_minimums_except(member, account.members[i], kept)
  } by {
    withdrawal_keeps_rules(member, reduced.members[i], names, account.members[i], kept)
  }
}
