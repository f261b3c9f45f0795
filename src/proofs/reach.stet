part of reach

pub proof fn unchanged_only_gains(recipient: Recipient, account: Account) {
  require obeys(recipient, account)
  claim only_gains(recipient, account, account)

  prove every i in 0..recipient.members.size {
    only_gains(recipient.members[i], account.members[i], account.members[i])
  } by {
    unchanged_only_gains(recipient.members[i], account.members[i])
  }
}

pub proof fn gains_add_up(recipient: Recipient, before: Account, between: Account, after: Account) {
  require only_gains(recipient, before, between) and only_gains(recipient, between, after)
  claim only_gains(recipient, before, after)

  prove every i in 0..recipient.members.size {
    only_gains(recipient.members[i], before.members[i], after.members[i])
  } by {
    gains_add_up(recipient.members[i], before.members[i], between.members[i], after.members[i])
  }
}

// So whatever pours credits only has to claim `only_gains`.
pub proof fn gains_keep_guarantees(recipient: Recipient, before: Account, after: Account) {
  require meets_guarantees(recipient, before) and only_gains(recipient, before, after)
  claim meets_guarantees(recipient, after)

  prove every i, member in recipient.members { meets_guarantees(member, after.members[i]) } by {
    gains_keep_guarantees(member, before.members[i], after.members[i])
  }
}

pub proof fn gains_make_no_room(fund: Fund, recipient: Recipient, before: Account, after: Account) {
  require only_gains(recipient, before, after)
  claim has_no_new_room(fund, recipient, before, after)

  prove every i in 0..recipient.members.size {
    has_no_new_room(fund, recipient.members[i], before.members[i], after.members[i])
  } by {
    gains_make_no_room(fund, recipient.members[i], before.members[i], after.members[i])
  }
}

pub spec fn has_no_new_room(
  fund: Fund,
  recipient: Recipient,
  before: Account,
  after: Account,
) -> Bool {
  (if reaches_room(recipient, after) { reaches_room(recipient, before) })
    and (if fund_reaches_room(fund, recipient, after) {
      fund_reaches_room(fund, recipient, before)
    })
}

// An award of `max_credits` leaves no true room either, but then there's nothing left to spend.
pub proof fn no_true_room_is_no_room(recipient: Recipient, account: Account, source: Source) {
  require obeys(recipient, account)

  spec is_full = room_with(recipient, account, source, recipient.members.size) == 0
    and account.award < max_credits
  claim if is_full { not reaches_room(recipient, account) }
}
