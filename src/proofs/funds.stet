part of funds

proof fn reserve_reaches_nobody(fund: Fund, recipient: Recipient, account: Account) {
  require fund.weights.is_empty()
  claim not fund_reaches_room(fund, recipient, account)

  prove every i in 0..min(recipient.members.size, account.members.size) {
    not fund_reaches_room(fund, recipient.members[i], account.members[i])
  } by {
    reserve_reaches_nobody(fund, recipient.members[i], account.members[i])
  }
}

proof fn full_total_fills_each(claimants: [Claimant], portions: [Portion]) {
  require portions.size == claimants.size
  require every i, claimant in claimants { portions[i].credits <= claimant.room }
  claim if portions.sum(each => each.credits) >= claimants.sum(each => each.room) {
    every i, claimant in claimants { portions[i].credits == claimant.room }
  }
}
