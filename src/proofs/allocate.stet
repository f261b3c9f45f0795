part of allocate

// Credits only lie in funds that are still to be emptied, or in ones that reach nobody with room.
spec fn only_later_funds_wait(rules: Rules, top: Account, books: Books, emptied: Int) -> Bool {
  every holder: Text {
    books.held_by(holder) == 0
      or is_fund_from(rules.funds, emptied, holder)
      or any fund in rules.funds {
        fund.name == holder and not fund_reaches_room(fund, rules.top, top)
      }
  }
}

proof fn overflow_only_goes_to_funds(
  funds: [Fund],
  holder: Text,
  group: Recipient,
  account: Account,
  let_in: Int,
  count: Int,
) {
  require routes_lead_to(funds, group) and not is_fund_from(funds, 0, holder)
  claim overflow_of_members(holder, group, account, let_in, count) == 0

  if not (0 < count <= min(group.members.size, account.members.size)) { return }
  last = group.members[count - 1]
  inner = account.members[count - 1]
  share = fair_share(let_in, true_bids(group, account, :pool), count - 1)
  overflow_only_goes_to_funds(funds, holder, group, account, let_in, count - 1)
  overflow_only_goes_to_funds(
    funds,
    holder,
    last,
    inner,
    min(share, allowance(last, inner)),
    last.members.size,
  )
}

proof fn dead_ends_stay_so(rules: Rules, before: Account, after: Account) {
  require only_gains(rules.top, before, after)
  claim every fund in rules.funds {
    if fund_reaches_room(fund, rules.top, after) { fund_reaches_room(fund, rules.top, before) }
  } by {
    gains_make_no_room(fund, rules.top, before, after)
  }
}
